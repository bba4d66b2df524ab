import test_tabs { css, open_tab }
import server/saved_state
import server/scenarios { TestClient }
import ./account { join_by_form, joined }
import ./leaving
import ./main { play }
import ./samples { yoga_class }
import ./scenes { class_seen_by, classmate, code_of, founder }

with scenarios

test "an invitation link leads through signing up and into the class" with test_tabs {
  play(() => {
    tab = open_tab("/join#{code_of(founder("Ann"))}")
    join_by_form(tab, "Bo")
    tab.click("Join the class")
    expect tab.address() == "/"
    tab.click("Class")
    expect tab.texts(css(".classmate")) == ["Ann", "Bo (you)"] and tab.is_visible("2 parents")
    expect not tab.is_visible("Change the code")
  })
}

test "only the organiser changes the code, and the old one then stops working" with test_tabs {
  play(() => {
    ann = founder("Ann")
    (bo, cy, old_code) = (classmate(ann, "Bo"), joined("Cy").open_tab("/"), code_of(ann))
    expect bo.send(Server.classes.renew_code(class_seen_by(bo))) fails e and e.kind is :forbidden
    tab = ann.open_tab("/class")
    tab.click("Change the code")
    tab.click("Change it")
    expect tab.is_visible(code_of(ann))

    cy.type("Class code", old_code)
    cy.click("Join the class")
    expect cy.is_visible("No class has that code. Ask a classmate for the latest one.")
    cy.type("Class code", code_of(ann).lower_ascii())
    cy.click("Join the class")
    expect cy.is_visible("Buggy Fit")
  })
}

test "a newcomer starts a class" with test_tabs {
  play(() => {
    tab = open_tab("/")
    join_by_form(tab, "Ann")
    expect not tab.is_visible("Join your class first.")
    tab.type("Class name", "Buggy Fit")
    tab.click("Start the class")
    expect tab.is_visible("Buggy Fit")
  })
}

test "a parent is in one class at a time" {
  play(() => {
    ann = joined("Ann")
    ann.send(Server.classes.start("UTC", "Buggy Fit"))
    expect ann.send(Server.classes.start("UTC", "Yoga")) fails e
      and e.message == "You're already in Buggy Fit."
    expect ann.send(Server.classes.join(code_of(founder("Bo")))) fails e and e.kind is :invalid
  })
}

test "with 100 parents in a class, the next is refused until one leaves" {
  var db = State {}, tx = saved_state.fake_tx("parent 7", Clock.now())
  parent_ids = List.filled_by(99, i => Text("parent {i}"))
  code = class_code.from_secret(tx.new_id())
  db.classes.insert("yoga", Class { ..yoga_class(parent_ids), code })
  join(backend.fake_user("ann"), edit db, code)
  expect join(backend.fake_user("bo"), edit db, code) fails calls.CallError(e)
    and e.message == "That class is full. A class can have up to 100 parents."
  leaving.leave(backend.fake_user("parent 7"), edit db, edit tx, Seen.of(Text("yoga")))
  join(backend.fake_user("bo"), edit db, code)
}
