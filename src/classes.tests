import test_tabs { open_tab }
import server/scenarios
import ./account { join_by_form, joined }
import ./main { play }

with scenarios

test "a newcomer starts a class" with test_tabs {
  play(() => {
    tab = open_tab("/")
    join_by_form(tab, "Ann")
    tab.type("Class name", "Buggy Fit")
    tab.click("Start the class")
    expect tab.is_visible("Buggy Fit")
  })
}

test "a parent is in one class at a time" {
  play(() => {
    ann = joined("Ann")
    ann.send(Server.classes.start("UTC", "Buggy Fit"))
    expect ann.send(Server.classes.start("UTC", "Yoga")) fails e
      and e.message == "You're already in Buggy Fit."
  })
}
