import test_tabs { css }
import server/scenarios
import ./classes
import ./main { play }
import ./samples { day }
import ./scenes {
  asks, card_for, class_seen_by, class_with_sling, classmate, code_of, founder, hand, leaves, lend,
  relists, says_yes,
}

with scenarios

test "an owner and a holder can't leave mid-loan, but an earlier borrower can" {
  play(() => {
    (ann, bo, cy, id) = class_with_sling()
    hand(id, ann, bo, day(5, 1))
    relists(bo, id)
    hand(id, bo, cy, day(5, 1))
    (reason, cy_id) =
      ("“Sling” has to be back with its owner first.", card_for(ann, id).item.holder.id)
    expect leaves(ann) fails e and e.message == reason
    expect leaves(cy) fails e and e.message == reason
    expect bo.send(Server.leaving.remove_parent(cy_id)) fails e and e.kind is :forbidden

    leaves(bo)
    expect card_for(bo, id) fails e and e.code == "no_class"
    expect card_for(ann, id).chain.map(it => it.parent.name) == ["Bo", "Cy"]
  })
}

test "a removed parent's items and requests go, and their code no longer works" with test_tabs {
  play(() => {
    (ann, bo, cy, id) = class_with_sling()
    (_, code) = (lend(bo, "Bath"), code_of(bo))
    asks(bo, id, day(5, 1))
    says_yes(ann, id)
    tab = ann.open_tab("/class")
    tab.click("Remove Bo")
    tab.click("Remove them")
    expect tab.texts(css(".classmate")) == ["Ann (you)", "Cy"]
    expect cy.open_tab("/").texts(css(".tile h3")) == ["Sling"]
    expect bo.send(Server.classes.join(code)) fails e and e.field == "code"
  })
}

test "a removal that's refused says why, and doesn't change the code" {
  play(() => {
    (ann, bo, _, _) = class_with_sling()
    _ = classmate(ann, "Di")
    ids = ann.send(Server.classes.mine()).parents.map(it => it.id)
    (removing_ann, removing_cy) =
      (Server.leaving.remove_parent(ids[0]), Server.leaving.remove_parent(ids[2]))
    first_code = code_of(ann)
    expect ann.send(removing_ann) fails e and e.message == "To remove yourself, leave the class."
    expect bo.send(removing_cy) fails e and e.message == "Only the class's organiser can do that."
    expect code_of(ann) == first_code

    ann.send(removing_cy)
    second_code = code_of(ann)
    expect ann.send(removing_cy) fails e and e.message == "They aren't in the class."
    expect second_code != first_code and code_of(ann) == second_code
  })
}

test "a screen that's left over from one class can't leave another, or change its code" {
  play(() => {
    ann = founder("Ann")
    seen = class_seen_by(ann)
    stale = each(Server.leaving.leave(seen), Server.classes.renew_code(seen))
    leaves(ann)
    ann.send(Server.classes.start("UTC", "Buggy Fit"))
    (id, code) = (lend(ann, "Sling"), code_of(ann))
    expect ann.send(stale) fails e and e.code == "changed_elsewhere"
    expect card_for(ann, id).id == id and code_of(ann) == code
  })
}

test "when the organiser leaves, the next to have joined takes over" with test_tabs {
  play(() => {
    (ann, bo, _, _) = class_with_sling()
    tab = ann.open_tab("/class")
    tab.click("Leave the class")
    tab.click("Leave")
    expect tab.is_visible("Find your class") and bo.send(Server.classes.mine()).am_organiser
  })
}
