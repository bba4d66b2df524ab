// Removing a parent who has an item out, and how they then settle up.
import tasks
import test_tabs { css }
import server/scenarios { TestClient, becomes_true, kill, start, wait }
import ./account { signed_in }
import ./board
import ./borrowing
import ./classes
import ./leaving
import ./main { play }
import ./samples { day }
import ./scenes {
  Five, asks, brings_home, card_for, class_of_five, code_of, confirms, expect_next_step,
  gives_more_time, hand, holder_name, leaves, lend, offers_until, relists, removes, says_yes,
  seen_by, told, welcomes,
}

with scenarios

fn parent_names(parent: TestClient) -> List<Text> {
  parent.send(Server.classes.mine()).parents.map(it => it.name)
}

fn on_board(parent: TestClient) -> List<Text> {
  parent.send(Server.board.all()).map(card => card.item.details.name)
}

fn gear_of(parent: TestClient) -> List<Text> {
  gear = parent.send(Server.board.mine())
  (gear.holding + gear.asked_for + gear.in_line + gear.own).map(card => card.item.details.name)
}

// Whether an item's address answers a parent just as a made-up item's does.
fn is_hidden_from(parent: TestClient, id: Str) -> Bool {
  (real, made_up) =
    (parent.post_call(Server.board.one(id)), parent.post_call(Server.board.one("x")))
  real.status() == 404 and (real.status(), real.body) == (made_up.status(), made_up.body)
}

fn has_no_class(parent: TestClient) -> Bool { parent.send(Server.classes.my_class_name()) is none }

fn starts_a_class(parent: TestClient) { parent.send(Server.classes.start("UTC", "Yoga")) }

test "two strangers who lend each other something can both be removed" {
  play(() => {
    Five { ann, bo, di, ed, .. } = class_of_five()
    (sling, junk) = (lend(ann, "Sling"), lend(di, "Junk"))
    hand(junk, di, ed, day(5, 1))
    removes(ann, "Di")
    removes(ann, "Ed")
    expect parent_names(ann) == ["Ann", "Bo", "Cy"]
    expect on_board(ann) == ["Sling"] and on_board(bo) == ["Sling"] and is_hidden_from(ann, junk)
    for stranger in [copy di, copy ed] {
      expect holder_name(stranger, junk) == "Ed" and gear_of(stranger) == ["Junk"]
      expect stranger.send(Server.classes.my_class_name()) == "Buggy Fit"
      expect code_of(stranger) fails e and e.code == "settling_up"
      expect on_board(stranger) fails e and e.code == "settling_up"
      expect lend(stranger, "More junk") fails e and e.code == "settling_up"
      expect is_hidden_from(stranger, sling)
    }

    // Di was removed first, so isn't told about Ed.
    removed = "You've been removed from Buggy Fit. “Junk” has still to go home."
    expect told(di)[2..] == [removed]
    expect told(ed)[1..] == ["Di is no longer in the class, so “Junk” can only go home.", removed]

    // The refusal doesn't say whether a code is right.
    refusal = "You have still to settle up with Buggy Fit."
    for code in [code_of(ann), "WRONG"] {
      expect ed.send(Server.classes.join(code)) fails e and e.message == refusal
    }

    expect starts_a_class(ed) fails e and e.message == refusal
    welcomes(di, junk)
    expect is_hidden_from(ann, junk) and on_board(ann) == ["Sling"]
    starts_a_class(di)
    starts_a_class(ed)
  })
}

test "a removed holder's offer ends, and they're reminded to bring the item home" {
  set_time_limit(3m)
  play(() => {
    Five { ann, bo, cy, di, .. } = class_of_five()
    sling = lend(ann, "Sling")
    hand(sling, ann, bo, day(5, 1))
    relists(bo, sling)
    asks(di, sling, day(4, 1))
    asks(cy, sling, day(4, 1))
    says_yes(bo, sling)
    removes(ann, "Bo")
    for asker in [copy cy, copy di] {
      expect told(asker).last() == "“Sling” isn't coming to you this time."
    }

    expect confirms(cy, sling) fails e and e.message == "It isn't promised to you."
    expect relists(bo, sling) fails e and e.kind is :forbidden
    expect card_for(ann, sling).chain.map(it => (it.parent.name, it.until)) == [("Bo", day(5, 1))]
    expect on_board(cy) == ["Sling"] and holder_name(cy, sling) == "Bo"

    // It's then 8 am on April 28, and their sessions have ended.
    wait(24h * 57 + 23h)
    (ann_again, bo_again) = (signed_in("Ann"), signed_in("Bo"))
    expect told(bo_again).last()
      == "You've been removed from Buggy Fit. “Sling” has still to go home."
    wait(2h)
    expect told(bo_again).last() == "“Sling” is due back with Ann by May 1."
    brings_home(bo_again, sling, "On Tuesday")
    expect told(ann_again).last() == "Bo is bringing “Sling” back."
    welcomes(ann_again, sling)
    expect has_no_class(bo_again) and card_for(bo_again, sling) fails e and e.code == "no_class"
    offers_until(ann_again, sling, day(6, 1))
    expect card_for(ann_again, sling).item.stage is :on_offer
  })
}

test "a removed owner's item is between them and its holder, and goes once it's home" {
  play(() => {
    Five { ann, bo, cy, di, .. } = class_of_five()
    (bath, cot) = (lend(di, "Bath"), lend(di, "Cot"))
    hand(cot, di, bo, day(4, 1))
    relists(bo, cot)
    hand(cot, bo, cy, day(4, 1))
    removes(ann, "Di")
    expect is_hidden_from(ann, bath) and is_hidden_from(di, bath) and gear_of(di) == ["Cot"]
    expect told(cy).last() == "Di is no longer in the class, so “Cot” can only go home."
    expect on_board(cy) == ["Cot"]
    expect relists(cy, cot) fails e and e.message == "It can only go home now."
    for other in [copy ann, copy bo] {
      expect is_hidden_from(other, cot) and on_board(other).is_empty()
    }

    gives_more_time(di, cot, day(4, 15))
    expect told(cy).last() == "Di says you can keep “Cot” until April 15."
    expect leaves(cy) fails e and e.message == "“Cot” has to be back with its owner first."
    welcomes(di, cot)
    expect is_hidden_from(cy, cot) and is_hidden_from(ann, cot) and has_no_class(di)
    leaves(cy)
  })
}

test "a removed owner and a removed holder both hear that their item is late" {
  play(() => {
    Five { ann, di, ed, .. } = class_of_five()
    hand(lend(di, "Junk"), di, ed, day(3, 2))
    removes(ann, "Ed")
    removes(ann, "Di")
    wait(50h)
    expect told(ed).last() == "“Junk” was due back with Di on March 2."
    expect told(di).last() == "“Junk” was due back on March 2, and is still with Ed."
    expect told(ann).is_empty()
  })
}

test "a removed parent is settling up until their last item is home, across a restart" {
  play(() => {
    Five { ann, bo, cy, .. } = class_of_five()
    (sling, bath) = (lend(ann, "Sling"), lend(cy, "Bath"))
    hand(sling, ann, bo, day(5, 1))
    hand(bath, cy, bo, day(5, 1))
    removes(ann, "Bo")
    expect told(bo)[2..].map(text => Text(text.cut_text(". ").1 else ""))
      == ["“Bath” has still to go home.", "“Sling” has still to go home."]
    kill()
    start([])
    welcomes(ann, sling)
    expect gear_of(bo) == ["Bath"] and is_hidden_from(bo, sling)
    expect starts_a_class(bo) fails e and e.kind is :invalid
    welcomes(cy, bath)
    starts_a_class(bo)
  })
}

test "a removed parent who passed an item on has nothing to settle, and stays in its chain" {
  play(() => {
    Five { ann, bo, cy, .. } = class_of_five()
    sling = lend(ann, "Sling")
    hand(sling, ann, bo, day(5, 1))
    relists(bo, sling)
    hand(sling, bo, cy, day(5, 1))
    removes(ann, "Bo")
    expect has_no_class(bo) and card_for(ann, sling).chain.map(it => it.parent.name) == ["Bo", "Cy"]
    relists(cy, sling)
  })
}

test "removed parents never take over, and can settle up after everyone else has left" {
  play(() => {
    Five { ann, bo, cy, di, ed } = class_of_five()
    bath = lend(bo, "Bath")
    hand(bath, bo, cy, day(5, 1))
    removes(ann, "Bo")
    removes(ann, "Cy")
    leaves(ann)
    expect di.send(Server.classes.mine()).am_organiser
    code = code_of(di)
    leaves(di)
    leaves(ed)
    expect ann.send(Server.classes.join(code)) fails e and e.field == "code"
    expect code_of(bo) fails e and e.code == "settling_up"
    welcomes(bo, bath)
    expect has_no_class(bo) and has_no_class(cy)
    expect ann.send(Server.classes.join(code)) fails e and e.field == "code"
  })
}

test "a parent with items out both ways has settled up only when all are home, in any order" {
  (first, second, third) = each((0, 1, 2), (1, 2, 0), (2, 0, 1), (2, 1, 0))
  play(() => {
    Five { ann, cy, di, ed, .. } = class_of_five()
    owners = [copy di, copy ed, copy di]
    ids = [lend(di, "Junk"), lend(ed, "Tat"), lend(di, "Cot")]
    hand(ids[0], di, ed, day(5, 1))
    hand(ids[1], ed, di, day(5, 1))
    hand(ids[2], di, cy, day(5, 1))
    removes(ann, "Ed")
    removes(ann, "Di")
    welcomes(owners[first], ids[first])
    expect not has_no_class(di) and not has_no_class(ed)
    welcomes(owners[second], ids[second])
    expect not has_no_class(di) and has_no_class(ed) == (third == 2)
    welcomes(owners[third], ids[third])
    expect has_no_class(di) and has_no_class(ed)
  })
}

test "a parent who confirms a handover just as they're removed is removed all the same" {
  play(() => {
    Five { ann, bo, di, .. } = class_of_five()
    bath = lend(bo, "Bath")
    asks(di, bath, day(5, 1))
    removing = Server.leaving.remove_parent(card_for(bo, bath).item.asks[0].parent.id)
    says_yes(bo, bath)
    confirming = Server.borrowing.receive(seen_by(di, bath))
    simulate(only: [], () => {
      replies = tasks.map_index(2, i => if i == 0 {
        ann.post_call(removing)
      } else {
        di.post_call(confirming)
      })

      expect replies[0].status() == 200 and not parent_names(ann).has("Di")
      expect (replies[1].status(), holder_name(bo, bath), has_no_class(di)) is (200, "Di", false)
        | (403, "Bo", true)
    })
  })
}

test "a removed holder whose last two items come home at once is left with no class" {
  play(() => {
    Five { ann, bo, cy, di, .. } = class_of_five()
    (owners, ids) = ([copy bo, copy cy], [lend(bo, "Bath"), lend(cy, "Cot")])
    for i, id in ids { hand(id, owners[i], di, day(5, 1)) }
    removes(ann, "Di")
    simulate(only: [], () => {
      _ = tasks.map_index(2, i => welcomes(owners[i], ids[i]))
      expect has_no_class(di)
    })
  })
}

// ## Through the page

test "a removed holder's page turns to what has still to go home" with test_tabs {
  play(() => {
    Five { ann, bo, .. } = class_of_five()
    (sling, _) = (lend(ann, "Sling"), lend(ann, "Cot"))
    hand(sling, ann, bo, day(5, 1))
    (tab, organiser) = (bo.open_tab("/class"), ann.open_tab("/class"))
    organiser.click("Remove Bo")
    expect organiser.screen().contains("Anything out on loan has still to go home.")
    organiser.click("Remove them")
    expect organiser.texts(css(".classmate")) == ["Ann (you)", "Cy", "Di", "Ed"]

    expect becomes_true(10s, () => tab.is_visible("Still to go home"))
    for address in ["/class", "/", "/lend", "/join"] {
      tab.visit(address)
      expect tab.texts(css("h1")) == ["You've been removed from Buggy Fit."]
      expect tab.texts(css(".gear a")) == ["Sling"] and not tab.is_visible("Class")
    }

    tab.click("Lending")
    expect not tab.is_visible("Lend something")
    tab.click("Settling up")
    tab.click("Sling")
    expect_next_step(tab, "Next: back to Ann by May 1", "It can only go home now.")
    expect tab.texts(css(".tag li"))[1] == "No passing on for now: it can only go home"
    expect tab.texts(css(".next-step button")) == ["Give it back"]
    tab.click("Give it back")
    tab.click("Tell Ann")
    expect_next_step(tab, "Next: hand it back to Ann", "It stays in your name until Ann confirms.")
    welcomes(ann, sling)
    expect becomes_true(10s, () => tab.is_visible("Find your class"))
    expect tab.is_visible("Board")
    organiser.visit("/items/{sling}")
    expect organiser.is_visible("Can be passed on within the class")
  })
}

test "a removed owner is warned that each item goes as they confirm it" with test_tabs {
  play(() => {
    Five { ann, bo, di, .. } = class_of_five()
    for name in ["Bath", "Cot"] { hand(lend(di, name), di, bo, day(5, 1)) }
    removes(ann, "Di")
    tab = di.open_tab("/")
    expect tab.texts(css(".gear a")) == ["Cot", "Bath"]
    for name in ["Cot", "Bath"] {
      tab.click(name)
      expect tab.texts(css(".next-step button"))
        == ["It's back with me", "Give more time", "Ask for it back"]
      tab.click("It's back with me")
      expect tab.is_visible("This ends Bo's loan. The item and its history will then be removed.")
      tab.click("Yes, I have it")
      expect tab.address() == "/"
      if name == "Cot" { expect tab.texts(css(".gear a")) == ["Bath"] }
    }

    expect tab.is_visible("Find your class")
  })
}
