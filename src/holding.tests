import test_tabs { css }
import server/scenarios { TestClient, wait }
import ./board
import ./main { play }
import ./owning
import ./samples { day }
import ./scenes {
  asks, brings_home, card_for, class_with_sling, classmate, confirms, expect_next_step, hand,
  holder_name, keeps, relists, says_yes, seen_by, told, welcomes,
}

with scenarios

test "an onward loan is for no longer than the loan it came from, on the owner's conditions" {
  play(() => {
    (ann, bo, cy, id) = class_with_sling()
    (di, terms) = (classmate(ann, "Di"), card_for(ann, id).item.terms)
    hand(id, ann, bo, day(5, 1))
    expect asks(cy, id, day(4, 1)) fails e and e.message == "It isn't on offer any more."
    expect relists(cy, id) fails e and e.message == "You aren't borrowing it."
    relists(bo, id)
    expect asks(cy, id, day(5, 2)) fails e and e.field == "until"
    hand(id, bo, cy, day(4, 1))
    expect relists(bo, id) fails e and e.message == "You aren't borrowing it."
    relists(cy, id)
    expect asks(di, id, day(4, 2)) fails e and e.field == "until"
    hand(id, cy, di, day(4, 1))
    expect card_for(di, id).item.terms == terms
    expect card_for(ann, id).chain.map(it => "{it.parent.name} {it.until}")
      == ["Bo 2027-05-01", "Cy 2027-04-01", "Di 2027-04-01"]
  })
}

test "an item can't be passed on if its owner forbade that" {
  play(() => {
    (ann, bo, cy, id) = class_with_sling(may_pass_on: false)
    asks(cy, id, day(5, 1))
    earlier_ask = Seen.of(card_for(cy, id).item.asks[0])
    hand(id, ann, bo, day(5, 1))
    expect relists(bo, id) fails e and e.message == "Its owner doesn't want it passed on."
    expect asks(cy, id, day(4, 1)) fails e and e.kind is :forbidden
    expect bo.send(Server.holding.accept(id, earlier_ask, "")) fails e
      and e.message == "It isn't on offer."
    expect confirms(cy, id) fails e and e.kind is :forbidden
  })
}

test "a late item leaves the board, and can't be passed on" {
  play(() => {
    (ann, bo, _, id) = class_with_sling()
    hand(id, ann, bo, day(3, 1))
    relists(bo, id)
    wait(16h)
    expect card_for(ann, id).item.stage == :in_use and holder_name(ann, id) == "Bo"
    expect relists(bo, id) fails e and e.message.contains("Your time with it is up")
  })
}

test "an item is home only when its owner says so" {
  play(() => {
    (ann, bo, cy, id) = class_with_sling()
    hand(id, ann, bo, day(5, 1))
    expect brings_home(cy, id) fails e and e.kind is :forbidden
    brings_home(bo, id, "On Tuesday")
    expect card_for(ann, id).return_note == "On Tuesday" and card_for(cy, id).return_note == ""
    expect keeps(ann, id) fails e and e.kind is :forbidden
    expect welcomes(bo, id) fails e and e.kind is :forbidden
    expect holder_name(ann, id) == "Bo"
    welcomes(ann, id)
    expect holder_name(bo, id) == "Ann" and bo.send(Server.board.all()).is_empty()
  })
}

test "an owner whose screen is behind can't end a loan that they haven't seen" {
  play(() => {
    (ann, bo, cy, id) = class_with_sling()
    hand(id, ann, bo, day(5, 1))
    stale = seen_by(ann, id)
    relists(bo, id)
    hand(id, bo, cy, day(5, 1))
    expect ann.send(Server.owning.welcome_home(stale)) fails e and e.code == "changed_elsewhere"
  })
}

test "saying no to a request doesn't call off a promise that was made since" {
  play(() => {
    (ann, bo, _, id) = class_with_sling()
    asks(bo, id, day(5, 1))
    saying_no = Server.holding.decline(id, Seen.of(card_for(ann, id).item.asks[0]))
    says_yes(ann, id)
    expect ann.send(saying_no) fails e and e.message == "They're no longer asking for it."
    confirms(bo, id)
  })
}

test "taking an item off the board doesn't turn down a request that the holder hasn't seen" {
  play(() => {
    (ann, bo, _, id) = class_with_sling()
    stale = seen_by(ann, id)
    asks(bo, id, day(5, 1))
    expect ann.send(Server.holding.keep(stale)) fails e and e.code == "changed_elsewhere"
    expect card_for(ann, id).item.asks.size == 1
  })
}

test "a borrower has to call off a promise before doing anything else with the item" {
  play(() => {
    (ann, bo, cy, id) = class_with_sling()
    hand(id, ann, bo, day(5, 1))
    relists(bo, id)
    asks(cy, id, day(5, 1))
    says_yes(bo, id)
    expect relists(bo, id) fails e and e.message == "Call off your promise first."
    expect brings_home(bo, id) fails e and e.kind is :forbidden
  })
}

test "a chain is shown to those who are in it, and afterwards only to the owner" {
  play(() => {
    (ann, bo, cy, id) = class_with_sling()
    hand(id, ann, bo, day(5, 1))
    everyone = [copy ann, bo, cy]
    expect everyone.map(parent => card_for(parent, id).chain.size) == [1, 1, 0]
    welcomes(ann, id)
    expect everyone.map(parent => card_for(parent, id).past_chains.size) == [1, 0, 0]
  })
}

// ## Through the page

test "a borrower who finishes early passes it on, and the owner can follow" with test_tabs {
  play(() => {
    (ann, bo, cy, id) = class_with_sling()
    hand(id, ann, bo, day(5, 1))
    (owner, holder) = (ann.open_tab("/items/{id}"), bo.open_tab("/items/{id}"))
    expect cy.open_tab("/").texts(css(".taken p")) == ["Ann's, with Bo · due May 1"]
    holder.click("Pass it on")
    holder.click("Put it on the board")
    expect_next_step(holder, "Next: another parent, or back to Ann by May 1", "It's on the board.")
    expect_next_step(owner, "Bo is offering it on", "Whoever has it, it's due back by May 1.")
    expect cy.open_tab("/").texts(css(".tile p")) == ["Ann's, with Bo · until May 1"]

    asks(cy, id, day(4, 1), "Yes please")
    expect_next_step(
      holder,
      "1 parent is asking for it",
      "Choose who has it next, or take it back to Ann by May 1.",
    )
    holder.click("Say yes to Cy")
    holder.click("Promise it")
    expect_next_step(holder, "Next: hand it to Cy", "It stays in your name until Cy confirms.")
    expect_next_step(owner, "Bo is passing it to Cy", "It will then be due on Apr 1.")
    expect owner.count(css(".message")) == 0

    holder.click("Call it off")
    holder.click("Take it off the board")
    expect_next_step(owner, "With Bo until May 1", "It comes back to you after that.")
  })
}

test "an item that can't be passed on goes home, and is lent again" with test_tabs {
  play(() => {
    (ann, bo, _, id) = class_with_sling(may_pass_on: false)
    hand(id, ann, bo, day(5, 1))
    holder = bo.open_tab("/items/{id}")
    expect_next_step(holder, "Next: back to Ann by May 1", "It can't be passed on.")
    expect holder.texts(css(".next-step button")) == ["Give it back", "Keep it longer"]
    holder.click("Give it back")
    holder.type("When will you hand it over?", "On Tuesday")
    holder.click("Tell Ann")
    expect_next_step(
      holder,
      "Next: hand it back to Ann",
      "It stays in your name until Ann confirms.",
    )

    owner = ann.open_tab("/items/{id}")
    expect owner.is_visible("Bo is bringing it back") and owner.is_visible("Bo: On Tuesday")
    expect owner.texts(css("[href='/lending'] .count")) == ["1"]
    owner.click("It's back with me")
    owner.click("Yes, I have it")
    owner.click("Lend it again")
    owner.type("Back with you by", "2027-08-01")
    owner.click("Offer it")
    expect_next_step(owner, "On the board until Aug 1", "Nobody has asked for it yet.")
    expect owner.texts(css(".tag li"))[1..]
      == ["No passing on: straight home afterwards", "Wash cold"]
  })
}

test "a holder is told when they're late, given more time, or asked for the item" with test_tabs {
  play(() => {
    (ann, bo, _, id) = class_with_sling()
    hand(id, ann, bo, day(3, 1))
    wait(40h)
    (owner, holder) = (ann.open_tab("/items/{id}"), bo.open_tab("/items/{id}"))
    expect_next_step(holder, "Next: back to Ann, as soon as you can", "It was due on Mar 1.")
    expect_next_step(owner, "Still with Bo", "It was due back on Mar 1.")
    expect holder.is_visible("2 days late") and not holder.is_visible("Pass it on")

    owner.click("Give more time")
    owner.type("New date", "2027-04-01")
    owner.click("Move the date")
    owner.click("Ask for it back")
    owner.click("Ask for it")
    expect_next_step(
      holder,
      "Next: back to Ann, who would like it early",
      "Your loan runs until Apr 1.",
    )
    owner.click("No hurry after all")
    expect_next_step(
      holder,
      "Next: back to Ann by Apr 1",
      "If you finish early, you can pass it on.",
    )
  })
}

test "a borrower who was bringing it home can say that they still need it" with test_tabs {
  play(() => {
    (ann, bo, cy, id) = class_with_sling()
    _ = classmate(ann, "Di")
    hand(id, ann, bo, day(4, 1))
    holder = bo.open_tab("/items/{id}")
    holder.click("Give it back")
    holder.click("Tell Ann")
    expect_next_step(cy.open_tab("/items/{id}"), "On its way home", "Bo has finished with it.")
    holder.click("I still need it")
    expect told(ann)[2..] == ["Bo is bringing “Sling” back.", "Bo still needs “Sling” after all."]
    expect_next_step(
      holder,
      "Next: back to Ann by Apr 1",
      "If you finish early, you can pass it on.",
    )
  })
}

test "a holder is asked before taking an item off the board turns anyone down" with test_tabs {
  play(() => {
    (ann, bo, cy, id) = class_with_sling()
    _ = classmate(ann, "Di")
    asks(bo, id, day(4, 1))
    asks(cy, id, day(5, 1))
    owner = ann.open_tab("/items/{id}")
    owner.click("Take it off the board")
    expect owner.is_visible("Say no to everyone who has asked?")
    owner.click("Cancel")
    expect card_for(ann, id).item.asks.map(it => it.parent.name) == ["Bo", "Cy"]
    owner.click("Take it off the board")
    owner.click("Take it off")
    expect_next_step(owner, "At home with you", "It isn't on the board.")
    for asker in [bo, cy] {
      expect told(asker) == ["“Sling” isn't coming to you this time."]
    }
  })
}
