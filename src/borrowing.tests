import tasks
import test_tabs { BrowserTab, css }
import server/scenarios { TestClient, becomes_true, kill, start, wait }
import ./holding
import ./item { Terms }
import ./main { play }
import ./owning
import ./samples { day }
import ./scenes {
  asks, card_for, class_with_sling, classmate, confirms, expect_next_step, holder_name, keeps,
  offers_until, says_yes, seen_by, withdraws,
}

with scenarios

test "the holder changes when the promised parent confirms, and not before" {
  play(() => {
    (ann, bo, cy, id) = class_with_sling()
    asks(cy, id, day(5, 1))
    asks(bo, id, day(5, 1))
    expect confirms(bo, id) fails e and e.message == "It isn't promised to you."
    says_yes(ann, id)
    expect confirms(ann, id) fails e and e.kind is :forbidden
    expect confirms(cy, id) fails e and e.kind is :forbidden
    expect holder_name(cy, id) == "Ann"

    confirms(bo, id)
    expect holder_name(cy, id) == "Bo" and card_for(cy, id).item.due == day(5, 1)
    expect card_for(cy, id).item.asks.is_empty()
    expect confirms(bo, id) fails e and e.message == "You already have it."
  })
}

test "a parent can ask for any date from today to the return date" {
  play(() => {
    (ann, bo, _, id) = class_with_sling()
    expect asks(bo, id, day(2, 28)) fails e and e.message == "That date has already passed."
    expect asks(bo, id, day(6, 2)) fails e and e.message == "It has to be back before then."
    expect asks(ann, id, day(6, 1)) fails e and e.message == "That's your own."
    asks(bo, id, day(3, 1))
    asks(bo, id, day(6, 1))
    expect card_for(ann, id).item.asks.map(it => it.until) == [day(6, 1)]
  })
}

test "nobody agrees to conditions that they haven't seen" {
  play(() => {
    (ann, bo, cy, id) = class_with_sling()
    asks(cy, id, day(6, 1))
    stale = seen_by(bo, id)
    sooner = Terms { back_by: day(4, 1), may_pass_on: false, care: "" }
    ann.send(Server.owning.set_terms(seen_by(ann, id), sooner))
    expect bo.send(Server.borrowing.ask(stale, day(3, 20), "")) fails e
      and e.code == "changed_elsewhere"

    says_yes(ann, id)
    expect card_for(cy, id).item.handover?.until == day(4, 1)
    expect ann.send(Server.owning.set_terms(seen_by(ann, id), sooner)) fails e
      and e.kind is :forbidden
    confirms(cy, id)
    expect card_for(cy, id).item.due == day(4, 1)
    expect ann.send(Server.owning.set_terms(seen_by(ann, id), sooner)) fails e
      and e.kind is :forbidden
    expect ann.send(Server.owning.remove(seen_by(ann, id))) fails e and e.kind is :forbidden
  })
}

test "a holder can't accept a request that has changed or been withdrawn" {
  play(() => {
    (ann, bo, _, id) = class_with_sling()
    asks(bo, id, day(3, 8))
    accepting = Server.holding.accept(id, Seen.of(card_for(ann, id).item.asks[0]), "")
    expect bo.send(accepting) fails e and e.message == "Only the parent who has it can do that."
    asks(bo, id, day(6, 1))
    expect ann.send(accepting) fails e and e.code == "changed_elsewhere"
    withdraws(bo, id)
    expect ann.send(accepting) fails e and e.message == "They're no longer asking for it."
  })
}

test "nobody confirms a loan that ends on another day than their screen says" {
  play(() => {
    (ann, bo, _, id) = class_with_sling()
    asks(bo, id, day(5, 1))
    says_yes(ann, id)
    stale = seen_by(bo, id)
    bo.send(Server.borrowing.withdraw(stale))
    asks(bo, id, day(3, 2))
    says_yes(ann, id)
    expect bo.send(Server.borrowing.receive(stale)) fails e and e.code == "changed_elsewhere"
  })
}

test "a handover can't be confirmed after the loan would have ended" {
  play(() => {
    (ann, bo, _, id) = class_with_sling()
    asks(bo, id, day(3, 1))
    says_yes(ann, id)
    wait(16h)
    expect confirms(bo, id) fails e and e.kind is :forbidden
    expect card_for(bo, id).item.stage == :on_offer
  })
}

test "of two yeses at once, only one is a promise" {
  play(() => {
    (ann, bo, cy, id) = class_with_sling()
    asks(bo, id, day(5, 1))
    asks(cy, id, day(5, 1))
    yeses = card_for(ann, id).item.asks.map(it => Server.holding.accept(id, Seen.of(it), ""))
    simulate(only: [], () => {
      replies = tasks.map_index(2, i => ann.post_call(yeses[i]))
      expect replies.map(reply => reply.status()).sorted() == [200, 403]
    })
  })
}

test "if a promise is called off just as it's confirmed, exactly one of those happens" {
  play(() => {
    (ann, bo, _, id) = class_with_sling()
    asks(bo, id, day(5, 1))
    says_yes(ann, id)
    calling_off = Server.holding.call_off(seen_by(ann, id))
    confirming = Server.borrowing.receive(seen_by(bo, id))
    simulate(only: [], () => {
      replies = tasks.map_index(2, i => if i == 0 {
        ann.post_call(calling_off)
      } else {
        bo.post_call(confirming)
      })

      expect replies.map(reply => reply.status()).sorted() == [200, 403]
      expect holder_name(ann, id) == (if replies[0].status() == 200 { "Ann" } else { "Bo" })
    })
  })
}

test "a confirmation outlasts a restart, and can safely be sent again" {
  play(() => {
    (ann, bo, _, id) = class_with_sling()
    asks(bo, id, day(5, 1))
    says_yes(ann, id)
    (same_call, confirming) =
      (bo.with_header("idempotency-key", "k1"), Server.borrowing.receive(seen_by(bo, id)))
    same_call.send(confirming)
    kill()
    start([])
    expect holder_name(ann, id) == "Bo"
    same_call.send(confirming)
  })
}

// ## Through the page

test "a parent asks, the owner says yes, and the parent confirms" with test_tabs {
  play(() => {
    (ann, bo, cy, id) = class_with_sling()
    asker = bo.open_tab("/")
    asker.click("Sling")
    expect_next_step(asker, "Free to borrow until Jun 1", "You'd collect it from Ann.")
    asker.click("Ask to borrow it")
    asker.type("Until when?", "2027-06-02")
    asker.click("Send my request")
    expect asker.is_visible("It has to be back before then.")
    asker.type("Until when?", "2027-05-01")
    asker.type("A message, if you like", "For our holiday")
    asker.click("Send my request")
    expect_next_step(asker, "Waiting for Ann to answer", "You've asked for it until May 1.")

    asks(cy, id, day(4, 1))
    owner = ann.open_tab("/items/{id}")
    expect_next_step(owner, "2 parents are asking for it", "You choose who has it next.")
    expect owner.texts(css(".requests strong")) == ["Bo, until May 1", "Cy, until Apr 1"]
    owner.click("Say yes to Bo")
    owner.type("When will you hand it over?", "On Tuesday")
    owner.click("Promise it")
    expect_next_step(owner, "Next: hand it to Bo", "It stays in your name until Bo confirms.")

    expect_next_step(
      asker,
      "Ann said yes",
      "Confirm once it's in your hands. It's then yours until May 1.",
    )
    expect asker.texts(css(".message")) == ["Bo: For our holiday", "Ann: On Tuesday"]
    expect asker.texts(css(".next-step button")) == ["I've got it", "I don't need it now"]
    asker.click("I've got it")
    asker.click("Yes, I have it")
    expect_next_step(
      asker,
      "Next: back to Ann by May 1",
      "If you finish early, you can pass it on.",
    )
    expect_next_step(owner, "With Bo until May 1", "It comes back to you after that.")
  })
}

test "a request can be turned down, or taken back" with test_tabs {
  play(() => {
    (ann, bo, cy, id) = class_with_sling()
    asks(bo, id, day(5, 1))
    asks(cy, id, day(4, 1))
    owner = ann.open_tab("/items/{id}")
    owner.click("Not this time, Bo")
    expect owner.texts(css(".requests strong")) == ["Cy, until Apr 1"]
    cy.open_tab("/items/{id}").click("I don't need it now")
    expect_next_step(owner, "On the board until Jun 1", "Nobody has asked for it yet.")
  })
}

test "a holder's own answers don't count as changes that they haven't seen" with test_tabs {
  play(() => {
    (ann, bo, cy, id) = class_with_sling()
    asks(bo, id, day(5, 1))
    asks(cy, id, day(4, 1))
    owner = ann.open_tab("/items/{id}")
    for button in ["Not this time, Bo", "Not this time, Cy", "Take it off the board"] {
      owner.click(button)
      wait(1s)
    }

    expect_next_step(owner, "At home with you", "It isn't on the board.")
  })
}

test "a promised item keeps its earlier requests, and takes no second yes or new request"
    with test_tabs {
  play(() => {
    (ann, bo, cy, id) = class_with_sling()
    asks(classmate(ann, "Di"), id, day(5, 1))
    asks(cy, id, day(4, 1))
    says_yes(ann, id)
    owner = ann.open_tab("/items/{id}")
    expect owner.texts(css(".next-step h3, .requests strong")) == ["Also asking", "Di, until May 1"]
    expect owner.texts(css(".requests button")) == ["Not this time"]
    expect says_yes(ann, id) fails e and e.message == "You've already promised it."
    expect_next_step(
      bo.open_tab("/items/{id}"),
      "Promised to another parent",
      "It may come round again.",
    )
    expect asks(bo, id, day(4, 1)) fails e and e.message == "It has already been promised."
  })
}

test "a change stops an asker's next press only, whichever button they press after it"
    with test_tabs {
  play(() => {
    (ann, bo, _, id) = class_with_sling()
    asks(bo, id, day(4, 1))
    tab = bo.open_tab("/items/{id}")
    offers_until(ann, id, day(5, 1))
    wait(5s)
    tab.click("I don't need it now")
    expect tab.screen().contains("this has changed since you opened it")
    tab.click("Change my request")
    tab.type("Until when?", "2027-04-10")
    tab.click("Send my request")
    expect_next_step(tab, "Waiting for Ann to answer", "You've asked for it until Apr 10.")
  })
}

test "a request that's being written outlasts its button, and is told why it's too late"
    with test_tabs {
  play(() => {
    (ann, bo, _, id) = class_with_sling()
    tab = bo.open_tab("/items/{id}")
    tab.click("Ask to borrow it")
    keeps(ann, id)
    wait(5s)
    for _ in 0..2 { tab.click("Send my request") }
    expect tab.is_visible("It isn't on offer any more.")
  })
}
