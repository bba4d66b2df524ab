// A borrower keeping an item longer. Each scene starts at 9 am on March 1.
import tasks
import test_tabs { css }
import time { Date }
import server/scenarios { TestClient, wait }
import ./account { signed_in }
import ./board
import ./holding
import ./main { play }
import ./owning
import ./samples { day }
import ./scenes {
  asks, brings_home, calls_off, card_for, class_with_sling, expect_next_step, gives_more_time, hand,
  joins, keeps, keeps_longer, lend, quits, relists, removes, says_yes, seen_by, told, wants_back,
}
import ./waiting

with scenarios

// Bo has Ann's sling until April 1, and it's to be home by June 1.
fn class_with_loan(may_pass_on: Bool = true) -> (TestClient, TestClient, TestClient, Text) {
  (ann, bo, cy, id) = class_with_sling(may_pass_on)
  hand(id, ann, bo, day(4, 1))
  (ann, bo, cy, id)
}

fn expect_refusal(parent: TestClient, id: Str, reason: Str) {
  before = card_for(parent, id)
  expect keeps_longer(parent, id, day(5, 1)) fails e
    and e.kind is :forbidden
    and e.message == reason
  expect card_for(parent, id) == before and not before.allowed.has(:keep_longer)
}

fn chain_dates(parent: TestClient, id: Str) -> List<Date> {
  card_for(parent, id).chain.map(it => it.until)
}

// Sessions don't last that long, so this returns a new one for Ann and for Bo.
fn after_days(days: Int) -> (TestClient, TestClient) {
  wait(24h * days)
  (signed_in("Ann"), signed_in("Bo"))
}

test "the owner is told once, and the board, the chain and the reminders follow the new date" {
  set_time_limit(3m)
  may_pass_on = each(true, false)
  play(() => {
    (ann, bo, cy, id) = class_with_loan(may_pass_on)
    (terms, owners_news, own_news) = (card_for(ann, id).item.terms, told(ann), told(bo))
    wait(24h * 19)
    keeps_longer(bo, id, day(5, 1))
    expect told(ann) == owners_news + [Text("Bo is keeping “Sling” until May 1.")]
    for parent in [copy ann, copy bo, copy cy] {
      expect parent.send(Server.board.all()).map(card => card.item.due) == [day(5, 1)]
    }

    expect card_for(ann, id).item.terms == terms and terms.back_by == day(6, 1)
    expect chain_dates(ann, id) == [day(5, 1)] and told(cy).is_empty()
    expect told(after_days(38).1) == own_news
    (owner, holder) = after_days(1)
    expect told(holder) == own_news + [Text("“Sling” is due back with Ann by May 1.")]
    expect told(owner).size == owners_news.size + 1
  })
}

test "only the borrower can, to a later date that's within the owner's" {
  play(() => {
    (ann, bo, cy, id) = class_with_loan()
    for until in [day(3, 31), day(4, 1)] {
      expect keeps_longer(bo, id, until) fails e
        and e.message == "Choose a later date than the one you have now."
    }

    for other in [copy ann, copy cy] {
      expect_refusal(other, id, "You aren't borrowing it.")
      expect card_for(other, id).latest_due is none
    }

    expect_refusal(ann, lend(ann, "Cot"), "You aren't borrowing it.")
    for until in [day(5, 1), day(6, 1)] {
      keeps_longer(bo, id, until)
      expect keeps_longer(bo, id, day(6, 2)) fails e
        and e.message == "You can't keep it past June 1."
      expect card_for(bo, id).item.due == until
    }
  })
}

test "they can on the day that it's due, but not once it's late" {
  set_time_limit(3m)
  play(() => {
    (_, _, _, id) = class_with_loan()
    keeps_longer(after_days(31).1, id, day(4, 10))
    (ann, bo) = after_days(10)
    expect_refusal(bo, id, "It's late, so only its owner can give you more time.")
    gives_more_time(ann, id, day(4, 15))
    expect told(bo).last() == "Ann says you can keep “Sling” until April 15."
    keeps_longer(bo, id, day(4, 20))
    expect told(ann).filter(text => text.contains("is keeping"))
      == ["Bo is keeping “Sling” until April 10.", "Bo is keeping “Sling” until April 20."]
  })
}

test "they can't while anyone is in line, though the owner can still give more time" {
  play(() => {
    (ann, bo, cy, id) = class_with_loan()
    joins(cy, id)
    expect_refusal(bo, id, "Someone is waiting for it.")
    gives_more_time(ann, id, day(4, 5))
    expect card_for(bo, id).item.due == day(4, 5)
    quits(cy, id)
    keeps_longer(bo, id, day(5, 1))
    expect card_for(cy, id).item.due == day(5, 1)
  })
}

test "they can't while it's wanted back, on offer, promised or on its way home" {
  play(() => {
    (ann, bo, cy, id) = class_with_loan()
    wants_back(ann, id, true)
    expect_refusal(bo, id, "Its owner has asked for it back.")
    expect card_for(ann, id).item.is_wanted_back
    wants_back(ann, id, false)
    relists(bo, id)
    expect_refusal(bo, id, "It's on offer. Take it off the board first.")
    asks(cy, id, day(4, 1))
    says_yes(bo, id)
    expect_refusal(bo, id, "You've promised it to someone.")
    calls_off(bo, id)
    brings_home(bo, id)
    expect_refusal(bo, id, "You've said that you're bringing it home.")
    keeps(bo, id)
    keeps_longer(bo, id, day(5, 1))
    expect card_for(ann, id).item.due == day(5, 1)
  })
}

test "a removed borrower is refused in the same words, whether or not anyone is in line" {
  is_waited_for = each(true, false)
  play(() => {
    (ann, bo, cy, id) = class_with_loan()
    if is_waited_for { joins(cy, id) }
    removes(ann, "Bo")
    expect_refusal(bo, id, "It can only go home now.")
    expect card_for(ann, id).item.due == day(4, 1)
  })
}

test "a removed owner's item can't be kept longer" {
  play(() => {
    (ann, bo, cy, _) = class_with_loan()
    bath = lend(bo, "Bath")
    hand(bath, bo, cy, day(4, 1))
    removes(ann, "Bo")
    expect_refusal(cy, bath, "It can only go home now.")
  })
}

test "an onward loan can be kept only as long as the one it came from, which doesn't move" {
  play(() => {
    (ann, bo, cy, id) = class_with_loan()
    keeps_longer(bo, id, day(4, 20))
    relists(bo, id)
    hand(id, bo, cy, day(3, 15))
    givers_news = told(bo)
    expect_refusal(bo, id, "You aren't borrowing it.")
    expect keeps_longer(cy, id, day(4, 21)) fails e
      and e.message == "You can't keep it past April 20."
    keeps_longer(cy, id, day(4, 10))
    expect chain_dates(ann, id) == [day(4, 20), day(4, 10)] and told(bo) == givers_news
    expect told(ann).last() == "Cy is keeping “Sling” until April 10."
    keeps_longer(cy, id, day(4, 20))
    expect chain_dates(ann, id) == [day(4, 20), day(4, 20)]
  })
}

test "a race with joining the line or asking for it back has just one winner" {
  is_recall = each(true, false)
  play(() => {
    (ann, bo, cy, id) = class_with_loan()
    parents = [copy bo, copy bo, if is_recall { copy ann } else { copy cy }]
    calls = [
      Server.holding.keep_longer(seen_by(bo, id), day(5, 1)),
      Server.holding.keep_longer(seen_by(bo, id), day(4, 15)),
      if is_recall {
        Server.owning.set_wanted_back(seen_by(ann, id), true)
      } else {
        Server.waiting.join(seen_by(cy, id))
      },
    ]
    simulate(only: [], () => {
      were_taken = tasks.map_index(3, i => parents[i].post_call(calls[i]).status() == 200)
      expect were_taken.count(it => it) == 1
      card = card_for(ann, id)
      expect were_taken
        == [card.item.due == day(5, 1), card.item.due == day(4, 15), card.item.due == day(4, 1)]
      expect were_taken[2] == (card.item.is_wanted_back or card.line.size > 0)
    })
  })
}

// ## Through the page

test "the form gives the latest date, and the button goes once that's taken" with test_tabs {
  play(() => {
    (ann, bo, cy, id) = class_with_loan()
    (owner, tab) = (ann.open_tab("/items/{id}"), bo.open_tab("/items/{id}"))
    expect not owner.is_visible("Keep it longer")
    expect not cy.open_tab("/items/{id}").is_visible("Keep it longer")
    tab.click("Keep it longer")
    expect tab.is_visible("The latest you can have is Jun 1.")
    for (typed, refusal) in [
      ("2027-04-01", "Choose a later date than the one you have now."),
      ("2027-06-02", "You can't keep it past June 1."),
    ] {
      tab.type("Until when?", typed)
      tab.click("Move the date")
      expect tab.is_visible(refusal)
    }

    tab.type("Until when?", "2027-05-01")
    tab.click("Move the date")
    expect_next_step(tab, "Next: back to Ann by May 1", "If you finish early, you can pass it on.")
    expect_next_step(owner, "With Bo until May 1", "It comes back to you after that.")
    expect owner.texts(css(".chain small"))[1..] == ["since Mar 1 · lent until May 1", "by May 1"]
    expect owner.is_visible("Home by June 1, 2027")
    expect cy.open_tab("/").texts(css(".taken p")) == ["Ann's, with Bo · due May 1"]

    tab.click("Keep it longer")
    tab.type("Until when?", "2027-06-01")
    tab.click("Move the date")
    expect tab.texts(css(".next-step button")) == ["Pass it on", "Give it back"]
    joins(cy, id)
    tab.reload()
    expect tab.texts(css(".line p")) == ["1 parent is waiting."]
  })
}

test "a parent who was passed an item is shown the giver's date as their latest" with test_tabs {
  play(() => {
    (_, bo, cy, id) = class_with_loan()
    relists(bo, id)
    hand(id, bo, cy, day(3, 15))
    tab = cy.open_tab("/items/{id}")
    tab.click("Keep it longer")
    expect tab.is_visible("The latest you can have is Apr 1.")
    tab.type("Until when?", "2027-04-01")
    tab.click("Move the date")
    expect tab.texts(css(".next-step button")) == ["Pass it on", "Give it back"]
  })
}

test "the page says why not, if someone joins the line or it's wanted back" with test_tabs {
  is_recall = each(true, false)
  play(() => {
    (ann, bo, cy, id) = class_with_loan()
    tab = bo.open_tab("/items/{id}")
    tab.click("Keep it longer")
    tab.type("Until when?", "2027-05-01")
    if is_recall { wants_back(ann, id, true) }

    joins(cy, id)
    wait(5s)
    tab.click("Move the date")
    if is_recall {
      // As with any decision, the first press only says that the item has changed.
      expect tab.screen().contains("this has changed since you opened it")
      tab.click("Move the date")
    }

    expect tab.is_visible(
      if is_recall { "Its owner has asked for it back." } else { "Someone is waiting for it." }
    )
    tab.click("Cancel")
    expect not tab.is_visible("Keep it longer")
    expect tab.texts(css(".line p"))
      == ["1 parent is waiting. You can't keep it longer while anyone is in line."]
  })
}
