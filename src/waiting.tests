import tasks
import test_tabs { css }
import server/scenarios { TestClient, wait }
import ./board
import ./leaving
import ./main { play }
import ./owning
import ./samples { day }
import ./scenes {
  Five, asks, card_for, class_seen_by, class_with_line, class_with_sling, classmate,
  expect_next_step, hand, joins, keeps, leaves, lend, names_in_line, place, quits, relists, removes,
  says_yes, seen_by, told, welcomes, withdraws,
}

with scenarios

test "the owner and the holder see who is waiting, and the others only how many" {
  play(() => {
    (Five { ann, bo, cy, di, ed }, id) = class_with_line()
    expect told(bo)[1..] == ["Cy is waiting for “Sling”."]
    for parent in [copy ann, copy bo] {
      expect names_in_line(parent, id) == ["Cy", "Di"]
      expect joins(parent, id) fails e and e.kind is :forbidden
    }

    expect place(di, id) == (some(2), 2) and place(ed, id) == (none, 2)
    for parent in [copy di, copy ed] {
      expect not parent.post_call(Server.board.one(id)).contains("\"Cy\"")
    }

    expect di.send(Server.board.mine()).in_line.map(card => card.id) == [id]
    expect joins(cy, id) fails e and e.message == "You're already in its line."
    expect quits(ed, id) fails e and e.message == "You aren't in its line."
    quits(cy, id)
    joins(cy, id)
    expect names_in_line(ann, id) == ["Di", "Cy"] and told(bo).size == 2
  })
}

test "nobody joins the line for what they could ask for" {
  play(() => {
    (Five { ann, cy, .. }, _) = class_with_line()
    expect joins(cy, lend(ann, "Cot")) fails e and e.message == "You can ask for it now."
  })
}

test "a line outlasts a homecoming and a leaver, and closes when its item goes" {
  owner_leaves = each(true, false)
  play(() => {
    (Five { ann, cy, di, .. }, id) = class_with_line()
    welcomes(ann, id)
    leaves(cy)
    expect names_in_line(ann, id) == ["Di"]
    ann.send(
      if owner_leaves {
        Server.leaving.leave(class_seen_by(ann))
      } else {
        Server.owning.remove(seen_by(ann, id))
      }
    )
    expect told(di) == ["The line for “Sling” has closed."] and told(cy).is_empty()
  })
}

test "a holder who is settling up sees no line, and isn't told when one starts" {
  play(() => {
    (Five { ann, bo, cy, di, ed }, id) = class_with_line()
    removes(ann, "Bo")
    (updates, card) = (told(bo), card_for(bo, id))
    quits(cy, id)
    quits(di, id)
    joins(ed, id)
    expect told(bo) == updates and card_for(bo, id) == card and card.line == cards.ShownLine {}
    expect names_in_line(ann, id) == ["Ed"]
  })
}

test "parents who join at once each get one place, and the holder is told once" {
  play(() => {
    (Five { bo, cy, di, ed, .. }, id) = class_with_line()
    quits(cy, id)
    quits(di, id)
    joiners = [copy cy, copy di, copy ed, copy ed]
    calls = joiners.map(parent => Server.waiting.join(seen_by(parent, id)))
    simulate(only: [], () => {
      replies = tasks.map_index(4, i => joiners[i].post_call(calls[i]))
      expect replies.map(reply => reply.status()).sorted() == [200, 200, 200, 403]
      names = names_in_line(bo, id)
      expect names.sorted() == ["Cy", "Di", "Ed"]
      expect told(bo)[2..] == ["{names[0]} is waiting for “Sling”."]
    })
  })
}

test "a parent can have 20 open requests, counting promises, and 20 places in lines" {
  set_time_limit(2m)
  play(() => {
    (Five { ann, cy, ed, .. }, sling) = class_with_line()
    var offered = List<Text>(), kept = List<Text>()
    for number in 1..=20 {
      offered.push(lend(ann, "Vest {number}"))
      asks(ed, offered[number - 1], day(3, number))
      kept.push(lend(ann, "Hat {number}"))
      keeps(ann, kept[number - 1])
      joins(ed, kept[number - 1])
    }

    says_yes(ann, offered[5])
    (cot, pram) = (lend(cy, "Cot"), lend(cy, "Pram"))
    expect asks(ed, cot, day(4, 1)) fails e and e.message.contains("up to 20 open requests")
    expect joins(ed, sling) fails e and e.message.contains("up to 20 lines")
    asks(ed, offered[1], day(4, 1))
    withdraws(ed, offered[2])
    asks(ed, cot, day(4, 1))
    expect asks(ed, pram, day(4, 1)) fails e and e.kind is :invalid
    wait(15h)  // His first request lapses.
    asks(ed, pram, day(4, 1))
    quits(ed, kept[0])
    joins(ed, sling)
  })
}

// ## Through the page

test "a parent joins a line, sees their place wherever the item is, and leaves" with test_tabs {
  play(() => {
    (Five { ann, bo, ed, .. }, id) = class_with_line()
    tab = ed.open_tab("/")
    expect tab.texts(css(".taken .badge")) == ["2 waiting"]
    tab.click("Sling")
    expect tab.texts(css(".line p")) == ["2 parents are waiting."]
    tab.click("Join the line")
    expect tab.texts(css(".line p")) == ["3 parents are waiting. You're 3rd."]
    expect tab.count(css(".line li")) == 0 and not tab.screen().contains("Cy")
    for parent in [copy ann, copy bo] {
      other = parent.open_tab("/items/{id}")
      expect other.texts(css(".line strong")) == ["Cy", "Di", "Ed"]
      expect not other.is_visible("Join the line")
    }

    expect bo.open_tab("/borrowing").texts(css(".waiting")) == ["3 waiting"]
    tab.click("Borrowing")
    expect tab.texts(css("main h2")) == ["In line for"]
    expect tab.texts(css(".waiting")) == ["You're 3rd of 3 waiting"]
    tab.click("Sling")
    tab.click("Leave the line")
    tab.click("Leave it")
    expect tab.texts(css(".next-step button")) == ["Join the line"]
    tab.click("Borrowing")
    expect tab.is_visible("You aren't borrowing anything.")
  })
}

test "each parent is shown as much of a turn as they may know" with test_tabs {
  play(() => {
    (Five { ann, bo, cy, di, ed }, id) = class_with_line()
    relists(bo, id)
    badges = [copy ann, copy cy, copy di, copy ed].map(parent => {
      parent.open_tab("/").texts(css(".tile .badge"))[..2].join(", ")
    })

    expect badges == [
      "Kept for Cy, 2 waiting",
      "Your turn, You're 1st of 2 waiting",
      "Kept for someone, You're 2nd of 2 waiting",
      "Kept for someone, 2 waiting",
    ]

    (holder, first) = (bo.open_tab("/items/{id}"), cy.open_tab("/items/{id}"))
    second = di.open_tab("/items/{id}")
    headline = "Next: another parent, or back to Ann by May 1"
    expect_next_step(holder, headline, "It's Cy's turn to ask for it.")
    expect holder.texts(css(".line li:first-child .badge")) == ["Their turn"]
    expect holder.count(css(".line .badge")) == 1
    expect_next_step(second, "Being kept for someone", "Those in its line each get a turn first.")
    expect second.texts(css(".next-step button")) == ["Leave the line"]
    what_to_do = "Ask by Mar 3, or say “Not this time” to keep your place."
    expect_next_step(first, "It's your turn", what_to_do)
    expect first.texts(css("[href='/borrowing'] .count")) == ["1"]
    first.click("Not this time")
    expect first.texts(css(".line p")) == ["2 parents are waiting. You're 1st."]
    expect first.count(css("[href='/borrowing'] .count")) == 0
    expect_next_step(second, "It's your turn", what_to_do)
  })
}

test "a parent whose turn it is counts the days left to ask, until they ask" with test_tabs {
  play(() => {
    (ann, bo, cy, id) = class_with_sling()
    hand(id, ann, bo, day(4, 1))
    joins(cy, id)
    wait(24h * 9)
    relists(bo, id)
    expect_counts(cy, id, "2 days left to ask")
    expect_counts(bo, id, "3 weeks left")
    wait(24h)
    expect_counts(cy, id, "1 day left to ask")
    wait(24h)
    expect_counts(cy, id, "Last day to ask")
    asks(cy, id, day(4, 1))
    expect_counts(cy, id, "2 weeks left")
  })
}

// Reads the count on the item's screen, the Borrowing list and the board, whose tile keeps its
// date.
fn expect_counts(parent: TestClient, id: Str, count: Text) {
  tab = parent.open_tab("/items/{id}")
  expect tab.texts(css(".time-left")) == [count]
  for screen in ["/borrowing", "/"] {
    tab.visit(screen)
    expect tab.texts(css(".time-left")) == [count]
  }

  expect tab.texts(css(".tile p"))[0].ends_with("until Apr 1")
  tab.close()  // An open tab would keep calling the server as the days pass.
}

test "a parent changes the date on their request without giving up their turn" with test_tabs {
  play(() => {
    (Five { bo, cy, .. }, id) = class_with_line()
    relists(bo, id)
    asks(cy, id, day(4, 20), "Yes please")
    tab = cy.open_tab("/items/{id}")
    tab.click("Change my request")
    expect tab.value("Until when?") == "2027-04-20"
    tab.type("Until when?", "2027-04-25")
    tab.click("Send my request")
    expect_next_step(tab, "Waiting for Bo to answer", "You've asked for it until Apr 25.")
    card = card_for(bo, id)
    expect card.item.asks[0].message == "Yes please" and card.line.kept_for?.name == "Cy"
    tab.click("Borrowing")
    expect tab.texts(css("main h2, .waiting")) == ["Asked for", "You're 1st of 2 waiting"]
  })
}

test "a holder is told of the turns before offering, and a parent of what they'd lose by leaving"
    with test_tabs {
  play(() => {
    (ann, bo, cy, id) = class_with_sling()
    di = classmate(ann, "Di")
    hand(id, ann, bo, day(4, 1))
    joins(cy, id)
    joins(di, id)
    holder = bo.open_tab("/items/{id}")
    holder.click("Pass it on")
    expect holder.is_visible(
      "It goes on the board until Apr 1, on Ann's conditions. Those in its line each get a turn to ask, and you say yes or no."
    )
    holder.click("Put it on the board")
    for (parent, warning) in [
      (cy, "You'll lose your place and your turn, with any request or promise."),
      (di, "You'll lose your place."),
    ] {
      tab = parent.open_tab("/items/{id}")
      tab.click("Leave the line")
      expect tab.is_visible(warning)
    }
  })
}
