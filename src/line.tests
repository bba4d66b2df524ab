// The turns that parents in line take. Each scene starts at 9 am on March 1.
import calls { Seen }
import tasks
import server/scenarios { TestClient, kill, start, wait }
import ./account { signed_in }
import ./board
import ./borrowing
import ./cards
import ./main { play }
import ./samples { day }
import ./scenes {
  Five, asks, calls_off, card_for, class_with_line, class_with_sling, classmate, confirms,
  gives_more_time, hand, holder_name, joins, leaves, lend, names_in_line, offers_until, place,
  quits, relists, removes, says_no, says_yes, seen_by, told, wants_back, welcomes, withdraws,
}

with scenarios

fn your_turn(last_day: Str) -> Text {
  "It's your turn for “Sling”. You have until {last_day} to ask for it."
}

const lost_place = "Your turn for “Sling” ran out, so you've lost your place in line."

const turn_over =
  "“Sling” is no longer on offer, so your turn is over. You keep your place in line."

fn whose_turn(parent: TestClient, id: Str) -> Text? { card_for(parent, id).line.kept_for?.name }

fn expect_kept_from(parent: TestClient, id: Str) {
  expect asks(parent, id, day(5, 1)) fails e
    and e.message == "It's being kept for someone in its line."
  expect card_for(parent, id).line.is_kept and whose_turn(parent, id) is none
}

test "a parent who asks in their turn keeps it until they have the item" {
  play(() => {
    (Five { ann, bo, cy, di, ed }, id) = class_with_line()
    wait(24h * 9)
    relists(bo, id)
    expect told(cy) == [your_turn("March 12")] and cy.send(Server.board.to_do()).borrowing == 1
    expect di.send(Server.board.to_do()).borrowing == 0
    expect [copy ann, copy bo, copy cy].all(parent => whose_turn(parent, id) == "Cy")
    expect_kept_from(di, id)
    expect_kept_from(ed, id)
    wait(48h)
    asks(cy, id, day(4, 20))
    wait(48h)
    expect_kept_from(di, id)
    says_yes(bo, id)
    wait(47h)
    expect told(cy).size == 2
    wait(1h)
    expect told(cy)[2..] == ["Has Bo handed you “Sling”? Confirm once it's in your hands."]
    confirms(cy, id)
    expect holder_name(di, id) == "Cy" and card_for(di, id).item.due == day(4, 20)
    expect place(di, id) == (some(1), 1) and told(di).is_empty() and told(cy).size == 3
  })
}

test "a parent who does nothing loses their place, and one who says not this time keeps it" {
  play(() => {
    (Five { bo, cy, di, ed, .. }, id) = class_with_line()
    wait(24h * 9)
    relists(bo, id)
    wait(62h)
    expect whose_turn(bo, id) == "Cy" and told(di).is_empty()
    wait(1h)
    expect told(cy)[1..] == [lost_place] and told(di) == [your_turn("March 15")]
    withdraws(di, id)
    hand(id, bo, ed, day(5, 1))
    expect place(di, id) == (some(1), 1) and place(cy, id) == (none, 1)
    relists(ed, id)
    expect whose_turn(ed, id) == "Di" and told(di)[1..] == [your_turn("March 15")]
  })
}

test "a line outlasts a refusal and a recall, and new conditions don't restart a turn" {
  play(() => {
    (Five { ann, bo, cy, di, ed }, id) = class_with_line()
    wait(24h * 9)
    relists(bo, id)
    joins(ed, id)
    asks(cy, id, day(4, 20))
    says_no(bo, id)
    expect whose_turn(bo, id) == "Di"
    wants_back(ann, id, true)
    expect told(di) == [your_turn("March 12"), turn_over] and not card_for(ann, id).line.is_kept
    welcomes(ann, id)
    expect names_in_line(ann, id) == ["Cy", "Di", "Ed"]
    wait(24h * 10)
    offers_until(ann, id, day(6, 1))
    wait(24h)
    offers_until(ann, id, day(7, 1))
    expect card_for(cy, id).item.ask_by == day(3, 22) and told(cy)[2..] == [your_turn("March 22")]
  })
}

test "a parent whose time runs out just as the offer does keeps their place" {
  set_time_limit(3m)
  play(() => {
    (_, id) = class_with_line()
    wait(24h * 59)
    (ann, bo, cy, di) = (signed_in("Ann"), signed_in("Bo"), signed_in("Cy"), signed_in("Di"))
    relists(bo, id)
    wait(72h)
    expect told(cy) == [your_turn("May 1"), turn_over] and place(cy, id) == (some(1), 2)
    expect told(di).is_empty()
    gives_more_time(ann, id, day(5, 20))
    relists(bo, id)
    expect told(cy)[2..] == [your_turn("May 4")]
  })
}

test "a turn that's due while the server is stopped begins when its parent can be told" {
  play(() => {
    (Five { bo, cy, di, ed, .. }, id) = class_with_line()
    wait(24h * 9)
    relists(bo, id)
    wait(24h)
    kill()
    wait(24h * 9)
    start([])
    wait(1m)
    expect told(cy)[1..] == [lost_place] and told(di) == [your_turn("March 22")]
    asks(di, id, day(3, 21))
    says_yes(bo, id)
    wait(50h)
    expect told(di)[2..] == ["The promise of “Sling” to you has lapsed."]
    expect place(di, id) == (some(1), 1)
    asks(ed, id, day(5, 1))
  })
}

test "if the offer also ends while the server is stopped, only a turn that ended first is lost" {
  (last_day, is_lost) = each((day(3, 2), false), (day(3, 3), false), (day(3, 4), true))
  play(() => {
    (Five { ann, cy, di, .. }, id) = class_with_line()
    welcomes(ann, id)
    offers_until(ann, id, last_day)
    kill()
    wait(24h * 9)
    start([])
    wait(1m)
    expect told(cy)[1..] == [if is_lost { lost_place } else { turn_over }]
    expect (place(cy, id).0 is none) == is_lost
    expect told(di).is_empty() and place(di, id).0 is not none
  })
}

test "removals move a turn on, close a line and end an offer" {
  play(() => {
    (Five { ann, bo, cy, di, ed }, id) = class_with_line()
    bath = lend(cy, "Bath")
    hand(bath, cy, di, day(5, 1))
    joins(ed, bath)
    relists(bo, id)
    removes(ann, "Cy")
    expect whose_turn(bo, id) == "Di" and told(ed) == ["The line for “Bath” has closed."]
    expect told(cy).last() == "You've been removed from Buggy Fit. “Bath” has still to go home."
    removes(ann, "Bo")
    expect told(di).last() == turn_over and place(di, id) == (some(1), 1)
    updates = told(bo)
    joins(ed, id)
    expect names_in_line(ann, id) == ["Di", "Ed"]
    expect card_for(bo, id).line == cards.ShownLine {} and told(bo) == updates
  })
}

test "an organiser is told of a turn that their own removal of a parent began" {
  play(() => {
    (Five { ann, bo, cy, di, .. }, _) = class_with_line()
    cot = lend(bo, "Cot")
    hand(cot, bo, di, day(5, 1))
    joins(cy, cot)
    joins(ann, cot)
    relists(di, cot)
    removes(ann, "Cy")
    expect told(ann).last() == "It's your turn for “Cot”. You have until March 3 to ask for it."
  })
}

test "leaving the line ends a promise, and joining again earns no second turn" {
  play(() => {
    (Five { bo, cy, di, ed, .. }, id) = class_with_line()
    relists(bo, id)
    asks(cy, id, day(4, 20))
    says_yes(bo, id)
    quits(cy, id)
    expect told(bo).last() == "Cy no longer needs “Sling”." and whose_turn(bo, id) == "Di"
    joins(cy, id)
    joins(ed, id)
    withdraws(di, id)
    expect whose_turn(bo, id) == "Ed"
    withdraws(ed, id)
    expect not card_for(bo, id).line.is_kept and names_in_line(bo, id) == ["Di", "Cy", "Ed"]
  })
}

test "however a turn's end races with the next parent's request, nobody asks out of turn" {
  play(() => {
    (Five { bo, cy, di, ed, .. }, id) = class_with_line()
    relists(bo, id)
    parents = [copy cy, copy cy, copy di, copy ed]
    calls = [
      Server.borrowing.withdraw(seen_by(cy, id)),
      Server.borrowing.ask(seen_by(cy, id), day(4, 1), ""),
      Server.borrowing.ask(seen_by(di, id), day(4, 1), ""),
      Server.borrowing.ask(seen_by(ed, id), day(4, 1), ""),
    ]
    simulate(only: [], () => {
      were_taken = tasks.map_index(4, i => parents[i].post_call(calls[i]).status() == 200)
      askers = card_for(bo, id).item.asks.map(it => it.parent.name)
      if were_taken[0] {
        expect were_taken.count(it => it) == 1 and whose_turn(bo, id) == "Di" and askers.is_empty()
      } else {
        expect were_taken.count(it => it) == 1 and whose_turn(bo, id) == "Cy" and askers == ["Cy"]
      }
    })
  })
}

// ## A promise that falls through

const on_offer_again = "“Sling” is on offer again, and anyone can ask for it."

// Ann has promised her sling to Bo, and Cy has joined its line. Returns Di and its id too.
fn class_with_promise(until: Date) -> (TestClient, TestClient, TestClient, TestClient, Text) {
  (ann, bo, cy, id) = class_with_sling()
  di = classmate(ann, "Di")
  asks(bo, id, until)
  says_yes(ann, id)
  joins(cy, id)
  (ann, bo, cy, di, id)
}

type Ending = withdrawn | called_off | left | removed | lapsed

test "a parent in line is told once when a promise falls through, and no turn starts" {
  ending = each(Ending.all)
  play(() => {
    (ann, bo, cy, di, id) = class_with_promise(day(3, 2))
    wait(38h)
    expect told(cy).is_empty()
    match ending {
      :withdrawn => withdraws(bo, id)
      :called_off => calls_off(ann, id)
      :left => leaves(bo)
      :removed => removes(ann, "Bo")
      :lapsed => wait(1h)
    }

    expect told(cy) == [on_offer_again]
    wait(96h)
    expect told(cy) == [on_offer_again] and told(di).is_empty()
    expect not card_for(ann, id).line.is_kept and place(cy, id) == (some(1), 1)
    asks(di, id, day(6, 1))
    asks(cy, id, day(6, 1))
  })
}

test "a parent in line hears nothing of a promise that's met" {
  play(() => {
    (_, bo, cy, _, id) = class_with_promise(day(3, 2))
    confirms(bo, id)
    wait(48h)
    expect told(cy).is_empty()
  })
}

test "a promise that falls through in a turn opens the item to all only after the last turn" {
  play(() => {
    (ann, bo, cy, id) = class_with_sling()
    di = classmate(ann, "Di")
    hand(id, ann, bo, day(4, 1))
    joins(cy, id)
    joins(di, id)
    relists(bo, id)
    asks(cy, id, day(4, 1))
    says_yes(bo, id)
    withdraws(cy, id)
    expect told(di) == [your_turn("March 3")] and told(cy).size == 2
    asks(di, id, day(4, 1))
    says_yes(bo, id)
    calls_off(bo, id)
    expect told(cy)[2..] == [on_offer_again]
    expect told(di)[2..] == ["“Sling” isn't coming to you this time."]
  })
}

test "an organiser in line is told when their own removal of a parent ends its promise" {
  play(() => {
    (ann, bo, cy, _) = class_with_sling()
    cot = lend(bo, "Cot")
    asks(cy, cot, day(4, 1))
    says_yes(bo, cot)
    joins(ann, cot)
    removes(ann, "Cy")
    expect told(ann) == ["“Cot” is on offer again, and anyone can ask for it."]
  })
}

test "a promise that lapses while the server is stopped is news only if the offer still stands" {
  (last_day, is_offered) = each((day(3, 4), false), (day(3, 5), true))
  play(() => {
    (ann, bo, cy, id) = class_with_sling()
    offers_until(ann, id, last_day)
    asks(bo, id, day(3, 2))
    says_yes(ann, id)
    joins(cy, id)
    kill()
    wait(96h)
    start([])
    wait(1m)
    expect told(cy) == if is_offered { [Text(on_offer_again)].list() } else { [] }
  })
}
