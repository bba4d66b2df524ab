import server/scenarios { Checkpoint, TestClient, checkpoint, wait }
import ./main { play }
import ./samples { day }
import ./scenes {
  asks, brings_home, class_with_sling, gives_more_time, hand, keeps, lend, offers_until, relists,
  wants_back, withdraws,
}

with scenarios

fn mails_to(name: Str, since: Checkpoint) -> Int {
  wait(20s)
  since.outgoing_calls("MAIL {name}@example.com").size
}

test "asking over and over doesn't fill the holder's mailbox" {
  play(() => {
    (_, bo, _, id) = class_with_sling()
    since = checkpoint()
    for number in 1..=120 { asks(bo, id, day(6, 1), "Try {number}") }
    expect mails_to("Ann", since) == 100
  })
}

// Each way that Bo has of sending Ann one update after another.
type Pestering = withdrawing | offering_on | bringing_home | changing_terms | recalling | extending

test "whatever one parent does, another gets 100 emails a day from it, and all their other mail" {
  set_time_limit(3m)
  way = Pestering.all[each(0..Pestering.all.size)]
  play(() => {
    (ann, bo, cy, sling) = class_with_sling()
    (cot, pram, bath, mat) = (lend(ann, "Cot"), lend(cy, "Pram"), lend(bo, "Bath"), lend(bo, "Mat"))
    hand(sling, ann, bo, day(6, 1))
    hand(mat, bo, ann, day(6, 1))
    hand(pram, cy, ann, day(3, 6))
    asks(ann, bath, day(6, 1))
    wait(25h)

    since = checkpoint()
    for turn in 0..110 { pester(bo, way, turn, Things { sling, cot, bath, mat }) }
    expect mails_to("Ann", since) == 100
    asks(cy, cot, day(6, 1))
    expect mails_to("Ann", since) == 101
    wait(23h + 30m)  // Ann is reminded about the pram.
    expect mails_to("Ann", since) == 102
    wait(2h)
    pester(bo, way, 110, Things { sling, cot, bath, mat })
    expect mails_to("Ann", since) == 103
  })
}

// Bo has Ann's sling, and she's offering her cot. She has his mat, and is asking for his bath.
data Things { sling: Text, cot: Text, bath: Text, mat: Text }

fn pester(bo: TestClient, way: Pestering, turn: Int, things: Things) {
  Things { sling, cot, bath, mat } = things
  (is_even, back_by) = (turn % 2 == 0, day(6, 2).plus_days(turn) else panic("it's this year"))
  match way {
    :withdrawing if is_even => asks(bo, cot, day(6, 1))
    :withdrawing => withdraws(bo, cot)
    :offering_on => {
      relists(bo, sling)
      keeps(bo, sling)
    }
    :bringing_home if is_even => brings_home(bo, sling)
    :bringing_home => keeps(bo, sling)
    :changing_terms => { offers_until(bo, bath, back_by) }
    :recalling => wants_back(bo, mat, is_even)
    :extending => gives_more_time(bo, mat, back_by)
  }
}

test "an owner gets every email when one parent borrows all 50 of their things in a day" {
  play(() => {
    (ann, bo, _, sling) = class_with_sling()
    since = checkpoint()
    hand(sling, ann, bo, day(6, 1))
    for number in 2..=50 { hand(lend(ann, "Vest {number}"), ann, bo, day(6, 1)) }
    expect (mails_to("Ann", since), mails_to("Bo", since)) == (100, 50)
  })
}
