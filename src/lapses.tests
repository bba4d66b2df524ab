import server/backend
import server/scenarios { kill, start, wait }
import ./main { play }
import ./samples { day, sling_with_bo, yoga_class, yoga_state }
import ./scenes {
  asks, class_with_sling, classmate, founder, hand, lend, offers_until, says_yes, told, wait_until,
  withdraws,
}
import ./updates

with scenarios

const request_lapsed = "Your request for “Sling” has lapsed."
const promise_lapsed = "The promise of “Sling” to you has lapsed."

test "an asker is told once, at midnight, that their request or promise has lapsed" {
  play(() => {
    (ann, bo, cy, id) = class_with_sling()
    asks(cy, id, day(3, 2))
    asks(bo, id, day(3, 1))
    says_yes(ann, id)
    wait(14h)
    expect told(bo).size == 1
    wait(1h)
    expect told(bo)[1..] == [promise_lapsed] and told(cy).is_empty()
    kill()
    wait(48h)
    start([])
    wait(48h)
    expect told(bo)[1..] == [promise_lapsed] and told(cy) == [request_lapsed]
    expect told(ann).size == 2
  })
}

test "a request lapses with its offer, if the owner has brought that forward" {
  play(() => {
    (ann, bo, _, id) = class_with_sling()
    asks(bo, id, day(6, 1))
    offers_until(ann, id, day(3, 1))
    wait(15h)
    expect told(bo)[1..] == [request_lapsed]
  })
}

test "a request that was moved, withdrawn or met doesn't lapse" {
  way = each(0..3)
  play(() => {
    (ann, bo, _, id) = class_with_sling()
    asks(bo, id, day(3, 1))
    match way {
      0 => asks(bo, id, day(4, 1))
      1 => withdraws(bo, id)
      else => hand(id, ann, bo, day(3, 1))
    }

    wait(48h)
    expect not told(bo).has(request_lapsed) and not told(bo).has(promise_lapsed)
  })
}

test "a request lapses at the class's own midnight" {
  play(() => {
    ann = founder("Ann", time_zone: "Asia/Tokyo")
    (bo, id) = (classmate(ann, "Bo"), lend(ann, "Sling"))
    asks(bo, id, day(3, 1))
    wait(5h)
    expect told(bo).is_empty()
    wait(1h)
    expect told(bo) == [request_lapsed]
  })
}

test "a class in a time zone that the server doesn't know goes by UTC" {
  play(() => {
    (ann, bo, _, id) = class_with_sling(time_zone: "Mars/Olympus")
    _ = classmate(ann, "Di")
    asks(bo, id, day(3, 1))
    wait_until(day(3, 1), 23h + 55m)
    expect told(bo).is_empty()
    wait_until(day(3, 2), 5m)
    expect told(bo) == [request_lapsed]
  })
}

test "a request that an earlier release saved is told of when it lapses" {
  var db = yoga_state(yoga_class(["ann", "bo", "cy"]), sling_with_bo())
  schedule_all(edit db, day(4, 1).start_of_day())
  for (due, updates_sent) in [(day(4, 1), 0), (day(4, 21), 1)] {
    expect db.lapses.get(("yoga", "sling"))?.at == due.start_of_day()
    var tx = saved_state.fake_tx("", due.start_of_day())
    changes.save_lapses(edit db, edit tx, ("yoga", "sling"))
    expect updates.list(backend.fake_user("cy"), db).size == updates_sent
  }

  expect db.lapses.size() == 0
}
