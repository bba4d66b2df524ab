import calls { Seen }
import server/backend
import server/scenarios { TestClient, kill, start, wait }
import ./borrowing
import ./class { Class }
import ./main { play }
import ./owning
import ./samples { day, later, request_by, shown, sling_with_bo, yoga_class, yoga_state }
import ./scenes {
  asks, calls_off, class_with_sling, classmate, confirms, gives_more_time, hand, relists, says_yes,
  seen_by, told, wait_until, withdraws,
}

with scenarios

fn reminded(parent: TestClient) -> List<Text> {
  told(parent).filter(text => text.contains("due back"))
}

test "whoever has the item is reminded once before their date and once after, across a restart" {
  play(() => {
    (ann, bo, cy, id) = class_with_sling()
    hand(id, ann, bo, day(3, 5))
    relists(bo, id)
    hand(id, bo, cy, day(3, 5))
    wait(23h)
    expect reminded(cy).is_empty()
    wait(2h)
    expect reminded(cy) == ["“Sling” is due back with Ann by March 5."]
    kill()
    start([])
    wait(94h)
    expect reminded(ann).is_empty()
    wait(50h)
    expect reminded(cy)[1..] == ["“Sling” was due back with Ann on March 5."]
    expect reminded(ann) == ["“Sling” was due back on March 5, and is still with Cy."]
    expect reminded(bo).is_empty()
  })
}

test "a loan that's too short for the earlier reminder still gets the late one, at 9 am" {
  play(() => {
    (ann, bo, _, id) = class_with_sling()
    _ = classmate(ann, "Di")
    hand(id, ann, bo, day(3, 3))
    wait_until(day(3, 4), 8h + 55m)
    expect reminded(bo).is_empty() and reminded(ann).is_empty()
    wait_until(day(3, 4), 9h + 5m)
    expect reminded(bo) == ["“Sling” was due back with Ann on March 3."]
    expect reminded(ann) == ["“Sling” was due back on March 3, and is still with Bo."]
  })
}

test "a late item is reported once, when the server was stopped through the earlier reminder" {
  set_time_limit(2m)
  stops_again = each(false, true)
  play(() => {
    (ann, bo, _, id) = class_with_sling()
    hand(id, ann, bo, day(3, 10))
    wait_until(day(3, 7), 8h)
    stop_until(day(3, 11), 7h)
    wait_until(day(3, 11), 8h)
    if stops_again { stop_until(day(3, 11), 10h) }
    wait_until(day(3, 12), 12h)
    expect reminded(bo) == ["“Sling” was due back with Ann on March 10."]
    expect reminded(ann) == ["“Sling” was due back on March 10, and is still with Bo."]

    gives_more_time(ann, id, day(3, 20))
    wait_until(day(3, 17), 8h)
    expect reminded(bo).size == 1
    wait_until(day(3, 17), 10h)
    expect reminded(bo)[1..] == ["“Sling” is due back with Ann by March 20."]
    wait_until(day(3, 21), 8h)
    expect reminded(bo).size == 2 and reminded(ann).size == 1
    wait_until(day(3, 22), 0h)
    expect reminded(bo)[2..] == ["“Sling” was due back with Ann on March 20."]
    expect reminded(ann)[1..] == ["“Sling” was due back on March 20, and is still with Bo."]
  })
}

fn stop_until(date: Date, hour: Duration) {
  kill()
  wait_until(date, hour)
  start([])
}

test "nobody is reminded once the item is home, or its date has moved" {
  play(() => {
    (ann, bo, _, id) = class_with_sling()
    hand(id, ann, bo, day(3, 5))
    seen = seen_by(ann, id)
    ann.send(
      if each(true, false) {
        Server.owning.welcome_home(seen)
      } else {
        Server.owning.extend(seen, day(4, 1))
      }
    )
    wait(130h)
    expect reminded(bo).is_empty() and reminded(ann).is_empty()
  })
}

test "a holder's reminder names the parent that they've promised it to" {
  play(() => {
    (ann, bo, cy, id) = class_with_sling()
    hand(id, ann, bo, day(3, 5))
    relists(bo, id)
    asks(cy, id, day(3, 5))
    says_yes(bo, id)
    wait(25h)
    expect reminded(bo)
      == ["“Sling” is due back with Ann by March 5. You've promised it to Cy, who has it next."]
  })
}

// The clocks go forward in New York on March 14, and Kiritimati's day is seldom UTC's.
test "however the server is stopped and started, no reminder is repeated, and a late one comes" {
  set_time_limit(2m)
  zone = each("UTC", "America/New_York", "Pacific/Kiritimati")
  class = yoga_class(["ann", "bo"], zone)
  var moments = List<Moment>()
  for date in 10..=15 {
    for hour in [0h, 9h, 22h] { moments.push(class.start_of(day(3, date)) + hour) }
  }

  db = with_loan(class, class.start_of(day(3, 9)), day(3, 13))
  try_every_start(db, class, day(3, 13), moments, 3)
}

// The server runs just for an instant, at up to `starts` of these moments. Each time, Ann may give
// another day before its jobs have run.
fn try_every_start(db: State, class: Class, due: Date, moments: [Moment], starts: Int) {
  if starts == 0 { return }
  for i, now in moments {
    today = class.date_at(now)
    for until in [due, max(today, later(due, 1))] {
      var after = copy db, by_ann = saved_state.fake_tx("ann", now)
      if until > due {
        owning.extend(
          backend.fake_user("ann"),
          edit after,
          edit by_ann,
          Seen.of(shown(db, "ann", now)),
          until,
        )
      }

      var by_job = saved_state.fake_tx("", now + 1ms)
      while after.reminders.get("sling") is some(reminder) and reminder.at <= now {
        send_for_loan(edit after, edit by_job, "sling")
      }

      for who in ["ann", "bo"] {
        texts = updates.list(backend.fake_user(who), after).map(update => update.text)
        expect Set.of(texts).size == texts.size
        is_told = texts.any(it => it.contains("was due back") and has_date(it, until, today))
        if today <= until { expect not is_told }
        if now >= class.start_of(later(until, 1)) + 9h { expect is_told }
      }

      try_every_start(after, class, until, moments[i + 1..], starts - 1)
    }
  }
}

fn has_date(text: Str, date: Date, today: Date) -> Bool {
  text.replace(",", ".").contains("on {phrases.day(date, today)}.")
}

// Bo has just confirmed that he has Ann's sling.
fn with_loan(class: Class, now: Moment, until: Date) -> State {
  var sling = Item { ..sling_with_bo(), loans: [], requests: [] }
  sling.accept(request_by("bo", until), "")
  var db = yoga_state(class, sling), tx = saved_state.fake_tx("bo", now)
  borrowing.receive(backend.fake_user("bo"), edit db, edit tx, Seen.of(shown(db, "bo", now)))
  db
}

fn nudges(parent: TestClient) -> Int {
  told(parent).count(text => text == "Has Ann handed you “Sling”? Confirm once it's in your hands.")
}

test "a promised parent is reminded once, on the second morning after the yes" {
  play(() => {
    (ann, bo, cy, id) = class_with_sling()
    asks(cy, id, day(5, 1))
    asks(bo, id, day(5, 1))
    says_yes(ann, id)
    wait(47h)
    withdraws(cy, id)
    expect nudges(bo) == 0
    wait(1h)
    expect nudges(bo) == 1
    calls_off(ann, id)
    asks(cy, id, day(5, 1))
    says_yes(ann, id)
    wait(130h)
    expect (nudges(bo), nudges(cy)) == (1, 1)
  })
}

test "nobody is reminded of a promise that was met, was called off or has lapsed" {
  way = each(0..3)
  play(() => {
    (ann, bo, _, id) = class_with_sling()
    asks(bo, id, day(3, 3))
    says_yes(ann, id)
    if way == 0 { confirms(bo, id) }
    if way == 1 { calls_off(ann, id) }
    if way == 2 { kill() }
    wait(72h)
    if way == 2 { start([]) }
    wait(1h)
    expect nudges(bo) == 0
  })
}
