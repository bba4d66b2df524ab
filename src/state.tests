// These tests break each rule in `State.rules` on purpose. The mutations never do, so nothing else
// would notice if a rule were weakened or removed.
import time
import ./item { Loan, Trip }
import ./line { Line, Turn }
import ./samples { day, request_by, sling_with_bo, yoga_class, yoga_state }

// Returns the name of the first rule that this edit breaks, or none if it's allowed. The edit is
// made on April 1.
fn broken_rule(before: State, user_id: Str, role: Int = 0, make_edit: fn(edit State)) -> Text? {
  var after = copy before, tx = saved_state.fake_tx(user_id, day(4, 1).start_of_day(), role)
  make_edit(edit after)
  saved_state.run_rules(before, after, edit tx)
  tx.broken_rule.map(rule => Text("{rule.text()}"))
}

fn save(edit db: State, id: Str, item: Item) { db.items.put(("yoga", id), Private("yoga", item)) }

const everyone: List<Text> = ["ann", "bo", "cy", "di", "ed", "flo"]

fn state_with(sling: Item) -> State { yoga_state(yoga_class(everyone), sling) }

fn broken_by_edit(sling: Item, user_id: Str, make_edit: fn(edit Item)) -> Text? {
  var edited = copy sling
  make_edit(edit edited)
  broken_rule(state_with(sling), user_id, db => save(edit db, "sling", edited))
}

fn promised_to_cy(until: time.Date = day(4, 20)) -> Item {
  var sling = sling_with_bo()
  sling.accept(request_by("cy", until), "")
  sling
}

fn lend_to(edit sling: Item, borrower_id: Str, until: time.Date) {
  sling.loans.push(Loan { borrower_id, since: day(4, 1), until })
  sling.plan = :keep
}

test "only staff can set someone else's name" {
  expect broken_rule(State {}, "ann", db => db.names.put("ann", "Ann")) is none
  expect broken_rule(State {}, "bo", db => db.names.put("ann", "Ann")) is not none
  expect broken_rule(State {}, "bo", Role.staff.rank(), db => db.names.put("ann", "Ann")) is none
}

test "nobody is put in a class by someone else" {
  (before, with_gus) = (state_with(sling_with_bo()), yoga_class(everyone + [Text("gus")]))
  expect broken_rule(before, "gus", db => db.classes.put("yoga", with_gus)) is none
  expect broken_rule(before, "ann", db => db.classes.put("yoga", with_gus)) is not none
}

test "only the organiser removes a parent or changes the code" {
  (before, class) = (state_with(sling_with_bo()), yoga_class(everyone))
  changed = each(class.without("cy"), Class { ..class, code: "NEW" })
  expect broken_rule(before, "ann", db => db.classes.put("yoga", changed)) is none
  expect broken_rule(before, "bo", db => db.classes.put("yoga", changed)) is not none
  expect broken_rule(before, "cy", db => db.classes.put("yoga", class.without("cy"))) is none
}

test "nobody moves ahead of a parent who joined before them" {
  (rule, before) = ("parents stay in the order that they joined", state_with(sling_with_bo()))
  (actor, changed) = each(
    ("bo", yoga_class(["bo", "ann", "cy", "di", "ed", "flo"])),
    ("gus", yoga_class(["gus", "ann", "bo", "cy", "di", "ed", "flo"])),
    ("ann", yoga_class(["ann", "di", "bo"])),
  )
  expect broken_rule(before, actor, db => db.classes.put("yoga", changed)) == rule
}

test "a class doesn't grow past its limit, but a larger one can still change" {
  size = each(99, 100, 150)
  var before = State {}
  class = yoga_class(List.filled_by(size, i => Text("parent {i}")))
  before.classes.put("yoga", class)
  with_ed = Class { ..class, parent_ids: class.parent_ids + [Text("ed")] }
  expect (broken_rule(before, "ed", db => db.classes.put("yoga", with_ed)) is none) == (size < 100)
  expect broken_rule(before, "parent 0", db => db.classes.put("yoga", class.without("parent 1")))
    is none
}

test "a class keeps its time zone" {
  moved = Class { ..yoga_class(everyone), time_zone: "Asia/Tokyo" }
  expect broken_rule(state_with(sling_with_bo()), "ann", db => db.classes.put("yoga", moved))
    == "a class keeps its time zone"
}

test "only a class's parents change its items" {
  expect broken_by_edit(
    sling_with_bo(),
    "mal",
    it => it.requests.push(request_by("mal", day(4, 1))),
  ) == "only a class's parents change its items, but to settle up"
}

test "the server itself drops only what has lapsed" {
  var sling = sling_with_bo()
  sling.requests.push(request_by("di", day(3, 31)))
  expect broken_by_edit(sling, "", it => it.drop_lapsed(day(4, 1))) is none
  expect broken_by_edit(sling, "", it => it.requests.clear()) is not none
  expect broken_by_edit(sling, "", it => it.take_off_board()) is not none
  expect broken_by_edit(sling, "", it => it.requests.push(request_by("", day(4, 1)))) is not none
  expect broken_rule(state_with(sling), "", db => db.items.remove(("yoga", "sling"))) is not none
}

test "no loan ends later than the one it came from" {
  rule = "no loan ends later than the one it came from"
  sling = promised_to_cy(until: day(5, 2))
  expect broken_by_edit(sling, "cy", it => lend_to(edit it, "cy", day(5, 1))) is none
  expect broken_by_edit(sling, "cy", it => lend_to(edit it, "cy", day(5, 2))) == rule
  expect broken_by_edit(sling_with_bo(), "ann", it => it.loans[0].until = day(6, 2)) == rule
}

test "nothing is passed on if its owner forbade that" {
  rule = "nothing is passed on if its owner forbade that"
  var sling = sling_with_bo()
  sling.take_off_board()
  expect broken_by_edit(sling, "bo", it => it.plan = :offer) is none
  sling.terms.may_pass_on = false
  expect broken_by_edit(sling, "bo", it => it.plan = :offer) == rule
  expect broken_by_edit(sling, "cy", it => lend_to(edit it, "cy", day(5, 1))) == rule
}

test "the holder changes only when the receiver confirms" {
  (rule, sling) = ("the holder changes only when the receiver confirms", promised_to_cy())
  expect broken_by_edit(sling, each("ann", "bo"), it => lend_to(edit it, "cy", day(5, 1))) == rule
  expect broken_by_edit(sling, "di", it => lend_to(edit it, "di", day(5, 1))) == rule
  expect broken_by_edit(sling_with_bo(), "cy", it => lend_to(edit it, "cy", day(5, 1))) == rule
  expect broken_by_edit(sling, "bo", it => it.come_home(day(4, 1))) == rule
  expect broken_by_edit(sling, "ann", it => it.come_home(day(4, 1))) is none
}

test "only the holder offers or promises an item" {
  (rule, sling) = ("only the holder offers or promises an item", sling_with_bo())
  (asked, made_up) = (request_by("cy", day(4, 20)), request_by("di", day(4, 20)))
  expect broken_by_edit(sling, "bo", it => it.accept(asked, "")) is none
  expect broken_by_edit(sling, each("ann", "cy"), it => it.accept(asked, "")) == rule
  expect broken_by_edit(sling, "bo", it => it.accept(made_up, "")) == rule
  expect broken_by_edit(Item { ..sling, plan: :keep }, "ann", it => it.plan = :offer) == rule
}

test "nobody asks in someone else's name" {
  request = request_by("di", day(4, 1))
  expect broken_by_edit(sling_with_bo(), "di", it => it.requests.push(request)) is none
  expect broken_by_edit(sling_with_bo(), "bo", it => it.requests.push(request))
    == "nobody asks in someone else's name"
}

test "the owner's conditions travel with the item" {
  rule = "the owner's conditions travel with the item"
  (out, home) = (Item { ..sling_with_bo(), plan: :keep }, Item { ..sling_with_bo(), loans: [] })
  expect broken_by_edit(out, "ann", it => it.terms.back_by = day(7, 1)) is none
  expect broken_by_edit(out, "bo", it => it.terms.back_by = day(7, 1)) == rule
  expect broken_by_edit(out, "ann", it => it.terms.back_by = day(5, 20)) == rule
  expect broken_by_edit(out, "ann", it => it.terms.care = "Dry clean") == rule
  expect broken_by_edit(out, "ann", it => it.terms.may_pass_on = false) == rule
  expect broken_by_edit(home, "ann", it => it.terms.may_pass_on = false) is none
  expect broken_by_edit(home, "bo", it => it.terms.may_pass_on = false) == rule
}

test "no loan is dropped from the chain or cut short" {
  rule = "no loan is dropped from the chain or cut short"
  var sling = sling_with_bo()
  lend_to(edit sling, "cy", day(4, 20))
  expect broken_by_edit(sling, "cy", it => _ = it.loans.remove(0)) == rule
  expect broken_by_edit(sling, "ann", it => it.loans.clear()) == rule
  expect broken_by_edit(sling, "ann", it => it.loans[1].until = day(4, 19)) == rule
  sling.come_home(day(4, 10))
  expect broken_by_edit(sling, "ann", it => it.past_trips.clear()) == rule
  expect broken_by_edit(sling, "di", it => it.come_home(day(4, 11))) == rule
}

test "an item's history doesn't grow past its limit, but a longer one can still come home" {
  var sling = promised_to_cy()
  trip = Trip { loans: sling.loans, home_on: day(3, 1) }
  sling.past_trips = List.filled(498, trip)
  expect broken_by_edit(sling, "cy", it => lend_to(edit it, "cy", day(4, 20))) is none
  sling.past_trips = List.filled(each(499, 600), trip)
  expect broken_by_edit(sling, "cy", it => lend_to(edit it, "cy", day(4, 20)))
    == "an item's history doesn't grow past its limit"
  expect broken_by_edit(sling, "ann", it => it.come_home(day(4, 1))) is none
}

test "an item begins and ends at home, with one owner" {
  rule = "an item begins and ends at home, with one owner"
  (out, home) = (sling_with_bo(), Item { ..sling_with_bo(), loans: [], requests: [] })
  forged = Item { ..each(sling_with_bo(), promised_to_cy()), loans: [] }
  expect broken_rule(state_with(out), "ann", db => save(edit db, "new", forged)) == rule
  expect broken_rule(state_with(out), "ann", db => save(edit db, "new", home)) is none
  expect broken_rule(state_with(out), "bo", db => save(edit db, "new", home)) == rule
  expect broken_rule(state_with(out), "ann", db => save(edit db, "new", out)) == rule
  wanted_back = Item { ..home, is_wanted_back: true }
  expect broken_rule(state_with(out), "ann", db => save(edit db, "new", wanted_back)) == rule
  with_a_past = Item { ..home, past_trips: [Trip { loans: out.loans, home_on: day(4, 1) }] }
  expect broken_rule(state_with(out), "ann", db => save(edit db, "new", with_a_past)) == rule
  expect broken_by_edit(out, "bo", it => it.owner_id = "bo") == rule
  expect broken_rule(state_with(out), "ann", db => db.items.remove(("yoga", "sling"))) == rule
  expect broken_rule(state_with(home), "ann", db => db.items.remove(("yoga", "sling"))) is none
}

test "a new loan runs from today to the date that was promised" {
  (rule, sling) = ("a new loan is the one that was promised", promised_to_cy())
  expect broken_by_edit(sling, "cy", it => lend_to(edit it, "cy", day(4, 20))) is none
  other_day = each(day(3, 2), day(4, 19), day(4, 21))
  expect broken_by_edit(sling, "cy", it => lend_to(edit it, "cy", other_day)) == rule
  expect broken_by_edit(sling, "cy", it => it.hand_over(request_by("cy", day(4, 20)), other_day))
    == rule

  lapsed = promised_to_cy(until: day(3, 31))
  expect broken_by_edit(lapsed, "cy", it => lend_to(edit it, "cy", day(3, 31))) == rule
}

test "every hand in the chain is confirmed, and not only the last" {
  (rule, sling) = ("a new loan is the one that was promised", promised_to_cy())
  (first, actor) = each(("di", "cy"), ("di", "bo"), ("cy", "cy"))
  expect broken_by_edit(sling, actor, it => {
    lend_to(edit it, first, day(4, 20))
    lend_to(edit it, actor, day(4, 20))
  }) == rule

  expect broken_by_edit(sling, "cy", it => lend_to(edit it, "bo", day(4, 20))) == rule
  expect broken_by_edit(sling, "ann", it => lend_to(edit it, "ann", day(4, 20))) == rule
  expect broken_by_edit(sling_with_bo(), "ann", it => lend_to(edit it, "bo", day(3, 2))) == rule
}

test "only the owner, or the borrower who has the item, lengthens a loan" {
  rule = "only the owner, or the borrower who has the item, lengthens a loan"
  sling = promised_to_cy()
  expect broken_by_edit(sling, "ann", it => it.loans[0].until = day(6, 1)) is none
  expect broken_by_edit(sling_in_use(), "bo", it => it.loans[0].until = day(6, 1)) is none
  expect broken_by_edit(each(promised_to_cy(), sling_in_use()), "di", it => {
    it.loans[0].until = day(6, 1)
  }) == rule

  (until, broken) = each((day(4, 20), rule), (day(6, 1), "a new loan is the one that was promised"))
  expect broken_by_edit(sling, "cy", it => {
    it.loans[0].until = day(6, 1)
    lend_to(edit it, "cy", until)
  }) == broken
}

test "a borrower lengthens only their own loan, within the last one and the owner's date" {
  (too_late, not_theirs) = (
    "no loan ends later than the one it came from",
    "only the owner, or the borrower who has the item, lengthens a loan",
  )
  var sling = sling_in_use()
  expect broken_by_edit(sling, "bo", it => it.loans[0].until = day(6, 2)) == too_late
  lend_to(edit sling, "cy", day(4, 20))
  expect broken_by_edit(sling, "cy", it => it.loans[1].until = day(5, 1)) is none
  expect broken_by_edit(sling, "cy", it => it.loans[1].until = day(5, 2)) == too_late
  expect broken_by_edit(sling, "cy", it => it.extend(day(5, 2))) == not_theirs
  expect broken_by_edit(sling, "bo", it => it.loans[0].until = day(5, 2)) == not_theirs
  expect broken_by_edit(sling, "bo", it => it.loans[1].until = day(5, 1)) == not_theirs
}

test "a borrower keeps an item longer only while nobody else is expecting it" {
  rule = "a borrower keeps an item longer only while nobody else is expecting it"
  sling = each(
    waited_for(),
    sling_with_bo(),
    promised_to_cy(),
    Item { ..sling_in_use(), is_wanted_back: true },
    Item { ..sling_in_use(), plan: :bring_home("") },
    due_on(day(3, 31)),
  )
  expect broken_by_edit(sling, "ann", it => it.loans[0].until = day(6, 1)) is none
  expect broken_by_edit(sling, "bo", it => it.loans[0].until = day(6, 1)) == rule
  expect broken_by_edit(due_on(day(4, 1)), "bo", it => it.loans[0].until = day(6, 1)) is none

  // Nor can they clear the way in the same change.
  expect broken_by_edit(sling, "bo", it => { it = due_on(day(6, 1)) }) is not none
}

fn due_on(until: time.Date) -> Item {
  var sling = sling_in_use()
  sling.loans[0].until = until
  sling
}

test "an item that's wanted back isn't offered on" {
  rule = "an item that's wanted back isn't offered on"
  var sling = each(sling_with_bo(), promised_to_cy())
  expect broken_by_edit(sling, "ann", it => it.recall()) is none
  expect broken_by_edit(sling, "ann", it => it.is_wanted_back = true) == rule
  sling.recall()
  expect broken_by_edit(sling, "bo", it => it.plan = :offer) == rule
  expect broken_by_edit(sling, "bo", it => it.plan = :bring_home("")) is none
}

test "only the owner says whether it's wanted back" {
  (rule, is_wanted_back) = ("only the owner says whether it's wanted back", each(true, false))
  sling = Item { ..sling_with_bo(), plan: :keep, requests: [], is_wanted_back }
  expect broken_by_edit(sling, "ann", it => it.is_wanted_back = not is_wanted_back) is none
  expect broken_by_edit(sling, each("bo", "di"), it => it.is_wanted_back = not is_wanted_back)
    == rule
}

test "only the holder and the receiver can call off a promise, until it lapses" {
  (rule, sling) = ("nobody else undoes the holder's plan", promised_to_cy(until: day(4, 1)))
  expect broken_by_edit(sling, each("bo", "cy"), it => it.plan = :offer) is none
  expect broken_by_edit(sling, each("ann", "di"), it => it.plan = :offer) == rule
  expect broken_by_edit(sling, each("ann", "cy", "di"), it => it.plan = :keep) == rule
  expect broken_by_edit(promised_to_cy(until: day(3, 31)), "di", it => it.plan = :offer) is none
}

test "only the holder takes an item off the board, until its offer lapses" {
  rule = "nobody else undoes the holder's plan"
  var sling = sling_with_bo()
  sling.loans[0].until = day(4, 1)
  expect broken_by_edit(sling, "bo", it => it.take_off_board()) is none
  expect broken_by_edit(sling, each("ann", "di"), it => it.take_off_board()) == rule
  sling.loans[0].until = day(3, 31)
  expect broken_by_edit(sling, "di", it => it.take_off_board()) is none
}

test "only the holder says whether they're bringing an item home" {
  (rule, other) = ("nobody else undoes the holder's plan", each("ann", "di"))
  var sling = Item { ..sling_with_bo(), plan: :keep, requests: [], is_wanted_back: true }
  expect broken_by_edit(sling, other, it => it.plan = :bring_home("")) == rule
  sling.plan = :bring_home("On Tuesday")
  expect broken_by_edit(sling, "bo", it => it.plan = :keep) is none
  expect broken_by_edit(sling, other, it => it.plan = :keep) == rule
  expect broken_by_edit(sling, other, it => it.plan = :bring_home("Never")) == rule
}

test "only the holder turns down a request, until it lapses or its asker leaves" {
  rule = "only the holder turns down a request"
  var sling = Item { ..sling_with_bo(), requests: [request_by("cy", day(4, 1))] }
  expect broken_by_edit(sling, each("bo", "cy"), it => it.requests.clear()) is none
  expect broken_by_edit(sling, each("ann", "di"), it => it.requests.clear()) == rule
  sling.requests = [request_by("cy", day(3, 31)), request_by("gone", day(4, 20))]
  expect broken_by_edit(sling, "di", it => it.requests.clear()) is none
}

test "a handover closes every request, and uses up its promise" {
  rule = "a handover closes every request"
  sling = Item { ..promised_to_cy(), requests: [request_by("di", day(4, 20))] }
  expect broken_by_edit(sling, "cy", it => lend_to(edit it, "cy", day(4, 20))) == rule
  expect broken_by_edit(sling, "ann", it => {
    it.come_home(day(4, 1))
    it.plan = sling.plan
  }) == rule
}

test "a parent asks only for what's on offer to them" {
  (rule, sling) = ("a parent asks only for what's on offer to them", sling_with_bo())
  expect broken_by_asking(sling, "di", day(5, 1)) is none
  expect broken_by_asking(sling, "di", each(day(3, 31), day(5, 2))) == rule
  expect broken_by_asking(sling, each("ann", "bo"), day(5, 1)) == rule
  expect broken_by_asking(Item { ..sling, plan: :keep }, "di", day(5, 1)) == rule
  expect broken_by_asking(promised_to_cy(), "di", day(5, 1)) == rule
}

fn broken_by_asking(sling: Item, user_id: Str, until: time.Date) -> Text? {
  broken_by_edit(sling, user_id, it => it.requests.push(request_by(user_id, until)))
}

test "only its owner describes an item" {
  expect broken_by_edit(sling_with_bo(), "ann", it => it.details.name = "Wrap") is none
  expect broken_by_edit(sling_with_bo(), each("bo", "di"), it => it.details.name = "Wrap")
    == "only its owner describes an item"
}

test "an item goes only if its owner removes it or leaves" {
  before = state_with(Item { ..sling_with_bo(), owner_id: "di", loans: [] })
  expect broken_rule(before, each("ann", "bo"), db => db.items.remove(("yoga", "sling")))
    == "an item goes only if its owner removes it or leaves"
  expect broken_rule(before, "ann", db => {
    db.items.remove(("yoga", "sling"))
    db.classes.put("yoga", yoga_class(["ann", "bo", "cy"]))
  }) is none
}

test "a stored item is refused if it's already outside its owner's conditions" {
  var sling = sling_with_bo()
  match each(0..3) {
    0 => sling.terms.back_by = day(4, 30)
    1 => sling.terms.may_pass_on = false
    else => sling.is_wanted_back = true
  }

  expect broken_by_edit(sling, "ann", it => it.details.name = "Wrap")
    == "every item is within its owner's conditions"
}

test "an item's owner and holder are in its class" {
  var sling = sling_with_bo()
  sling.loans[0].borrower_id = "mal"
  expect broken_by_edit(sling, "ann", it => it.details.name = "Wrap")
    == "an item's owner and holder are in its class"
}

test "nobody leaves with an item, or leaves one behind" {
  (class, leaver) = (yoga_class(everyone), each("ann", "bo"))
  expect broken_rule(
    state_with(sling_with_bo()),
    leaver,
    db => db.classes.put("yoga", class.without(leaver)),
  ) == "nobody leaves with an item, or leaves one behind"
}

// ## Removing a parent

// Di organises the class, and Bo has Ann's sling, which isn't on offer.
fn before_removal() -> State {
  var db = state_with(sling_in_use())
  db.classes.put("yoga", yoga_class(["di", "ann", "bo", "cy"]))
  db
}

fn sling_in_use() -> Item { Item { ..sling_with_bo(), plan: :keep, requests: [] } }

fn start_settling(edit db: State, id: Str) {
  class = db.classes.get("yoga") else panic("there's a class")
  db.classes.put("yoga", Class {
    ..class.without(id),
    settling_ids: class.settling_ids + [Text(id)],
  })
}

fn end_settling(edit db: State) {
  _ = db.classes.update("yoga", class => class.settling_ids.clear())
}

fn after_removing(id: Str) -> State {
  var db = before_removal()
  start_settling(edit db, id)
  db
}

test "only a removed parent is settling up" {
  (rule, id) = ("only a removed parent is settling up", each("ann", "bo"))
  expect broken_rule(before_removal(), "di", db => start_settling(edit db, id)) is none
  expect broken_rule(before_removal(), id, db => start_settling(edit db, id)) == rule
  other = each("di", "ed")
  expect broken_rule(before_removal(), "di", db => start_settling(edit db, other)) == rule
}

test "a parent who is settling up can't rejoin or change the class" {
  before = after_removing("bo")
  class = before.classes.get("yoga") else panic("there's a class")
  changed = each(yoga_class(["di", "ann", "cy", "bo"]), Class { ..class, name: "Bo's" })
  expect broken_rule(before, "bo", db => db.classes.put("yoga", changed))
    == "a parent who is settling up can't rejoin or change the class"
}

test "nobody joins a class that everyone has left" {
  var before = before_removal()
  empty = Class { ..yoga_class([]), settling_ids: ["ann", "bo"] }
  before.classes.put("yoga", empty)
  joined = Class { ..empty, parent_ids: ["ed"] }
  expect broken_rule(before, "ed", db => db.classes.put("yoga", joined))
    == "nobody joins a class that everyone has left"
}

test "a parent who is settling up changes only their unsettled items" {
  var before = after_removing("bo")
  cot = Item { ..sling_with_bo(), loans: [], requests: [] }
  save(edit before, "cot", cot)
  going_home = Item { ..sling_in_use(), plan: :bring_home("") }
  expect broken_rule(before, "bo", db => save(edit db, "sling", going_home)) is none
  (id, item) = each(
    ("cot", Item { ..cot, requests: [request_by("bo", day(4, 20))] }),
    ("new", Item { ..cot, owner_id: "bo" }),
  )
  expect broken_rule(before, "bo", db => save(edit db, id, item))
    == "only a class's parents change its items, but to settle up"
}

test "an unsettled item can only go home" {
  edited = each(Item { ..sling_in_use(), plan: :offer }, due_on(day(6, 1)))
  expect broken_rule(after_removing(each("ann", "bo")), "bo", db => save(edit db, "sling", edited))
    == "an unsettled item can only go home"
}

test "a removal ends an item's offer and its requests, but not its journey home" {
  var before = before_removal()
  id = each("ann", "bo")
  save(edit before, "sling", each(sling_with_bo(), promised_to_cy()))
  expect broken_rule(before, "di", db => start_settling(edit db, id))
    == "an unsettled item isn't on offer, or asked for"
  expect broken_by_removal(before, id, sling_in_use()) is none
  save(edit before, "sling", Item { ..sling_in_use(), plan: :bring_home("") })
  expect broken_by_removal(before, id, sling_in_use()) == "nobody else undoes the holder's plan"
}

fn broken_by_removal(before: State, id: Str, sling: Item) -> Text? {
  broken_rule(before, "di", db => {
    start_settling(edit db, id)
    save(edit db, "sling", sling)
  })
}

test "removing a parent changes no loan, even one of the organiser's own" {
  var before = before_removal(), sling = Item { ..sling_in_use(), owner_id: "di" }
  save(edit before, "sling", sling)
  expect broken_by_removal(before, "bo", sling) is none
  match each(0..3) {
    0 => sling.come_home(day(4, 1))
    1 => sling.extend(day(5, 2))
    else => sling.terms.back_by = day(7, 1)
  }

  expect broken_by_removal(before, "bo", sling) == "removing a parent changes no loan"
}

test "only a removed owner takes away an item that's out, and that ends their settling up" {
  (removed, actor) = (each("ann", "bo"), each("ann", "bo", "di"))
  broken = broken_rule(after_removing(removed), actor, db => {
    db.items.remove(("yoga", "sling"))
    end_settling(edit db)
  })

  expect (broken is none) == (removed == "ann" and actor == "ann")
}

test "a parent is settling up for just as long as they have an item out" {
  rule = "nobody is settling up with nothing to settle"
  expect broken_rule(before_removal(), "di", db => start_settling(edit db, "cy")) == rule
  var sling = sling_in_use()
  sling.come_home(day(4, 1))
  expect broken_rule(after_removing("bo"), "ann", db => save(edit db, "sling", sling)) == rule
  expect broken_rule(after_removing("ann"), "ann", db => db.items.remove(("yoga", "sling"))) == rule
  expect broken_rule(after_removing("bo"), each("bo", "di"), db => end_settling(edit db))
    == "nobody leaves with an item, or leaves one behind"
}

// ## Lines

// Cy, Di and Ed are waiting for the sling, which Bo isn't offering.
fn waited_for() -> Item {
  Item { ..sling_in_use(), line: Line { parent_ids: ["cy", "di", "ed"] } }
}

fn kept_for_cy(told_on: time.Date = day(3, 30)) -> Item {
  var sling = Item { ..waited_for(), plan: :offer }
  sling.line.turn = Turn { parent_id: "cy", told_on }
  sling
}

test "an item's owner and holder aren't in its line, and a new item has none" {
  id = each("ann", "bo")
  expect broken_by_edit(waited_for(), id, it => it.line.join(id))
    == "an item's owner and holder aren't in its line"
  forged = Item { ..waited_for(), loans: [] }
  expect broken_rule(state_with(sling_with_bo()), "ann", db => save(edit db, "new", forged))
    == "an item begins and ends at home, with one owner"
}

test "during a turn, nobody else asks or is promised" {
  rule = "during a turn, nobody else asks or is promised"
  id = each("cy", "di", "flo")
  broken = broken_by_edit(kept_for_cy(), id, it => it.add_request(request_by(id, day(4, 20))))
  expect if id == "cy" { broken is none } else { broken == rule }

  var promised = kept_for_cy()
  promised.accept(request_by("cy", day(4, 20)), "")
  expect broken_by_edit(promised, "bo", it => it.line.end_turn_of("cy", day(4, 1))) == rule
}

test "nobody takes away another parent's place, until their turn has run out" {
  (rule, other) = ("nobody takes away another parent's place", each("ann", "bo", "di"))
  expect broken_by_edit(waited_for(), "cy", it => it.line.remove("cy")) is none
  expect broken_by_edit(waited_for(), other, it => it.line.remove("cy")) == rule
  expect broken_by_edit(kept_for_cy(), other, it => it.leave_line("cy", day(4, 1))) == rule

  var late = kept_for_cy(told_on: day(3, 29))
  expect broken_by_edit(late, other, it => it.leave_line("cy", day(4, 1))) is none
  if each(true, false) {
    late.add_request(request_by("cy", day(3, 31)))
  } else {
    late.loans[0].until = day(3, 31)
  }

  expect broken_by_edit(late, other, it => it.leave_line("cy", day(4, 1))) == rule
}

test "a parent joins a line at the back, and nobody is overtaken" {
  rule = "a parent joins a line at the back, and nobody is overtaken"
  expect broken_by_edit(waited_for(), "flo", it => it.line.join("flo")) is none
  expect broken_by_edit(waited_for(), "bo", it => it.line.join("flo")) == rule
  expect broken_by_edit(waited_for(), "cy", it => it.line.join("cy")) == rule
  expect broken_by_edit(waited_for(), "flo", it => it.line.parent_ids.insert(2, "flo")) == rule
  expect broken_by_edit(waited_for(), each("bo", "di"), it => it.line.parent_ids.swap(0, 1)) == rule
}

test "nobody's turn is cut short" {
  (rule, today) = ("nobody's turn is cut short", day(4, 1))
  var sling = kept_for_cy()
  expect broken_by_edit(sling, "cy", it => it.drop_request("cy", today)) is none
  expect broken_by_edit(sling, each("bo", "di"), it => it.drop_request("cy", today)) == rule
  sling = kept_for_cy(told_on: day(3, 18))
  sling.add_request(request_by("cy", today))
  expect broken_by_edit(sling, "bo", it => it.drop_request("cy", today)) is none
  expect broken_by_edit(sling, "di", it => it.drop_request("cy", today)) is not none
}

test "an offer's first turn goes to the first in line, for two days after today" {
  rule = "turns go in the order that parents joined"
  expect broken_by_edit(waited_for(), "bo", it => it.put_on_board(day(4, 1))) is none
  expect broken_by_edit(waited_for(), "bo", it => {
    it.put_on_board(day(4, 1))
    match each(0..4) {
      0 => it.line.stop_turns()
      1 => it.line.turn = Turn { parent_id: "di", told_on: day(4, 1) }
      2 => it.line.turn = Turn { parent_id: "cy", told_on: day(3, 31) }
      else => it.line.served_ids.push("di")
    }
  }) == rule
}

test "each later turn goes to the next in line, once, and an open offer stays open" {
  (rule, today) = ("turns go in the order that parents joined", day(4, 1))
  expect broken_by_edit(kept_for_cy(), "cy", it => {
    it.drop_request("cy", today)
    match each(0..4) {
      0 => it.line.stop_turns()
      1 => it.drop_request("di", today)
      2 => it.line.start_turns(today)
      else => it.line.served_ids.clear()
    }
  }) == rule

  open = Item { ..waited_for(), plan: :offer }
  expect broken_by_edit(open, "bo", it => it.line.start_turns(today)) == rule
}
