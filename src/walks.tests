// Compares the exports with model.tests. They're called directly, with no server, which is quick
// enough to try every move by every parent at each point of a long walk.
import calls { Edit, Seen }
import random
import time { Date }
import server/backend
import server/saved_state { Tx }
import ./board
import ./borrowing
import ./cards { Ask, Card, Hand, Person }
import ./changes
import ./classes
import ./holding
import ./item { Details, Item, Loan, Terms, Trip }
import ./leaving
import ./model { Link, Loss, Model, Move, Queue, Sight, Sling, Wish }
import ./owning
import ./samples { day, later, sling_at_home, sling_with_bo, yoga_class, yoga_state }
import ./state { State }
import ./updates
import ./waiting

const everyone: List<Text> = ["di", "ann", "bo", "cy"]

test "each move is taken or refused, and shown and told to each parent, as the model says" (
  seed: u64,
) {
  _ = walk(seed, 40)
}

test "a walk reaches long chains, late items and requests that wait behind a promise" {
  set_time_limit(2m)
  passed = walk(1, 300).map(point => point.model)
  expect passed.any(it => it.sling.chain.size >= 3)
  expect passed.any(it => not it.sling.chain.is_empty() and it.due() < it.today)
  expect passed.any(it => it.sling.promised is not none and not it.sling.asks.is_empty())
  expect passed.any(it => not it.sling.chain.is_empty() and not it.sling.may_pass_on)
  expect passed.any(it => it.sling.is_wanted_back) and passed.any(it => it.parents.size < 4)
}

test "walks reach a removed holder, a removed owner, both, and a class that everyone has left" {
  var passed = List<Model>()
  for seed in 0..10 { passed += walk(u64(seed), 12).map(point => point.model) }
  expect passed.any(it => it.settling.size == 1 and not it.settling.has("ann"))
  expect passed.any(it => it.settling == ["ann"]) and passed.any(it => it.settling.size == 2)
  expect passed.any(it => it.parents.is_empty())
}

test "so it is when parents crowd into the line, and days go by" (seed: u64) {
  _ = walk(seed, 40, :to_the_line)
}

test "such walks reach later turns, lost places, rejoiners and offers that have opened to all" {
  set_time_limit(2m)
  var passed = List<Model>()
  for seed in 0..6 {
    passed += walk(u64(seed), 60, :to_the_line).map(point => point.model)
  }

  expect passed.any(it => it.is_kept and it.goes.size == 3)
  expect passed.any(it => it.is_kept and it.sling.promised is not none)
  expect passed.any(it => it.is_kept and not it.sling.chain.is_empty())
  expect passed.any(it => not it.is_kept and it.sling.promised is not none and it.line.size > 1)
  expect passed.any(it => it.goes.any(go => not it.line.has(go.who) and go.told_on + 3 == it.today))
  expect passed.any(
    it => it.goes.size > 1 and it.line.last() == it.goes[0].who and it.line.size > 1
  )
  expect passed.any(
    it => not it.is_kept and not it.goes.is_empty() and not it.sling.asks.is_empty()
  )
}

test "a move from an old screen is taken only if what it decides on is as it was shown" (
  seed: u64,
  leaning: Leaning,
) {
  passed = walk(seed, 20, leaning)
  for i, point in passed {
    for earlier in passed[max(0, i - 4)..i] { try_old_screens(earlier, point) }
  }
}

// A walk leans towards loans that take all the time on offer, so these moves leave some.
test "any two moves go as the model says, on a first or an onward loan with time to gain" {
  var (db, model) = first_day()
  first: List<(Text, Move)> = [
    ("bo", :ask(2)), ("ann", :accept("bo")), ("bo", :receive), ("bo", :keep_longer(3)),
  ]
  onward: List<(Text, Move)> = [
    ("bo", :pass_on), ("cy", :ask(0)), ("bo", :accept("cy")), ("cy", :receive),
    ("cy", :keep_longer(1)),
  ]
  for i, (who, move) in each(first, first + onward) {
    var tx = saved_state.fake_tx(who, noon(model) - 1h + 1s * i)
    send(edit db, edit tx, card(db, model, who) else panic("they're in the class"), move)
    model = model.after(who, move) else panic("the model allows it")
  }

  for _ in 0..5 {
    for next in try_every_move(db, model, noon(model)) {
      if not next.model.is_removed { _ = try_every_move(next.db, next.model, noon(model) + 1s) }
    }

    pass_a_day(edit db, edit model)
  }
}

// After a restart, a parent can get in before the job that was due while the server was stopped.
test "a move has the same outcome whether or not the job for lapses has run yet" (seed: u64) {
  for i, point in walk(seed, 20, :to_the_line) {
    later = Model { ..point.model, today: point.model.today + 1 + i % 4 }
    var with_job = copy point.db, by_job = saved_state.fake_tx("", noon(later) - 1h)
    changes.save_lapses(edit with_job, edit by_job, ("yoga", "sling"))
    for who in everyone {
      shown = card(with_job, later, who) else continue
      for move in moves(later) {
        early = outcome_of(point.db, later, who, shown, move)
        expect (who, move, early) == (who, move, outcome_of(with_job, later, who, shown, move))
      }
    }
  }
}

// What each parent is shown and has been told, after a move and then the job.
fn outcome_of(
  db: State,
  model: Model,
  who: Str,
  shown: Card,
  move: Move,
) -> List<(Card?, List<Text>)>? {
  var after = copy db, tx = saved_state.fake_tx(who, noon(model))
  if not is_taken(edit after, edit tx, shown, move) { return none }
  saved_state.run_rules(db, after, edit tx)
  expect tx.broken_rule is none
  var by_job = saved_state.fake_tx("", noon(model) + 1h)
  changes.save_lapses(edit after, edit by_job, ("yoga", "sling"))

  // Whoever has gone by the time that a lapse is noticed isn't told of it.
  everyone.filter(parent => standing(after, noon(model), parent).0).map(parent => {
    (card(after, model, parent), updates.list(backend.fake_user(parent), after).map(it => it.text))
  })
}

// This doesn't ask the model what's allowed, since that could share a mistake with the code.
test "whatever the parents have done, the organiser can remove any other, and no loan changes" (
  seed: u64,
  leaning: Leaning,
) {
  for point in walk(seed, 20, leaning) {
    Point { db, model } = point
    (organiser, now) = (backend.fake_user(model.parents.first() else continue), noon(model) + 1h)
    for other in model.parents[1..] {
      var after = copy db, tx = saved_state.fake_tx(organiser.id, now)
      leaving.remove_parent(organiser, edit after, edit tx, other)
      saved_state.run_rules(db, after, edit tx)
      expect tx.broken_rule is none
      expect classes.mine(organiser, after, now).parents.all(it => it.id != other)

      was = card(db, model, "ann") else continue
      if was.item.is_home { continue }
      kept = card(after, model, "ann") else panic("Ann can still see her sling")
      expect (kept.item.holder, kept.item.terms, kept.chain, kept.past_chains)
        == (was.item.holder, was.item.terms, was.chain, was.past_chains)
    }
  }
}

// A description is merged by its form, and the class's moves are in leaving.tests.
fn try_old_screens(earlier: Point, point: Point) {
  Point { db, model } = point
  decisions = moves(model).filter(it => it is not :describe | :join | :leave | :remove_parent(_))
  for who in everyone {
    shown = card(earlier.db, earlier.model, who) else continue
    for move in decisions {
      var after = copy db, tx = saved_state.fake_tx(who, noon(model) + 1h)
      is_fair = model.after(who, move) is not none and model.is_as_shown(earlier.model, who, move)
      expect (who, move, is_taken(edit after, edit tx, shown, move)) == (who, move, is_fair)
    }
  }
}

data Point { db: State, model: Model }

// Removing the sling's owner or holder stops its chain from growing. So a walk only goes that way
// in these extra steps at its end, in which the class tends to break up.
const closing_steps = 8

type Leaning = onward | to_the_line

// Returns each point that the walk passed through.
fn walk(seed: u64, length: Int, leaning: Leaning = :onward) -> List<Point> {
  var (db, model) = first_day()
  var rng = random.new(seed), passed = List<Point>()
  for step in 0..length + closing_steps {
    passed.push(Point { db: copy db, model })
    now = noon(model) + 1s * step  // Fake transactions at one moment would make the same ids.
    outcomes = try_every_move(db, model, now)
    var choices = outcomes.filter(it => it.model != model and not it.model.is_removed)
    rng.shuffle(edit choices)
    if step < length {
      choices.retain(it => it.model.settling.is_empty())
      if leaning is :onward {
        if rng.below(3) > 0 { choices.sort_by(it => not is_onward(it.move, model)) }
      } else {
        choices.sort_by(it => it.move is :leave | :remove_parent(_))
        if rng.below(4) > 0 {
          choices.sort_by(it => (not is_for_line(it, model), not is_onward(it.move, model)))
        }
      }
    } else if rng.below(3) > 0 {
      choices.sort_by(it => (it.move is not :remove_parent(_), it.move is not :leave))
    }

    chosen = choices[0]
    (db, model) = (copy chosen.db, chosen.model)
    if rng.below(4) == 0 { pass_a_day(edit db, edit model) }
    if leaning is :to_the_line and rng.below(8) == 0 {
      for _ in 0..3 { pass_a_day(edit db, edit model) }
    }
  }

  passed
}

// Runs the job that's due at midnight, if there is one.
fn pass_a_day(edit db: State, edit model: Model) {
  (before, yesterday) = (copy db, copy model)
  model.pass_a_day()
  key: (Text, Text) = ("yoga", "sling")
  var tx = saved_state.fake_tx("", date(model.today).start_of_day())
  if db.lapses.get(key) is some(lapse) and lapse.at <= tx.now {
    changes.save_lapses(edit db, edit tx, key)
  }

  saved_state.run_rules(before, db, edit tx)
  expect tx.broken_rule is none
  for parent in everyone {
    expect card(db, model, parent).map(sight) == model.sight(parent)
    expect (parent, newest_update(db, parent) != newest_update(before, parent))
      == (parent, yesterday.tells_overnight(model, parent))
    expect_told_it_is_open(
      yesterday.tells_it_is_open(model, parent),
      told_since(before, db, parent),
    )
  }
}

fn first_day() -> (State, Model) {
  var db = yoga_state(yoga_class(everyone), sling_at_home(date(6)))
  for id in everyone { db.names.insert(id, id.upper_ascii()) }
  (db, Model { parents: everyone, sling: Sling { back_by: 6 } })
}

// A walk leans towards moving the sling along, so that chains get a chance to grow.
fn is_onward(move: Move, model: Model) -> Bool {
  move is :receive | :accept(_) | :pass_on | :join or move == :ask(model.due())
}

// Or it leans towards filling the line, and then starting its turns or taking them.
fn is_for_line(outcome: Outcome, model: Model) -> Bool {
  next = outcome.model
  if model.is_kept {
    return outcome.move is :join_line | :leave_line | :withdraw | :decline(_) | :call_off
      or is_onward(outcome.move, model)
  }

  outcome.move is :join_line or (next.is_kept and next.line.size > 1 and next.due() > next.today)
}

data Outcome { move: Move, db: State, model: Model }

// Returns where each move that's allowed would lead.
fn try_every_move(db: State, model: Model, now: Moment) -> List<Outcome> {
  var outcomes = List<Outcome>()
  owners_card = card(db, model, "ann") else panic("Ann can see her sling")
  for who in everyone {
    shown = card(db, model, who) else owners_card
    for move in moves(model) {
      var after = copy db, tx = saved_state.fake_tx(who, now)
      was_taken = is_taken(edit after, edit tx, shown, move)
      expected = model.after(who, move)
      expect (who, move, was_taken) == (who, move, expected is not none)
      next = expected else continue

      saved_state.run_rules(db, after, edit tx)
      expect tx.broken_rule is none
      for parent in everyone {
        expect (who, move, card(after, next, parent).map(sight)) == (who, move, next.sight(parent))
        expect (who, move, standing(after, now, parent))
          == (who, move, (next.parents.has(parent), next.settling.has(parent)))
        is_told = newest_update(after, parent) != newest_update(db, parent)
        is_news = (parent != who and model.tells(next, parent)) or model.tells_of_line(next, parent)
        expect (who, move, parent, is_told) == (who, move, parent, is_news)
        expect_told_it_is_open(model.tells_it_is_open(next, parent), told_since(db, after, parent))
      }

      if model.holders_loss(next, who) is some(loss) {
        expect_told_of(loss, told_since(db, after, model.holder()))
      }

      outcomes.push(Outcome { move, db: after, model: next })
    }
  }

  outcomes
}

fn expect_told_it_is_open(is_open: Bool, texts: [Text]) {
  expect texts.count(text => text.contains("on offer again")) == if is_open { 1 } else { 0 }
}

// One update says all that has ended, and none says so of anything that hasn't.
fn expect_told_of(loss: Loss, texts: [Text]) {
  if loss.promise_to is some(id) {
    expect texts is [text] and text.contains(id.upper_ascii())
  } else {
    expect not texts.any(text => text.contains("promised"))
  }

  expect texts.any(text => text.contains("off the board")) == loss.is_off_the_board
}

// The dates are those on both sides of each limit.
fn moves(model: Model) -> List<Move> {
  (today, due) = (model.today, model.due())
  var all: List<Move> = [:describe, :remove, :keep, :withdraw, :receive, :pass_on, :bring_home]
  all += [:welcome_home, :want_back(true), :want_back(false), :call_off, :join, :leave]
  all += [:join_line, :leave_line]
  all += [:ask(today - 1), :ask(today), :ask(due), :ask(due + 1)]
  all += [:keep_longer(due), :keep_longer(due + 1)]
  all += [:keep_longer(model.latest()), :keep_longer(model.latest() + 1)]
  all += [:extend(today - 1), :extend(due), :extend(due + 1), :extend(today + 4)]
  all += [:set_terms(today - 1, true), :set_terms(today, true)]
  all += [:set_terms(today + 6, true), :set_terms(today + 3, false)]
  for other in everyone {
    all += [:accept(other), :decline(other), :remove_parent(other)]
  }

  all
}

fn is_taken(edit db: State, edit tx: Tx, shown: Card, move: Move) -> Bool {
  _ = send(edit db, edit tx, shown, move) catch _ { return false }
  true
}

fn send(edit db: State, edit tx: Tx, shown: Card, move: Move) {
  (user, id, seen) = (backend.fake_user(tx.user_id), shown.id, Seen.of(shown.item))
  details = shown.item.details
  match move {
    :describe => _ = owning.describe(user, edit db, edit tx, id, Edit.of(details, Details {
      ..details,
      name: "Wrap",
    }))
    :remove => owning.remove(user, edit db, edit tx, seen)
    :set_terms(back_by, may_pass_on) => {
      terms = Terms { back_by: date(back_by), may_pass_on, care: "" }
      owning.set_terms(user, edit db, edit tx, seen, terms)
    }
    :keep => holding.keep(user, edit db, edit tx, seen)
    :ask(until) => borrowing.ask(user, edit db, edit tx, seen, date(until), "from {user.id}")
    :withdraw => borrowing.withdraw(user, edit db, edit tx, seen)
    :accept(asker) => holding.accept(user, edit db, edit tx, id, ask_of(shown, asker), "to {asker}")
    :decline(asker) => holding.decline(user, edit db, edit tx, id, ask_of(shown, asker))
    :call_off => holding.call_off(user, edit db, edit tx, seen)
    :receive => borrowing.receive(user, edit db, edit tx, seen)
    :keep_longer(until) => holding.keep_longer(user, edit db, edit tx, seen, date(until))
    :pass_on => holding.pass_on(user, edit db, edit tx, seen)
    :bring_home => holding.bring_home(user, edit db, edit tx, seen, "from {user.id}")
    :welcome_home => owning.welcome_home(user, edit db, edit tx, seen)
    :extend(until) => owning.extend(user, edit db, edit tx, seen, date(until))
    :want_back(is_wanted) => owning.set_wanted_back(user, edit db, edit tx, seen, is_wanted)
    :join_line => waiting.join(user, edit db, edit tx, seen)
    :leave_line => waiting.leave(user, edit db, edit tx, seen)
    :join => classes.join(user, edit db, db.classes.get("yoga")?.code else "")
    :leave => leaving.leave(user, edit db, edit tx, Seen.of(Text("yoga")))
    :remove_parent(other) => leaving.remove_parent(user, edit db, edit tx, other)
  }
}

// Makes up a request if the screen has none.
fn ask_of(shown: Card, asker: Str) -> Seen<Ask> {
  parent = Person { id: asker, name: "", is_me: false }
  made_up = Ask { parent, until: shown.item.due, message: "" }
  Seen.of(shown.item.asks.first_where(it => it.parent.id == asker) else made_up)
}

fn card(db: State, model: Model, who: Str) -> Card? {
  board.one(backend.fake_user(who), db, noon(model), "sling") catch _ { return none }
}

// Whether a parent is in the class, and whether they're settling up with it.
fn standing(db: State, now: Moment, who: Str) -> (Bool, Bool) {
  _ = classes.mine(backend.fake_user(who), db, now) catch e {
    return (false, e is calls.CallError(refusal) and refusal.code == "settling_up")
  }

  (true, false)
}

fn newest_update(db: State, who: Str) -> Text? {
  db.updates.all().under(who).reversed().limit(1).keys().first()?.1
}

fn told_since(before: State, after: State, who: Str) -> List<Text> {
  all = updates.list(backend.fake_user(who), after)
  all.filter(update => not before.updates.has((who, update.id))).map(update => update.text)
}

fn sight(shown: Card) -> Sight {
  var messages = shown.item.asks.map(it => it.message)
  if shown.item.handover is some(it) { messages += [it.message, it.reply] }
  messages.push(shown.return_note)
  item = shown.item
  sling = Sling {
    back_by: number(item.terms.back_by),
    may_pass_on: item.terms.may_pass_on,
    stage: item.stage,
    asks: shown.item.asks.map(it => Wish { who: it.parent.id, until: number(it.until) }),
    promised: shown.item.handover.map(it => Wish { who: it.receiver.id, until: number(it.until) }),
    chain: shown.chain.map(link),
    past_chains: shown.past_chains.map(chain => chain.map(link)),
    is_wanted_back: item.is_wanted_back,
  }

  Sight {
    holder: item.holder.id,
    due: number(item.due),
    latest: shown.latest_due.map(number),
    sling,
    messages: messages.filter(it => it != ""),
    goes_once_home: item.goes_once_home,
    queue: Queue {
      size: shown.line.size,
      place: shown.line.my_place,
      names: shown.line.parents.map(it => it.id),
      is_kept: shown.line.is_kept,
      kept_for: shown.line.kept_for?.id,
      ask_by: item.ask_by.map(number),
    },
  }
}

fn link(hand: Hand) -> Link {
  Link { who: hand.parent.id, since: number(hand.since), until: number(hand.until) }
}

fn date(days: Int) -> Date { later(day(3, 1), days) }
fn number(on: Date) -> Int { time.days_between(day(3, 1), on) }
fn noon(model: Model) -> Moment { date(model.today).start_of_day() + 12h }

test "requests that were already over the limit stay, and can be changed" {
  var (db, model) = first_day()
  asked_for = Item { ..sling_with_bo(), loans: [] }
  for number in 1..=30 { db.add_item("yoga", "vest {number}", asked_for) }
  var tx = saved_state.fake_tx("cy", noon(model))
  gear = board.mine(backend.fake_user("cy"), db, noon(model))
  expect gear.asked_for.size == 30
  send(edit db, edit tx, gear.asked_for[0], :ask(1))
  shown = card(db, model, "cy") else panic("Cy is in the class")
  expect not is_taken(edit db, edit tx, shown, :ask(1))
}

// ## An item with a long history

test "an item that has been lent 500 times can't be asked for again" {
  var db = with_history(past: 500, current: 0), tx = saved_state.fake_tx("cy", noon(first_day().1))
  shown = card(db, first_day().1, "cy") else panic("Cy is in the class")
  expect send(edit db, edit tx, shown, :ask(1)) fails calls.CallError(e)
    and e.message.contains("lent 500 times")
}

test "an item can be lent until its 500th loan, however those fall into trips" {
  (loans, current) = (each(498..=501), each(0, 1, 250, 498))
  (_, model) = first_day()
  var db = with_history(past: loans - current, current: current)
  holder: Text = if current == 0 { "ann" } else { "bo" }
  handover: List<(Text, Move)> = [("cy", :ask(1)), (holder, :accept("cy")), ("cy", :receive)]
  for i, (who, move) in handover {
    var after = copy db, tx = saved_state.fake_tx(who, noon(model) + 1s * i)
    shown = card(db, model, who) else panic("they're in the class")
    was_taken = is_taken(edit after, edit tx, shown, move)
    saved_state.run_rules(db, after, edit tx)
    expect tx.broken_rule is none
    db = after
    expect move is not :receive or was_taken == (loans < 500)
  }
}

// The sling is on offer. Bo had each of its loans, and has it now if any is current.
fn with_history(past: Int, current: Int) -> State {
  var (db, _) = first_day()
  loan = Loan { borrower_id: "bo", since: date(0), until: date(6) }
  past_trips = List.filled(past, Trip { loans: [loan], home_on: date(0) })
  sling = Item { ..sling_with_bo(), loans: List.filled(current, loan), past_trips, requests: [] }
  db.put_item("yoga", "sling", sling)
  db
}
