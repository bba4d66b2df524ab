// An item as the page is shown it.
import calls { Seen }
import time { Date }
import ./access { Action, Parent }
import ./account
import ./item { Details, Item, Loan, Request, Stage, Terms }
import ./state { State }

pub data Person { id: Text, name: Text, is_me: Bool }

// Where an item stands, as one parent is shown it. A mutation that decides something takes this
// back from the page, and refuses if any of it has changed. So put here whatever bears on one.
pub data Summary {
  id: Text,
  details: Details,
  terms: Terms,
  owner: Person,
  holder: Person,
  stage: Stage,
  due: Date,
  is_home: Bool,
  is_wanted_back: Bool,
  goes_once_home: Bool,  // It's this parent's own, and they've been removed from the class.
  asks: List<Ask>,
  handover: Handover?,
  ask_by: Date?,  // It's this parent's turn, and they have until then to ask.
}

// A request, as its asker and the holder see it.
pub data Ask { parent: Person, until: Date, message: Text }

// A handover that has been agreed. The two messages are blank for anyone else.
pub data Handover { receiver: Person, until: Date, message: Text = "", reply: Text = "" }

// One link in a chain of hands. `gave_up_on` is none for the parent who has the item now.
pub data Hand { parent: Person, since: Date, until: Date, gave_up_on: Date? }

// An item's line. Only its owner and its holder get `parents`, or anyone else in `kept_for`.
pub data ShownLine {
  size: Int = 0,
  my_place: Int? = none,
  parents: List<Person> = [],
  is_kept: Bool = false,  // It's someone's turn.
  kept_for: Person? = none,
}

// An item, with as much of the rest as this parent may see.
pub data Card {
  key id: Text,
  item: Summary,
  return_note: Text,
  chain: List<Hand>,
  past_chains: List<List<Hand>>,  // newest first
  line: ShownLine,
  latest_due: Date?,  // This parent is borrowing it, and could never keep it past this day.
  needs_me: Bool,
  is_unsettled: Bool,
  today: Date,
  allowed: List<Action>,
}

pub fn card(db: State, me: Parent, id: Str, item: Item) -> Card {
  Card {
    id,
    item: summary(db, me, id, item),
    return_note: return_note(me, item),
    chain: if access.may_see_chain(me, item) { chain(db, me, item.loans, none) } else { [] },
    past_chains: past_chains(db, me, item),
    line: shown_line(db, me, item),
    latest_due: if access.may_know_latest_due(me, item) { item.latest_due() } else { none },
    needs_me: item.is_waiting_for(me.id, me.today),
    is_unsettled: access.is_unsettled(me, item),
    today: me.today,
    allowed: access.allowed(me, item),
  }
}

fn ask(db: State, me: Parent, item: Item, request: Request) -> Ask {
  Ask {
    parent: person(db, me, request.parent_id),
    until: item.loan_end(request),
    message: request.message,
  }
}

fn handover(db: State, me: Parent, item: Item) -> Handover? {
  if not access.may_know_receiver(me, item) { return none }
  promise = try item.promise()
  Ask { parent: receiver, until, message } = ask(db, me, item, promise.request)
  if not access.may_read(me, item, promise.request) { return Handover { receiver, until } }
  Handover { receiver, until, message, reply: promise.reply }
}

fn return_note(me: Parent, item: Item) -> Text {
  if item.plan is :bring_home(note) and access.may_read_return_note(me, item) { note } else { "" }
}

fn chain(db: State, me: Parent, loans: [Loan], home_on: Date?) -> List<Hand> {
  var hands = List<Hand>()
  for i, loan in loans {
    gave_up_on = if loans.get(i + 1) is some(next) { some(next.since) } else { home_on }
    parent = person(db, me, loan.borrower_id)
    hands.push(Hand { parent, since: loan.since, until: loan.until, gave_up_on })
  }

  hands
}

fn past_chains(db: State, me: Parent, item: Item) -> List<List<Hand>> {
  if not access.may_see_past_trips(me, item) { return [] }
  item.past_trips.reversed().map(trip => chain(db, me, trip.loans, trip.home_on))
}

fn shown_line(db: State, me: Parent, item: Item) -> ShownLine {
  if not access.may_see_line(me) { return ShownLine {} }
  line = item.line
  knows_who = access.may_know_who_waits(me, item)
  ShownLine {
    size: line.parent_ids.size,
    my_place: line.place_of(me.id),
    parents: if knows_who { line.parent_ids.map(id => person(db, me, id)) } else { [] },
    is_kept: line.turn is not none,
    kept_for: if line.turn is some(turn) and (knows_who or turn.parent_id == me.id) {
      person(db, me, turn.parent_id)
    } else {
      none
    },
  }
}

// Returns the saved item, if `me` may do `action` to it and it's still as they saw it.
pub fn item_as_seen(db: State, me: Parent, action: Action, seen: Seen<Summary>) -> Item {
  id = seen.value.id
  item = access.item_to_change(db, me, action, id)
  check_unchanged(db, me, id, item, seen)
  item
}

fn check_unchanged(db: State, me: Parent, id: Str, item: Item, seen: Seen<Summary>) {
  // With a claim to go by, the mutations' proofs don't search through `summary`.
  claim if succeeds { seen.value.id == id }

  seen.check_unchanged(summary(db, me, id, item))
}

// Returns the request, if it's still waiting and is as its holder saw it.
pub fn request_as_seen(db: State, me: Parent, item: Item, seen: Seen<Ask>) -> Request {
  claim if succeeds { item.requests.has(result) }

  request = item.request_from(seen.value.parent.id)
    else fail calls.invalid("They're no longer asking for it.")
  seen.check_unchanged(ask(db, me, item, request))
  request
}

fn person(db: State, me: Parent, id: Str) -> Person {
  Person { id, name: account.name_of(db, id), is_me: id == me.id }
}

fn summary(db: State, me: Parent, id: Str, item: Item) -> Summary {
  readable = item.requests.filter(request => access.may_read(me, item, request))
  Summary {
    id,
    details: item.details,
    terms: item.terms,
    owner: person(db, me, item.owner_id),
    holder: person(db, me, item.holder_id()),
    stage: item.stage(),
    due: item.due(),
    is_home: item.is_home(),
    is_wanted_back: item.is_wanted_back,
    goes_once_home: item.owner_id == me.id and me.is_settling_up(),
    asks: readable.map(request => ask(db, me, item, request)),
    handover: handover(db, me, item),
    ask_by: item.ask_by(me.id),
  }
}
