// An item as the page is shown it.
import calls { Seen }
import time { Date }
import ./access { Action, Parent }
import ./account
import ./item { Details, Item, Request, Stage, Terms }
import ./state { State }

pub data Person { id: Text, name: Text, is_me: Bool }

// What the whole class can see of an item. A mutation that decides something takes this back from
// the page, and refuses if any of it has changed since.
pub data Summary {
  id: Text,
  details: Details,
  terms: Terms,
  owner: Person,
  holder: Person,
  stage: Stage,
  due: Date,
  is_home: Bool,
  is_wanted_back: Bool,
}

// A request, as its asker and the holder see it.
pub data Ask { parent: Person, until: Date, message: Text }

// A handover that has been agreed. The two messages are blank for anyone else.
pub data Handover { receiver: Person, until: Date, message: Text = "", reply: Text = "" }

// An item, with as much of the rest as this parent may see.
pub data Card {
  key id: Text,
  item: Summary,
  asks: List<Ask>,
  handover: Handover?,
  today: Date,
  allowed: List<Action>,
}

pub fn card(db: State, me: Parent, id: Str, item: Item) -> Card {
  readable = item.requests.filter(request => access.may_read(me, item, request))
  Card {
    id,
    item: summary(db, me, id, item),
    asks: readable.map(request => ask(db, me, item, request)),
    handover: handover(db, me, item),
    today: me.today,
    allowed: access.allowed(me, item),
  }
}

pub fn ask(db: State, me: Parent, item: Item, request: Request) -> Ask {
  Ask {
    parent: person(db, me, request.parent_id),
    until: item.loan_end(request),
    message: request.message,
  }
}

fn handover(db: State, me: Parent, item: Item) -> Handover? {
  if not access.may_know_receiver(me, item) { return none }
  promise = try item.promise()
  Ask { parent: receiver, until, message } = ask(db, me, item, promise.request)
  if not access.may_read(me, item, promise.request) { return Handover { receiver, until } }
  Handover { receiver, until, message, reply: promise.reply }
}

// Returns the saved item, if `me` may do `action` to it and it's still as they saw it.
pub fn item_as_seen(db: State, me: Parent, action: Action, seen: Seen<Summary>) -> Item {
  id = seen.value.id
  item = access.item_to(db, me, action, id)
  seen.check_unchanged(summary(db, me, id, item))
  item
}

fn person(db: State, me: Parent, id: Str) -> Person {
  Person { id, name: account.name_of(db, id), is_me: id == me.id }
}

fn summary(db: State, me: Parent, id: Str, item: Item) -> Summary {
  Summary {
    id,
    details: item.details,
    terms: item.terms,
    owner: person(db, me, item.owner_id),
    holder: person(db, me, item.holder_id()),
    stage: item.stage(),
    due: item.due(),
    is_home: item.is_home(),
    is_wanted_back: item.is_wanted_back,
  }
}
