// The lists of items that the screens show.
import server/backend { Now, User }
import ./access { Parent }
import ./cards { Card }
import ./state { State }

// Everything that's on offer or out on loan, newest first.
export query all(user: User, db: State, now: Now) -> List<Card> {
  class_cards(db, access.parent(db, user.id, now)).filter(card => card.item.stage != :at_home)
}

export query one(user: User, db: State, now: Now, id: Text) -> Card {
  me = access.parent_even_if_settling(db, user.id, now)
  cards.card(db, me, id, access.item_to(db, me, :look, id))
}

// The items that a parent has a part in. Those that need them come first, and then the soonest due.
pub data MyGear { holding: List<Card>, asked_for: List<Card>, in_line: List<Card>, own: List<Card> }

export query mine(user: User, db: State, now: Now) -> MyGear {
  everything = class_cards(db, access.parent_even_if_settling(db, user.id, now))
    .sorted_by(card => (not card.needs_me, card.item.due))
  MyGear {
    holding: everything.filter(card => card.item.holder.is_me and not card.item.owner.is_me),
    asked_for: everything.filter(have_asked_for),
    in_line: everything.filter(card => card.line.my_place is not none and not have_asked_for(card)),
    own: everything.filter(card => card.item.owner.is_me),
  }
}

fn have_asked_for(card: Card) -> Bool {
  card.item.asks.any(ask => ask.parent.is_me) or card.allowed.has(:receive)
}

// How many items are waiting for the user. Every screen shows this, even before they have a class.
pub data ToDo { borrowing: Int = 0, lending: Int = 0 }

export query to_do(user: User, db: State, now: Now) -> ToDo {
  if access.class_of(db, user.id) is none { return ToDo {} }
  me = access.parent_even_if_settling(db, user.id, now)
  waiting = access.items(db, me, item => item.is_waiting_for(me.id, me.today))
  lending = waiting.count((_, item) => item.owner_id == me.id)
  ToDo { borrowing: waiting.size - lending, lending }
}

fn class_cards(db: State, me: Parent) -> List<Card> {
  access.items(db, me, _ => true).map((id, item) => cards.card(db, me, id, item))
}
