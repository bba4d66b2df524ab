// The lists of items that the screens show.
import server/backend { Now, User }
import ./access { Parent }
import ./cards { Card }
import ./state { State }

// Everything that's on offer or out on loan, newest first.
export query all(user: User, db: State, now: Now) -> List<Card> {
  class_cards(db, access.parent(db, user.id, now)).filter(card => card.item.stage != :at_home)
}

export query one(user: User, db: State, now: Now, id: Text) -> Card {
  me = access.parent(db, user.id, now)
  cards.card(db, me, id, access.item_to(db, me, :look, id))
}

fn class_cards(db: State, me: Parent) -> List<Card> {
  access.items(db, me).map((id, item) => cards.card(db, me, id, item))
}
