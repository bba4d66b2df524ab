// What the parent who has an item does with it.
import calls { Seen }
import server/backend { Tx, User }
import ./access
import ./cards { Ask, Summary }
import ./changes
import ./item { Note }
import ./state { State }

// Promises the item to one asker. The user is still its holder until that parent confirms.
export mutation accept(
  user: User,
  edit db: State,
  edit tx: Tx,
  id: Text,
  seen: Seen<Ask>,
  reply: Note,
) {
  me = access.parent(db, user.id, tx.now)
  var item = access.item_to(db, me, :accept, id)
  request = item.request_from(seen.value.parent.id) else fail calls.invalid(no_longer_asking)
  seen.check_unchanged(cards.ask(db, me, item, request))
  item.accept(request, reply)
  changes.save(edit db, edit tx, me, id, item)
}

// Turns down a request, or calls off a promise.
export mutation decline(user: User, edit db: State, edit tx: Tx, id: Text, parent_id: Text) {
  me = access.parent(db, user.id, tx.now)
  var item = access.item_to(db, me, :decline, id)
  if not item.is_wanted_by(parent_id) { fail calls.invalid(no_longer_asking) }
  item.drop_request(parent_id)
  changes.save(edit db, edit tx, me, id, item)
}

// Takes the item off the board, and closes any requests for it.
export mutation keep(user: User, edit db: State, edit tx: Tx, seen: Seen<Summary>) {
  me = access.parent(db, user.id, tx.now)
  var item = cards.item_as_seen(db, me, :keep, seen)
  item.take_off_board()
  changes.save(edit db, edit tx, me, seen.value.id, item)
}

// Puts a borrowed item back on the board, for the time that remains.
export mutation pass_on(user: User, edit db: State, edit tx: Tx, seen: Seen<Summary>) {
  me = access.parent(db, user.id, tx.now)
  var item = cards.item_as_seen(db, me, :pass_on, seen)
  item.plan = :offer
  changes.save(edit db, edit tx, me, seen.value.id, item)
}

// Tells the owner to expect the item. The user is still its holder until the owner confirms.
export mutation bring_home(
  user: User,
  edit db: State,
  edit tx: Tx,
  seen: Seen<Summary>,
  note: Note,
) {
  me = access.parent(db, user.id, tx.now)
  var item = cards.item_as_seen(db, me, :bring_home, seen)
  item.take_off_board()
  item.plan = :bring_home(note)
  changes.save(edit db, edit tx, me, seen.value.id, item)
}

const no_longer_asking = "They're no longer asking for it."
