// Joining an item's line, and leaving it.
import calls { Seen }
import server/backend { Tx, User }
import ./access
import ./cards { Summary }
import ./changes
import ./state { State }

const max_places_each = 20

export mutation join(user: User, edit db: State, edit tx: Tx, seen: Seen<Summary>) {
  me = access.parent(db, user.id, tx.now)
  var item = cards.item_as_seen(db, me, :join_line, seen)
  if access.items(db, me, other => other.line.has(me.id)).size >= max_places_each {
    fail calls.invalid("You can wait in up to {max_places_each} lines. Leave one first.")
  }

  item.line.join(me.id)
  changes.save_move(edit db, edit tx, me, seen.value.id, item)
}

export mutation leave(user: User, edit db: State, edit tx: Tx, seen: Seen<Summary>) {
  me = access.parent(db, user.id, tx.now)
  var item = cards.item_as_seen(db, me, :leave_line, seen)
  item.leave_line(me.id, me.today)
  changes.save_move(edit db, edit tx, me, seen.value.id, item)
}
