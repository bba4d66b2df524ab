// Joining an item's line, and leaving it.
import calls { Seen }
import server/backend { Tx, User }
import ./access
import ./cards { Summary }
import ./changes
import ./state { State }

export mutation join(user: User, edit db: State, edit tx: Tx, seen: Seen<Summary>) {
  me = access.parent(db, user.id, tx.now)
  var item = cards.item_as_seen(db, me, :join_line, seen)
  item.line.join(me.id)
  changes.save(edit db, edit tx, me, seen.value.id, item)
}

export mutation leave(user: User, edit db: State, edit tx: Tx, seen: Seen<Summary>) {
  me = access.parent(db, user.id, tx.now)
  var item = cards.item_as_seen(db, me, :leave_line, seen)
  item.leave_line(me.id, me.today)
  changes.save(edit db, edit tx, me, seen.value.id, item)
}
