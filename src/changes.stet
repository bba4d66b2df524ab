// Saving a change to an item, along with all that follows from it.
import server/backend { Tx }
import ./access { Parent }
import ./account
import ./item { Item }
import ./news { Change }
import ./reminders
import ./state { State }
import ./updates

pub fn save(edit db: State, edit tx: Tx, me: Parent, id: Str, item: Item) {
  was = access.item_to(db, me, :look, id)
  db.put_item(me.class_id, id, item)
  change = Change { was, now: item, actor_id: me.id, who: account.name_of(db, me.id) }
  updates.post(edit db, edit tx, id, change.news())
  if (item.holder_id(), item.due()) != (was.holder_id(), was.due()) {
    reminders.schedule(edit db, me, tx.now, id, item)
  }
}

// Anyone who was asking for the item is told first.
pub fn remove(edit db: State, edit tx: Tx, me: Parent, id: Str, take item: Item) {
  item.take_off_board()
  save(edit db, edit tx, me, id, item)
  db.items.remove((me.class_id, id))
}
