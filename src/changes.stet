// Saving a change to an item, along with all that follows from it.
import server/backend { Tx }
import server/private_rows { Private }
import ./access { Parent }
import ./account
import ./edits
import ./item { Item }
import ./lapses
import ./line { Line }
import ./line_news
import ./news { Change }
import ./reminders
import ./state { State }
import ./updates

// `item` has to be what `me` may make of the item as it stands today.
pub fn save(edit db: State, edit tx: Tx, me: Parent, id: Str, item: Item) {
  proved require identical(db.classes.row(me.class_id), some(me.class))
    and identical(me.today, me.class.date_at(tx.now))
  proved require db.saved_item(me.class_id, id) is some(saved) and any current: Item {
    edits.is_caught_up(saved, current, me.today)
      and edits.keeps_rules(current, item, me.occasion(), me.class.settling_ids)
  }

  claim db.items.differs_only_at(old db.items, (me.class_id, id))
    and (tx.user_id, tx.now) == (old tx.user_id, old tx.now)
  claim identical(db.classes, old db.classes)
  claim db.items.row((me.class_id, id)) is some(row) and identical(row, Private(me.class_id, item))
  claim every key: (Text, Text) { edits.is_fair_at(old db, db, key, me.id, tx.now) }

  proof if db.saved_item(me.class_id, id) is some(saved) {
    prove every current: Item {
      if edits.is_caught_up(saved, current, me.today)
          and edits.keeps_rules(current, item, me.occasion(), me.class.settling_ids) {
        edits.is_fair(saved, item, me.occasion(), me.class.settling_ids)
      }
    } by {
      edits.both_keep_rules(saved, current, item, me.occasion(), me.class.settling_ids)
    }
  }

  write(edit db, edit tx, me, id, item)
}

// This is for an edit that's no parent's move, and that has its own proof.
pub fn write(edit db: State, edit tx: Tx, me: Parent, id: Str, item: Item) {
  claim db.items.differs_only_at(old db.items, (me.class_id, id))
    and (tx.user_id, tx.now) == (old tx.user_id, old tx.now)
  claim identical(db.classes, old db.classes)
  claim db.items.row((me.class_id, id)) is some(row) and identical(row, Private(me.class_id, item))

  was = catch_up(edit db, edit tx, me, id)
  db.put_item(me.class_id, id, item)
  follow_up(edit db, edit tx, me, id, was, item)
}

// Tells of whatever has lapsed since the item was saved, and returns it as it stands today.
fn catch_up(edit db: State, edit tx: Tx, me: Parent, id: Str) -> Item {
  claim identical(db.items, old db.items) and (tx.user_id, tx.now) == (old tx.user_id, old tx.now)

  stored = db.items.get((me.class_id, id)) else panic("an item is read before it's saved")
  saved = access.item_as_saved(me, stored) else panic("it's this class's")
  item = saved.as_of(me.today)
  updates.post(edit db, edit tx, id, news.of_lapses(me.class, saved, item, me.today))
  item
}

fn follow_up(edit db: State, edit tx: Tx, me: Parent, id: Str, was: Item, item: Item) {
  claim identical(db.items, old db.items) and (tx.user_id, tx.now) == (old tx.user_id, old tx.now)

  who = account.name_of(db, me.id)
  settling_ids = me.class.settling_ids
  change = Change { was, now: item, actor_id: me.id, who, today: me.today, settling_ids }
  updates.post(edit db, edit tx, id, change.news(db))
  lapses.schedule(edit db, me, id, item)
  reminders.follow_loan(edit db, me, tx.now, id, was, item)
  reminders.follow_promise(edit db, me, id, was, item)
}

// Anyone who was asking for the item hears just as if it had been taken off the board.
pub fn remove(edit db: State, edit tx: Tx, me: Parent, id: Str, item: Item) {
  _ = catch_up(edit db, edit tx, me, id)
  db.items.remove((me.class_id, id))
  follow_up(edit db, edit tx, me, id, item, Item {
    ..item,
    plan: :keep,
    requests: [],
    line: Line {},
  })

  updates.post(edit db, edit tx, id, line_news.of_closing(item))
}
