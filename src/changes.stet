// Saving a change to an item, along with all that follows from it.
import time { Date }
import server/backend { Tx }
import server/private_rows { Private }
import ./access { Parent }
import ./account
import ./class { Class }
import ./edits
import ./item { Item }
import ./item_rules { Occasion }
import ./lapses
import ./line_news
import ./news { Change }
import ./reminders
import ./state { State }
import ./updates

// Saves a parent's move. `item` has to be what `me` may make of the item as it stands today.
pub fn save_move(edit db: State, edit tx: Tx, me: Parent, id: Str, item: Item) {
  proved require identical(db.classes.row(me.class_id), some(me.class))
    and identical(me.today, me.class.date_at(tx.now))
  proved require db.saved_item(me.class_id, id) is some(saved) and any current: Item {
    edits.is_caught_up(saved, current, me.today)
      and edits.keeps_rules(current, item, me.occasion(), me.class.settling_ids)
  }

  claim db.items.differs_only_at(old db.items, (me.class_id, id))
    and (tx.user_id, tx.now) == (old tx.user_id, old tx.now)
  claim identical(db.classes, old db.classes)
  claim db.items.row((me.class_id, id)) is some(row) and identical(row, Private(me.class_id, item))
  claim every key: (Text, Text) { edits.is_fair_at(old db, db, key, me.id, tx.now) }

  proof if db.saved_item(me.class_id, id) is some(saved) {
    prove every current: Item {
      if edits.is_caught_up(saved, current, me.today)
          and edits.keeps_rules(current, item, me.occasion(), me.class.settling_ids) {
        edits.is_fair(saved, item, me.occasion(), me.class.settling_ids)
      }
    } by {
      edits.both_keep_rules(saved, current, item, me.occasion(), me.class.settling_ids)
    }
  }

  put_and_follow_up(edit db, edit tx, me, id, item)
}

// This asks for no proof that the edit keeps the rules, so its caller needs one of its own.
pub fn put_and_follow_up(edit db: State, edit tx: Tx, me: Parent, id: Str, item: Item) {
  claim db.items.differs_only_at(old db.items, (me.class_id, id))
    and (tx.user_id, tx.now) == (old tx.user_id, old tx.now)
  claim identical(db.classes, old db.classes)
  claim db.items.row((me.class_id, id)) is some(row) and identical(row, Private(me.class_id, item))

  was = catch_up(edit db, edit tx, (me.class_id, id), me.class, me.today)
  db.put_item(me.class_id, id, item)
  follow_up(edit db, edit tx, me, id, was, item)
}

fn follow_up(edit db: State, edit tx: Tx, me: Parent, id: Str, was: Item, item: Item) {
  claim identical(db.items, old db.items) and (tx.user_id, tx.now) == (old tx.user_id, old tx.now)

  who = account.name_of(db, me.id)
  settling_ids = me.class.settling_ids
  change = Change { was, now: item, actor_id: me.id, who, today: me.today, settling_ids }
  updates.post(edit db, edit tx, id, change.news(db))
  lapses.schedule(edit db, (me.class_id, id), me.class, item)
  reminders.follow_loan(edit db, me, tx.now, id, was, item)
  reminders.follow_promise(edit db, me, id, was, item)
}

// Saves what time alone has done to an item. That's nobody's move, and changes no loan.
pub fn save_lapses(edit db: State, edit tx: Tx, key: (Text, Text)) {
  claim every other: (Text, Text) { edits.is_fair_at(old db, db, other, tx.user_id, tx.now) }
  claim every other: (Text, Text) { edits.only_dropped_at(old db, db, other) }
  claim identical(db.classes, old db.classes)
    and (tx.user_id, tx.now) == (old tx.user_id, old tx.now)

  db.lapses.remove(key)
  if not db.items.has(key) { return }
  class = db.classes.get(key.0) else panic("a class lasts as long as its items")
  today = class.date_at(tx.now)
  spec before = db
  item = catch_up(edit db, edit tx, key, class, today)
  proof if before.saved_item(key.0, key.1) is some(saved) {
    occasion = Occasion { actor: tx.user_id, today, parent_ids: class.parent_ids }
    edits.lapses_keep_rules(saved, item, occasion, class.settling_ids)
  }

  db.put_item(key.0, key.1, item)
  lapses.schedule(edit db, key, class, item)
  if item.stage() is not :promised { db.promise_reminders.remove(key.1) }
  prove edits.is_fair_at(before, db, key, tx.user_id, tx.now)
  prove every other: (Text, Text) { edits.is_fair_at(before, db, other, tx.user_id, tx.now) }
}

// Deletes an item that's at home, and so has no loan to remind anyone of.
pub fn remove(edit db: State, edit tx: Tx, me: Parent, id: Str) {
  key: (Text, Text) = (me.class_id, id)
  item = catch_up(edit db, edit tx, key, me.class, me.today)
  db.items.remove(key)
  db.lapses.remove(key)
  db.promise_reminders.remove(id)
  updates.post(edit db, edit tx, id, news.of_deletion(item, me.id))
}

// Tells of whatever has lapsed since the item was saved, and returns it as it stands today.
fn catch_up(edit db: State, edit tx: Tx, key: (Text, Text), class: Class, today: Date) -> Item {
  claim identical(db.items, old db.items) and (tx.user_id, tx.now) == (old tx.user_id, old tx.now)
  claim (old db).saved_item(key.0, key.1) is some(saved)
    and edits.is_caught_up(saved, result, today)

  stored = db.items.get(key) else panic("an item is read before it's saved")
  saved = access.item_as_saved(key.0, stored) else panic("it's this class's")
  item = saved.as_of(today)
  updates.post(edit db, edit tx, key.1, news.of_lapses(class, saved, item, today))
  item
}
