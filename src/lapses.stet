// Saves an item as soon as something about it has lapsed, so that those concerned are told. No rule
// waits for this, since an item is brought up to date whenever it's read.
import server/jobs
import server/rules
import server/saved_state { Tx }
import ./access { Parent }
import ./changes
import ./edits
import ./item { Item }
import ./item_rules { Occasion }
import ./state { database, Lapse, State }

// Replaces the time at which an item is next looked at.
pub fn schedule(edit db: State, me: Parent, id: Str, item: Item) {
  if item.next_deadline()?.plus_days(1) is some(day) {
    db.lapses.put((me.class_id, id), Lapse { at: me.class.start_of(day) })
  } else {
    db.lapses.remove((me.class_id, id))
  }
}

// Earlier releases saved no such times, so each of their items is looked at once.
pub fn schedule_old_items() {
  if database.state().has_scheduled_lapses { return }
  now = Clock.now()
  database.change(rules.no_caller(), (db, _) => schedule_all(edit db, now))
}

fn schedule_all(edit db: State, now: Moment) {
  for key in db.items.all().keys() { db.lapses.put(key, Lapse { at: now }) }
  db.has_scheduled_lapses = true
}

// Saves each item as its time comes, until the server stops.
pub fn save_all() {
  jobs.when_due(database, db => db.lapses.times(it => it.due), save)
}

// Any parent in the class can see an item that's on offer, and nothing lapses on any other.
pub fn save(edit db: State, edit tx: Tx, key: (Text, Text)) {
  claim every other: (Text, Text) { edits.is_fair_at(old db, db, other, tx.user_id, tx.now) }
  claim every other: (Text, Text) { edits.only_dropped_at(old db, db, other) }
  claim identical(db.classes, old db.classes)
    and (tx.user_id, tx.now) == (old tx.user_id, old tx.now)

  db.lapses.remove(key)
  parent_id = copy db.classes.get(key.0)?.parent_ids.first() else return
  me = access.parent(db, parent_id, tx.now) catch _ { panic("they're in the class") }
  item = access.item_to_change(db, me, :look, key.1) catch _ { return }
  spec before = db
  proof if db.saved_item(me.class_id, key.1) is some(saved) {
    occasion = Occasion { actor: tx.user_id, today: me.today, parent_ids: me.class.parent_ids }
    edits.lapses_keep_rules(saved, item, occasion, me.class.settling_ids)
  }

  changes.write(edit db, edit tx, me, key.1, item)
  prove edits.is_fair_at(before, db, (me.class_id, key.1), tx.user_id, tx.now)
  prove every other: (Text, Text) { edits.is_fair_at(before, db, other, tx.user_id, tx.now) }
}
