// Saves an item as soon as something about it has lapsed, so that those concerned are told. No rule
// waits for this, since an item is brought up to date whenever it's read.
import server/jobs
import server/rules
import server/saved_state { Tx }
import ./access { Parent }
import ./changes
import ./class { Class }
import ./edits
import ./item { Item }
import ./item_rules { Occasion }
import ./state { database, Lapse, State }

// Replaces the time at which an item is next looked at.
pub fn schedule(edit db: State, key: (Text, Text), class: Class, item: Item) {
  if item.next_deadline()?.plus_days(1) is some(day) {
    db.lapses.put(key, Lapse { at: class.start_of(day) })
  } else {
    db.lapses.remove(key)
  }
}

// Earlier releases saved no such times, so each of their items is looked at once.
pub fn schedule_old_items() {
  if database.state().has_scheduled_lapses { return }
  now = Clock.now()
  database.change(rules.no_caller(), (db, _) => schedule_all(edit db, now))
}

fn schedule_all(edit db: State, now: Moment) {
  for key in db.items.all().keys() { db.lapses.put(key, Lapse { at: now }) }
  db.has_scheduled_lapses = true
}

// Saves each item as its time comes, until the server stops.
pub fn save_all() {
  jobs.when_due(database, db => db.lapses.times(it => it.due), changes.save_lapses)
}
