// Reminds a holder shortly before their date, and tells them and the owner once it has passed.
// Also reminds a promised parent to confirm.
import time { Date }
import server/jobs
import server/saved_state { Tx }
import ./access { Parent }
import ./account
import ./class { Class }
import ./item { Item, days_of_warning }
import ./news { News }
import ./phrases
import ./state { database, Reminder, State }
import ./updates

const days_after_yes = 2

// When a day's reminders go. That's 9 am, unless the clocks have changed since midnight.
fn morning_of(class: Class, day: Date) -> Moment { class.start_of(day) + 9h }

fn holder_and_item(db: State, reminder: Reminder, id: Str, now: Moment) -> (Parent, Item) {
  holder = access.parent_even_if_settling(db, reminder.holder_id, now) catch _ {
    panic("a holder can't leave their class")
  }

  item = access.item_to(db, holder, :look, id) catch _ {
    panic("an item's reminders go when it does")
  }

  (holder, item)
}

// ## Loans

// When an item's next reminder goes, if one is still to come.
fn next_time(me: Parent, now: Moment, item: Item) -> Moment? {
  // A new date is never past, so an item that's late here has just been reported. That's the last
  // reminder, even if a long stop meant that it went before its hour.
  if item.is_home() or item.due() < me.today { return none }
  days = [item.due().plus_days(-days_of_warning), item.due().plus_days(1)]
  days.filter_map(day => morning_of(me.class, try day)).first_where(at => at > now)
}

fn schedule(edit db: State, me: Parent, now: Moment, id: Str, item: Item) {
  if next_time(me, now, item) is some(at) {
    db.reminders.put(id, Reminder { at, holder_id: item.holder_id() })
  } else {
    db.reminders.remove(id)
  }
}

// Starts an item's reminders afresh, if it has a new holder or a new date.
pub fn follow_loan(edit db: State, me: Parent, now: Moment, id: Str, was: Item, item: Item) {
  if (item.holder_id(), item.due()) != (was.holder_id(), was.due()) {
    schedule(edit db, me, now, id, item)
  }
}

// Sends each as its time comes, until the server stops.
pub fn send_all_for_loans() {
  jobs.when_due(database, db => db.reminders.times(it => it.due), send_for_loan)
}

fn send_for_loan(edit db: State, edit tx: Tx, id: Str) {
  reminder = db.reminders.get(id) else panic("a row that's due is there")
  (holder, item) = holder_and_item(db, reminder, id, tx.now)
  updates.post(edit db, edit tx, id, news.of_due_date(db, item, holder.today))
  schedule(edit db, holder, tx.now, id, item)
}

// ## Promises

// Sets a new promise's reminder, or removes that of one that's over.
pub fn follow_promise(edit db: State, me: Parent, id: Str, was: Item, item: Item) {
  if item.stage() is not :promised {
    db.promise_reminders.remove(id)
  } else if was.stage() is not :promised and me.today.plus_days(days_after_yes) is some(day) {
    at = morning_of(me.class, day)
    db.promise_reminders.put(id, Reminder { at, holder_id: item.holder_id() })
  }
}

pub fn send_all_for_promises() {
  jobs.when_due(database, db => db.promise_reminders.times(it => it.due), send_for_promise)
}

fn send_for_promise(edit db: State, edit tx: Tx, id: Str) {
  reminder = db.promise_reminders.get(id) else panic("a row that's due is there")
  db.promise_reminders.remove(id)
  (_, item) = holder_and_item(db, reminder, id, tx.now)
  promise = item.promise() else return  // It lapsed while the server was stopped.
  updates.post(edit db, edit tx, id, [news.of_unconfirmed(db, item, promise)])
}
