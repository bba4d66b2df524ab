// Reminds a holder shortly before their date, and tells them and the owner once it has passed.
// Also reminds a promised parent to confirm.
import time { Date }
import server/jobs
import server/saved_state { Tx }
import ./access { Parent }
import ./account
import ./item { Item, days_of_warning }
import ./news { News }
import ./phrases
import ./state { database, Reminder, State }
import ./updates

const time_after_midnight = 9h
const days_after_yes = 2

// Replaces an item's reminder with the next that's still to come, if there is one.
pub fn schedule(edit db: State, me: Parent, now: Moment, id: Str, item: Item) {
  days = [item.due().plus_days(-days_of_warning), item.due().plus_days(1)]
  times = days.filter_map(day => me.class.start_of(try day) + time_after_midnight)
  if not item.is_home() and times.first_where(at => at > now) is some(at) {
    db.reminders.put(id, Reminder { at, holder_id: item.holder_id() })
  } else {
    db.reminders.remove(id)
  }
}

// Sends each reminder as its time comes, until the server stops.
pub fn send_all() {
  jobs.when_due(database, db => db.reminders.times(it => it.due), send)
}

fn send(edit db: State, edit tx: Tx, id: Str) {
  reminder = db.reminders.get(id) else panic("a row that's due is there")
  (holder, item) = holder_and_item(db, reminder, id, tx.now)
  updates.post(edit db, edit tx, id, reminders_for(db, item, holder.today))

  // A late item's reminder is the last, even if a long stop meant that it went before its hour.
  if item.due() < holder.today {
    db.reminders.remove(id)
  } else {
    schedule(edit db, holder, tx.now, id, item)
  }
}

fn holder_and_item(db: State, reminder: Reminder, id: Str, now: Moment) -> (Parent, Item) {
  holder = access.parent_even_if_settling(db, reminder.holder_id, now) catch _ {
    panic("a holder can't leave their class")
  }

  item = access.item_to(db, holder, :look, id) catch _ {
    panic("an item's reminders go when it does")
  }

  (holder, item)
}

fn reminders_for(db: State, item: Item, today: Date) -> List<News> {
  (name, due) = (phrases.quoted_name(item), phrases.day(item.due(), today))
  (owner, holder) = (account.name_of(db, item.owner_id), account.name_of(db, item.holder_id()))
  if today <= item.due() {
    var text: Text = "{name} is due back with {owner} by {due}."
    if item.promise() is some(promise) {
      text.add(
        " You've promised it to {account.name_of(db, promise.request.parent_id)}, who has it next."
      )
    }

    return [News { to: item.holder_id(), text }]
  }

  [
    News { to: item.holder_id(), text: "{name} was due back with {owner} on {due}." },
    News { to: item.owner_id, text: "{name} was due back on {due}, and is still with {holder}." },
  ]
}

// ## Promises

// Sets a new promise's reminder, or removes that of one that's over.
pub fn follow_promise(edit db: State, me: Parent, id: Str, was: Item, item: Item) {
  if item.stage() is not :promised {
    db.promise_reminders.remove(id)
  } else if was.stage() is not :promised and me.today.plus_days(days_after_yes) is some(day) {
    at = me.class.start_of(day) + time_after_midnight
    db.promise_reminders.put(id, Reminder { at, holder_id: item.holder_id() })
  }
}

pub fn send_all_for_promises() {
  jobs.when_due(database, db => db.promise_reminders.times(it => it.due), send_for_promise)
}

fn send_for_promise(edit db: State, edit tx: Tx, id: Str) {
  reminder = db.promise_reminders.get(id) else panic("a row that's due is there")
  db.promise_reminders.remove(id)
  (holder, item) = holder_and_item(db, reminder, id, tx.now)
  promise = item.promise() else return  // It lapsed while the server was stopped.
  (name, who) = (phrases.quoted_name(item), account.name_of(db, holder.id))
  text: Text = "Has {who} handed you {name}? Confirm once it's in your hands."
  updates.post(edit db, edit tx, id, [News { to: promise.request.parent_id, text }])
}
