// Reminds a holder shortly before their date, and tells them and the owner once it has passed.
import time { Date }
import server/jobs
import server/saved_state { Tx }
import ./access { Parent }
import ./account
import ./item { Item, days_of_warning }
import ./news { News }
import ./state { database, Reminder, State }
import ./updates

const time_after_midnight = 9h

// Replaces an item's reminder with the next that's still to come, if there is one.
pub fn schedule(edit db: State, me: Parent, now: Moment, id: Str, item: Item) {
  days = [item.due().plus_days(-days_of_warning), item.due().plus_days(1)]
  times = days.filter_map(day => me.class.start_of(try day) + time_after_midnight)
  if not item.is_home() and times.first_where(at => at > now) is some(at) {
    db.reminders.put(id, Reminder { at, holder_id: item.holder_id() })
  } else {
    db.reminders.remove(id)
  }
}

// Sends each reminder as its time comes, until the server stops.
pub fn send_all() {
  jobs.when_due(database, db => db.reminders.times(it => it.due), send)
}

fn send(edit db: State, edit tx: Tx, id: Str) {
  reminder = db.reminders.get(id) else panic("a row that's due is there")
  holder = access.parent_even_if_settling(db, reminder.holder_id, tx.now) catch _ {
    panic("a holder can't leave their class")
  }

  item = access.item_to(db, holder, :look, id) catch _ {
    panic("an item that's out can't be removed")
  }

  updates.post(edit db, edit tx, id, reminders_for(db, item, holder.today))
  schedule(edit db, holder, tx.now, id, item)
}

fn reminders_for(db: State, item: Item, today: Date) -> List<News> {
  (name, due) = (news.quoted_name(item), news.day(item.due(), today))
  (owner, holder) = (account.name_of(db, item.owner_id), account.name_of(db, item.holder_id()))
  if today <= item.due() {
    return [News { to: item.holder_id(), text: "{name} is due back with {owner} by {due}." }]
  }

  [
    News { to: item.holder_id(), text: "{name} was due back with {owner} on {due}." },
    News { to: item.owner_id, text: "{name} was due back on {due}, and is still with {holder}." },
  ]
}
