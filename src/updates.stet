// Each parent's own list of what has happened.
import server/backend { Tx, User }
import server/private_rows { Private }
import ./access
import ./news { News }
import ./state { Inbox, State, Update }
import ./update_mail

const updates_kept = 100

pub data ShownUpdate { key id: Text, at: Moment, item_id: Text, text: Text, is_new: Bool }

// Newest first.
export query list(user: User, db: State) -> List<ShownUpdate> {
  read_through = inbox_of(db, user.id).read_through
  var shown = List<ShownUpdate>()
  for row in db.updates.all().under(user.id).reversed() {
    id = row.key().1
    Update { at, item_id, text } = access.own_update(user.id, row.value()) else continue
    shown.push(ShownUpdate { id, at, item_id, text, is_new: id > read_through })
  }

  shown
}

export query unread(user: User, db: State) -> Int {
  read_through = inbox_of(db, user.id).read_through
  db.updates.all().under(user.id).keys().count(key => key.1 > read_through)
}

// `id` is the newest that the user was shown, so any that came after it stay unread.
export mutation mark_read(user: User, edit db: State, id: Text) {
  inbox = inbox_of(db, user.id)
  if db.updates.has((user.id, id)) and id > inbox.read_through {
    db.inboxes.put(user.id, Inbox { ..inbox, read_through: id })
  }
}

export query wants_email(user: User, db: State) -> Bool { inbox_of(db, user.id).wants_email }

export mutation set_wants_email(user: User, edit db: State, is_wanted: Bool) {
  db.inboxes.put(user.id, Inbox { ..inbox_of(db, user.id), wants_email: is_wanted })
}

pub fn post(edit db: State, edit tx: Tx, item_id: Str, all_news: [News]) {
  for news in all_news {
    id = tx.new_id()
    db.updates.insert((news.to, id), Private(news.to, Update {
      at: tx.now,
      item_id,
      text: news.text,
    }))

    if inbox_of(db, news.to).wants_email { update_mail.add(edit tx, news.to, id) }
    keys = db.updates.all().under(news.to).keys()
    if keys.size > updates_kept { db.updates.remove(keys[0]) }
  }
}

fn inbox_of(db: State, parent_id: Str) -> Inbox { db.inboxes.get(parent_id) else Inbox {} }
