// What the server saves. Rows are held in memory, and each change is checked by state_rules.stet
// and synced to a log on disk before the reply is sent.
import time { Date }
import server/members
import server/private_rows { Private }
import server/saved_state
import server/store
import ./class { Class, ClassIndexes }
import ./class_rules
import ./edit_rules { EditRule }
import ./edits
import ./item { Item, Request }
import ./item_rules { Occasion }
import ./line_rules
import ./roles { Role }
import ./row_rules { Roll }

part state_rules

// A form shows the message that follows each `where`.
pub type UserName = Text
  where not it.is_blank() and it.char_count() <= 100, "Enter a name of up to 100 characters."

pub data Update { at: Moment, item_id: Text, text: Text }

// `read_through` is the id of the newest update that a parent has seen.
pub data Inbox { read_through: Text = "", wants_email: Bool = true }

pub data Reminder { at: Moment, holder_id: Text }
pub data ReminderIndexes { due: store.Due }

pub ReminderIndexes is store.Indexes<Text, Reminder> {
  fn add_keys(edit self, _item_id: Text, reminder: Reminder) { @due.add(reminder.at) }
}

// This has to be a type of its own. `stet check` makes sure that a job runs each table's `due`, and
// can only tell two tables apart by their types.
pub data PromiseIndexes { due: store.Due }

pub PromiseIndexes is store.Indexes<Text, Reminder> {
  fn add_keys(edit self, _item_id: Text, reminder: Reminder) { @due.add(reminder.at) }
}

// When something about an item next lapses.
pub data Lapse { at: Moment }
pub data LapseIndexes { due: store.Due }

pub LapseIndexes is store.Indexes<(Text, Text), Lapse> {
  fn add_keys(edit self, _key: (Text, Text), lapse: Lapse) { @due.add(lapse.at) }
}

pub type State {
  // By user id. Show these to others, and not email addresses.
  pub names: store.Table<Text, UserName> = store.Table(),
  pub classes: store.Table<Text, Class, store.InMemory, ClassIndexes> = store.Table(),

  // By class id and item id. Each row is private to its class.
  pub items: store.Table<(Text, Text), Private<Item>> = store.Table(),

  // By parent id and update id. Each row is private to its parent.
  pub updates: store.Table<(Text, Text), Private<Update>> = store.Table(),
  pub inboxes: store.Table<Text, Inbox> = store.Table(),  // by parent id

  // By item id.
  pub reminders: store.Table<Text, Reminder, store.InMemory, ReminderIndexes> = store.Table(),
  pub promise_reminders: store.Table<Text, Reminder, store.InMemory, PromiseIndexes> =
    store.Table(),

  // By class id and item id.
  pub lapses: store.Table<(Text, Text), Lapse, store.InMemory, LapseIndexes> = store.Table(),
  pub has_scheduled_lapses: Bool = false,  // for the items of earlier releases
}

pub State is store.Tables

pub fn State.add_item(edit self, class_id: Str, id: Str, item: Item) {
  @items.insert((class_id, id), Private(class_id, item))
}

pub fn State.put_item(edit self, class_id: Str, id: Str, item: Item) {
  @items.put((class_id, id), Private(class_id, item))
}

pub const database = saved_state.Database<State>.new()

// Users sign in with an email address that they've shown is theirs. Their session is in a cookie.
pub const store_options: saved_state.Options = saved_state.Options {
  members: members.Options {
    token_transport: :cookie,
    names: :confirmed_emails,
    // So that an admin who leaves can be removed by another. Any admin can then demote or disable
    // the rest, so say that in your README.
    top_role: Role.admin.rank(),
  },

  // A removal can rewrite all 5,000 of a class's items, each with 500 loans in its history.
  max_change_bytes: 256 << 20,
}

// ## What a proof may say of the rows

pub spec fn item_in(stored: Private<Item>) -> Item { copy opened(stored) }

// The item that a class has under this id.
pub spec fn State.saved_item(self, class_id: Str, id: Str) -> Item? {
  stored = try @items.row((class_id, id))
  if stored.owner == class_id { item_in(stored) } else { none }
}

// Whether a parent owns or holds that item.
pub spec fn State.is_tied_to(self, class_id: Str, id: Str, parent_id: Str) -> Bool {
  item = @saved_item(class_id, id) else return false
  item.owner_id == parent_id or item_rules.holder(item) == parent_id
}

pub spec fn State.is_out_for(self, class_id: Str, id: Str, parent_id: Str) -> Bool {
  @saved_item(class_id, id) is some(item) and item_rules.is_out_for(item, parent_id)
}

pub spec fn State.has_at_home(self, class_id: Str, id: Str, parent_id: Str) -> Bool {
  @saved_item(class_id, id) is some(item) and item.loans.is_empty() and item.owner_id == parent_id
}
