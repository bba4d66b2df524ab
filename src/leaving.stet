// Leaving a class, being removed from it by its organiser, and settling up after that.
import calls { Seen }
import server/backend { Tx, User }
import ./access { Parent }
import ./changes
import ./class { Class }
import ./class_code
import ./edits
import ./item { Item }
import ./item_rules { Occasion }
import ./news
import ./phrases
import ./state { State }
import ./updates

export mutation leave(user: User, edit db: State, edit tx: Tx, class_id: Seen<Text>) {
  claim if succeeds {
    every id: Text { not db.is_tied_to(class_id.value, id, user.id) }
  }

  me = access.parent(db, user.id, tx.now)
  class_id.check_unchanged(me.class_id)
  if item_out_for(db, me, me.id) is some(item) {
    fail calls.invalid("{phrases.quoted_name(item)} has to be back with its owner first.")
  }

  let_go(edit db, edit tx, me, me.id, me.class)
}

// The code changes too, or they could come straight back in.
export mutation remove_parent(user: User, edit db: State, edit tx: Tx, id: Text) {
  // Nothing that a parent does can stop the organiser from removing them.
  claim succeeds
    == (access.class_of(old db, user.id) is some((_, was))
      and was.is_organiser(user.id)
      and not was.settling_ids.has(user.id)
      and id != user.id
      and was.parent_ids.has(id))

  me = access.organiser(db, user.id, tx.now)
  if id == me.id { fail calls.invalid("To remove yourself, leave the class.") }
  if not me.class.parent_ids.has(id) { fail calls.not_found("They aren't in the class.") }
  tx.allow_when_full()  // This may use the reserve that the server keeps for bans.
  var class = Class { ..me.class, code: class_code.from_secret(tx.new_id()) }
  if item_out_for(db, me, id) is not none { class.settling_ids.push(id) }
  let_go(edit db, edit tx, me, id, class)
}

// Clears up after a parent who is going, and saves the class as it is without them.
inline fn let_go(edit db: State, edit tx: Tx, me: Parent, leaver_id: Str, class: Class) {
  rest = class.without(leaver_id)
  prove not rest.parent_ids.has(leaver_id)
  spec before = db
  spec occasion = Occasion { actor: tx.user_id, today: me.today, parent_ids: rest.parent_ids }
  clear_up_after(edit db, edit tx, me, leaver_id)
  save_class(edit db, me, rest)
  proof edits.tidying_keeps_rules(
    before, db, me.class_id, leaver_id, occasion, me.class.settling_ids,
  )
}

// Follows the homecoming of an unsettled item, which is `me`'s. It goes if they were removed, and
// they and its last holder have finished settling up if it was their last.
pub fn settle(edit db: State, me: Parent, id: Str, holder_id: Str) {
  if me.is_settling_up() { db.items.remove((me.class_id, id)) }
  settling_ids = me.class.settling_ids.filter(parent_id => {
    (parent_id != me.id and parent_id != holder_id) or item_out_for(db, me, parent_id) is not none
  })

  save_class(edit db, me, Class { ..me.class, settling_ids })
}

fn save_class(edit db: State, me: Parent, class: Class) {
  if class.parent_ids.is_empty() and class.settling_ids.is_empty() {
    db.classes.remove(me.class_id)
  } else {
    db.classes.put(me.class_id, class)
  }
}

// The ids of all the class's items, newest first.
fn item_ids(db: State, me: Parent) -> List<Text> {
  claim every id: Text {
    if db.items.row((me.class_id, id)) is not none { result.has(id) }
  }

  db.items.all().under(me.class_id).reversed().keys().map(key => key.1)
}

// The newest item that's out, and that a parent owns or holds.
fn item_out_for(db: State, me: Parent, parent_id: Str) -> Item? {
  claim if result is none {
    every id: Text { not db.is_out_for(me.class_id, id, parent_id) }
  }

  ids = item_ids(db, me)
  for done, id in ids {
    invariant every i in 0..done { not db.is_out_for(me.class_id, ids[i], parent_id) }

    item = access.item_even_if_hidden(db, me, id) else continue
    if item.is_out_for(parent_id) { return item }
  }

  none
}

// Removes a leaver's requests, their places in lines and their items at home. If they were removed
// with an item out, it's taken off the board, and its line closes if it's theirs.
fn clear_up_after(edit db: State, edit tx: Tx, me: Parent, leaver_id: Str) {
  claim edits.only_tidied(old db, db, me.class_id, leaver_id, me.today)
  claim (tx.user_id, tx.now) == (old tx.user_id, old tx.now)
  claim every id: Text { not db.has_at_home(me.class_id, id, leaver_id) }

  ids = item_ids(db, me)
  for done, id in ids {
    invariant every i in 0..done { not db.has_at_home(me.class_id, ids[i], leaver_id) }
    invariant edits.only_tidied(old db, db, me.class_id, leaver_id, me.today)
    invariant (tx.user_id, tx.now) == (old tx.user_id, old tx.now)

    clear_item(edit db, edit tx, me, leaver_id, id)
  }
}

fn clear_item(edit db: State, edit tx: Tx, me: Parent, leaver_id: Str, id: Str) {
  claim edits.only_tidied(old db, db, me.class_id, leaver_id, me.today)
  claim (tx.user_id, tx.now) == (old tx.user_id, old tx.now)
  claim not db.has_at_home(me.class_id, id, leaver_id)

  item = access.item_even_if_hidden(db, me, id) else return
  if item.is_home() and item.owner_id == leaver_id {
    return changes.remove(edit db, edit tx, me, id)
  }

  proof if db.saved_item(me.class_id, id) is some(saved) {
    prove edits.only_let_go(saved, item, leaver_id, me.today)
  }

  // A removed owner's items were cleared by that removal. They don't count towards the class's
  // 5,000, so saving them again could take this write past `max_change_bytes`.
  if not me.class.settling_ids.has(item.owner_id) {
    save_without(edit db, edit tx, me, leaver_id, id, item)
  }

  if item.is_out_for(leaver_id) {
    updates.post(edit db, edit tx, id, news.of_removal(db, me.class, item, leaver_id))
  }
}

fn save_without(edit db: State, edit tx: Tx, me: Parent, leaver_id: Str, id: Str, item: Item) {
  proved require db.saved_item(me.class_id, id) is some(saved)
    and edits.only_let_go(saved, item, leaver_id, me.today)
    and identical((saved.owner_id, saved.loans), (item.owner_id, item.loans))
  claim edits.only_tidied(old db, db, me.class_id, leaver_id, me.today)
  claim (tx.user_id, tx.now) == (old tx.user_id, old tx.now)
  claim db.has_at_home(me.class_id, id, leaver_id)
    == (item.loans.is_empty() and item.owner_id == leaver_id)

  cleared = item.without(leaver_id, me.today) else return
  proof if db.saved_item(me.class_id, id) is some(saved) {
    edits.letting_go_adds_up(saved, item, cleared, leaver_id, me.today)
  }

  changes.put_and_follow_up(edit db, edit tx, me, id, cleared)
  prove identical(db.saved_item(me.class_id, id), some(cleared))
}
