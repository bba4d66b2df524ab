// Leaving a class, or being removed from it by its organiser.
import calls { Seen }
import server/backend { Tx, User }
import ./access { Parent }
import ./changes
import ./class { Class }
import ./class_code
import ./news
import ./state { State }

export mutation leave(user: User, edit db: State, edit tx: Tx, class_id: Seen<Text>) {
  me = access.parent(db, user.id, tx.now)
  class_id.check_unchanged(me.class_id)
  clear_up_after(edit db, edit tx, me, me.id)
  class = me.class.without(me.id)
  if class.parent_ids.is_empty() {
    db.classes.remove(me.class_id)
  } else {
    db.classes.put(me.class_id, class)
  }
}

// The code changes too, or they could come straight back in.
export mutation remove_parent(user: User, edit db: State, edit tx: Tx, id: Text) {
  // Nothing that a parent does can stop the organiser from removing them.
  spec class = access.class_of(old db, user.id)?.1
  claim succeeds == (class?.is_organiser(user.id) == true
    and id != user.id
    and class?.parent_ids.has(id) == true)

  me = access.organiser(db, user.id, tx.now)
  if id == me.id { fail calls.invalid("To remove yourself, leave the class.") }
  if not me.class.parent_ids.has(id) { fail calls.not_found("They aren't in the class.") }
  code = class_code.from_secret(tx.new_id())
  clear_up_after(edit db, edit tx, me, id)
  db.classes.put(me.class_id, Class { ..me.class.without(id), code })
}

// Removes a leaver's items and requests. It fails if that would strand an item.
fn clear_up_after(edit db: State, edit tx: Tx, me: Parent, leaver_id: Str) {
  claim state.only_tidied(old db, db, me.class_id, leaver_id, me.today)
  claim (tx.user_id, tx.now) == (old tx.user_id, old tx.now)
  claim if succeeds {
    every id: Text { not db.is_tied_to(me.class_id, id, leaver_id) }
  }

  ids = access.items(db, me).keys()
  for done, id in ids {
    invariant every i in 0..done { not db.is_tied_to(me.class_id, ids[i], leaver_id) }
    invariant state.only_tidied(old db, db, me.class_id, leaver_id, me.today)
    invariant (tx.user_id, tx.now) == (old tx.user_id, old tx.now)

    clear_item(edit db, edit tx, me, leaver_id, id)
  }
}

fn clear_item(edit db: State, edit tx: Tx, me: Parent, leaver_id: Str, id: Str) {
  claim state.only_tidied(old db, db, me.class_id, leaver_id, me.today)
  claim (tx.user_id, tx.now) == (old tx.user_id, old tx.now)
  claim if succeeds { not db.is_tied_to(me.class_id, id, leaver_id) }

  var item = access.item_to(db, me, :look, id)
  if not item.is_home() and (item.owner_id == leaver_id or item.holder_id() == leaver_id) {
    fail calls.invalid("{news.quoted_name(item)} has to be back with its owner first.")
  }

  if item.owner_id == leaver_id {
    changes.remove(edit db, edit tx, me, id, item)
  } else if item.is_wanted_by(leaver_id) {
    item.drop_request(leaver_id)
    changes.save(edit db, edit tx, me, id, item)
  }
}
