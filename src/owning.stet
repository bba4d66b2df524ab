// What an owner does with their own things.
import calls { Edit, Seen }
import time { Date }
import server/backend { Tx, User }
import ./access
import ./cards { Summary }
import ./changes
import ./item { Details, Item, Terms }
import ./leaving
import ./state { State }

const max_items_each = 50

// A date that's further off than this is probably a slip in typing the year.
const max_loan_years = 3

// Puts a new item on the board, and returns its id.
export mutation add(
  user: User,
  edit db: State,
  edit tx: Tx,
  details: Details,
  terms: Terms,
) -> Text {
  me = access.parent(db, user.id, tx.now)
  check_return_date(terms.back_by, me.today)
  if access.items(db, me, item => item.owner_id == me.id).size >= max_items_each {
    fail calls.invalid("You can have up to {max_items_each} things here. Remove one first.")
  }

  id = tx.new_id()
  db.add_item(me.class_id, id, Item { owner_id: me.id, details, terms })
  id
}

export mutation describe(
  user: User,
  edit db: State,
  edit tx: Tx,
  id: Text,
  change: Edit<Details>,
) -> Details {
  me = access.parent_even_if_settling(db, user.id, tx.now)
  var item = access.item_to_change(db, me, :describe, id)
  item.details = change.over(item.details)
  changes.save_move(edit db, edit tx, me, id, item)
  item.details
}

// Offers an item that's at home, on new conditions.
export mutation set_terms(
  user: User,
  edit db: State,
  edit tx: Tx,
  seen: Seen<Summary>,
  terms: Terms,
) {
  me = access.parent(db, user.id, tx.now)
  var item = cards.item_as_seen(db, me, :set_terms, seen)
  check_return_date(terms.back_by, me.today)
  item.terms = terms
  item.put_on_board(me.today)
  changes.save_move(edit db, edit tx, me, seen.value.id, item)
}

export mutation remove(user: User, edit db: State, edit tx: Tx, seen: Seen<Summary>) {
  me = access.parent(db, user.id, tx.now)
  _ = cards.item_as_seen(db, me, :remove, seen)
  changes.remove(edit db, edit tx, me, seen.value.id)
}

// Confirms that the item is back, which ends every loan in its chain.
export mutation welcome_home(user: User, edit db: State, edit tx: Tx, seen: Seen<Summary>) {
  me = access.parent_even_if_settling(db, user.id, tx.now)
  var item = cards.item_as_seen(db, me, :welcome_home, seen)
  (was_unsettled, holder_id) = (access.is_unsettled(me, item), item.holder_id())
  item.come_home(me.today)
  changes.save_move(edit db, edit tx, me, seen.value.id, item)
  if was_unsettled { leaving.settle(edit db, me, seen.value.id, holder_id) }
}

// Gives the holder more time.
export mutation extend(
  user: User,
  edit db: State,
  edit tx: Tx,
  seen: Seen<Summary>,
  back_by: Date,
) {
  me = access.parent_even_if_settling(db, user.id, tx.now)
  var item = cards.item_as_seen(db, me, :extend, seen)
  check_return_date(back_by, me.today)
  if back_by <= item.due() {
    fail calls.invalid("Choose a later date than the one they have now.", field: "back_by")
  }

  item.extend(back_by)
  changes.save_move(edit db, edit tx, me, seen.value.id, item)
}

// Asks for the item back early, or says that there's no hurry after all.
export mutation set_wanted_back(
  user: User,
  edit db: State,
  edit tx: Tx,
  seen: Seen<Summary>,
  is_wanted: Bool,
) {
  me = access.parent_even_if_settling(db, user.id, tx.now)
  var item = cards.item_as_seen(db, me, :recall, seen)
  if is_wanted { item.recall() } else { item.is_wanted_back = false }
  changes.save_move(edit db, edit tx, me, seen.value.id, item)
}

fn check_return_date(back_by: Date, today: Date) {
  claim if succeeds { today <= back_by }

  if back_by < today {
    fail calls.invalid("That date has already passed.", field: "back_by")
  }

  if today.plus_months(12 * max_loan_years) is some(latest) and back_by > latest {
    fail calls.invalid("Choose a date within {max_loan_years} years.", field: "back_by")
  }
}
