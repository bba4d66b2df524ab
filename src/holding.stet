// What the parent who has an item does with it.
import calls { Seen }
import time { Date }
import server/backend { Tx, User }
import ./access
import ./cards { Ask, Summary }
import ./changes
import ./item { Item, Note }
import ./news
import ./phrases
import ./state { State }

// Promises the item to one asker. The user is still its holder until that parent confirms.
export mutation accept(
  user: User,
  edit db: State,
  edit tx: Tx,
  id: Text,
  seen: Seen<Ask>,
  reply: Note,
) {
  me = access.parent(db, user.id, tx.now)
  var item = access.item_to_change(db, me, :accept, id)
  request = cards.request_as_seen(db, me, item, seen)
  item.accept(request, reply)
  changes.save_move(edit db, edit tx, me, id, item)
}

// Turns down a request that's still waiting.
export mutation decline(user: User, edit db: State, edit tx: Tx, id: Text, seen: Seen<Ask>) {
  me = access.parent(db, user.id, tx.now)
  var item = access.item_to_change(db, me, :decline, id)
  request = cards.request_as_seen(db, me, item, seen)
  item.drop_request(request.parent_id, me.today)
  changes.save_move(edit db, edit tx, me, id, item)
}

// Takes back a promise, which puts the item on offer again.
export mutation call_off(user: User, edit db: State, edit tx: Tx, seen: Seen<Summary>) {
  me = access.parent(db, user.id, tx.now)

  // This is saying no to a request after all, so it's open to whoever may decline one.
  var item = cards.item_as_seen(db, me, :decline, seen)
  promise = copy item.promise() else fail calls.invalid("It isn't promised to anyone.")
  item.drop_request(promise.request.parent_id, me.today)
  changes.save_move(edit db, edit tx, me, seen.value.id, item)
}

// Takes the item off the board, and closes any requests for it.
export mutation keep(user: User, edit db: State, edit tx: Tx, seen: Seen<Summary>) {
  me = access.parent_even_if_settling(db, user.id, tx.now)
  var item = cards.item_as_seen(db, me, :keep, seen)
  item.take_off_board()
  changes.save_move(edit db, edit tx, me, seen.value.id, item)
}

// Moves the user's own date later. Nobody has to say yes.
export mutation keep_longer(
  user: User,
  edit db: State,
  edit tx: Tx,
  seen: Seen<Summary>,
  until: Date,
) {
  me = access.parent_even_if_settling(db, user.id, tx.now)
  var item = cards.item_as_seen(db, me, :keep_longer, seen)
  check_later_date(item, until, me.today)
  item.keep_until(until)
  changes.save_move(edit db, edit tx, me, seen.value.id, item)
}

fn check_later_date(item: Item, until: Date, today: Date) {
  claim succeeds == (item.due() < until <= item.latest_due())

  if until > item.latest_due() {
    latest = phrases.day(item.latest_due(), today)
    fail calls.invalid("You can't keep it past {latest}.", field: "until")
  }

  if until <= item.due() {
    fail calls.invalid("Choose a later date than the one you have now.", field: "until")
  }
}

// Puts a borrowed item back on the board, for the time that remains.
export mutation pass_on(user: User, edit db: State, edit tx: Tx, seen: Seen<Summary>) {
  me = access.parent(db, user.id, tx.now)
  var item = cards.item_as_seen(db, me, :pass_on, seen)
  item.put_on_board(me.today)
  changes.save_move(edit db, edit tx, me, seen.value.id, item)
}

// Tells the owner to expect the item. The user is still its holder until the owner confirms.
export mutation bring_home(
  user: User,
  edit db: State,
  edit tx: Tx,
  seen: Seen<Summary>,
  note: Note,
) {
  me = access.parent_even_if_settling(db, user.id, tx.now)
  var item = cards.item_as_seen(db, me, :bring_home, seen)
  item.take_off_board()
  item.plan = :bring_home(note)
  changes.save_move(edit db, edit tx, me, seen.value.id, item)
}
