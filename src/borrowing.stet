// Asking for an item, and confirming that it has arrived.
import calls { Seen }
import time { Date }
import server/backend { Tx, User }
import ./access { Parent }
import ./cards { Summary }
import ./changes
import ./item { Item, Note, Request, max_loans }
import ./item_rules
import ./state { State }

const max_requests_each = 20

// Asking again replaces a parent's earlier request.
export mutation ask(
  user: User,
  edit db: State,
  edit tx: Tx,
  seen: Seen<Summary>,
  until: Date,
  message: Note,
) {
  me = access.parent(db, user.id, tx.now)
  var item = cards.item_as_seen(db, me, :ask, seen)
  check_request(item, until, me.today)
  if not item.is_wanted_by(me.id) { check_has_room(db, me) }
  item.add_request(Request { parent_id: me.id, until, message })
  changes.save_move(edit db, edit tx, me, seen.value.id, item)
}

fn check_request(item: Item, until: Date, today: Date) {
  claim if succeeds { today <= until <= item_rules.due(item) }

  if until < today {
    fail calls.invalid("That date has already passed.", field: "until")
  }

  if until > item.due() {
    fail calls.invalid("It has to be back before then.", field: "until")
  }

  // A handover closes every request, so one that gets past this can still be met.
  if item.times_lent() >= max_loans {
    fail calls.invalid("It has been lent {max_loans} times. Its owner will have to list it afresh.")
  }
}

fn check_has_room(db: State, me: Parent) {
  if access.items(db, me, item => item.is_wanted_by(me.id)).size >= max_requests_each {
    fail calls.invalid(
      "You can have up to {max_requests_each} open requests, counting promises. Take one back first."
    )
  }
}

// Takes back the user's request, whether or not it has been accepted. If it's their turn, that ends
// even if they haven't asked, so this is also how they say "Not this time".
export mutation withdraw(user: User, edit db: State, edit tx: Tx, seen: Seen<Summary>) {
  me = access.parent(db, user.id, tx.now)

  // Anyone who can see the item may, since this drops only what's theirs, and that may be nothing.
  var item = cards.item_as_seen(db, me, :look, seen)
  item.drop_request(me.id, me.today)
  changes.save_move(edit db, edit tx, me, seen.value.id, item)
}

// Confirms the handover, which is the only way for a borrower to become the holder.
export mutation receive(user: User, edit db: State, edit tx: Tx, seen: Seen<Summary>) {
  me = access.parent(db, user.id, tx.now)
  var item = cards.item_as_seen(db, me, :receive, seen)
  promise = item.promise() else panic("only a promised item can be received")
  item.hand_over(promise.request, me.today)
  changes.save_move(edit db, edit tx, me, seen.value.id, item)
}
