// Proves that an item's screen gives away nothing that's hidden from the parent who opens it, even
// by a refusal. Nothing calls this code. It doesn't ask access.stet what's hidden, or a mistake
// there would be here too.
import time { Date }
import server/backend { Now, User }
import ./access { Action, Parent }
import ./board
import ./cards { Card }
import ./item { Item, Request }
import ./item_rules { due, holder }
import ./line { Line, Turn }
import ./state { State }

// Whether two items differ only in what NOTES.md hides from this parent, their lines aside.
spec fn look_alike(viewer: Str, a: Item, b: Item) -> Bool {
  is_in_chain =
    a.loans.any(it => it.borrower_id == viewer) or b.loans.any(it => it.borrower_id == viewer)
  (a.owner_id, a.details, a.terms) == (b.owner_id, b.details, b.terms)
    and (a.loans.is_empty(), a.is_wanted_back) == (b.loans.is_empty(), b.is_wanted_back)
    and (holder(a), due(a)) == (holder(b), due(b))
    and plans_look_alike(viewer, a, b)
    and made_by(viewer, a.requests) == made_by(viewer, b.requests)
    and (if viewer == holder(a) { a.requests == b.requests })
    and (if viewer == a.owner_id or is_in_chain { a.loans == b.loans })
    and (if viewer == a.owner_id { a.past_trips == b.past_trips })
}

// A promise's date isn't counted as hidden, since the whole class sees the promise lapse.
spec fn plans_look_alike(viewer: Str, a: Item, b: Item) -> Bool {
  if a.plan == b.plan { return true }
  if viewer == holder(a) { return false }
  match (a.plan, b.plan) {
    (:hand_over(p), :hand_over(q)) => viewer != p.request.parent_id
      and viewer != q.request.parent_id
      and p.request.until == q.request.until
      and (viewer != a.owner_id or p.request.parent_id == q.request.parent_id)
    (:bring_home(_), :bring_home(_)) => viewer != a.owner_id
    else => false
  }
}

// The same, for their lines.
spec fn lines_look_alike(viewer: Str, is_settling_up: Bool, a: Item, b: Item) -> Bool {
  (x, y) = (a.line, b.line)
  if own_turn(viewer, x) != own_turn(viewer, y) { return false }
  if viewer == a.owner_id or viewer == holder(a) {
    is_settling_up or (x.parent_ids == y.parent_ids and x.turn?.parent_id == y.turn?.parent_id)
  } else {
    x.parent_ids.size == y.parent_ids.size
      and x.parent_ids.find(viewer) == y.parent_ids.find(viewer)
      and (x.turn is none) == (y.turn is none)
  }
}

spec fn own_turn(viewer: Str, line: Line) -> Turn? {
  if line.turn is some(turn) and turn.parent_id == viewer { turn } else { none }
}

spec fn made_by(viewer: Str, requests: [Request]) -> [Request] {
  requests.filter(it => it.parent_id == viewer)
}

// A parent gets the same reply whichever of two items is saved, if those look alike to them.
pub fn classmate_learns_no_more(
  user: User,
  edit db: State,
  now: Now,
  asked_id: Text,
  key: (Text, Text),
  a: Item,
  b: Item,
) -> ProofOnly<Bool> fails nothing {
  claim result

  db.put_item(key.0, key.1, a)
  with_a = copy db
  db.put_item(key.0, key.1, b)
  first = reply_of(() => board.one(user, with_a, now, asked_id))
  second = reply_of(() => board.one(user, db, now, asked_id))

  // Lines are compared as they stand today, since the whole class sees one move when a turn lapses.
  class = copy db.classes.get(key.0) else return proof_only(true)
  (today, is_settling_up) = (class.date_at(now), class.settling_ids.has(user.id))
  (a_now, b_now) = (a.as_of(today), b.as_of(today))
  spec are_alike =
    look_alike(user.id, a, b) and lines_look_alike(user.id, is_settling_up, a_now, b_now)
  is_kept: ProofOnly<Bool> = proof_only(if are_alike { identical(first, second) })

  // The rest only guides the proof.
  me = access.parent_even_if_settling(with_a, user.id, now) catch _ { return is_kept }
  if key.0 != me.class_id or key.1 != asked_id {
    other = access.item_to(with_a, me, :look, asked_id) catch _ { return is_kept }
    prove identical(
      db.items.row((me.class_id, asked_id)),
      with_a.items.row((me.class_id, asked_id)),
    )
    proof cards_are_equal(with_a, db, me, asked_id, other, other)
    return is_kept
  }

  prove identical(me.class, class) and identical(me.today, today)
  prove with_a.items.row((me.class_id, asked_id)) is some(row)
    and identical(access.item_as_saved(me.class_id, row), some(a))
  prove db.items.row((me.class_id, asked_id)) is some(row)
    and identical(access.item_as_saved(me.class_id, row), some(b))
  prove identical(access.item_even_if_hidden(with_a, me, asked_id), some(a_now))
  prove identical(access.item_even_if_hidden(db, me, asked_id), some(b_now))
  prove if are_alike {
    a_now.is_out_for(me.id) == b_now.is_out_for(me.id) and a_now.owner_id == b_now.owner_id
  }

  a_today = access.item_to(with_a, me, :look, asked_id) catch _ {
    _ = access.item_to(db, me, :look, asked_id) catch _ { return is_kept }
    prove not are_alike
    return is_kept
  }

  b_today = access.item_to(db, me, :look, asked_id) catch _ {
    prove not are_alike
    return is_kept
  }

  prove identical(a_today, a_now) and identical(b_today, b_now)
  prove first is :shown(card) and identical(card, cards.card(with_a, me, asked_id, a_today))
  prove second is :shown(card) and identical(card, cards.card(db, me, asked_id, b_today))
  proof if are_alike {
    lapse_alike(me.id, today, a, b)
    cards_are_equal(with_a, db, me, asked_id, a_today, b_today)
  }

  is_kept
}

// Adding or changing an item makes no difference to the reply to anyone outside its class, unless
// they're settling up with it.
pub fn outsider_learns_nothing(
  user: User,
  edit db: State,
  now: Now,
  asked_id: Text,
  key: (Text, Text),
  item: Item,
) -> ProofOnly<Bool> fails nothing {
  claim result

  if db.classes.get(key.0) is some(class)
      and (class.parent_ids.has(user.id) or class.settling_ids.has(user.id)) {
    return proof_only(true)
  }

  first = reply_of(() => board.one(user, db, now, asked_id))
  db.put_item(key.0, key.1, item)
  second = reply_of(() => board.one(user, db, now, asked_id))
  proof_only(identical(first, second))
}

// To a parent who is settling up, any item but their unsettled ones might as well not exist. Nor
// might a removed owner's item, to anyone but that owner and its holder.
pub fn hidden_item_seems_missing(
  user: User,
  edit db: State,
  now: Now,
  asked_id: Text,
  key: (Text, Text),
  item: Item,
) -> ProofOnly<Bool> fails nothing {
  claim result

  class = copy db.classes.get(key.0) else return proof_only(true)
  is_hidden = (class.settling_ids.has(user.id) or class.settling_ids.has(item.owner_id))
    and not item_rules.is_out_for(item, user.id)
  if not is_hidden { return proof_only(true) }
  db.items.remove(key)
  without = copy db
  db.put_item(key.0, key.1, item)
  first = reply_of(() => board.one(user, without, now, asked_id))
  second = reply_of(() => board.one(user, db, now, asked_id))
  is_kept: ProofOnly<Bool> = proof_only(identical(first, second))

  // The rest only guides the proof.
  me = access.parent_even_if_settling(without, user.id, now) catch _ { return is_kept }
  if key.0 == me.class_id and key.1 == asked_id {
    prove first is :refused(_) and second is :refused(_)
    return is_kept
  }

  other = access.item_to(without, me, :look, asked_id) catch _ { return is_kept }
  proof cards_are_equal(without, db, me, asked_id, other, other)
  is_kept
}

type Reply<E> = shown(Card) | refused(E)

fn reply_of<E>(query: fn() -> Card fails E) -> Reply<E> {
  card = query() catch refusal { return :refused(refusal) }
  :shown(card)
}

// ## Lemmas

proof fn cards_are_equal(db: State, other_db: State, me: Parent, id: Str, a: Item, b: Item) {
  require look_alike(me.id, a, b) and identical(db.names, other_db.names)
  require lines_look_alike(me.id, me.is_settling_up(), a, b)
  claim identical(cards.card(db, me, id, a), cards.card(other_db, me, id, b))

  (x, y) = (cards.card(db, me, id, a), cards.card(other_db, me, id, b))
  prove x.item.handover == y.item.handover
  prove x.item.asks == y.item.asks
  prove a.is_wanted_by(me.id)
    == (a.is_promised_to(me.id) or not made_by(me.id, a.requests).is_empty())
  prove b.is_wanted_by(me.id)
    == (b.is_promised_to(me.id) or not made_by(me.id, b.requests).is_empty())
  prove a.is_wanted_by(me.id) == b.is_wanted_by(me.id)
  prove a.ask_by(me.id) == b.ask_by(me.id)
  prove x.item.ask_by == y.item.ask_by
  prove x.item == y.item
  prove x.line == y.line
  prove a.line.has(me.id) == b.line.has(me.id) or me.id == a.owner_id or me.id == holder(a)
  prove x.return_note == y.return_note
  prove x.needs_me == y.needs_me
  prove x.chain == y.chain
  prove x.past_chains == y.past_chains
  prove a.line.is_turn_of(me.id) == b.line.is_turn_of(me.id)
  prove every action: Action { access.may(me, action, a) == access.may(me, action, b) }
  prove x.allowed == y.allowed
}

proof fn lapse_alike(viewer: Str, today: Date, a: Item, b: Item) {
  require look_alike(viewer, a, b)
  claim look_alike(viewer, a.as_of(today), b.as_of(today))

  filters_commute(viewer, today, a.requests)
  filters_commute(viewer, today, b.requests)
  (x, y) = (a.as_of(today), b.as_of(today))
  prove made_by(viewer, x.requests) == made_by(viewer, y.requests)
  prove if a.requests == b.requests { x.requests == y.requests }
  prove plans_look_alike(viewer, x, y)
}

proof fn filters_commute(viewer: Str, today: Date, requests: [Request]) {
  claim made_by(viewer, requests.filter(it => it.until >= today))
    == made_by(viewer, requests).filter(it => it.until >= today)

  if requests.size > 0 {
    filters_commute(viewer, today, requests[..requests.size - 1])
  }
}
