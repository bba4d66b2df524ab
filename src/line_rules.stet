// What no change to an item's line may do, in the manner of item_rules.stet. One change may both
// catch up with what has lapsed and do what its actor asked, so each rule allows for the two at
// once.
import time { Date }
import ./item { Item, Request }
import ./item_rules { Occasion, due, holder, is_on_offer, offer_has_lapsed }
import ./line { Line, Turn }

pub fn has_no_owner_or_holder(item: Item) -> Bool {
  not item.line.parent_ids.has(item.owner_id) and not item.line.parent_ids.has(holder(item))
}

// An offer has to start with no requests, or those would be there during its first turn.
pub fn is_kept_for_its_turn(item: Item) -> Bool {
  if not is_on_offer(item) { return item.line.turn is none and item.requests.is_empty() }
  turn = item.line.turn else return true
  item.requests.all(request => request.parent_id == turn.parent_id)
    and (if item.plan is :hand_over(promise) {
      promise.request.parent_id == turn.parent_id
    } else {
      true
    })
}

pub fn places_stand(was: Item, now: Item, occasion: Occasion) -> Bool {
  not occasion.parent_ids.has(was.owner_id) or was.line.parent_ids.all(id => {
    now.line.parent_ids.has(id)
      or id == occasion.actor
      or not occasion.parent_ids.has(id)
      or has_forfeited(was, id, occasion.today)
  })
}

// Their turn ran out before they had asked, and before the offer did.
pub fn has_forfeited(item: Item, parent_id: Str, today: Date) -> Bool {
  turn = item.line.turn else return false
  turn.parent_id == parent_id
    and item.requests.all(request => request.parent_id != parent_id)
    and not (item.plan is :hand_over(promise) and promise.request.parent_id == parent_id)
    and has_run_out(turn, today)
    and has_run_out(turn, due(item))
}

pub spec fn no_more_have_forfeited(was: Item, now: Item, today: Date) -> Bool {
  turn = now.line.turn else return true
  not has_forfeited(now, turn.parent_id, today) or has_forfeited(was, turn.parent_id, today)
}

// A turn lasts until the end of the second day after its parent was told.
fn has_run_out(turn: Turn, on: Date) -> Bool {
  turn.told_on.plus_days(2) is some(last_day) and last_day < on
}

// The only parent who can arrive or move is the actor, who goes to the back.
pub fn nobody_is_overtaken(was: Item, now: Item, actor: Str) -> Bool {
  (earlier, later) = (was.line.parent_ids, now.line.parent_ids)
  stayed = earlier.filter(id => later.has(id))
  later == earlier or later == stayed or later == stayed.filter(id => id != actor) + [Text(actor)]
}

pub fn turn_stands(was: Item, now: Item, occasion: Occasion) -> Bool {
  turn = was.line.turn else return true
  if now.line.turn == was.line.turn or not is_same_offer(was, now, occasion.today) { return true }
  if turn.parent_id == occasion.actor or not occasion.parent_ids.has(turn.parent_id) { return true }
  match wish_of(was, turn.parent_id) {
    some(request) => occasion.actor == holder(was) or request.until < occasion.today
    none => has_run_out(turn, occasion.today)
  }
}

pub fn turns_go_in_order(was: Item, now: Item, occasion: Occasion) -> Bool {
  if not is_on_offer(now) { return true }
  if not is_same_offer(was, now, occasion.today) { return is_next(now.line, [], occasion) }
  if was.line.turn is some(turn) and now.line.turn != was.line.turn {
    return is_next(now.line, was.line.served_ids + [turn.parent_id], occasion)
  }

  (now.line.turn, now.line.served_ids) == (was.line.turn, was.line.served_ids)
}

// Whether the turn, with its full time, has gone to the first in line who hasn't had one, or the
// offer has opened to all since there's nobody. The actor may have just given up a turn of their
// own, or removed a parent whose turn it was.
fn is_next(line: Line, served_ids: [Text], occasion: Occasion) -> Bool {
  to_come = line.parent_ids.filter(id => not served_ids.has(id))
  first_other = to_come.first_where(id => id != occasion.actor)
  Turn { parent_id, told_on } = copy line.turn else return first_other is none
  (to_come.first() == parent_id or first_other == parent_id)
    and told_on == occasion.today
    and served_ids.all(id => line.served_ids.has(id))
    and line.served_ids.all(id => {
      served_ids.has(id) or id == occasion.actor or not occasion.parent_ids.has(id)
    })
}

fn is_same_offer(was: Item, now: Item, today: Date) -> Bool {
  is_on_offer(was) and is_on_offer(now) and not offer_has_lapsed(was, today)
}

// A parent's request, whether or not it has been accepted.
fn wish_of(item: Item, parent_id: Str) -> Request? {
  if item.plan is :hand_over(promise) and promise.request.parent_id == parent_id {
    return promise.request
  }

  item.requests.first_where(request => request.parent_id == parent_id)
}
