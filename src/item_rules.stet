// What no change to an item may do. `State.rules` tests each of these on every change, where `was`
// and `now` are the item before and after it, and `actor` is whoever made it.
//
// These read the item's fields, and call none of its methods. A mistake in one of those would
// otherwise be in the rule too.
import time { Date }
import ./item { Item, Loan, Request, max_loans }
import ./line { Line }

// Who made a change, on which day, and who is in the item's class afterwards.
pub data Occasion { actor: Text, today: Date, parent_ids: List<Text> }

pub fn holder(item: Item) -> Str {
  if item.loans.is_empty() { item.owner_id } else { item.loans[item.loans.size - 1].borrower_id }
}

pub fn due(item: Item) -> Date {
  if item.loans.is_empty() { item.terms.back_by } else { item.loans[item.loans.size - 1].until }
}

pub fn is_on_offer(item: Item) -> Bool { item.plan is :offer | :hand_over(_) }

pub fn offer_has_lapsed(item: Item, today: Date) -> Bool { is_on_offer(item) and due(item) < today }

// Whether the item is out, and this parent is its owner or its holder.
pub fn is_out_for(item: Item, parent_id: Str) -> Bool {
  not item.loans.is_empty() and (parent_id == item.owner_id or parent_id == holder(item))
}

pub fn is_unsettled(item: Item, settling_ids: [Text]) -> Bool {
  settling_ids.has(item.owner_id) or settling_ids.has(holder(item))
}

pub fn starts_fresh(item: Item, actor: Str) -> Bool {
  item.owner_id == actor
    and item.loans.is_empty()
    and not item.is_wanted_back
    and item.past_trips.is_empty()
    and item.requests.is_empty()
    and item.plan is not :hand_over(_)
    and item.line == Line {}
}

pub fn loans_end_in_time(item: Item) -> Bool {
  loans = item.loans
  (loans.all(loan => loan.until <= item.terms.back_by))
    and (every i in 1..loans.size { loans[i].until <= loans[i - 1].until })
}

pub fn respects_no_passing_on(item: Item) -> Bool {
  item.terms.may_pass_on
    or item.loans.is_empty()
    or (item.loans.size == 1 and not is_on_offer(item))
}

pub fn respects_recall(item: Item) -> Bool {
  not item.is_wanted_back or (not item.loans.is_empty() and not is_on_offer(item))
}

pub fn receiver_confirmed(was: Item, now: Item, actor: Str) -> Bool {
  was_promised = was.plan is :hand_over(promise) and promise.request.parent_id == actor
  holder(now) == holder(was) or (holder(now) == actor and (was_promised or actor == was.owner_id))
}

// The chain grows by one loan at a time, which is confirmed by the parent that it was promised to.
pub fn loan_is_as_promised(was: Item, now: Item, occasion: Occasion) -> Bool {
  if now.loans.size <= was.loans.size { return true }
  :hand_over(promise) = was.plan else return false
  now.loans.size == was.loans.size + 1
    and promise.request.parent_id == occasion.actor
    and meets_request(now.loans[was.loans.size], promise.request, due(was), occasion.today)
}

// A loan runs from today to the date that was asked for, or to the giver's own if that's sooner.
pub fn meets_request(loan: Loan, request: Request, givers_date: Date, today: Date) -> Bool {
  loan.borrower_id == request.parent_id
    and loan.until == (if request.until < givers_date { request.until } else { givers_date })
    and loan.since == today
    and today <= loan.until
}

pub fn owner_gave_the_time(was: Item, now: Item, actor: Str) -> Bool {
  actor == was.owner_id or every i in 0..min(was.loans.size, now.loans.size) {
    now.loans[i].until <= was.loans[i].until
  }
}

// Anyone but the owner lengthens only the last loan, and only if it's theirs.
pub fn borrower_took_the_time(was: Item, now: Item, actor: Str) -> Bool {
  actor == was.owner_id or every i in 0..min(was.loans.size, now.loans.size) {
    now.loans[i].until <= was.loans[i].until or (i == was.loans.size - 1 and actor == holder(was))
  }
}

// This goes by the line afterwards, since a place may have lapsed unsaved. `places_stand` keeps the
// borrower from emptying it.
pub fn time_was_free_to_take(was: Item, now: Item, occasion: Occasion) -> Bool {
  owner_gave_the_time(was, now, occasion.actor)
    or (was.plan is :keep
      and now.plan is :keep
      and not was.is_wanted_back
      and now.line.parent_ids.is_empty()
      and occasion.today <= due(was))
}

pub fn owner_recalled(was: Item, now: Item, actor: Str) -> Bool {
  now.is_wanted_back == was.is_wanted_back or actor == was.owner_id
}

pub fn holder_decided(was: Item, now: Item, actor: Str) -> Bool {
  match now.plan {
    :keep | :bring_home(_) => true
    :offer => is_on_offer(was) or actor == holder(was)
    :hand_over(promise) =>
      now.plan == was.plan or (actor == holder(was) and was.requests.has(promise.request))
  }
}

// Nobody else changes what the holder means to do, unless an offer or a promise is over.
pub fn plan_stands(was: Item, now: Item, occasion: Occasion) -> Bool {
  if now.plan == was.plan or occasion.actor == holder(was) { return true }
  match (was.plan, now.plan) {
    (:hand_over(promise), :offer) => request_is_over(promise.request, occasion)
    else => offer_is_over(was, now, occasion)
  }
}

pub fn requests_stand(was: Item, now: Item, occasion: Occasion) -> Bool {
  // These claims are no part of the rule. They show the prover why the mutations keep it.
  spec current = was.requests.filter(request => request.until >= occasion.today)
  claim if current.all(it => it.parent_id == occasion.actor or now.requests.has(it)) { result }
  claim if now.plan is :keep and offer_has_lapsed(was, occasion.today) { result }

  occasion.actor == holder(was)
    or offer_is_over(was, now, occasion)
    or was.requests.all(request => now.requests.has(request) or request_is_over(request, occasion))
}

// Its asker took it back or left the class, or its date has passed.
fn request_is_over(request: Request, occasion: Occasion) -> Bool {
  request.parent_id == occasion.actor
    or not occasion.parent_ids.has(request.parent_id)
    or request.until < occasion.today
}

// The item changed hands, its owner asked for it back, its date has passed, or its owner or its
// holder is no longer in the class.
fn offer_is_over(was: Item, now: Item, occasion: Occasion) -> Bool {
  is_recalled =
    occasion.actor == was.owner_id and now.is_wanted_back and was.plan is not :bring_home(_)
  now.plan is :keep
    and (now.loans.size != was.loans.size
      or is_recalled
      or offer_has_lapsed(was, occasion.today)
      or (is_on_offer(was) and has_lost_a_parent(was, occasion.parent_ids)))
}

fn has_lost_a_parent(item: Item, parent_ids: [Text]) -> Bool {
  not parent_ids.has(item.owner_id) or not parent_ids.has(holder(item))
}

// Otherwise a promise could be used twice, and the new holder could read the last one's messages.
pub fn handover_closes_requests(was: Item, now: Item) -> Bool {
  now.loans.size == was.loans.size or (now.plan is :keep and now.requests.is_empty())
}

pub fn asked_in_own_name(was: Item, now: Item, actor: Str) -> Bool {
  now.requests.all(request => request.parent_id == actor or was.requests.has(request))
}

pub fn asked_for_an_offer(was: Item, now: Item, occasion: Occasion) -> Bool {
  may_ask = now.plan is :offer and occasion.actor != was.owner_id and occasion.actor != holder(was)
  now.requests.all(request => {
    was.requests.has(request) or (may_ask and occasion.today <= request.until <= due(was))
  })
}

pub fn owner_described(was: Item, now: Item, actor: Str) -> Bool {
  now.details == was.details or actor == was.owner_id
}

pub fn conditions_travel(was: Item, now: Item, actor: Str) -> Bool {
  is_more_time = now.terms.back_by >= was.terms.back_by
    and now.terms.may_pass_on == was.terms.may_pass_on
    and now.terms.care == was.terms.care
  now.terms == was.terms or (actor == was.owner_id and (was.loans.is_empty() or is_more_time))
}

// A chain only grows, until the item comes home and the whole of it is filed as a past trip.
pub fn chain_is_kept(was: Item, now: Item) -> Bool {
  if now.past_trips == was.past_trips { return continues(was.loans, now.loans) }
  filed = was.past_trips.size
  now.past_trips.size == filed + 1
    and now.past_trips[..filed] == was.past_trips
    and now.past_trips[filed].loans == was.loans
    and not was.loans.is_empty()
    and now.loans.is_empty()
}

// Nothing is added to the item, and nothing changes but who is after it.
pub fn only_drops(was: Item, now: Item) -> Bool {
  now == Item { ..was, plan: now.plan, requests: now.requests, line: now.line }
    and now.requests.all(request => was.requests.has(request))
    and now.line.parent_ids.all(id => was.line.parent_ids.has(id))
}

pub fn only_goes_home(was: Item, now: Item, actor: Str) -> Bool {
  now.loans.size <= was.loans.size
    and (is_on_offer(was) or not is_on_offer(now))
    and owner_gave_the_time(was, now, actor)
}

pub fn has_same_loans(was: Item, now: Item) -> Bool {
  now.loans == was.loans and now.terms == was.terms and now.past_trips == was.past_trips
}

pub fn history_is_bounded(was: Item, now: Item) -> Bool {
  times_lent(now) <= max(max_loans, times_lent(was))
}

fn times_lent(item: Item) -> Int {
  item.loans.size + item.past_trips.sum(trip => trip.loans.size)
}

fn continues(earlier: [Loan], later: [Loan]) -> Bool {
  earlier.size <= later.size and every i in 0..earlier.size {
    later[i].borrower_id == earlier[i].borrower_id
      and later[i].since == earlier[i].since
      and later[i].until >= earlier[i].until
  }
}
