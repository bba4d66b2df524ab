// Why every edit to an item keeps the rules. None of this runs.
//
// A saved edit is two steps: the item catches up with what has lapsed, and then a parent does
// something to it. Each mutation proves only the second, and a lemma here adds the first.
import time { Date }
import ./item { Item }
import ./item_rules { Occasion, is_on_offer }
import ./line_rules { has_forfeited, is_kept_for_its_turn }

// The proved rules in `State.rules` that compare an item before and after.
pub spec fn keeps_rules(was: Item, now: Item, occasion: Occasion, settling_ids: [Text]) -> Bool {
  actor = occasion.actor
  now.owner_id == was.owner_id
    and (if item_rules.loans_end_in_time(was) { item_rules.loans_end_in_time(now) })
    and (if item_rules.respects_no_passing_on(was) { item_rules.respects_no_passing_on(now) })
    and (if item_rules.respects_recall(was) { item_rules.respects_recall(now) })
    and item_rules.receiver_confirmed(was, now, actor)
    and item_rules.holder_decided(was, now, actor)
    and item_rules.asked_in_own_name(was, now, actor)
    and item_rules.conditions_travel(was, now, actor)
    and item_rules.chain_is_kept(was, now)
    and item_rules.loan_is_as_promised(was, now, occasion)
    and item_rules.borrower_took_the_time(was, now, actor)
    and item_rules.time_was_free_to_take(was, now, occasion)
    and item_rules.owner_recalled(was, now, actor)
    and item_rules.handover_closes_requests(was, now)
    and item_rules.plan_stands(was, now, occasion)
    and item_rules.requests_stand(was, now, occasion)
    and item_rules.asked_for_an_offer(was, now, occasion)
    and item_rules.owner_described(was, now, actor)
    and (if item_rules.is_unsettled(was, settling_ids) {
      item_rules.only_goes_home(was, now, actor)
    })
    and (if line_rules.has_no_owner_or_holder(was) { line_rules.has_no_owner_or_holder(now) })
    and (if is_kept_for_its_turn(was) { is_kept_for_its_turn(now) })
    and line_rules.places_stand(was, now, occasion)
}

// The same, for a proof that only has to pass it on.
pub spec fn is_fair(was: Item, now: Item, occasion: Occasion, settling_ids: [Text]) -> Bool {
  opaque

  keeps_rules(was, now, occasion, settling_ids)
}

// Whether `current` is `saved` without what has lapsed.
pub spec fn is_caught_up(saved: Item, current: Item, today: Date) -> Bool {
  opaque

  is_late = item_rules.offer_has_lapsed(saved, today)
  fell_through = saved.plan is :hand_over(promise) and promise.request.until < today
  identical(current, Item {
    ..saved,
    plan: current.plan,
    requests: current.requests,
    line: current.line,
  })
    and (if is_late {
      current.plan is :keep and current.requests.is_empty()
    } else if fell_through {
      current.plan is :offer
    } else {
      identical(current.plan, saved.plan)
    })
    and (every it in current.requests { saved.requests.has(it) })
    and (is_late or every it in saved.requests { current.requests.has(it) or it.until < today })
    and (if is_kept_for_its_turn(saved) { is_kept_for_its_turn(current) })
    and line_rules.no_more_have_forfeited(saved, current, today)
    and (every id in current.line.parent_ids { saved.line.parent_ids.has(id) })
    and (every id in saved.line.parent_ids {
      current.line.parent_ids.has(id) or has_forfeited(saved, id, today)
    })
}

pub proof fn both_keep_rules(
  saved: Item,
  current: Item,
  now: Item,
  occasion: Occasion,
  settling_ids: [Text],
) {
  require is_caught_up(saved, current, occasion.today)
  require keeps_rules(current, now, occasion, settling_ids)
  claim is_fair(saved, now, occasion, settling_ids)

  prove keeps_rules(saved, now, occasion, settling_ids) by {
    unfold is_caught_up(saved, current, occasion.today) 1
  }
}

pub proof fn lapses_keep_rules(saved: Item, now: Item, occasion: Occasion, settling_ids: [Text]) {
  require is_caught_up(saved, now, occasion.today)
  claim is_fair(saved, now, occasion, settling_ids) and item_rules.only_drops(saved, now)

  proof unfold is_caught_up(saved, now, occasion.today) 1
  prove keeps_rules(saved, now, occasion, settling_ids)
}
