// Why every edit to an item keeps the rules. None of this runs.
//
// A saved edit is two steps: the item catches up with what has lapsed, and then a parent does
// something to it. Each mutation proves only the second, and a lemma here adds the first.
import time { Date }
import ./edit_rules { EditRule }
import ./item { Item, Request }
import ./item_rules { Occasion, is_on_offer }
import ./line_rules { has_forfeited, is_kept_for_its_turn }
import ./state { State, item_in }

pub spec fn keeps_rules(was: Item, now: Item, occasion: Occasion, settling_ids: [Text]) -> Bool {
  now.owner_id == was.owner_id
    and every rule: EditRule { rule.holds(was, now, occasion, settling_ids) }
}

// The same, for a proof that only has to pass it on.
pub spec fn is_fair(was: Item, now: Item, occasion: Occasion, settling_ids: [Text]) -> Bool {
  opaque

  keeps_rules(was, now, occasion, settling_ids)
}

// Whether `current` is `saved` without what has lapsed.
pub spec fn is_caught_up(saved: Item, current: Item, today: Date) -> Bool {
  opaque

  is_late = item_rules.offer_has_lapsed(saved, today)
  fell_through = saved.plan is :hand_over(promise) and promise.request.until < today
  identical(current, Item {
    ..saved,
    plan: current.plan,
    requests: current.requests,
    line: current.line,
  })
    and (if is_late {
      current.plan is :keep and current.requests.is_empty()
    } else if fell_through {
      current.plan is :offer
    } else {
      identical(current.plan, saved.plan)
    })
    and (every it in current.requests { saved.requests.has(it) })
    and (is_late or every it in saved.requests { current.requests.has(it) or it.until < today })
    and (if is_kept_for_its_turn(saved) { is_kept_for_its_turn(current) })
    and line_rules.no_more_have_forfeited(saved, current, today)
    and (every id in current.line.parent_ids { saved.line.parent_ids.has(id) })
    and (every id in saved.line.parent_ids {
      current.line.parent_ids.has(id) or has_forfeited(saved, id, today)
    })
}

pub proof fn both_keep_rules(
  saved: Item,
  current: Item,
  now: Item,
  occasion: Occasion,
  settling_ids: [Text],
) {
  require is_caught_up(saved, current, occasion.today)
  require keeps_rules(current, now, occasion, settling_ids)
  claim is_fair(saved, now, occasion, settling_ids)

  prove keeps_rules(saved, now, occasion, settling_ids) by {
    unfold is_caught_up(saved, current, occasion.today) 1
  }
}

pub proof fn lapses_keep_rules(saved: Item, now: Item, occasion: Occasion, settling_ids: [Text]) {
  require is_caught_up(saved, now, occasion.today)
  claim is_fair(saved, now, occasion, settling_ids) and item_rules.only_drops(saved, now)

  proof unfold is_caught_up(saved, now, occasion.today) 1
  prove keeps_rules(saved, now, occasion, settling_ids)
}

// ## From one item to the whole table

// Whether the item under this key is new and fresh, is gone, or was edited within the rules.
pub spec fn is_fair_at(
  before: State,
  after: State,
  key: (Text, Text),
  actor: Str,
  now: Moment,
) -> Bool {
  match (before.items.row(key), after.items.row(key)) {
    (some(was), some(saved)) => {
      if identical(was, saved) { return true }
      class = before.classes.row(key.0) else return false
      parent_ids = after.classes.row(key.0)?.parent_ids else []
      if class.date_at(now) returns today {
        occasion = Occasion { actor, today, parent_ids }
        return is_fair(item_in(was), item_in(saved), occasion, class.settling_ids)
      }

      true
    }
    (none, some(added)) => item_rules.starts_fresh(item_in(added), actor)
    else => true
  }
}

pub spec fn only_dropped_at(before: State, after: State, key: (Text, Text)) -> Bool {
  match (before.items.row(key), after.items.row(key)) {
    (was, now) if identical(was, now) => true
    (some(was), some(now)) =>
      was.owner == now.owner and item_rules.only_drops(item_in(was), item_in(now))
    else => false
  }
}

// ## Leaving a class

// Whether all that happened to the items is that a leaver's were removed from home, those that they
// have out were taken off the board, and others in the class lost the leaver's requests and places
// or what had lapsed. Any number of such changes keep the rules, which is how a loop over items is
// proved.
pub spec fn only_tidied(
  before: State,
  after: State,
  class_id: Str,
  leaver_id: Str,
  today: Date,
) -> Bool {
  every key: (Text, Text) {
    match (before.items.row(key), after.items.row(key)) {
      (was, now) if key.0 != class_id => identical(was, now)
      (none, now) => now is none
      (some(was), none) => item_in(was).loans.is_empty() and item_in(was).owner_id == leaver_id
      (some(was), some(now)) => was.owner == now.owner
        and (identical(was, now) or only_let_go(item_in(was), item_in(now), leaver_id, today))
    }
  }
}

pub proof fn tidying_keeps_rules(
  before: State,
  after: State,
  class_id: Str,
  leaver_id: Str,
  occasion: Occasion,
  settling_ids: [Text],
) {
  require only_tidied(before, after, class_id, leaver_id, occasion.today)
  require not occasion.parent_ids.has(leaver_id)
  claim every key: (Text, Text) {
    if key.0 == class_id
        and (before.items.row(key), after.items.row(key)) is (some(was), some(now)) {
      is_fair(item_in(was), item_in(now), occasion, settling_ids)
        and item_rules.has_same_loans(item_in(was), item_in(now))
    }
  } by {
    if key.0 == class_id
        and (before.items.row(key), after.items.row(key)) is (some(was), some(now)) {
      letting_go_keeps_rules(item_in(was), item_in(now), leaver_id, occasion, settling_ids)
    }
  }
}

proof fn letting_go_keeps_rules(
  was: Item,
  now: Item,
  leaver_id: Str,
  occasion: Occasion,
  settling_ids: [Text],
) {
  require identical(was, now) or only_let_go(was, now, leaver_id, occasion.today)
  require not occasion.parent_ids.has(leaver_id)
  claim is_fair(was, now, occasion, settling_ids) and item_rules.has_same_loans(was, now)

  proof unfold only_let_go(was, now, leaver_id, occasion.today) 1
  prove keeps_rules(was, now, occasion, settling_ids)
}

pub spec fn only_let_go(was: Item, now: Item, leaver_id: Str, today: Date) -> Bool {
  opaque

  only_lost_askers(was, now, leaver_id, today) and only_lost_places(was, now, leaver_id, today)
}

pub proof fn letting_go_adds_up(a: Item, b: Item, c: Item, leaver_id: Str, today: Date) {
  require only_let_go(a, b, leaver_id, today) and only_let_go(b, c, leaver_id, today)
  claim only_let_go(a, c, leaver_id, today)
}

spec fn only_lost_askers(was: Item, now: Item, leaver_id: Str, today: Date) -> Bool {
  fell_through = was.plan is :hand_over(promise) and is_void(promise.request, leaver_id, today)
  the_rest_stand = (now.plan == was.plan or (now.plan is :offer and fell_through))
    and (every request in was.requests {
      now.requests.has(request) or is_void(request, leaver_id, today)
    })

  is_closed = item_rules.offer_has_lapsed(was, today)
    or (item_rules.is_on_offer(was) and item_rules.is_out_for(was, leaver_id))

  identical(now, Item { ..was, plan: now.plan, requests: now.requests, line: now.line })
    and (every request in now.requests { was.requests.has(request) })
    and (the_rest_stand or (now.plan is :keep and is_closed))
}

spec fn only_lost_places(was: Item, now: Item, leaver_id: Str, today: Date) -> Bool {
  (every id in now.line.parent_ids { was.line.parent_ids.has(id) })
    and (was.owner_id == leaver_id or every id in was.line.parent_ids {
      now.line.parent_ids.has(id) or id == leaver_id or line_rules.has_forfeited(was, id, today)
    })
    and line_rules.no_more_have_forfeited(was, now, today)
    and (if line_rules.is_kept_for_its_turn(was) { line_rules.is_kept_for_its_turn(now) })
}

spec fn is_void(request: Request, leaver_id: Str, today: Date) -> Bool {
  request.parent_id == leaver_id or request.until < today
}
