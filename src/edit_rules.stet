// The proved rules that compare an item before and after an edit. `State.rules` checks this list on
// each write, and `edits.keeps_rules` gives the same list to the prover.
import ./item { Item }
import ./item_rules { Occasion }
import ./line_rules

// If an edit breaks several, the log names the first.
pub table EditRule         | title: Literal {
  // The owner's conditions
  loans_end_in_time        | "no loan ends later than the one it came from"
  respects_no_passing_on   | "nothing is passed on if its owner forbade that"
  respects_recall          | "an item that's wanted back isn't offered on"
  conditions_travel        | "the owner's conditions travel with the item"
  owner_recalled           | "only the owner says whether it's wanted back"
  owner_described          | "only its owner describes an item"

  // The chain of hands
  receiver_confirmed       | "the holder changes only when the receiver confirms"
  chain_is_kept            | "no loan is dropped from the chain or cut short"
  loan_is_as_promised      | "a new loan is the one that was promised"
  borrower_took_the_time   | "only the owner, or the borrower who has the item, lengthens a loan"
  time_was_free_to_take    | "a borrower keeps an item longer only while nobody else is expecting it"
  only_goes_home           | "an unsettled item can only go home"

  // Offers, requests and promises
  holder_decided           | "only the holder offers or promises an item"
  asked_in_own_name        | "nobody asks in someone else's name"
  handover_closes_requests | "a handover closes every request"
  plan_stands              | "nobody else undoes the holder's plan"
  requests_stand           | "only the holder turns down a request"
  asked_for_an_offer       | "a parent asks only for what's on offer to them"

  // The line
  has_no_owner_or_holder   | "an item's owner and holder aren't in its line"
  is_kept_for_its_turn     | "during a turn, nobody else asks or is promised"
  places_stand             | "nobody takes away another parent's place"
}

// `settling_ids` are those who were settling up before the edit.
pub fn EditRule.holds(
  self,
  was: Item,
  now: Item,
  occasion: Occasion,
  settling_ids: [Text],
) -> Bool {
  actor = occasion.actor
  match self {
    :loans_end_in_time => stays_true(was, now, item_rules.loans_end_in_time)
    :respects_no_passing_on => stays_true(was, now, item_rules.respects_no_passing_on)
    :respects_recall => stays_true(was, now, item_rules.respects_recall)
    :conditions_travel => item_rules.conditions_travel(was, now, actor)
    :owner_recalled => item_rules.owner_recalled(was, now, actor)
    :owner_described => item_rules.owner_described(was, now, actor)

    :receiver_confirmed => item_rules.receiver_confirmed(was, now, actor)
    :chain_is_kept => item_rules.chain_is_kept(was, now)
    :loan_is_as_promised => item_rules.loan_is_as_promised(was, now, occasion)
    :borrower_took_the_time => item_rules.borrower_took_the_time(was, now, actor)
    :time_was_free_to_take => item_rules.time_was_free_to_take(was, now, occasion)
    :only_goes_home =>
      not item_rules.is_unsettled(was, settling_ids) or item_rules.only_goes_home(was, now, actor)

    :holder_decided => item_rules.holder_decided(was, now, actor)
    :asked_in_own_name => item_rules.asked_in_own_name(was, now, actor)
    :handover_closes_requests => item_rules.handover_closes_requests(was, now)
    :plan_stands => item_rules.plan_stands(was, now, occasion)
    :requests_stand => item_rules.requests_stand(was, now, occasion)
    :asked_for_an_offer => item_rules.asked_for_an_offer(was, now, occasion)

    :has_no_owner_or_holder => stays_true(was, now, line_rules.has_no_owner_or_holder)
    :is_kept_for_its_turn => stays_true(was, now, line_rules.is_kept_for_its_turn)
    :places_stand => line_rules.places_stand(was, now, occasion)
  }
}

// A proof starts from any stored item at all, so an edit answers only for what was true before it.
// `item_rules.starts_fresh` makes each of these true of a new item.
fn stays_true(was: Item, now: Item, rule: fn(Item) -> Bool) -> Bool { rule(now) or not rule(was) }
