// Who may see and do what. Queries and mutations get their rows from these functions, and don't
// test the user themselves.
import calls
import time { Date }
import server/private_rows { Private }
import ./class { Class }
import ./class_code
import ./edits
import ./item { Item, Request, Stage }
import ./item_rules { Occasion }
import ./state { State, Update }

// A parent who is in a class, or is settling up with it. Only this module can make one, so no
// export can skip the check.
pub check Parent {
  pub readonly id: Text,
  pub readonly class_id: Text,
  pub readonly class: Class,
  pub readonly today: Date,
}

pub fn Parent.is_settling_up(self) -> Bool { @class.settling_ids.has(@id) }

pub spec fn Parent.occasion(self) -> Occasion {
  Occasion { actor: @id, today: @today, parent_ids: @class.parent_ids }
}

// The class that a parent is in or is settling up with, and its id.
pub fn class_of(db: State, parent_id: Str) -> (Text, Class)? {
  db.classes.find(it => it.parent, parent_id)
}

pub fn parent(db: State, id: Str, now: Moment) -> Parent {
  claim if succeeds {
    result.id == id
      and identical(db.classes.row(result.class_id), some(result.class))
      and identical(result.today, result.class.date_at(now))
  }

  claim if succeeds {
    result.class.parent_ids.has(id) and not result.class.settling_ids.has(id)
  }

  me = parent_even_if_settling(db, id, now)
  if me.is_settling_up() {
    fail calls.forbidden("You've been removed from {me.class.name}.").with_code("settling_up")
  }

  me
}

// This is for what a removed parent may still see and do, so don't show them `class`, but for its
// name. `items` and `item_to` give them only their unsettled items.
pub fn parent_even_if_settling(db: State, id: Str, now: Moment) -> Parent {
  claim if succeeds {
    result.id == id
      and identical(db.classes.row(result.class_id), some(result.class))
      and identical(result.today, result.class.date_at(now))
  }

  claim if succeeds {
    result.class.parent_ids.has(id) or result.class.settling_ids.has(id)
  }

  (class_id, class) =
    class_of(db, id) else fail calls.forbidden("Join your class first.").with_code("no_class")
  Parent { id, class_id, today: class.date_at(now), class }
}

pub fn organiser(db: State, id: Str, now: Moment) -> Parent {
  me = parent(db, id, now)
  if not me.class.is_organiser(id) {
    fail calls.forbidden("Only the class's organiser can do that.")
  }

  me
}

// A class that everyone has left lasts only for those who are settling up, and can't be joined.
pub fn class_with_code(db: State, typed: Str) -> (Text, Class) {
  if db.classes.find(it => it.code, class_code.tidy(typed)) is some((id, class))
      and not class.parent_ids.is_empty() {
    return (id, class)
  }

  fail calls.invalid("No class has that code. Ask a classmate for the latest one.", field: "code")
}

// ## Items

// Returns none if the item is another class's. This still has whatever has lapsed since it was
// saved.
pub fn item_as_saved(class_id: Str, stored: Private<Item>) -> Item? {
  claim if result is not none { stored.owner == class_id }

  copy try stored.read(private_rows.read_as(class_id))
}

fn class_item(me: Parent, stored: Private<Item>) -> Item? {
  (try item_as_saved(me.class_id, stored)).as_of(me.today)
}

pub proof fn opens_only_own_class(me: Parent, stored: Private<Item>) {
  claim if class_item(me, stored) is not none { stored.owner == me.class_id }
}

// This is for saving a change and for clearing up, and never for a reply.
pub fn item_even_if_hidden(db: State, me: Parent, id: Str) -> Item? {
  class_item(me, try db.items.get((me.class_id, id)))
}

// The class's items that `me` may see and that `is_wanted` picks, by id, newest first.
pub fn items(db: State, me: Parent, is_wanted: fn(Item) -> Bool) -> Map<Text, Item> {
  var found = Map<Text, Item>()
  for row in db.items.all().under(me.class_id).reversed() {
    item = class_item(me, row.value()) else continue
    if may_see(me, item) and is_wanted(item) { found[row.key().1] = item }
  }

  found
}

// Returns the item if `me` may do `action` to it now. Otherwise the page shows why they may not.
pub fn item_to(db: State, me: Parent, action: Action, id: Str) -> Item {
  missing = "That item isn't here. Its owner may have removed it."
  item = item_even_if_hidden(db, me, id) else fail calls.not_found(missing)
  if not may_see(me, item) { fail calls.not_found(missing) }
  if refusal(me, action, item) is some(reason) { fail calls.forbidden(reason) }
  item
}

// The same, for a mutation. Its proof goes by these claims, and needn't look at what has lapsed.
pub fn item_to_change(db: State, me: Parent, action: Action, id: Str) -> Item {
  claim if succeeds { may(me, action, result) }
  claim if succeeds {
    db.saved_item(me.class_id, id) is some(saved)
      and edits.is_caught_up(saved, result, me.today)
      and identical((saved.owner_id, saved.loans), (result.owner_id, result.loans))
  }

  claim if succeeds and me.is_settling_up() { item_rules.is_out_for(result, me.id) }
  claim if succeeds and result.plan is :hand_over(promise) {
    me.today <= promise.request.until and me.today <= item_rules.due(result)
  }

  item_to(db, me, action, id)
}

// A removed parent sees only their unsettled items, and a removed owner's are hidden from the
// class.
fn may_see(me: Parent, item: Item) -> Bool {
  claim if result and me.is_settling_up() { item_rules.is_out_for(item, me.id) }

  not (me.is_settling_up() or me.class.settling_ids.has(item.owner_id)) or item.is_out_for(me.id)
}

pub fn is_unsettled(me: Parent, item: Item) -> Bool {
  me.class.settling_ids.has(item.owner_id) or me.class.settling_ids.has(item.holder_id())
}

// The actions that `refusal` lets through. The page chooses its buttons by these and by the item's
// stage, since some are allowed when they'd do nothing, as `:keep` is for an item in use.
pub fn allowed(me: Parent, item: Item) -> List<Action> {
  claim result == Action.all.filter(action => may(me, action, item))

  Action.all.filter(action => refusal(me, action, item) is none)
}

// Calling off a promise and withdrawing have no action of their own, and their mutations say why.
pub type Action =
  | look
  | describe
  | remove
  | set_terms
  | keep
  | ask
  | accept
  | decline
  | receive
  | keep_longer
  | pass_on
  | bring_home
  | welcome_home
  | extend
  | recall
  | join_line
  | leave_line

// What a parent is to an item. The `receiver` is the one that it's promised to.
type Part = owner_at_home | owner_waiting | borrower | receiver | classmate

fn part_of(me: Parent, item: Item) -> Part {
  if item.owner_id == me.id {
    if item.is_home() { :owner_at_home } else { :owner_waiting }
  } else if item.holder_id() == me.id {
    :borrower
  } else if item.is_promised_to(me.id) {
    :receiver
  } else {
    :classmate
  }
}

// Who may do what, as NOTES.md gives it. `refusal` is proved to refuse all else, and nothing more.
pub spec fn may(me: Parent, action: Action, item: Item) -> Bool {
  is_owner = me.id == item.owner_id
  is_out = not item.loans.is_empty()
  is_borrower = not is_owner and me.id == item_rules.holder(item)
  has_it = is_borrower or (is_owner and not is_out)
  is_promised = item.plan is :hand_over(_)
  is_open_to_me =
    item.plan is :offer and (item.line.turn is none or item.line.turn?.parent_id == me.id)
  can_only_go_home = item_rules.is_unsettled(item, me.class.settling_ids)
  if can_only_go_home and action is :ask | :accept | :receive | :keep_longer | :pass_on {
    return false
  }

  match action {
    :look => true
    :describe => is_owner
    :remove | :set_terms => is_owner and not is_out and not is_promised
    :keep | :decline => has_it
    :accept => has_it and item.plan is :offer
    :ask => not is_owner and not is_borrower and is_open_to_me
    :receive => not is_owner
      and not is_borrower
      and item.plan is :hand_over(promise)
      and promise.request.parent_id == me.id
    :keep_longer => is_borrower
      and item.plan is :keep
      and item.line.parent_ids.is_empty()
      and not item.is_wanted_back
      and me.today <= item_rules.due(item)
    :pass_on => is_borrower
      and not is_promised
      and item.terms.may_pass_on
      and not item.is_wanted_back
      and me.today <= item_rules.due(item)
    :bring_home => is_borrower and not is_promised
    :welcome_home | :extend | :recall => is_owner and is_out
    :join_line =>
      not is_owner and not is_borrower and not item.line.parent_ids.has(me.id) and not is_open_to_me
    :leave_line => not is_owner and not is_borrower and item.line.parent_ids.has(me.id)
  }
}

// Why `me` may not do `action`, or none if they may. Each action's reasons are together, and the
// first that applies is given.
fn refusal(me: Parent, action: Action, item: Item) -> Str? {
  claim (result is none) == may(me, action, item)

  // Nothing that a borrower does can stop an owner from confirming that their item is home.
  claim if action is :welcome_home {
    (result is none) == (me.id == item.owner_id and not item.loans.is_empty())
  }

  (part, stage) = (part_of(me, item), item.stage())
  is_owner = part is :owner_at_home | :owner_waiting
  has_it = part is :owner_at_home | :borrower
  is_late = item.due() < me.today
  is_anothers_turn = item.line.turn is not none and not item.line.is_turn_of(me.id)
  match action {
    :look => none

    :describe if not is_owner => only_owner
    :describe => none

    :remove | :set_terms if not is_owner => only_owner
    :remove | :set_terms if not has_it => "Wait until it's back with you."
    :remove | :set_terms if stage is :promised => call_off_first
    :remove | :set_terms => none

    :welcome_home | :extend | :recall if not is_owner => only_owner
    :welcome_home | :extend | :recall if has_it => "It's already back with you."
    :welcome_home | :extend | :recall => none

    :decline | :keep if not has_it => only_holder
    :decline | :keep => none

    :accept if not has_it => only_holder
    :accept if stage is :promised => "You've already promised it."
    :accept if stage is not :on_offer => "It isn't on offer."
    :accept if is_unsettled(me, item) => only_home
    :accept => none

    :ask if is_owner => your_own
    :ask if has_it => have_it
    :ask if stage is :promised => "It has already been promised."
    :ask if stage is not :on_offer => "It isn't on offer any more."
    :ask if is_unsettled(me, item) => only_home
    :ask if is_anothers_turn => "It's being kept for someone in its line."
    :ask => none

    :receive if part is :borrower => have_it
    :receive if part is not :receiver => "It isn't promised to you."
    :receive if is_unsettled(me, item) => only_home
    :receive => none

    // The line comes after `is_unsettled`, since a parent who is settling up mustn't learn of it.
    :keep_longer if part is not :borrower => only_borrower
    :keep_longer if is_unsettled(me, item) => only_home
    :keep_longer if item.is_wanted_back => wanted_back
    :keep_longer if is_late => "It's late, so only its owner can give you more time."
    :keep_longer if stage is :on_offer => "It's on offer. Take it off the board first."
    :keep_longer if stage is :promised => "You've promised it to someone."
    :keep_longer if stage is :going_home => "You've said that you're bringing it home."
    :keep_longer if not item.line.parent_ids.is_empty() => "Someone is waiting for it."
    :keep_longer => none

    :pass_on if part is not :borrower => only_borrower
    :pass_on if stage is :promised => call_off_first
    :pass_on if is_unsettled(me, item) => only_home
    :pass_on if not item.terms.may_pass_on => "Its owner doesn't want it passed on."
    :pass_on if item.is_wanted_back => wanted_back
    :pass_on if is_late => "Your time with it is up, so there's none left to pass on."
    :pass_on => none

    :bring_home if part is not :borrower => only_borrower
    :bring_home if stage is :promised => call_off_first
    :bring_home => none

    :join_line if is_owner => your_own
    :join_line if has_it => have_it
    :join_line if item.line.has(me.id) => "You're already in its line."
    :join_line if stage is :on_offer and not is_anothers_turn => "You can ask for it now."
    :join_line => none

    :leave_line if is_owner => your_own
    :leave_line if has_it => have_it
    :leave_line if not item.line.has(me.id) => "You aren't in its line."
    :leave_line => none
  }
}

const only_owner = "Only its owner can do that."
const only_holder = "Only the parent who has it can do that."
const only_borrower = "You aren't borrowing it."
const only_home = "It can only go home now."
const your_own = "That's your own."
const have_it = "You already have it."
const call_off_first = "Call off your promise first."
const wanted_back = "Its owner has asked for it back."

// ## Within a class

// What an asker and the holder write to each other is for those two alone.
pub fn may_read(me: Parent, item: Item, request: Request) -> Bool {
  me.id == request.parent_id or me.id == item.holder_id()
}

// The owner is told where their item is going too.
pub fn may_know_receiver(me: Parent, item: Item) -> Bool { part_of(me, item) != :classmate }

pub fn may_see_chain(me: Parent, item: Item) -> Bool {
  me.id == item.owner_id or item.loans.any(loan => loan.borrower_id == me.id)
}

// It may be an earlier loan's date, which the rest of the class isn't shown.
pub fn may_know_latest_due(me: Parent, item: Item) -> Bool { part_of(me, item) is :borrower }

pub fn may_see_past_trips(me: Parent, item: Item) -> Bool { me.id == item.owner_id }

pub fn may_read_return_note(me: Parent, item: Item) -> Bool {
  part_of(me, item) is :owner_waiting | :borrower
}

pub fn may_see_line(me: Parent) -> Bool { not me.is_settling_up() }

pub fn may_know_who_waits(me: Parent, item: Item) -> Bool {
  me.id == item.owner_id or me.id == item.holder_id()
}

// ## Updates

// Returns none if the update is someone else's.
pub fn own_update(parent_id: Str, stored: Private<Update>) -> Update? {
  claim if result is not none { stored.owner == parent_id }

  copy try stored.read(private_rows.read_as(parent_id))
}
