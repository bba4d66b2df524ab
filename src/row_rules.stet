// Who may add, edit or delete an item at all, in the manner of item_rules.stet. `was` is none for a
// new item, and `now` is none for one that has been deleted.
import ./item { Item }
import ./item_rules

// Who made a change, and who was in the item's class before and after it.
pub data Roll {
  actor: Text,
  parent_ids: List<Text>,
  settling_ids: List<Text>,
  parent_ids_after: List<Text>,
}

pub fn changed_by_its_class(was: read Item?, now: read Item?, roll: Roll) -> Bool {
  is_theirs_to_settle = roll.settling_ids.has(roll.actor)
    and was is some(earlier)
    and item_rules.is_out_for(earlier, roll.actor)

  // A job has no actor. The rules in edit_rules.stet let it drop only what has lapsed.
  is_clearing_lapses =
    roll.actor.is_empty() and was is some(a) and now is some(b) and item_rules.only_drops(a, b)
  roll.parent_ids.has(roll.actor) or is_theirs_to_settle or is_clearing_lapses
}

pub fn begins_and_ends_at_home(was: read Item?, now: read Item?, roll: Roll) -> Bool {
  match (was, now) {
    (none, some(added)) => item_rules.starts_fresh(added, roll.actor)
    (some(a), some(b)) => a.owner_id == b.owner_id
    // A removed owner's item goes in the same change that brings it home.
    (some(removed), none) => removed.loans.is_empty()
      or (removed.owner_id == roll.actor and roll.settling_ids.has(roll.actor))
    (none, none) => true
  }
}

pub fn owner_removed_it_or_left(was: read Item?, now: read Item?, roll: Roll) -> Bool {
  earlier = was else return true
  now is not none
    or earlier.owner_id == roll.actor
    or not roll.parent_ids_after.has(earlier.owner_id)
}

pub fn removal_changes_no_loan(was: read Item?, now: read Item?, roll: Roll) -> Bool {
  earlier = was else return true
  earlier.loans.is_empty()
    or roll.parent_ids_after == roll.parent_ids
    or (now is some(saved) and item_rules.has_same_loans(earlier, saved))
}
