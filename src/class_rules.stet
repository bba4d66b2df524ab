// What no change to a class or its parents may do, in the manner of item_rules.stet. `was` is none
// for a new class, and `now` is none for one that nobody is in or settling up with any more.
import ./class { Class, max_parents }
import ./roles { Role }

pub fn joined_by_choice(was: Class?, now: Class?, actor: Str) -> Bool {
  class = now else return true
  class.parent_ids.all(id => id == actor or was?.parent_ids.has(id) == true)
}

pub fn organiser_decided(was: Class?, now: Class?, actor: Str) -> Bool {
  class = was else return true
  others_stay = class.parent_ids.all(id => id == actor or now?.parent_ids.has(id) == true)
  class.parent_ids.first() == actor or (others_stay and (now is none or now?.code == class.code))
}

// Only a removal starts anyone settling up, so nobody can leave that way by choice.
pub fn settling_follows_removal(was: Class?, now: Class?, actor: Str) -> Bool {
  class = now else return true
  earlier = was else return class.settling_ids.is_empty()
  class.settling_ids.all(id => {
    earlier.settling_ids.has(id)
      or (earlier.parent_ids.first() == actor and id != actor and earlier.parent_ids.has(id))
  })
}

pub fn removed_parent_stays_out(was: Class?, now: Class?, actor: Str) -> Bool {
  (some(earlier), some(later)) = (was, now) else return true
  not earlier.settling_ids.has(actor)
    or (later.name, later.code, later.parent_ids)
      == (earlier.name, earlier.code, earlier.parent_ids)
}

pub fn empty_class_stays_empty(was: Class?, now: Class?) -> Bool {
  (some(earlier), some(later)) = (was, now) else return true
  later.parent_ids.is_empty() or not earlier.parent_ids.is_empty()
}

pub fn size_is_bounded(was: Class?, now: Class?) -> Bool {
  class = now else return true
  class.parent_ids.size <= max(max_parents, was?.parent_ids.size else 0)
}

// The first parent is the organiser, so anyone who could change the order could take over.
pub fn order_is_kept(was: Class?, now: Class?) -> Bool {
  (some(earlier), some(later)) = (was, now) else return true
  stayed = earlier.parent_ids.filter(id => later.parent_ids.has(id))
  later.parent_ids == earlier.parent_ids or later.parent_ids.starts_with(stayed)
}

// The time zone decides when each of the class's dates passes.
pub fn time_zone_is_kept(was: Class?, now: Class?) -> Bool {
  was is none or now is none or was?.time_zone == now?.time_zone
}

// A parent's name is all that their class knows them by.
pub fn named_by_self_or_staff(member_id: Str, actor: Str, actors_rank: Int) -> Bool {
  member_id == actor or actors_rank >= Role.staff.rank()
}
