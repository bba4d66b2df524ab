// Checks every change to the tables against the rules in the other `*_rules` files. All that
// `State.rules` lists is proved as well, except for `check_unproved_rules`. No invariant is proved.
//
// To add a rule, write it in one of those files, and break it on purpose in state.tests. Then:
// - To prove one that compares an item before and after an edit, list it in edit_rules.stet.
// - To prove any other, copy a `keeps_rule` and its `proved require` below.
// - To have it only checked on each write, add it to `check_unproved_rules`.
part of state

pub State is saved_state.Stored {
  keeps_members = true
  keeps_jobs = true
  staff_role = Role.staff.rank()  // The lowest rank for an export that takes `Staff`.

  // This runs after every change, whichever mutation, job or sign-up made it. If a rule is broken,
  // nothing is saved.
  fn rules(before: State, after: State, edit tx: saved_state.Tx) {
    // A new table won't compile until it's listed here. Consider giving it a rule, as the first
    // three have.
    State {
      names: _,
      classes: _,
      items: _,
      updates: _,
      inboxes: _,
      reminders: _,
      promise_reminders: _,
      lapses: _,
      has_scheduled_lapses: _,
    } = after

    joins_alone = all_class_changes(before, after, tx, class_rules.joined_by_choice)
    kept_joining = tx.keeps_rule("nobody is put in a class by someone else", joins_alone)
    proved require kept_joining

    stays_empty = all_class_changes(
      before,
      after,
      tx,
      (was, now, _) => class_rules.empty_class_stays_empty(was, now),
    )
    kept_empty = tx.keeps_rule("nobody joins a class that everyone has left", stays_empty)
    proved require kept_empty

    in_order =
      all_class_changes(before, after, tx, (was, now, _) => class_rules.order_is_kept(was, now))
    kept_order = tx.keeps_rule("parents stay in the order that they joined", in_order)
    proved require kept_order

    by_organiser = all_class_changes(before, after, tx, class_rules.organiser_decided)
    kept_organiser =
      tx.keeps_rule("only the organiser removes a parent or changes the code", by_organiser)
    proved require kept_organiser

    by_removal = all_class_changes(before, after, tx, class_rules.settling_follows_removal)
    kept_settling = tx.keeps_rule("only a removed parent is settling up", by_removal)
    proved require kept_settling

    stays_out = all_class_changes(before, after, tx, class_rules.removed_parent_stays_out)
    kept_out =
      tx.keeps_rule("a parent who is settling up can't rejoin or change the class", stays_out)
    proved require kept_out

    same_zone =
      all_class_changes(before, after, tx, (was, now, _) => class_rules.time_zone_is_kept(was, now))
    kept_zone = tx.keeps_rule("a class keeps its time zone", same_zone)
    proved require kept_zone

    // This proves all the rules in edit_rules.stet, which is far quicker than proving each of them
    // for each mutation. The four proofs that follow rest on it too.
    proved require tx.skips_proof
      or every key: (Text, Text) { edits.is_fair_at(before, after, key, tx.user_id, tx.now) }

    own_class = all_item_changes(before, after, tx, row_rules.changed_by_its_class)
    kept_class =
      tx.keeps_rule("only a class's parents change its items, but to settle up", own_class)
    proved require kept_class

    same_owner = all_item_changes(before, after, tx, row_rules.begins_and_ends_at_home)
      and stay_private_to_their_class(before, after)
    kept_owner = tx.keeps_rule("an item begins and ends at home, with one owner", same_owner)
    proved require kept_owner

    owner_removed = all_item_changes(before, after, tx, row_rules.owner_removed_it_or_left)
    kept_item = tx.keeps_rule("an item goes only if its owner removes it or leaves", owner_removed)
    proved require kept_item

    loans_stand = all_item_changes(before, after, tx, row_rules.removal_changes_no_loan)
    kept_loans = tx.keeps_rule("removing a parent changes no loan", loans_stand)
    proved require kept_loans

    if broken_edit_rule(before, after, tx) is some(rule) { tx.guard_rule(rule.title, false) }
    check_unproved_rules(before, after, edit tx)
  }

  // The rules above only see changes. A release also tests these on the rows that it starts with.
  fn invariants(before: State, after: State, edit checks: saved_state.Checks) {
    within_terms = after.items.all_changes(before.items, (_, _, now) => {
      item = opened(now else return true)
      item_rules.loans_end_in_time(item)
        and item_rules.respects_no_passing_on(item)
        and item_rules.respects_recall(item)
    })

    checks.guard_rule("every item is within its owner's conditions", within_terms)

    in_class = after.items.all_changes(before.items, (key, _, now) => {
      stored = now else return true
      stored.owner == key.0 and is_among(after.classes.get(key.0), opened(stored))
    })

    checks.guard_rule("an item's owner and holder are in its class", in_class)

    none_stranded = after.classes.all_changes(before.classes, (id, _, now) => {
      after.all_items(id, item => is_among(now, item))
    })

    checks.guard_rule("nobody leaves with an item, or leaves one behind", none_stranded)

    // The rule that an unsettled item can only go home then keeps it so.
    off_the_board = after.classes.all_changes(before.classes, (id, _, now) => {
      class = now else return true
      class.settling_ids.is_empty() or after.all_items(id, item => {
        is_open = item_rules.is_on_offer(item) or not item.requests.is_empty()
        not (is_open and item_rules.is_unsettled(item, class.settling_ids))
      })
    })

    checks.guard_rule("an unsettled item isn't on offer, or asked for", off_the_board)

    none_kept_waiting = after.classes.all_changes(before.classes, (id, _, _) => {
      after.all_have_items_out(id, after.settling_ids(id))
    })
      and after.items.all_changes(before.items, (key, was, now) => {
        earlier = opened(was else return true)
        if now is some(saved) and not opened(saved).loans.is_empty() { return true }
        freed_ids = after.settling_ids(key.0).filter(id => item_rules.is_out_for(earlier, id))
        after.all_have_items_out(key.0, freed_ids)
      })

    checks.guard_rule("nobody is settling up with nothing to settle", none_kept_waiting)
  }
}

fn check_unproved_rules(before: State, after: State, edit tx: saved_state.Tx) {
  own_name = after.names.all_changes(before.names, (member_id, _, _) => {
    class_rules.named_by_self_or_staff(member_id, tx.user_id, tx.role)
  })

  tx.guard_rule("only staff can set someone else's name", own_name)

  has_room =
    all_class_changes(before, after, tx, (was, now, _) => class_rules.size_is_bounded(was, now))
  tx.guard_rule("a class doesn't grow past its limit", has_room)

  in_line = all_edits(
    before,
    after,
    tx,
    (was, now, by, _) => line_rules.nobody_is_overtaken(was, now, by.actor),
  )
  tx.guard_rule("a parent joins a line at the back, and nobody is overtaken", in_line)

  turn_stands =
    all_edits(before, after, tx, (was, now, by, _) => line_rules.turn_stands(was, now, by))
  tx.guard_rule("nobody's turn is cut short", turn_stands)

  in_turn =
    all_edits(before, after, tx, (was, now, by, _) => line_rules.turns_go_in_order(was, now, by))
  tx.guard_rule("turns go in the order that parents joined", in_turn)

  is_bounded =
    all_edits(before, after, tx, (was, now, _, _) => item_rules.history_is_bounded(was, now))
  tx.guard_rule("an item's history doesn't grow past its limit", is_bounded)
}

// ## Trying a rule on each row that changed

fn all_class_changes(
  before: State,
  after: State,
  tx: saved_state.Tx,
  rule: fn(Class?, Class?, Str) -> Bool,
) -> Bool {
  after.classes.all_changes(before.classes, (_, was, now) => rule(was, now, tx.user_id))
}

// Whether `rule` is true of each item that was added, edited or deleted.
fn all_item_changes(
  before: State,
  after: State,
  tx: saved_state.Tx,
  rule: fn(read Item?, read Item?, Roll) -> Bool,
) -> Bool {
  after.items.all_changes(before.items, (key, was, now) => {
    roll = Roll {
      actor: tx.user_id,
      parent_ids: before.parent_ids(key.0),
      settling_ids: before.settling_ids(key.0),
      parent_ids_after: after.parent_ids(key.0),
    }

    rule(opened_if_any(was), opened_if_any(now), roll)
  })
}

fn stay_private_to_their_class(before: State, after: State) -> Bool {
  after.items.all_changes(before.items, (_, was, now) => {
    (some(a), some(b)) = (was, now) else return true
    a.owner == b.owner
  })
}

fn broken_edit_rule(before: State, after: State, tx: saved_state.Tx) -> EditRule? {
  // Going through the items once for all the rules is quicker, but doesn't say which was broken.
  if all_edits_keep(EditRule.all, before, after, tx) { return none }
  EditRule.all.first_where(rule => not all_edits_keep([rule], before, after, tx))
}

fn all_edits_keep(rules: [EditRule], before: State, after: State, tx: saved_state.Tx) -> Bool {
  all_edits(before, after, tx, (was, now, occasion, settling_ids) => {
    rules.all(rule => rule.holds(was, now, occasion, settling_ids))
  })
}

// Whether `rule` is true of each edited item, as it was and as it is now. It's also given those who
// were settling up.
fn all_edits(
  before: State,
  after: State,
  tx: saved_state.Tx,
  rule: fn(Item, Item, Occasion, [Text]) -> Bool,
) -> Bool {
  after.items.all_changes(before.items, (key, was, now) => {
    (some(earlier), some(saved)) = (was, now) else return true
    class = before.classes.get(key.0) else return false
    parent_ids = after.parent_ids(key.0)
    occasion = Occasion { actor: tx.user_id, today: class.date_at(tx.now), parent_ids }
    rule(opened(earlier), opened(saved), occasion, class.settling_ids)
  })
}

// ## Reading the rows

fn State.parent_ids(self, class_id: Str) -> List<Text> {
  @classes.get(class_id)?.parent_ids else []
}

fn State.settling_ids(self, class_id: Str) -> List<Text> {
  @classes.get(class_id)?.settling_ids else []
}

// Whether the item's owner and holder are each in the class, or settling up while it's out.
fn is_among(its_class: Class?, item: Item) -> Bool {
  class = its_class else return false
  [item.owner_id[..], item_rules.holder(item)].all(id => {
    class.parent_ids.has(id) or (class.settling_ids.has(id) and not item.loans.is_empty())
  })
}

// This reads one row at a time, since a class can be large.
fn State.all_items(self, class_id: Str, rule: fn(Item) -> Bool) -> Bool {
  for row in @items.all().under(class_id) {
    stored = row.value()
    if not rule(opened(stored)) { return false }
  }

  true
}

fn State.all_have_items_out(self, class_id: Str, parent_ids: [Text]) -> Bool {
  var left = parent_ids.list()
  for row in @items.all().under(class_id) {
    if left.is_empty() { break }
    stored = row.value()
    left.retain(id => not item_rules.is_out_for(opened(stored), id))
  }

  left.is_empty()
}

fn opened(stored: Private<Item>) -> read Item {
  stored.read(private_rows.read_as(stored.owner)) else panic("a row's owner can read it")
}

fn opened_if_any(row: Private<Item>?) -> read Item? { opened(try row) }
