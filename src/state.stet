// What the server saves, and the rules that it follows. Rows are held in memory, and each change is
// synced to a log on disk before the reply is sent.
import time { Date }
import server/members
import server/private_rows { Private }
import server/saved_state
import server/store
import ./class { Class, ClassIndexes }
import ./class_rules
import ./edits
import ./item { Item, Request }
import ./item_rules { Occasion }
import ./line_rules
import ./roles { Role }

// A form shows the message that follows each `where`.
pub type UserName = Text
  where not it.is_blank() and it.char_count() <= 100, "Enter a name of up to 100 characters."

pub data Update { at: Moment, item_id: Text, text: Text }

// `read_through` is the id of the newest update that a parent has seen.
pub data Inbox { read_through: Text = "", wants_email: Bool = true }

pub data Reminder { at: Moment, holder_id: Text }
pub data ReminderIndexes { due: store.Due }

pub ReminderIndexes is store.Indexes<Text, Reminder> {
  fn add_keys(edit self, _item_id: Text, reminder: Reminder) { @due.add(reminder.at) }
}

pub data PromiseIndexes { due: store.Due }

pub PromiseIndexes is store.Indexes<Text, Reminder> {
  fn add_keys(edit self, _item_id: Text, reminder: Reminder) { @due.add(reminder.at) }
}

// When something about an item next lapses.
pub data Lapse { at: Moment }
pub data LapseIndexes { due: store.Due }

pub LapseIndexes is store.Indexes<(Text, Text), Lapse> {
  fn add_keys(edit self, _key: (Text, Text), lapse: Lapse) { @due.add(lapse.at) }
}

pub type State {
  // By user id. Show these to others, and not email addresses.
  pub names: store.Table<Text, UserName> = store.Table(),
  pub classes: store.Table<Text, Class, store.InMemory, ClassIndexes> = store.Table(),

  // By class id and item id. Each row is private to its class.
  pub items: store.Table<(Text, Text), Private<Item>> = store.Table(),

  // By parent id and update id. Each row is private to its parent.
  pub updates: store.Table<(Text, Text), Private<Update>> = store.Table(),
  pub inboxes: store.Table<Text, Inbox> = store.Table(),  // by parent id

  // By item id.
  pub reminders: store.Table<Text, Reminder, store.InMemory, ReminderIndexes> = store.Table(),
  pub promise_reminders: store.Table<Text, Reminder, store.InMemory, PromiseIndexes> =
    store.Table(),

  // By class id and item id.
  pub lapses: store.Table<(Text, Text), Lapse, store.InMemory, LapseIndexes> = store.Table(),
  pub has_scheduled_lapses: Bool = false,  // for the items of earlier releases
}

pub State is store.Tables

pub fn State.add_item(edit self, class_id: Str, id: Str, item: Item) {
  @items.insert((class_id, id), Private(class_id, item))
}

pub fn State.put_item(edit self, class_id: Str, id: Str, item: Item) {
  @items.put((class_id, id), Private(class_id, item))
}

pub const database = saved_state.Database<State>.new()

// Users sign in with an email address that they've shown is theirs. Their session is in a cookie.
pub const store_options: saved_state.Options = saved_state.Options {
  members: members.Options {
    token_transport: :cookie,
    names: :confirmed_emails,
    // So that an admin who leaves can be removed by another. Any admin can then demote or disable
    // the rest, so say that in your README.
    top_role: Role.admin.rank(),
  },

  // A removal can rewrite all 5,000 of a class's items, each with 500 loans in its history.
  max_change_bytes: 256 << 20,
}

pub State is saved_state.Stored {
  keeps_members = true
  keeps_jobs = true
  staff_role = Role.staff.rank()  // The lowest rank for an export that takes `Staff`.

  // This runs after every change, whichever mutation, job or sign-up made it. If a rule is broken,
  // nothing is saved. To add a rule, copy one of these, and test it in state.tests.
  fn rules(before: State, after: State, edit tx: saved_state.Tx) {
    // A new table won't compile until it's listed here. Give it a rule, or write `name: _`.
    State {
      names,
      classes,
      items,
      updates: _,
      inboxes: _,
      reminders: _,
      promise_reminders: _,
      lapses: _,
      has_scheduled_lapses: _,
    } = after

    only_own_name = names.all_changes(before.names, (member_id, _, _) => member_id == tx.user_id)
    tx.guard_rule(
      "only staff can set someone else's name",
      only_own_name or tx.role >= Role.staff.rank(),
    )

    actor = copy tx.user_id

    joins_alone = classes.all_changes(before.classes, (_, was, now) => {
      class_rules.joined_by_choice(was, now, actor)
    })

    kept_joining = tx.keeps_rule("nobody is put in a class by someone else", joins_alone)
    proved require kept_joining

    by_organiser = classes.all_changes(before.classes, (_, was, now) => {
      class_rules.organiser_decided(was, now, actor)
    })

    kept_organiser =
      tx.keeps_rule("only the organiser removes a parent or changes the code", by_organiser)
    proved require kept_organiser

    in_order =
      classes.all_changes(before.classes, (_, was, now) => class_rules.order_is_kept(was, now))
    kept_order = tx.keeps_rule("parents stay in the order that they joined", in_order)
    proved require kept_order

    same_zone =
      classes.all_changes(before.classes, (_, was, now) => class_rules.time_zone_is_kept(was, now))
    kept_zone = tx.keeps_rule("a class keeps its time zone", same_zone)
    proved require kept_zone

    by_removal = classes.all_changes(before.classes, (_, was, now) => {
      class_rules.settling_follows_removal(was, now, actor)
    })

    kept_settling = tx.keeps_rule("only a removed parent is settling up", by_removal)
    proved require kept_settling

    stays_out = classes.all_changes(before.classes, (_, was, now) => {
      class_rules.removed_parent_stays_out(was, now, actor)
    })

    kept_out =
      tx.keeps_rule("a parent who is settling up can't rejoin or change the class", stays_out)
    proved require kept_out

    stays_empty = classes.all_changes(before.classes, (_, was, now) => {
      class_rules.empty_class_stays_empty(was, now)
    })

    kept_empty = tx.keeps_rule("nobody joins a class that everyone has left", stays_empty)
    proved require kept_empty

    has_room =
      classes.all_changes(before.classes, (_, was, now) => class_rules.size_is_bounded(was, now))
    tx.guard_rule("a class doesn't grow past its limit", has_room)

    // This proves all the rules below that `edits.keeps_rules` lists, which is far quicker than
    // proving each of them for each mutation.
    proved require tx.skips_proof
      or every key: (Text, Text) { is_fair_at(before, after, key, actor, tx.now) }

    own_class = items.all_changes(before.items, (key, was, now) => {
      is_theirs_to_settle = before.settling_ids(key.0).has(actor)
        and was is some(earlier)
        and item_rules.is_out_for(opened(earlier), actor)

      // The rules below let the server drop only what has lapsed.
      is_clearing_lapses = actor.is_empty()
        and (was, now) is (some(a), some(b))
        and item_rules.only_drops(opened(a), opened(b))
      before.parent_ids(key.0).has(actor) or is_theirs_to_settle or is_clearing_lapses
    })

    kept_class =
      tx.keeps_rule("only a class's parents change its items, but to settle up", own_class)
    proved require kept_class

    in_time = stays_true(before, after, item_rules.loans_end_in_time)
    tx.guard_rule("no loan ends later than the one it came from", in_time)

    not_passed_on = stays_true(before, after, item_rules.respects_no_passing_on)
    tx.guard_rule("nothing is passed on if its owner forbade that", not_passed_on)

    confirmed =
      all_edits(before, after, (was, now) => item_rules.receiver_confirmed(was, now, actor))
    tx.guard_rule("the holder changes only when the receiver confirms", confirmed)

    by_holder = all_edits(before, after, (was, now) => item_rules.holder_decided(was, now, actor))
    tx.guard_rule("only the holder offers or promises an item", by_holder)

    own_name = all_edits(before, after, (was, now) => item_rules.asked_in_own_name(was, now, actor))
    tx.guard_rule("nobody asks in someone else's name", own_name)

    same_terms =
      all_edits(before, after, (was, now) => item_rules.conditions_travel(was, now, actor))
    tx.guard_rule("the owner's conditions travel with the item", same_terms)

    whole_chain = all_edits(before, after, item_rules.chain_is_kept)
    tx.guard_rule("no loan is dropped from the chain or cut short", whole_chain)

    same_owner = items.all_changes(before.items, (key, was, now) => match (was, now) {
      (none, some(added)) => item_rules.starts_fresh(opened(added), actor)
      (some(a), some(b)) => a.owner == b.owner and opened(a).owner_id == opened(b).owner_id
      // A removed owner's item goes in the same change that brings it home.
      (some(removed), none) => opened(removed).loans.is_empty()
        or (opened(removed).owner_id == actor and before.settling_ids(key.0).has(actor))
      (none, none) => true
    })

    kept_owner = tx.keeps_rule("an item begins and ends at home, with one owner", same_owner)
    proved require kept_owner

    as_promised = all_edits_by(tx, before, after, item_rules.loan_is_as_promised)
    tx.guard_rule("a new loan is the one that was promised", as_promised)

    own_loan =
      all_edits(before, after, (was, now) => item_rules.borrower_took_the_time(was, now, actor))
    tx.guard_rule("only the owner, or the borrower who has the item, lengthens a loan", own_loan)

    was_free = all_edits_by(tx, before, after, item_rules.time_was_free_to_take)
    tx.guard_rule(
      "a borrower keeps an item longer only while nobody else is expecting it",
      was_free,
    )

    goes_no_further = stays_true(before, after, item_rules.respects_recall)
    tx.guard_rule("an item that's wanted back isn't offered on", goes_no_further)

    owners_word = all_edits(before, after, (was, now) => item_rules.owner_recalled(was, now, actor))
    tx.guard_rule("only the owner says whether it's wanted back", owners_word)

    closed = all_edits(before, after, item_rules.handover_closes_requests)
    tx.guard_rule("a handover closes every request", closed)

    plan_stands = all_edits_by(tx, before, after, item_rules.plan_stands)
    tx.guard_rule("nobody else undoes the holder's plan", plan_stands)

    requests_stand = all_edits_by(tx, before, after, item_rules.requests_stand)
    tx.guard_rule("only the holder turns down a request", requests_stand)

    on_offer = all_edits_by(tx, before, after, item_rules.asked_for_an_offer)
    tx.guard_rule("a parent asks only for what's on offer to them", on_offer)

    described = all_edits(before, after, (was, now) => item_rules.owner_described(was, now, actor))
    tx.guard_rule("only its owner describes an item", described)

    owner_removed = items.all_changes(before.items, (key, was, now) => {
      (some(removed), none) = (was, now) else return true
      owner_id = opened(removed).owner_id
      owner_id == actor or not after.parent_ids(key.0).has(owner_id)
    })

    kept_item = tx.keeps_rule("an item goes only if its owner removes it or leaves", owner_removed)
    proved require kept_item

    only_goes_home = items.all_changes(before.items, (key, was, now) => {
      (some(earlier), some(saved)) = (was, now) else return true
      not item_rules.is_unsettled(opened(earlier), before.settling_ids(key.0))
        or item_rules.only_goes_home(opened(earlier), opened(saved), actor)
    })

    tx.guard_rule("an unsettled item can only go home", only_goes_home)

    loans_stand = items.all_changes(before.items, (key, was, now) => {
      earlier = opened(was else return true)
      earlier.loans.is_empty()
        or after.parent_ids(key.0) == before.parent_ids(key.0)
        or (now is some(saved) and item_rules.has_same_loans(earlier, opened(saved)))
    })

    kept_loans = tx.keeps_rule("removing a parent changes no loan", loans_stand)
    proved require kept_loans

    only_others = stays_true(before, after, line_rules.has_no_owner_or_holder)
    tx.guard_rule("an item's owner and holder aren't in its line", only_others)

    is_kept = stays_true(before, after, line_rules.is_kept_for_its_turn)
    tx.guard_rule("during a turn, nobody else asks or is promised", is_kept)

    places_stand = all_edits_by(tx, before, after, line_rules.places_stand)
    tx.guard_rule("nobody takes away another parent's place", places_stand)

    in_line =
      all_edits(before, after, (was, now) => line_rules.nobody_is_overtaken(was, now, actor))
    tx.guard_rule("a parent joins a line at the back, and nobody is overtaken", in_line)

    turn_stands = all_edits_by(tx, before, after, line_rules.turn_stands)
    tx.guard_rule("nobody's turn is cut short", turn_stands)

    in_turn = all_edits_by(tx, before, after, line_rules.turns_go_in_order)
    tx.guard_rule("turns go in the order that parents joined", in_turn)

    is_bounded = all_edits(before, after, item_rules.history_is_bounded)
    tx.guard_rule("an item's history doesn't grow past its limit", is_bounded)
  }

  // The rules above only see changes. A release also tests these on the rows that it starts with.
  fn invariants(before: State, after: State, edit checks: saved_state.Checks) {
    within_terms = after.items.all_changes(before.items, (_, _, now) => {
      item = opened(now else return true)
      item_rules.loans_end_in_time(item)
        and item_rules.respects_no_passing_on(item)
        and item_rules.respects_recall(item)
    })

    checks.guard_rule("every item is within its owner's conditions", within_terms)

    in_class = after.items.all_changes(before.items, (key, _, now) => {
      stored = now else return true
      stored.owner == key.0 and is_among(after.classes.get(key.0), opened(stored))
    })

    checks.guard_rule("an item's owner and holder are in its class", in_class)

    none_stranded = after.classes.all_changes(before.classes, (id, _, now) => {
      after.all_items(id, item => is_among(now, item))
    })

    checks.guard_rule("nobody leaves with an item, or leaves one behind", none_stranded)

    // The rule that an unsettled item can only go home then keeps it so.
    off_the_board = after.classes.all_changes(before.classes, (id, _, now) => {
      class = now else return true
      class.settling_ids.is_empty() or after.all_items(id, item => {
        is_open = item_rules.is_on_offer(item) or not item.requests.is_empty()
        not (is_open and item_rules.is_unsettled(item, class.settling_ids))
      })
    })

    checks.guard_rule("an unsettled item isn't on offer, or asked for", off_the_board)

    none_kept_waiting = after.classes.all_changes(before.classes, (id, _, _) => {
      after.all_have_items_out(id, after.settling_ids(id))
    })
      and after.items.all_changes(before.items, (key, was, now) => {
        earlier = opened(was else return true)
        if now is some(saved) and not opened(saved).loans.is_empty() { return true }
        freed_ids = after.settling_ids(key.0).filter(id => item_rules.is_out_for(earlier, id))
        after.all_have_items_out(key.0, freed_ids)
      })

    checks.guard_rule("nobody is settling up with nothing to settle", none_kept_waiting)
  }
}

fn State.parent_ids(self, class_id: Str) -> List<Text> {
  @classes.get(class_id)?.parent_ids else []
}

fn State.settling_ids(self, class_id: Str) -> List<Text> {
  @classes.get(class_id)?.settling_ids else []
}

// Whether the item's owner and holder are each in the class, or settling up while it's out.
fn is_among(its_class: Class?, item: Item) -> Bool {
  class = its_class else return false
  [item.owner_id[..], item_rules.holder(item)].all(id => {
    class.parent_ids.has(id) or (class.settling_ids.has(id) and not item.loans.is_empty())
  })
}

// This reads one row at a time, since a class can be large.
fn State.all_items(self, class_id: Str, rule: fn(Item) -> Bool) -> Bool {
  for row in @items.all().under(class_id) {
    stored = row.value()
    if not rule(opened(stored)) { return false }
  }

  true
}

fn State.all_have_items_out(self, class_id: Str, parent_ids: [Text]) -> Bool {
  var left = parent_ids.list()
  for row in @items.all().under(class_id) {
    if left.is_empty() { break }
    stored = row.value()
    left.retain(id => not item_rules.is_out_for(opened(stored), id))
  }

  left.is_empty()
}

// Whether `rule` is true of each new item, and stays true of each that it was true of.
fn stays_true(before: State, after: State, rule: fn(Item) -> Bool) -> Bool {
  after.items.all_changes(before.items, (_, was, now) => {
    saved = now else return true
    rule(opened(saved)) or (was is some(earlier) and not rule(opened(earlier)))
  })
}

// Whether `rule` is true of each edited item, as it was and as it is now.
fn all_edits(before: State, after: State, rule: fn(Item, Item) -> Bool) -> Bool {
  after.items.all_changes(before.items, (_, was, now) => {
    (some(earlier), some(saved)) = (was, now) else return true
    rule(opened(earlier), opened(saved))
  })
}

// The same, for a rule that needs to know about the item's class.
fn all_edits_by(
  tx: saved_state.Tx,
  before: State,
  after: State,
  rule: fn(Item, Item, Occasion) -> Bool,
) -> Bool {
  after.items.all_changes(before.items, (key, was, now) => {
    (some(earlier), some(saved)) = (was, now) else return true
    class = before.classes.get(key.0) else return false
    parent_ids = after.classes.get(key.0)?.parent_ids else []
    occasion = Occasion { actor: tx.user_id, today: class.date_at(tx.now), parent_ids }
    rule(opened(earlier), opened(saved), occasion)
  })
}

// Whether the item under this key is new and fresh, is gone, or was edited within the rules.
pub spec fn is_fair_at(
  before: State,
  after: State,
  key: (Text, Text),
  actor: Str,
  now: Moment,
) -> Bool {
  match (before.items.row(key), after.items.row(key)) {
    (some(was), some(saved)) => {
      if identical(was, saved) { return true }
      class = before.classes.row(key.0) else return false
      parent_ids = after.classes.row(key.0)?.parent_ids else []
      if class.date_at(now) returns today {
        occasion = Occasion { actor, today, parent_ids }
        return edits.is_fair(opened(was), opened(saved), occasion, class.settling_ids)
      }

      true
    }
    (none, some(added)) =>
      item_rules.starts_fresh(opened(added), actor) and not opened(added).is_wanted_back
    else => true
  }
}

pub spec fn only_dropped_at(before: State, after: State, key: (Text, Text)) -> Bool {
  match (before.items.row(key), after.items.row(key)) {
    (was, now) if identical(was, now) => true
    (some(was), some(now)) =>
      was.owner == now.owner and item_rules.only_drops(opened(was), opened(now))
    else => false
  }
}

// Whether all that happened to the items is that a leaver's were removed from home, those that they
// have out were taken off the board, and others in the class lost the leaver's requests and places
// or what had lapsed. Any number of such changes keep the rules, which is how a loop over items is
// proved.
pub spec fn only_tidied(
  before: State,
  after: State,
  class_id: Str,
  leaver_id: Str,
  today: Date,
) -> Bool {
  every key: (Text, Text) {
    match (before.items.row(key), after.items.row(key)) {
      (was, now) if key.0 != class_id => identical(was, now)
      (none, now) => now is none
      (some(was), none) => opened(was).loans.is_empty() and opened(was).owner_id == leaver_id
      (some(was), some(now)) => was.owner == now.owner
        and (identical(was, now) or only_let_go(opened(was), opened(now), leaver_id, today))
    }
  }
}

pub proof fn tidying_keeps_rules(
  before: State,
  after: State,
  class_id: Str,
  leaver_id: Str,
  occasion: Occasion,
  settling_ids: [Text],
) {
  require only_tidied(before, after, class_id, leaver_id, occasion.today)
  require not occasion.parent_ids.has(leaver_id)
  claim every key: (Text, Text) {
    if key.0 == class_id
        and (before.items.row(key), after.items.row(key)) is (some(was), some(now)) {
      edits.is_fair(opened(was), opened(now), occasion, settling_ids)
        and item_rules.has_same_loans(opened(was), opened(now))
    }
  } by {
    if key.0 == class_id
        and (before.items.row(key), after.items.row(key)) is (some(was), some(now)) {
      letting_go_keeps_rules(opened(was), opened(now), leaver_id, occasion, settling_ids)
    }
  }
}

proof fn letting_go_keeps_rules(
  was: Item,
  now: Item,
  leaver_id: Str,
  occasion: Occasion,
  settling_ids: [Text],
) {
  require identical(was, now) or only_let_go(was, now, leaver_id, occasion.today)
  require not occasion.parent_ids.has(leaver_id)
  claim edits.is_fair(was, now, occasion, settling_ids) and item_rules.has_same_loans(was, now)

  proof unfold only_let_go(was, now, leaver_id, occasion.today) 1
  prove edits.keeps_rules(was, now, occasion, settling_ids)
}

pub spec fn only_let_go(was: Item, now: Item, leaver_id: Str, today: Date) -> Bool {
  opaque

  only_lost_askers(was, now, leaver_id, today) and only_lost_places(was, now, leaver_id, today)
}

pub proof fn letting_go_adds_up(a: Item, b: Item, c: Item, leaver_id: Str, today: Date) {
  require only_let_go(a, b, leaver_id, today) and only_let_go(b, c, leaver_id, today)
  claim only_let_go(a, c, leaver_id, today)
}

spec fn only_lost_askers(was: Item, now: Item, leaver_id: Str, today: Date) -> Bool {
  fell_through = was.plan is :hand_over(promise) and is_void(promise.request, leaver_id, today)
  the_rest_stand = (now.plan == was.plan or (now.plan is :offer and fell_through))
    and (every request in was.requests {
      now.requests.has(request) or is_void(request, leaver_id, today)
    })

  is_closed = item_rules.offer_has_lapsed(was, today)
    or (item_rules.is_on_offer(was) and item_rules.is_out_for(was, leaver_id))

  identical(now, Item { ..was, plan: now.plan, requests: now.requests, line: now.line })
    and (every request in now.requests { was.requests.has(request) })
    and (the_rest_stand or (now.plan is :keep and is_closed))
}

spec fn only_lost_places(was: Item, now: Item, leaver_id: Str, today: Date) -> Bool {
  (every id in now.line.parent_ids { was.line.parent_ids.has(id) })
    and (was.owner_id == leaver_id or every id in was.line.parent_ids {
      now.line.parent_ids.has(id) or id == leaver_id or line_rules.has_forfeited(was, id, today)
    })
    and line_rules.no_more_have_forfeited(was, now, today)
    and (if line_rules.is_kept_for_its_turn(was) { line_rules.is_kept_for_its_turn(now) })
}

spec fn is_void(request: Request, leaver_id: Str, today: Date) -> Bool {
  request.parent_id == leaver_id or request.until < today
}

// The item that a class has under this id.
pub spec fn State.saved_item(self, class_id: Str, id: Str) -> Item? {
  stored = try @items.row((class_id, id))
  if stored.owner == class_id { copy opened(stored) } else { none }
}

// Whether a parent owns or holds that item.
pub spec fn State.is_tied_to(self, class_id: Str, id: Str, parent_id: Str) -> Bool {
  item = @saved_item(class_id, id) else return false
  item.owner_id == parent_id or item_rules.holder(item) == parent_id
}

pub spec fn State.is_out_for(self, class_id: Str, id: Str, parent_id: Str) -> Bool {
  @saved_item(class_id, id) is some(item) and item_rules.is_out_for(item, parent_id)
}

pub spec fn State.has_at_home(self, class_id: Str, id: Str, parent_id: Str) -> Bool {
  @saved_item(class_id, id) is some(item) and item.loans.is_empty() and item.owner_id == parent_id
}

fn opened(stored: Private<Item>) -> read Item {
  stored.read(private_rows.read_as(stored.owner)) else panic("a row's owner can read it")
}
