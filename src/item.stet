// A piece of gear, the hands that it's passing through, and each step that moves it along.
// access.stet says who may take a step, and item_rules.stet what no step may ever do.
import time { Date }
import ../share/kinds { Kind }
import ./edits
import ./item_rules
import ./line { Line }
import ./line_rules { has_forfeited, is_kept_for_its_turn, no_more_have_forfeited }
import ./state

pub type ItemName = Text
  where not it.is_blank() and it.char_count() <= 60, "Say what it is, in up to 60 characters."

pub type Note = Text where it.char_count() <= 400, "Keep this to 400 characters."

pub data Details { name: ItemName, kind: Kind, about: Note }

// The owner's conditions. An item has one set, whoever is holding it.
pub data Terms { back_by: Date, may_pass_on: Bool, care: Note }

pub data Loan { borrower_id: Text, since: Date, until: Date }

// A chain of loans that has ended with the item back home.
pub data Trip { loans: List<Loan>, home_on: Date }

pub data Request { parent_id: Text, until: Date, message: Note }
pub data Promise { request: Request, reply: Note }

// What the holder means to do with the item.
pub type Plan = keep | offer | hand_over(Promise) | bring_home(Note)

// Each write saves an item's whole history, so that can't grow for ever. This is a new loan every
// week for nearly ten years.
pub const max_loans = 500

pub data Item {
  owner_id: Text,
  details: Details,
  terms: Terms,
  plan: Plan = :offer,

  // The first loan came from the owner, and each later one from the loan before it. This is empty
  // while the item is at home.
  loans: List<Loan> = [],
  requests: List<Request> = [],  // those still waiting for an answer
  is_wanted_back: Bool = false,
  past_trips: List<Trip> = [],
  line: Line = Line {},
}

// The holder isn't saved but worked out, so an item can't have two, or none.
pub fn Item.holder_id(self) -> Text { @loans.last()?.borrower_id else @owner_id }

pub fn Item.is_home(self) -> Bool { @loans.is_empty() }

// Whether the item is out, and this parent is its owner or its holder.
pub fn Item.is_out_for(self, parent_id: Str) -> Bool {
  not @is_home() and (parent_id == @owner_id or parent_id == @holder_id())
}

pub fn Item.times_lent(self) -> Int { @loans.size + @past_trips.sum(trip => trip.loans.size) }

// The day that the holder's time runs out, which is as long as they can lend it for.
pub fn Item.due(self) -> Date {
  // Nobody is told that they have longer than the owner allowed.
  claim if item_rules.loans_end_in_time(self) { result <= @terms.back_by }

  @loans.last()?.until else @terms.back_by
}

// The latest that its borrower can keep it until, which is when the giver's own time ran out.
pub fn Item.latest_due(self) -> Date {
  claim if item_rules.loans_end_in_time(self) { result <= @terms.back_by }

  if @loans.size < 2 { @terms.back_by } else { @loans[@loans.size - 2].until }
}

pub type Stage = at_home | in_use | on_offer | promised | going_home

pub fn Item.stage(self) -> Stage {
  match @plan {
    :keep => if @is_home() { :at_home } else { :in_use }
    :offer => :on_offer
    :hand_over(_) => :promised
    :bring_home(_) => :going_home
  }
}

pub fn Item.promise(self) -> Promise? {
  if @plan is :hand_over(promise) { promise } else { none }
}

pub fn Item.is_promised_to(self, parent_id: Str) -> Bool {
  @plan is :hand_over(promise) and promise.request.parent_id == parent_id
}

pub fn Item.request_from(self, parent_id: Str) -> Request? {
  @requests.first_where(request => request.parent_id == parent_id)
}

// Everyone who is asking for the item, or has been promised it.
pub fn Item.asker_ids(self) -> List<Text> {
  var ids = @requests.map(request => request.parent_id)
  if @plan is :hand_over(promise) { ids.push(promise.request.parent_id) }
  ids
}

pub fn Item.is_wanted_by(self, parent_id: Str) -> Bool {
  @has_request(request => request.parent_id == parent_id)
}

// This counts a request that has been accepted too.
fn Item.has_request(self, is_match: fn(Request) -> Bool) -> Bool {
  @requests.any(request => is_match(request))
    or (@plan is :hand_over(promise) and is_match(promise.request))
}

// The owner may have brought the return date forward since a request was made.
pub fn Item.loan_end(self, request: Request) -> Date {
  if request.until < @due() { request.until } else { @due() }
}

// The last day on which a parent can ask, if it's their turn and they have yet to.
pub fn Item.ask_by(self, parent_id: Str) -> Date? {
  turn = try @line.turn
  if turn.parent_id != parent_id or @is_wanted_by(parent_id) { return none }
  turn.last_day(@due())
}

// The last day before something lapses that a parent has to be told of.
pub fn Item.next_deadline(self) -> Date? {
  var days = @requests.map(request => @loan_end(request))
  if @plan is :hand_over(promise) { days.push(@loan_end(promise.request)) }
  if @line.turn is some(turn) and @ask_by(turn.parent_id) is some(day) { days.push(day) }
  days.min()
}

// A holder is nudged from this many days before their date.
pub const days_of_warning = 3

// Whether the next move is this parent's.
pub fn Item.is_waiting_for(self, parent_id: Str, today: Date) -> Bool {
  is_holder = parent_id == @holder_id()
  is_due =
    not @is_home() and (@is_wanted_back or time.days_between(today, @due()) <= days_of_warning)
  match @plan {
    :hand_over(_) => is_holder or @is_promised_to(parent_id)
    :bring_home(_) => is_holder or parent_id == @owner_id
    :keep | :offer =>
      (is_holder and (is_due or not @requests.is_empty())) or @ask_by(parent_id) is not none
  }
}

// ## Steps

// An offer that's already going isn't started again.
pub fn Item.put_on_board(edit self, today: Date) {
  claim identical(self, Item { ..old self, plan: :offer, line: @line })
  claim identical(@line.parent_ids, old @line.parent_ids)
  claim if is_kept_for_its_turn(old self) { is_kept_for_its_turn(self) }

  if @plan is :keep | :bring_home(_) { @line.start_turns(today) }
  @plan = :offer
}

pub fn Item.take_off_board(edit self) {
  @plan = :keep
  @requests.clear()
  @line.stop_turns()
}

// Removes a parent's request, even one that has been accepted, and ends their turn.
pub fn Item.drop_request(edit self, parent_id: Str, today: Date) {
  claim identical(self, Item { ..old self, plan: @plan, requests: @requests, line: @line })
  claim if old @is_promised_to(parent_id) { @plan is :offer } else { identical(@plan, old @plan) }
  claim every request in @requests {
    (old @requests).has(request) and request.parent_id != parent_id
  }

  claim every request in old @requests { @requests.has(request) or request.parent_id == parent_id }
  claim identical(@line.parent_ids, old @line.parent_ids)
  claim if is_kept_for_its_turn(old self) { is_kept_for_its_turn(self) }
  claim no_more_have_forfeited(old self, self, today)

  if @is_promised_to(parent_id) { @plan = :offer }
  @requests.retain(request => request.parent_id != parent_id)
  @line.end_turn_of(parent_id, today)
}

// A request that was made out of turn doesn't depend on a place in line, so it stays.
pub fn Item.leave_line(edit self, parent_id: Str, today: Date) {
  if @line.is_turn_of(parent_id) { @drop_request(parent_id, today) }
  @line.remove(parent_id)
}

// This replaces any earlier request of that parent's.
pub fn Item.add_request(edit self, request: Request) {
  claim identical(self, Item { ..old self, requests: @requests })
  claim every it in @requests { (old @requests).has(it) or identical(it, request) }
  claim every it in old @requests { @requests.has(it) or it.parent_id == request.parent_id }
  spec may_ask =
    old @plan is :offer and (old @line.turn is none or old @line.is_turn_of(request.parent_id))
  claim if is_kept_for_its_turn(old self) and may_ask { is_kept_for_its_turn(self) }

  @requests.retain(other => other.parent_id != request.parent_id)
  @requests.push(request)
}

pub fn Item.accept(edit self, request: Request, reply: Note) {
  claim identical(self, Item {
    ..old self,
    plan: :hand_over(Promise { request, reply }),
    requests: @requests,
  })

  claim every it in @requests { (old @requests).has(it) }
  claim if is_kept_for_its_turn(old self) and (old @requests).has(request) {
    is_kept_for_its_turn(self)
  }

  @requests.retain(other => other.parent_id != request.parent_id)
  @plan = :hand_over(Promise { request, reply })
}

pub fn Item.hand_over(edit self, request: Request, today: Date) {
  claim if item_rules.loans_end_in_time(old self) { item_rules.loans_end_in_time(self) }
  claim @loans.size > 0 and @loans[@loans.size - 1].borrower_id == request.parent_id
  claim @loans.size == (old @loans).size + 1
  spec givers_date = item_rules.due(old self)
  claim if not (request.until < today or givers_date < today) {
    item_rules.meets_request(@loans[(old @loans).size], request, givers_date, today)
  }

  @loans.push(Loan { borrower_id: request.parent_id, since: today, until: @loan_end(request) })
  @take_off_board()
  @line.remove(request.parent_id)
}

pub fn Item.come_home(edit self, today: Date) {
  @past_trips.push(Trip { loans: replace(edit @loans, []), home_on: today })
  @is_wanted_back = false
  @take_off_board()
}

// Every loan that would end sooner moves too, so that none outlasts the one it came from.
pub fn Item.extend(edit self, until: Date) {
  claim if item_rules.loans_end_in_time(old self) { item_rules.loans_end_in_time(self) }
  claim identical(self, Item { ..old self, terms: @terms, loans: @loans, is_wanted_back: false })

  @terms.back_by = later_of(@terms.back_by, until)
  @loans = @loans.map(loan => Loan { ..loan, until: later_of(loan.until, until) })
  @is_wanted_back = false
}

// Only the holder's own loan moves.
pub fn Item.keep_until(edit self, until: Date) {
  require not @loans.is_empty()
  spec last = (old @loans).size - 1
  claim identical(self, Item { ..old self, loans: @loans }) and @loans.size == last + 1
  claim identical(@loans[last], Loan { ..(old @loans)[last], until })
  claim every i in 0..last { identical(@loans[i], (old @loans)[i]) }
  claim if item_rules.loans_end_in_time(old self) and until <= old @latest_due() {
    item_rules.loans_end_in_time(self)
  }

  @loans[@loans.size - 1].until = until
}

fn later_of(a: Date, b: Date) -> Date {
  if a < b { b } else { a }
}

// This stops the item going any further, but leaves the holder's date as they agreed it.
pub fn Item.recall(edit self) {
  claim identical(self, Item {
    ..old self,
    plan: @plan,
    requests: @requests,
    line: @line,
    is_wanted_back: true,
  })

  claim if old @plan is :bring_home(_) {
    identical((@plan, @requests, @line), old (@plan, @requests, @line))
  } else {
    @plan is :keep and @requests.is_empty() and @line.turn is none
  }

  claim identical(@line.parent_ids, old @line.parent_ids)

  @is_wanted_back = true
  if @plan is not :bring_home(_) { @take_off_board() }
}

// The item once a parent has left the class or been removed from it, or none if they have no part
// in it.
pub fn Item.without(self, leaver_id: Str, today: Date) -> Item? {
  claim if result is some(item) { edits.only_let_go(self, item, leaver_id, today) }
  claim if result is some(item) { identical((item.owner_id, item.loans), (@owner_id, @loans)) }

  if @is_out_for(leaver_id) {
    var item = self
    if item.stage() is :on_offer | :promised { item.take_off_board() }
    if item.owner_id == leaver_id { item.line.parent_ids.clear() }
    item
  } else if @is_wanted_by(leaver_id) or @line.has(leaver_id) {
    var item = self
    item.drop_request(leaver_id, today)
    item.line.remove(leaver_id)
    item
  } else {
    none
  }
}

pub fn Item.as_of(take self, today: Date) -> Item {
  var item = self
  item.drop_lapsed(today)
  item
}

// Drops any request, promise, offer or turn whose date has passed. The next turn begins today,
// however long ago the last one ended, since its parent can't have been told any sooner.
pub fn Item.drop_lapsed(edit self, today: Date) {
  spec is_late = item_rules.offer_has_lapsed(old self, today)
  spec fell_through = old @plan is :hand_over(promise) and promise.request.until < today
  claim identical(self, Item { ..old self, plan: @plan, requests: @requests, line: @line })
  claim if is_late {
    @plan is :keep and @requests.is_empty()
  } else if fell_through {
    @plan is :offer
  } else {
    identical(@plan, old @plan)
  }

  claim every it in @requests { (old @requests).has(it) and today <= it.until }
  claim is_late or every it in old @requests { @requests.has(it) or it.until < today }
  claim if item_rules.loans_end_in_time(old self) { item_rules.loans_end_in_time(self) }
  claim if is_kept_for_its_turn(old self) { is_kept_for_its_turn(self) }
  claim no_more_have_forfeited(old self, self, today)
  claim every id in @line.parent_ids { (old @line.parent_ids).has(id) }
  claim every id in old @line.parent_ids {
    @line.parent_ids.has(id) != has_forfeited(old self, id, today)
  }

  @end_lapsed_turn(today)
  @requests.retain(request => request.until >= today)
  if @plan is :hand_over(promise) and @loan_end(promise.request) < today { @plan = :offer }
  if @plan is :offer and @due() < today { @take_off_board() }
}

fn Item.end_lapsed_turn(edit self, today: Date) {
  claim identical(self, Item { ..old self, line: @line })
  claim every id: Text {
    @line.parent_ids.has(id)
      == ((old @line.parent_ids).has(id) and not has_forfeited(old self, id, today))
  }

  // A turn ends only if its parent has no request left.
  claim identical(@line, old @line)
    or (old @line.turn is some(turn)
      and (every it in @requests { it.parent_id != turn.parent_id or it.until < today })
      and (if @plan is :hand_over(promise) {
        promise.request.parent_id != turn.parent_id or promise.request.until < today
      }))

  turn = copy @line.turn else return
  (parent_id, last_day) = (turn.parent_id, turn.last_day(@due()))
  if @is_wanted_by(parent_id) {
    is_current = @has_request(request => request.parent_id == parent_id and request.until >= today)
    if not is_current { @line.end_turn_of(parent_id, today) }
  } else if last_day < today and last_day < @due() {
    // Had the offer ended first, or on the same day, they'd have kept their place.
    @line.end_turn_of(parent_id, today)
    @line.remove(parent_id)
  }
}
