// NOTES.md as a plain model of one class, which Di organises, and one sling, which is Ann's. It
// calls none of the server's code. walks.tests compares the two.
import ./item { Stage }

// Each Int here is a day, counted from March 1.
pub type Move =
  | describe
  | remove
  | set_terms(back_by: Int, may_pass_on: Bool)
  | keep
  | ask(until: Int)
  | withdraw
  | accept(Text)
  | decline(Text)
  | call_off
  | receive
  | keep_longer(until: Int)
  | pass_on
  | bring_home
  | welcome_home
  | extend(until: Int)
  | want_back(Bool)
  | join_line
  | leave_line
  | join
  | leave
  | remove_parent(Text)

pub data Wish { who: Text, until: Int }
pub data Link { who: Text, since: Int, until: Int }

pub data Sling {
  back_by: Int,
  may_pass_on: Bool = true,
  stage: Stage = :on_offer,
  asks: List<Wish> = [],
  promised: Wish? = none,
  chain: List<Link> = [],
  past_chains: List<List<Link>> = [],  // newest first
  is_wanted_back: Bool = false,
}

// What one parent is shown. `sling` has only the parts that they may see.
pub data Sight {
  holder: Text,
  due: Int,
  latest: Int?,
  sling: Sling,
  messages: List<Text>,
  goes_once_home: Bool,
  queue: Queue,
}

// What one parent is shown of the line.
pub data Queue {
  size: Int = 0,
  place: Int? = none,
  names: List<Text> = [],
  is_kept: Bool = false,
  kept_for: Text? = none,
  ask_by: Int? = none,
}

// Everyone who has been given a turn in this offer, and the day on which they were told.
pub data Go { who: Text, told_on: Int }

pub data Model {
  today: Int = 0,
  parents: List<Text>,
  settling: List<Text> = [],  // those who were removed while they owned or held the sling
  sling: Sling,
  line: List<Text> = [],
  goes: List<Go> = [],
  is_kept: Bool = false,  // The last of those turns is still going.
  is_removed: Bool = false,
}

pub fn Model.holder(self) -> Text { @sling.chain.last()?.who else "ann" }

pub fn Model.whose_turn(self) -> Text? {
  if @is_kept { @goes.last()?.who } else { none }
}

pub fn Model.due(self) -> Int { @sling.chain.last()?.until else @sling.back_by }

// The holder can't have it past Ann's date, or past any loan that led to theirs.
pub fn Model.latest(self) -> Int {
  var latest = @sling.back_by
  for i, link in @sling.chain {
    if i + 1 < @sling.chain.size { latest = min(latest, link.until) }
  }

  latest
}

// Returns the model after a move, or none if the move is refused.
pub fn Model.after(self, who: Str, move: Move) -> Model? {
  if not @allows(who, move) { return none }
  var next = copy self
  next.make(who, move)
  next
}

fn Model.allows(self, who: Str, move: Move) -> Bool {
  if @settling.has(who) {
    if move is not :describe | :keep | :bring_home | :welcome_home | :extend(_) | :want_back(_) {
      return false
    }
  } else if not @parents.has(who) {
    return move is :join and not @parents.is_empty()
  }

  (is_owner, is_holder, is_out) = (who == "ann", who == @holder(), @holder() != "ann")
  (is_offered, is_promised) = (@sling.stage == :on_offer, @sling.stage == :promised)
  can_ask = is_offered and (not @is_kept or @whose_turn() == who)
  match move {
    :describe => is_owner
    :remove => is_owner and not is_out and not is_promised
    :set_terms(back_by, _) => is_owner and not is_out and not is_promised and back_by >= @today
    :keep => is_holder
    :ask(until) => not is_owner and not is_holder and can_ask and @today <= until <= @due()
    :withdraw => @can_see(who)
    :accept(asker) => is_holder and is_offered and @is_asking(asker)
    :decline(asker) => is_holder and @is_asking(asker)
    :call_off => is_holder and is_promised
    :receive => @sling.promised?.who == who
    :keep_longer(until) => is_holder
      and @sling.stage == :in_use
      and @today <= @due() < until <= @latest()
      and @line.is_empty()
      and not @sling.is_wanted_back
      and @settling.is_empty()
    :pass_on => is_holder
      and is_out
      and not is_promised
      and @today <= @due()
      and @sling.may_pass_on
      and not @sling.is_wanted_back
      and @settling.is_empty()
    :bring_home => is_holder and is_out and not is_promised
    :welcome_home | :want_back(_) => is_owner and is_out
    :extend(until) => is_owner and is_out and until >= @today and until > @due()
    :join_line =>
      @can_see(who) and not is_owner and not is_holder and not @line.has(who) and not can_ask
    :leave_line => @line.has(who)
    :join => false
    :leave => @is_free_to_go(who)
    :remove_parent(other) => who == @parents[0] and other != who and @parents.has(other)
  }
}

fn Model.can_see(self, who: Str) -> Bool {
  if @is_removed { return false }
  if @settling.has("ann") { return who == "ann" or who == @holder() }
  @parents.has(who) or @settling.has(who)
}

fn Model.is_asking(self, who: Str) -> Bool { @sling.asks.any(wish => wish.who == who) }

fn Model.has_asked(self, who: Str) -> Bool { @is_asking(who) or @sling.promised?.who == who }

fn Model.is_free_to_go(self, who: Str) -> Bool {
  @holder() == "ann" or (who != "ann" and who != @holder())
}

fn Model.make(edit self, who: Str, move: Move) {
  match move {
    :describe => {}
    :remove => @is_removed = true
    :set_terms(back_by, may_pass_on) => {
      @sling = Sling { ..@sling, back_by, may_pass_on }
      @offer()
    }
    :keep => @close()
    :ask(until) => {
      @forget(who)
      @sling.asks.push(Wish { who, until })
    }
    :withdraw => @pass_over(who)
    :accept(asker) => {
      promised = copy @sling.asks.first_where(wish => wish.who == asker)
      @forget(asker)
      @sling = Sling { ..@sling, promised, stage: :promised }
    }
    :decline(asker) => @pass_over(asker)
    :call_off => @pass_over(copy @sling.promised?.who else panic("it's promised"))
    :receive => {
      until = min(@sling.promised?.until else panic("it's promised"), @due())
      @sling.chain.push(Link { who, since: @today, until })
      @close()
      @line.retain(other => other != who)
    }
    :keep_longer(until) => @sling.chain[@sling.chain.size - 1].until = until
    :pass_on => @offer()
    :bring_home => {
      @close()
      @sling.stage = :going_home
    }
    :welcome_home => {
      chain = replace(edit @sling.chain, [])
      @sling.past_chains.insert(0, chain)
      @sling.is_wanted_back = false
      @close()
      @is_removed = @settling.has("ann")
      @settling.clear()
    }
    :extend(until) => {
      for edit link in @sling.chain { link.until = max(link.until, until) }
      @sling.back_by = max(@sling.back_by, until)
      @sling.is_wanted_back = false
    }
    :want_back(is_wanted) => {
      @sling.is_wanted_back = is_wanted
      if is_wanted and @sling.stage != :going_home { @close() }
    }
    :join_line => @line.push(who)
    :leave_line => {
      @line.retain(other => other != who)
      if @whose_turn() == who { @pass_over(who) }
    }
    :join => @parents.push(who)
    :leave => @let_go(who)
    :remove_parent(other) => @let_go(other)
  }
}

fn Model.offer(edit self) {
  if @sling.stage == :on_offer { return }
  @sling.stage = :on_offer
  @next_turn()
}

fn Model.next_turn(edit self) {
  to_come = @line.filter(who => not @goes.any(go => go.who == who))
  @is_kept = not to_come.is_empty()
  if @is_kept { @goes.push(Go { who: to_come[0], told_on: @today }) }
}

// Ends a parent's request or promise, and their turn.
fn Model.pass_over(edit self, who: Str) {
  @forget(who)
  if @whose_turn() == who { @next_turn() }
}

fn Model.close(edit self) {
  @is_kept = false
  @goes.clear()
  stage: Stage = if @holder() == "ann" { :at_home } else { :in_use }
  @sling = Sling { ..@sling, stage, asks: [], promised: none }
}

fn Model.forget(edit self, who: Str) {
  @sling.asks.retain(wish => wish.who != who)
  if @sling.promised?.who == who {
    @sling = Sling { ..@sling, stage: :on_offer, promised: none }
  }
}

fn Model.let_go(edit self, who: Str) {
  @parents.retain(parent => parent != who)
  @line.retain(other => other != who and who != "ann")
  @pass_over(who)
  if not @is_free_to_go(who) {
    @settling.push(who)
    if @sling.stage != :going_home { @close() }
  } else if who == "ann" {
    @is_removed = true
  }
}

pub fn Model.pass_a_day(edit self) {
  @today += 1
  if @due() < @today and @sling.stage != :going_home { @close() }
  for who in copy @parents {
    last_night = Wish { who, until: @today - 1 }
    if @sling.asks.has(last_night) or @sling.promised == last_night {
      @pass_over(who)
    } else if @ask_by(who) == @today - 1 {
      @line.retain(other => other != who)
      @next_turn()
    }
  }
}

fn Model.ask_by(self, who: Str) -> Int? {
  if @whose_turn() != who or @has_asked(who) { return none }
  min(2 + try @goes.last()?.told_on, @due())
}

pub fn Model.sight(self, who: Str) -> Sight? {
  if not @can_see(who) { return none }
  (holder, due) = (@holder(), @due())
  (is_owner, is_holder) = (who == "ann", who == holder)
  var sling = copy @sling
  for edit wish in sling.asks { wish.until = min(wish.until, due) }
  if edit sling.promised is some(wish) { wish.until = min(wish.until, due) }

  sling.asks.retain(wish => is_holder or wish.who == who)
  var messages = sling.asks.map(wish => Text("from {wish.who}"))
  if sling.promised is some(wish) and (is_holder or wish.who == who) {
    messages += ["from {wish.who}", "to {wish.who}"]
  } else if not is_owner {
    sling.promised = none
  }

  if sling.stage == :going_home and (is_owner or is_holder) { messages.push("from {holder}") }
  if not is_owner {
    sling.past_chains.clear()
    if not sling.chain.any(link => link.who == who) { sling.chain.clear() }
  }

  goes_once_home = is_owner and @settling.has(who)
  latest = if is_holder and not is_owner { some(@latest()) } else { none }
  Sight { holder, due, latest, sling, messages, goes_once_home, queue: @queue(who) }
}

fn Model.queue(self, who: Str) -> Queue {
  var queue = Queue {}
  if @settling.has(who) { return queue }
  for other in @line {
    queue.size += 1
    if other == who { queue.place = queue.size }
    if who == "ann" or who == @holder() { queue.names.push(other) }
  }

  queue.is_kept = @is_kept
  if who == "ann" or who == @holder() or @whose_turn() == who { queue.kept_for = @whose_turn() }
  queue.ask_by = @ask_by(who)
  queue
}

// Whether a parent who is still looking at `earlier` knows what they're deciding. An answer to one
// asker depends only on what that parent is asking, and any other move on all but the chains and
// the other parents' part in the line.
pub fn Model.is_as_shown(self, earlier: Model, who: Str, move: Move) -> Bool {
  (some(shown), some(current)) = (earlier.sight(who), @sight(who)) else return false
  match move {
    :accept(asker) | :decline(asker) => shown.wish_of(asker) == current.wish_of(asker)
    else => shown.essentials() == current.essentials()
  }
}

fn Sight.wish_of(self, who: Str) -> Wish? { @sling.asks.first_where(wish => wish.who == who) }

fn Sight.essentials(self) -> Sight {
  Sight {
    ..self,
    latest: none,
    sling: Sling { ..@sling, chain: [], past_chains: [] },
    queue: Queue { ask_by: @queue.ask_by },
  }
}

// Whether a parent gets an update when someone else's move leads to `next`.
pub fn Model.tells(self, next: Model, who: Str) -> Bool {
  (was, now) = (@sling, next.sling)
  is_asker = @has_asked(who)
  if @line.is_empty() and not next.line.is_empty() { return who == @holder() and @parents.has(who) }
  if next.settling.size > @settling.size {
    return is_asker or (@parents.has(who) and (who == "ann" or who == @holder()))
  }

  if next.is_removed { return is_asker or (who == @holder() and who != "ann") }
  if who == @holder() { return @holders_concerns() != next.holders_concerns() }
  if who == "ann" {
    return (@holder(), @due()) != (next.holder(), next.due())
      or is_news_to_owner(was.stage, now.stage)
  }

  if was.promised?.who == who { return now.promised?.who != who }
  has_new_terms = (was.back_by, was.may_pass_on) != (now.back_by, now.may_pass_on)
  @is_asking(who) and (not next.is_asking(who) or (@holder() == "ann" and has_new_terms))
}

// What the holder was counting on, and has lost.
pub data Loss { promise_to: Text? = none, is_off_the_board: Bool = false }

// What the holder has to be told that someone else's move has ended. It's none if they no longer
// have the sling, or if a removal means that it can only go home, since they're told that instead.
pub fn Model.holders_loss(self, next: Model, mover: Str) -> Loss? {
  if mover == @holder() or next.holder() != @holder() { return none }
  if next.is_removed or next.settling.size > @settling.size { return none }
  Loss {
    promise_to: if next.sling.promised is none { @sling.promised?.who } else { none },
    is_off_the_board: @sling.stage is :on_offer | :promised
      and next.sling.stage is not :on_offer | :promised,
  }
}

// Whether a parent hears of their place in line, which they do whoever's move led to `next`.
pub fn Model.tells_of_line(self, next: Model, who: Str) -> Bool {
  if next.is_removed or next.settling.has("ann") { return @line.has(who) }
  if @tells_it_is_open(next, who) { return true }
  if @whose_turn() != who { return next.whose_turn() == who }
  next.sling.stage is not :on_offer | :promised and next.line.has(who)
}

// Whether a parent was waiting behind someone else's promise, and now anyone can ask.
pub fn Model.tells_it_is_open(self, next: Model, who: Str) -> Bool {
  wish = @sling.promised else return false
  wish.who != who and next.line.has(who) and next.sling.stage == :on_offer and not next.is_kept
}

// Whether a parent gets an update as midnight leads to `next`.
pub fn Model.tells_overnight(self, next: Model, who: Str) -> Bool {
  (@has_asked(who) and not next.has_asked(who))
    or (@line.has(who) and not next.line.has(who))
    or @tells_of_line(next, who)
}

fn Model.holders_concerns(self) -> (Text, Int, Bool, List<Wish>, Wish?) {
  asks = @sling.asks.sorted_by(wish => wish.who[..])
  (@holder(), @due(), @sling.is_wanted_back, asks, @sling.promised)
}

// Whom a borrower promises it to shows on the owner's screen, but isn't news until the handover.
table is_news_to_owner(was: Stage, now: Stage) -> Bool {
  :going_home | :going_home              => false
  :going_home | _                        => true
  :in_use     | :on_offer or :going_home => true
  :on_offer   | :going_home              => true
  _           | _                        => false
}
