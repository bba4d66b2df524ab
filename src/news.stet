// Who has to be told of a change to an item, and in what words. This is worked out from the item
// before and after, so that no mutation can forget someone.
import time { Date }
import ./account
import ./class { Class }
import ./item { Item }
import ./state { State }

pub data News { to: Text, text: Text }

// One change to an item. `who` is the name of the parent who made it.
pub data Change {
  was: Item,
  now: Item,
  actor_id: Text,
  who: Text,
  today: Date,
  settling_ids: List<Text>,
}

pub fn Change.news(self, db: State) -> List<News> {
  claim every id in @now.line.parent_ids { hears_if_open_again(@was, @now, id, result) }

  everything = @for_askers()
    + (if @was.holder_id() == @now.holder_id() {
      @for_holder(db) + @for_owner()
    } else {
      @of_handover()
    })

  everything.filter(news => news.to != @actor_id) + for_line(@was, @now, @today)
}

// The news that the owner or the holder of an item that's out has been removed. `class` is as it
// was before that. The other of the two isn't told if they did it, or were removed earlier.
pub fn of_removal(db: State, class: Class, item: Item, removed_id: Str) -> List<News> {
  (name, who) = (quoted_name(item), account.name_of(db, removed_id))
  text: Text = "You've been removed from {class.name}. {name} has still to go home."
  var all: List<News> = [News { to: removed_id, text }]
  other_id = if removed_id == item.owner_id { item.holder_id() } else { item.owner_id }
  if class.parent_ids.has(other_id) and not class.is_organiser(other_id) {
    all.push(News {
      to: other_id,
      text: "{who} is no longer in the class, so {name} can only go home.",
    })
  }

  if removed_id == item.owner_id { all + of_closed_line(item) } else { all }
}

// The news of what time alone has done to an item. Anyone who has since left the class isn't told.
pub fn of_lapses(class: Class, was: Item, now: Item, today: Date) -> List<News> {
  claim every id in now.line.parent_ids {
    if class.parent_ids.has(id) { hears_if_open_again(was, now, id, result) }
  }

  name = quoted_name(now)
  var all = was.asker_ids().filter(id => not now.is_wanted_by(id)).map(id => News {
    to: id,
    text: if was.is_promised_to(id) {
      "The promise of {name} to you has lapsed."
    } else {
      "Your request for {name} has lapsed."
    },
  })

  if was.line.turn is some(turn) and not now.line.has(turn.parent_id) {
    text: Text = "Your turn for {name} ran out, so you've lost your place in line."
    all.push(News { to: turn.parent_id, text })
  }

  (all + for_line(was, now, today)).filter(news => class.parent_ids.has(news.to))
}

// Whether a parent is told, if someone else's promise has fallen through and anyone may now ask.
spec fn hears_if_open_again(was: Item, now: Item, id: Str, all: [News]) -> Bool {
  :hand_over(promise) = was.plan else return true
  if promise.request.parent_id != id and now.plan is :offer and now.line.turn is none {
    any news in all {
      news.to == id
        and news.text == "“{now.details.name}” is on offer again, and anyone can ask for it."
    }
  }
}

// The news for those in line, who get it even if the change was their own doing.
fn for_line(was: Item, now: Item, today: Date) -> List<News> {
  claim every id in now.line.parent_ids { hears_if_open_again(was, now, id, result) }

  of_turns(was, now, today) + of_opening_again(was, now)
}

// The news that a promise has fallen through, and left the item open to all.
fn of_opening_again(was: Item, now: Item) -> List<News> {
  claim every id in now.line.parent_ids { hears_if_open_again(was, now, id, result) }

  if was.stage() is not :promised or now.stage() is not :on_offer or now.line.turn is not none {
    return []
  }

  text: Text = "{quoted_name(now)} is on offer again, and anyone can ask for it."
  now.line.parent_ids.filter(id => not was.is_promised_to(id)).map(id => News { to: id, text })
}

// The news that a turn has begun, or that the offer ended during one.
fn of_turns(was: Item, now: Item, today: Date) -> List<News> {
  if now.line.turn == was.line.turn { return [] }
  name = quoted_name(now)
  if now.line.turn is some(turn) and now.ask_by(turn.parent_id) is some(last_day) {
    text: Text = "It's your turn for {name}. You have until {day(last_day, today)} to ask for it."
    return [News { to: turn.parent_id, text }]
  }

  ended = was.line.turn else return []
  if now.stage() is :on_offer or not now.line.has(ended.parent_id) { return [] }
  text: Text = "{name} is no longer on offer, so your turn is over. You keep your place in line."
  [News { to: ended.parent_id, text }]
}

// The news that an item's line has closed. `item` is as it was before that.
pub fn of_closed_line(item: Item) -> List<News> {
  text: Text = "The line for {quoted_name(item)} has closed."
  item.line.parent_ids.map(id => News { to: id, text })
}

// A date, with its year unless that's this year.
pub fn day(date: Date, today: Date) -> Text {
  month_and_day: Text = "{time.month_names[date.month - 1]} {date.day}"
  if date.year == today.year { month_and_day } else { "{month_and_day}, {date.year}" }
}

pub fn quoted_name(item: Item) -> Text { "“{item.details.name}”" }

fn Change.it(self) -> Text { quoted_name(@now) }

fn Change.of_handover(self) -> List<News> {
  (owner, giver) = (@now.owner_id, @was.holder_id())
  var all: List<News> = [
    News { to: owner, text: "{@who} now has {@it()}, until {day(@now.due(), @today)}." },
  ]
  if giver != owner {
    all.push(News { to: giver, text: "{@who} now has {@it()}, so it's no longer in your name." })
  }

  all
}

fn Change.for_askers(self) -> List<News> {
  @was.asker_ids().filter_map(id => News { to: id, text: try @for_asker(id) })
}

fn Change.for_asker(self, id: Str) -> Text? {
  if not @now.is_wanted_by(id) { return "{@it()} isn't coming to you this time." }
  if @now.is_promised_to(id) and not @was.is_promised_to(id) {
    return "{@who} said yes to you for {@it()}. Confirm once it's in your hands."
  }

  if @now.is_home() and @now.terms != @was.terms {
    return "{@who} changed the conditions for {@it()}."
  }

  none
}

fn Change.for_holder(self, db: State) -> List<News> {
  var texts = List<Text>()
  for request in @now.requests.filter(request => not @was.requests.has(request)) {
    texts.push("{@who} would like to borrow {@it()} until {day(request.until, @today)}.")
  }

  for id in @dropped_out() {
    texts.push(
      if id == @actor_id {
        "{@who} no longer needs {@it()}."
      } else {
        "{account.name_of(db, id)} is no longer in the class, so won't be borrowing {@it()}."
      }
    )
  }

  starts_line = @was.line.parent_ids.is_empty() and not @now.line.parent_ids.is_empty()
  if starts_line and not @settling_ids.has(@now.holder_id()) {
    texts.push("{@who} is waiting for {@it()}.")
  }

  if @now.due() > @was.due() {
    texts.push("{@who} says you can keep {@it()} until {day(@now.due(), @today)}.")
  } else if @now.is_wanted_back and not @was.is_wanted_back {
    texts.push(@of_recall(db))
  } else if @was.is_wanted_back and not @now.is_wanted_back {
    texts.push("{@who} is in no hurry for {@it()} after all.")
  }

  texts.map(text => News { to: @now.holder_id(), text })
}

// Says what the owner's asking has ended too, since that stays ended if there's no hurry after all.
fn Change.of_recall(self, db: State) -> Text {
  var text: Text = "{@who} would like {@it()} back early."
  if @was.promise() is some(promise) {
    text.add(" It's no longer promised to {account.name_of(db, promise.request.parent_id)}.")
  }

  if @was.stage() is :on_offer | :promised {
    text.add(" It's off the board, and any requests for it have ended.")
  }

  text
}

// The askers who have gone while the offer stays open. Unless the holder said no, they withdrew,
// left the class or were removed from it.
fn Change.dropped_out(self) -> List<Text> {
  if @now.stage() is not :on_offer | :promised { return [] }
  @was.asker_ids().filter(id => not @now.is_wanted_by(id))
}

fn Change.for_owner(self) -> List<News> {
  text: Text = match (@was.stage(), @now.stage()) {
    (:in_use | :going_home, :on_offer) => "{@who} has finished with {@it()}, and is offering it on."
    (:in_use | :on_offer, :going_home) => "{@who} is bringing {@it()} back."
    (:going_home, :in_use) => "{@who} still needs {@it()} after all."
    (:in_use, :in_use) if @now.due() > @was.due() =>
      "{@who} is keeping {@it()} until {day(@now.due(), @today)}."
    else => return []
  }

  [News { to: @now.owner_id, text }]
}
