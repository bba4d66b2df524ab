// Who has to be told of a change to an item, and in what words. This is worked out from the item
// before and after, so that no mutation can forget someone. What concerns a line is in
// line_news.stet.
import time { Date }
import ./account
import ./class { Class }
import ./item { Item, Promise }
import ./line_news { hears_if_open_again }
import ./phrases { day, quoted_name }
import ./state { State }

pub data News { to: Text, text: Text }

// One change to an item. `who` is the name of the parent who made it.
pub data Change {
  was: Item,
  now: Item,
  actor_id: Text,
  who: Text,
  today: Date,
  settling_ids: List<Text>,
}

pub fn Change.news(self, db: State) -> List<News> {
  claim every id in @now.line.parent_ids { hears_if_open_again(@was, @now, id, result) }

  everything = @for_askers()
    + (if @was.holder_id() == @now.holder_id() {
      @of_new_requests()
        + @of_dropouts(db)
        + line_news.of_first_joiner(self)
        + @of_owners_wishes(db)
        + @for_owner()
    } else {
      @of_handover()
    })

  everything.filter(news => news.to != @actor_id) + line_news.for_those_waiting(@was, @now, @today)
}

// The news that the owner or the holder of an item that's out has been removed. `class` is as it
// was before that. The other of the two isn't told if they did it, or were removed earlier.
pub fn of_removal(db: State, class: Class, item: Item, removed_id: Str) -> List<News> {
  (name, who) = (quoted_name(item), account.name_of(db, removed_id))
  text: Text = "You've been removed from {class.name}. {name} has still to go home."
  var all: List<News> = [News { to: removed_id, text }]
  other_id = if removed_id == item.owner_id { item.holder_id() } else { item.owner_id }
  if class.parent_ids.has(other_id) and not class.is_organiser(other_id) {
    all.push(News {
      to: other_id,
      text: "{who} is no longer in the class, so {name} can only go home.",
    })
  }

  if removed_id == item.owner_id { all + line_news.of_closing(item) } else { all }
}

// The news that an item has been deleted from its owner's home.
pub fn of_deletion(item: Item, actor_id: Str) -> List<News> {
  asker_ids = item.asker_ids().filter(id => id != actor_id)
  asker_ids.map(id => News { to: id, text: not_coming(item) }) + line_news.of_closing(item)
}

// The news of what time alone has done to an item. Anyone who has since left the class isn't told.
pub fn of_lapses(class: Class, was: Item, now: Item, today: Date) -> List<News> {
  claim every id in now.line.parent_ids {
    if class.parent_ids.has(id) { hears_if_open_again(was, now, id, result) }
  }

  name = quoted_name(now)
  var all = was.asker_ids().filter(id => not now.is_wanted_by(id)).map(id => News {
    to: id,
    text: if was.is_promised_to(id) {
      "The promise of {name} to you has lapsed."
    } else {
      "Your request for {name} has lapsed."
    },
  })

  all += line_news.of_lost_place(was, now) + line_news.for_those_waiting(was, now, today)
  all.filter(news => class.parent_ids.has(news.to))
}

fn Change.it(self) -> Text { quoted_name(@now) }

// ## For the askers

fn Change.for_askers(self) -> List<News> {
  @was.asker_ids().filter_map(id => News { to: id, text: try @for_asker(id) })
}

fn Change.for_asker(self, id: Str) -> Text? {
  if not @now.is_wanted_by(id) { return not_coming(@now) }
  if @now.is_promised_to(id) and not @was.is_promised_to(id) {
    return "{@who} said yes to you for {@it()}. Confirm once it's in your hands."
  }

  if @now.is_home() and @now.terms != @was.terms {
    return "{@who} changed the conditions for {@it()}."
  }

  none
}

fn not_coming(item: Item) -> Text { "{quoted_name(item)} isn't coming to you this time." }

// ## For the holder

fn Change.to_holder(self, text: Text) -> News { News { to: @now.holder_id(), text } }

fn Change.of_new_requests(self) -> List<News> {
  @now.requests.filter(request => not @was.requests.has(request)).map(request => {
    @to_holder("{@who} would like to borrow {@it()} until {day(request.until, @today)}.")
  })
}

// The askers who have gone while the offer stays open. Unless the holder said no, they withdrew,
// left the class or were removed from it.
fn Change.of_dropouts(self, db: State) -> List<News> {
  if @now.stage() is not :on_offer | :promised { return [] }
  @was.asker_ids().filter(id => not @now.is_wanted_by(id)).map(id => {
    if id == @actor_id { return @to_holder("{@who} no longer needs {@it()}.") }
    name = account.name_of(db, id)
    @to_holder("{name} is no longer in the class, so won't be borrowing {@it()}.")
  })
}

// More time also ends the owner's asking for it back, so that's all that is said.
fn Change.of_owners_wishes(self, db: State) -> List<News> {
  if @now.due() > @was.due() {
    [@to_holder("{@who} says you can keep {@it()} until {day(@now.due(), @today)}.")]
  } else if @now.is_wanted_back and not @was.is_wanted_back {
    [@to_holder(@of_recall(db))]
  } else if @was.is_wanted_back and not @now.is_wanted_back {
    [@to_holder("{@who} is in no hurry for {@it()} after all.")]
  } else {
    []
  }
}

// Says what the owner's asking has ended too, since that stays ended if there's no hurry after all.
fn Change.of_recall(self, db: State) -> Text {
  var text: Text = "{@who} would like {@it()} back early."
  if @was.promise() is some(promise) {
    text.add(" It's no longer promised to {account.name_of(db, promise.request.parent_id)}.")
  }

  if @was.stage() is :on_offer | :promised {
    text.add(" It's off the board, and any requests for it have ended.")
  }

  text
}

// ## For the owner

// The parent who handed it over is told too.
fn Change.of_handover(self) -> List<News> {
  (owner, giver) = (@now.owner_id, @was.holder_id())
  var all: List<News> = [
    News { to: owner, text: "{@who} now has {@it()}, until {day(@now.due(), @today)}." },
  ]
  if giver != owner {
    all.push(News { to: giver, text: "{@who} now has {@it()}, so it's no longer in your name." })
  }

  all
}

fn Change.for_owner(self) -> List<News> {
  text: Text = match (@was.stage(), @now.stage()) {
    (:in_use | :going_home, :on_offer) => "{@who} has finished with {@it()}, and is offering it on."
    (:in_use | :on_offer, :going_home) => "{@who} is bringing {@it()} back."
    (:going_home, :in_use) => "{@who} still needs {@it()} after all."
    (:in_use, :in_use) if @now.due() > @was.due() =>
      "{@who} is keeping {@it()} until {day(@now.due(), @today)}."
    else => return []
  }

  [News { to: @now.owner_id, text }]
}

// ## Reminders

// Says how a loan stands today. reminders.stet decides when to.
pub fn of_due_date(db: State, item: Item, today: Date) -> List<News> {
  (name, due) = (quoted_name(item), day(item.due(), today))
  (owner, holder) = (account.name_of(db, item.owner_id), account.name_of(db, item.holder_id()))
  if today <= item.due() {
    var text: Text = "{name} is due back with {owner} by {due}."
    if item.promise() is some(promise) {
      text.add(
        " You've promised it to {account.name_of(db, promise.request.parent_id)}, who has it next."
      )
    }

    return [News { to: item.holder_id(), text }]
  }

  [
    News { to: item.holder_id(), text: "{name} was due back with {owner} on {due}." },
    News { to: item.owner_id, text: "{name} was due back on {due}, and is still with {holder}." },
  ]
}

pub fn of_unconfirmed(db: State, item: Item, promise: Promise) -> News {
  holder = account.name_of(db, item.holder_id())
  text: Text = "Has {holder} handed you {quoted_name(item)}? Confirm once it's in your hands."
  News { to: promise.request.parent_id, text }
}
