// The updates about an item's line. news.stet sends these along with the others.
import time { Date }
import ./item { Item }
import ./news { Change, News }
import ./phrases { day, quoted_name }

// The holder's news that an empty line has got a parent. One who is settling up hears of no line.
pub fn of_first_joiner(change: Change) -> List<News> {
  (was, now) = (change.was, change.now)
  has_begun = was.line.parent_ids.is_empty() and not now.line.parent_ids.is_empty()
  if not has_begun or change.settling_ids.has(now.holder_id()) { return [] }
  [News { to: now.holder_id(), text: "{change.who} is waiting for {quoted_name(now)}." }]
}

// The news for those in line, who get it even if the change was their own doing.
pub fn for_those_waiting(was: Item, now: Item, today: Date) -> List<News> {
  claim every id in now.line.parent_ids { hears_if_open_again(was, now, id, result) }

  of_turns(was, now, today) + of_opening_again(was, now)
}

// The news that a turn has begun, or that the offer ended during one.
fn of_turns(was: Item, now: Item, today: Date) -> List<News> {
  if now.line.turn == was.line.turn { return [] }
  name = quoted_name(now)
  if now.line.turn is some(turn) and now.ask_by(turn.parent_id) is some(last_day) {
    text: Text = "It's your turn for {name}. You have until {day(last_day, today)} to ask for it."
    return [News { to: turn.parent_id, text }]
  }

  ended = was.line.turn else return []
  if now.stage() is :on_offer or not now.line.has(ended.parent_id) { return [] }
  text: Text = "{name} is no longer on offer, so your turn is over. You keep your place in line."
  [News { to: ended.parent_id, text }]
}

// The news that a promise has fallen through, and left the item open to all.
fn of_opening_again(was: Item, now: Item) -> List<News> {
  claim every id in now.line.parent_ids { hears_if_open_again(was, now, id, result) }

  if was.stage() is not :promised or now.stage() is not :on_offer or now.line.turn is not none {
    return []
  }

  text: Text = "{quoted_name(now)} is on offer again, and anyone can ask for it."
  now.line.parent_ids.filter(id => not was.is_promised_to(id)).map(id => News { to: id, text })
}

// Whether a parent is told, if someone else's promise has fallen through and anyone may now ask.
pub spec fn hears_if_open_again(was: Item, now: Item, id: Str, all: [News]) -> Bool {
  :hand_over(promise) = was.plan else return true
  if promise.request.parent_id != id and now.plan is :offer and now.line.turn is none {
    any it in all {
      it.to == id
        and it.text == "“{now.details.name}” is on offer again, and anyone can ask for it."
    }
  }
}

// The news that a turn has run out. `now` is what time alone has made of `was`.
pub fn of_lost_place(was: Item, now: Item) -> List<News> {
  turn = was.line.turn else return []
  if now.line.has(turn.parent_id) { return [] }
  text: Text = "Your turn for {quoted_name(now)} ran out, so you've lost your place in line."
  [News { to: turn.parent_id, text }]
}

// The news that an item's line has closed. `item` is as it was before that.
pub fn of_closing(item: Item) -> List<News> {
  text: Text = "The line for {quoted_name(item)} has closed."
  item.line.parent_ids.map(id => News { to: id, text })
}
