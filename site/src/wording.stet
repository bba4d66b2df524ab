// How dates, people and an item's state are put into words.
import locale
import time { Date }
import ../../src/cards { Card, Person }

// A date, with its year unless that's this year.
pub fn day(date: Date, today: Date) -> Text {
  locale.date(date, if date.year == today.year { :month_and_day } else { :medium })
}

// This rounds down, so that nobody thinks they have longer than they do.
pub fn time_left(due: Date, today: Date) -> Text {
  days = time.days_between(today, due)
  months = today.months_until(due)
  if days < 0 { return "{(-days).with_noun("day", "days")} late" }
  if days == 0 { return "Last day" }
  if days < 14 { return "{days.with_noun("day", "days")} left" }
  if months < 3 { "{days / 7} weeks left" } else { "{months} months left" }
}

// Such as "2nd".
pub fn ordinal(place: Int) -> Text {
  match (place % 100, place % 10) {
    (11..=13, _) => "{place}th"
    (_, 1) => "{place}st"
    (_, 2) => "{place}nd"
    (_, 3) => "{place}rd"
    else => "{place}th"
  }
}

pub fn name_or_you(person: Person) -> Text {
  if person.is_me { "you" } else { person.name }
}

// Such as "Ann's, with Bo".
pub fn whose(card: Card) -> Text {
  item = card.item
  owner: Text = if item.owner.is_me { "Yours" } else { "{item.owner.name}'s" }
  if item.is_home { owner } else { "{owner}, with {name_or_you(item.holder)}" }
}

test "the time that's left is rounded down" {
  today = Date { year: 2027, month: 3, day: 1 }
  expect [-2, -1, 0, 1, 13, 14, 20, 91, 92].map(
    days => time_left(today.plus_days(days) else today, today)
  )
    == [
      "2 days late", "1 day late", "Last day", "1 day left", "13 days left", "2 weeks left",
      "2 weeks left", "13 weeks left", "3 months left",
    ]
}

expect [1, 2, 3, 4, 11, 12, 13, 21, 92].map(ordinal).join(" ")
  == "1st 2nd 3rd 4th 11th 12th 13th 21st 92nd"
