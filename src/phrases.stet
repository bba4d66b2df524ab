// How the server writes a date or an item's name, in an update or a refusal.
import time { Date }
import ./item { Item }

// A date, with its year unless that's this year.
pub fn day(date: Date, today: Date) -> Text {
  month_and_day: Text = "{time.month_names[date.month - 1]} {date.day}"
  if date.year == today.year { month_and_day } else { "{month_and_day}, {date.year}" }
}

pub fn quoted_name(item: Item) -> Text { "“{item.details.name}”" }
