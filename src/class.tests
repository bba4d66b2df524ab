import ./samples { day, yoga_class }

// Every date rule rests on `date_at`, and no proof looks inside it. The clocks change on March 28
// and October 31 in London, and at midnight on September 5 in Santiago, which then begins at 1 am.
test "a class's day begins at its own midnight, whatever the clocks do" {
  (zone, date, ahead_of_utc) = each(
    ("UTC", day(3, 1), 0h),
    ("Europe/London", day(3, 28), 0h),
    ("Europe/London", day(3, 29), 1h),
    ("Europe/London", day(10, 31), 1h),
    ("Europe/London", day(11, 1), 0h),
    ("America/Santiago", day(9, 5), -4h),
    ("Asia/Calcutta", day(1, 1), 5h + 30m),
    ("Pacific/Kiritimati", day(1, 1), 14h),
    ("Pacific/Honolulu", day(12, 31), -10h),
  )

  (class, midnight) = (yoga_class(["ann"], zone), date.start_of_day() - ahead_of_utc)
  expect class.start_of(date) == midnight and class.date_at(midnight) == date
  expect date.plus_days(-1) == class.date_at(midnight - 1ms)
}
