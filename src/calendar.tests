import ./samples { november_days }

test "days run from midnight to midnight in the Philippines" {
  seconds = november_days(8, 9).seconds()
  expect time.format(Moment.from_seconds(seconds.first)) == "2027-11-07T16:00:00.000Z"
  expect time.format(Moment.from_seconds(seconds.last)) == "2027-11-09T15:59:59.000Z"
}

// The date in the Philippines, by the standard library's calendar.
fn local_date(at: Int) -> Date { time.date(Moment.from_seconds(at) + 8h) }

test "the seconds of any run of days begin and end with it" (days: Days) {
  seconds = days.seconds()
  expect local_date(seconds.first) == days.first and local_date(seconds.last) == days.last
  if days.first.plus_days(-1) is some(eve) { expect local_date(seconds.first - 1) == eve }
  if days.last.plus_days(1) is some(next) { expect local_date(seconds.last + 1) == next }
}

test "two runs of days overlap if they share a day" {
  first = each(1..=7)
  last = each(first..=7)
  expect november_days(3, 5).overlaps(november_days(first, last)) == (first <= 5 and last >= 3)
}
