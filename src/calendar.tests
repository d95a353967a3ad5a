import ./samples { november_days }

test "days run from midnight to midnight in the Philippines" {
  seconds = november_days(8, 9).seconds()
  expect time.format(Moment.from_seconds(seconds.first)) == "2027-11-07T16:00:00.000Z"
  expect time.format(Moment.from_seconds(seconds.last)) == "2027-11-09T15:59:59.000Z"
}

test "two runs of days overlap if they share a day" {
  first = each(1..=7)
  last = each(first..=7)
  expect november_days(3, 5).overlaps(november_days(first, last)) == (first <= 5 and last >= 3)
}
