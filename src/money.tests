fn account(cover: Amount, paid_in_season: Amount = 0, paid_for_event: Amount = 0) -> Account {
  Account { cover, paid_in_season, paid_for_event }
}

test "a share is rounded down to the centavo" {
  expect account(10_000).due(25, centavo) == 2500
  expect account(100.03).due(25, centavo) == 25.00
  expect account(100.04).due(25, centavo) == 25.01
  expect account(999.99).due(33.33, centavo) == 333.29
}

test "a higher tier for the same event pays only the difference" {
  expect account(10_000, 2500, 2500).due(60, centavo) == 3500
  expect account(10_000, 2500, 2500).due(25, centavo) == 0
}

test "a lower tier for the same event takes nothing back" {
  expect account(10_000, 6000, 6000).due(25, centavo) == 0
}

test "the season's last payout is what is left of the cover" {
  expect account(10_000, 9999.99).due(100, centavo) == 0.01
  expect account(10_000, 10_000).due(100, centavo) == 0
}

test "the largest cover doesn't overflow" {
  largest = Pesos.units(Int.max_value())
  expect account(largest).due(100, centavo) == largest
}

test "a multiple that's too large to hold changes no payout" {
  largest = Pesos.units(Int.max_value())
  expect account(largest - 1).earned(100, 20) == largest
  expect account(largest - 1).due(100, 20) == largest - 1
  expect account(largest, 60, 20).due(100, 20) == largest - 60

  last_multiple = largest - 18.07
  expect account(last_multiple).earned(100, 20) == last_multiple
  expect account(last_multiple - 0.01).earned(100, 20) == last_multiple
}
