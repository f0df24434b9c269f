test "brokerage is rounded to the nearest cent, and half a cent goes up" {
  expect brokerage_on(2613, 0.5) == 13.07 and brokerage_on(2613, 0.33) == 8.62
  expect brokerage_on(49.99, 0.01) == 0 and brokerage_on(50, 0.01) == 0.01
  expect brokerage_on(4000, 0) == 0 and brokerage_on(4000, 100) == 4000
}

test "the money has to cover the brokerage as it's rounded" {
  expect tea_within(2626.07, 0.5) == 2613 and tea_within(2626.06, 0.5) == 2612.99

  // The exact cost of this tea is $2,621.6229.
  expect tea_within(2621.62, 0.33) == 2613
  expect tea_within(0.01, 100) == 0 and tea_within(0, 0.01) == 0
}

test "the largest amounts don't overflow" {
  fortune = Usd.units(Int.max_value())
  expect brokerage_on(fortune, 100) == fortune
  expect tea_within(fortune, 100) == fortune.div(2, :down) and tea_within(fortune, 0) == fortune
}
