test "a ratio is missing if a side is, or if it would divide by zero" {
  expect quotient([3.0, 4.0]) == 0.75
  expect quotient([0.0, 4.0]) == 0.0
  expect quotient([3.0, 0.0]) is none and quotient([3.0, -0.0]) is none
  expect quotient([none, 4.0]) is none and quotient([3.0, none]) is none
}

test "a sum keeps small values beside large ones, and is 0 for no values" {
  expect total([1e16, 1.0, -1e16]) == 1.0
  expect total([]) == 0.0
}

test "a feature lists its inputs in order" {
  expect Feature.ratio("rate", "refunds", "sales", 0s).inputs() == ["refunds", "sales"]
  expect Feature.lagged("last_week", "rate", 168h).inputs() == ["rate"]
  expect Feature.rolling_sum("sales", "orders", 24h, 1h).inputs().is_empty()
}
