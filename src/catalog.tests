fn sales() -> Feature { Feature.rolling_sum("sales", "orders", 24h, 1h) }

test "an input may be defined after the feature that uses it" {
  catalog = Catalog.new([
    Feature.ratio("rate", "refunds", "sales", 0s),
    sales(),
    Feature.latest("refunds", "refunds", 0s),
  ])

  expect catalog.inputs == [[2, 1], [], []]
}

test "a name can't be defined twice" {
  expect Catalog.new([sales(), Feature.latest("sales", "other", 0s)]) fails :duplicate_name("sales")
}

test "an input has to be defined" {
  expect Catalog.new([sales(), Feature.ratio("rate", "sales", "visits", 0s)]) fails :unknown_input(
    UnknownInput { feature: "rate", input: "visits" }
  )
}

test "a delay can't be negative, even if the chain's total isn't" {
  expect Catalog.new([Feature.latest("price", "prices", -1us)]) fails :negative_delay("price")
  expect Catalog.new([sales(), Feature.lagged("early", "sales", -1m)]) fails :negative_delay(
    "early"
  )
}

test "a window has to hold some time" {
  expect Catalog.new([
    Feature.rolling_sum("sales", "orders", each(0s, -1h), 0s),
  ]) fails :empty_window("sales")
}
