import ./time_limits { longest_duration }

// The lags at which the schedule needs a feature, shortest first.
fn lags_of(features: [Feature], name: Str) -> List<Duration> {
  steps = Schedule.new(Catalog.new(features)).steps
  steps.filter(step => features[step.feature].name == name).map(step => step.lag).sorted()
}

test "a lag is the sum of the chain's delays, with both of its ends" {
  features = [
    Feature.lagged("top", "middle", 1m),
    Feature.lagged("middle", "price", 10m),
    Feature.latest("price", "prices", 100m),
  ]

  expect lags_of(features, "top") == [1m]
  expect lags_of(features, "middle") == [10m, 11m]
  expect lags_of(features, "price") == [110m, 111m]
}

test "a raw feature that nothing uses isn't needed" {
  expect lags_of([Feature.latest("price", "prices", 1h)], "price").is_empty()
}

test "2^60 chains with the same total share one step" {
  var features: List<Feature> = [Feature.latest("0", "prices", 1h)]
  for level in 1..=60 {
    features.push(Feature.ratio("{level}", "{level - 1}", "{level - 1}", 0s))
  }

  expect lags_of(features, "0") == [1h]
}

test "delays that don't fit in a Duration are rejected, and not clamped" {
  price = Feature.latest("price", "prices", longest_duration - 1us)
  expect lags_of([price, Feature.lagged("top", "price", 1us)], "price") == [longest_duration]
  expect lags_of([price, Feature.lagged("top", "price", 2us)], "price") fails :delays_too_long(
    "price"
  )
}
