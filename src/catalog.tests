fn sales() -> Feature { Feature.rolling_sum("sales", "orders", 24h, 1h) }

test "an input may be defined after the feature that uses it" {
  catalog = Catalog.new([
    Feature.ratio("rate", "refunds", "sales", 0s),
    sales(),
    Feature.latest("refunds", "refunds", 0s),
  ])

  expect catalog.inputs == [[2, 1], [], []]
}

test "a name can't be defined twice" {
  expect Catalog.new([sales(), Feature.latest("sales", "other", 0s)]) fails :duplicate_name("sales")
}

test "an input has to be defined" {
  expect Catalog.new([sales(), Feature.ratio("rate", "sales", "visits", 0s)]) fails :unknown_input(
    UnknownInput { feature: "rate", input: "visits" }
  )
}

test "a delay can't be negative, even if the chain's total isn't" {
  expect Catalog.new([Feature.latest("price", "prices", -1us)]) fails :negative_delay("price")
  expect Catalog.new([sales(), Feature.lagged("early", "sales", -1m)]) fails :negative_delay(
    "early"
  )
}

test "a window has to hold some time" {
  expect Catalog.new([
    Feature.rolling_sum("sales", "orders", each(0s, -1h), 0s),
  ]) fails :empty_window("sales")
}

test "a feature can't use itself" {
  expect Catalog.new([Feature.lagged("a", "a", each(0s, 1h))]) fails :cycle(["a"])
}

test "a cycle through other features is named, without those that only lead to it" {
  features = [
    Feature.lagged("outside", "a", 0s),
    Feature.ratio("a", "sales", "b", 0s),
    Feature.lagged("b", "c", 1h),
    Feature.lagged("c", "a", 0s),
    sales(),
  ]

  expect Catalog.new(features) fails :cycle(["a", "b", "c"])
  expect "{DefinitionError.cycle(["a", "b"])}" == "a definition refers to itself: a -> b -> a"
}

fn first_value(values: [F64?]) -> F64? { try values.first() }

// Bit 3 * user + input of `links` says whether `user` uses `input`.
test "of all the ways to link three features, just those with a cycle are rejected" {
  for links in 0..512 {
    uses =
      List.filled_by(3, user => [0, 1, 2].filter(input => (links >> (3 * user + input)) % 2 == 1))
    features = List.filled_by(3, user => {
      Feature.derived("{user}", uses[user].map(input => "{input}"), first_value, 0s)
    })

    // Among three features, a chain of four has to repeat one.
    has_cycle = uses.any(bs => bs.any(b => uses[b].any(c => not uses[c].is_empty())))
    _ = Catalog.new(features) catch error {
      :cycle(names) = error else panic("only a cycle can be wrong here")
      expect has_cycle and not names.is_empty()
      for i, name in names {
        expect features.any(f => f.name == name and f.inputs().has(names[(i + 1) % names.size]))
      }

      continue
    }

    expect not has_cycle
  }
}
