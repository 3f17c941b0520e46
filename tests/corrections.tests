// Checks that a record counts once, as the newest version that was known.
import cutoffs { Feature, Observation }
import /src/time_limits { first_moment, last_moment }
import ./helpers {
  column_of, digits, history_of, hour, last_and_sum, plan_of, price, sales_at_twenty, table_of,
  version,
}

test "a record is one time and one ID" {
  hundred = Observation { at: hour(10), value: 100.0, id: 1 }
  expect sales_at_twenty([hundred, Observation { at: hour(11), value: 40.0, id: 1 }]) == 140.0
  expect sales_at_twenty([hundred, Observation { ..hundred, at: hour(10) + 1us }]) == 200.0
}

test "observations without an ID never replace each other" {
  unnamed = [
    Observation { at: hour(10), value: 100.0, arrived_at: hour(11) },
    Observation { at: hour(10), value: 40.0, arrived_at: hour(12) },
  ]

  expect sales_at_twenty(unnamed) == 140.0
}

test "of versions that tie the later in the answer counts, and no arrival time is oldest" {
  expect sales_at_twenty([version(1, 10, 100.0, 12), version(1, 10, 40.0, 12)]) == 40.0
  undated = Observation { at: hour(10), value: 100.0, id: 1 }
  expect sales_at_twenty([version(1, 10, 40.0, 9), undated]) == 40.0
}

test "a corrected record takes its place from the version that counts" {
  history = [version(1, 10, 9.0, 11), version(1, 10, 2.0, 13), version(2, 10, 1.0, 12)]
  expect column_of(Feature.rolling("digits", "prices", 24h, digits, 0s), history, [12, 13])
    == [91.0, 12.0]
  expect column_of(price(), history, [12, 13]) == [1.0, 2.0]
}

test "a replaced value leaves no trace, even if it's NaN" {
  spoiled = version(1, 10, 0.0 / 0.0, 11)
  expect sales_at_twenty([spoiled, version(1, 10, 40.0, 12)]) == 40.0
}

test "a correction with no arrival time never counts, if its record has one" {
  correction = Observation { at: hour(1), value: 20.0, id: 1 }
  expect last_and_sum([version(1, 1, 10.0, 1), correction], [2, 5]) == [[10.0, 10.0], [10.0, 10.0]]
}

test "a correction with no arrival time rewrites the past, if its record has none either" {
  versions = [10.0, 20.0].map(value => Observation { at: hour(1), value, id: 1 })
  expect last_and_sum(versions, [1, 5]) == [[20.0, 20.0], [20.0, 20.0]]
}

test "a record may be at the first Moment, and be corrected at the last" {
  plan = plan_of([Feature.latest("order", "orders", 0s)])
  orders = [
    Observation { at: first_moment, value: 1.0, id: 1, arrived_at: first_moment },
    Observation { at: first_moment, value: 2.0, id: 1, arrived_at: last_moment },
  ]

  labels = [first_moment, last_moment - 1us, last_moment]
  expect table_of(plan, history_of("orders", orders), labels).column("order_column")
    == [1.0, 1.0, 2.0]
}
