// Checks the README's plain and fast lookups, on histories as callers store them.
import cutoffs { Feature, HistoryIndex, Observation, Plan, Request }
import /src/time_limits { first_moment, last_moment }
import ./helpers { history_of, hour, plan_of, rows_of, shop, table_of }

// The latest order and a day's sum of orders.
fn last_and_sum(orders: [Observation], hours: [Int]) -> List<List<F64?>> {
  sum = Feature.rolling_sum("sum", "orders", 24h, 0s)
  rows_of([Feature.latest("last", "orders", 0s), sum], orders, hours)
}

test "a history may be stored newest first" {
  orders = [3, 2, 1].map(n => Observation { at: hour(n), value: F64(n) })
  expect last_and_sum(orders, [1, 2, 3]) == [[1.0, 1.0], [2.0, 3.0], [3.0, 6.0]]
}

test "versions may be stored in any order, and of a tie the one stored later is newer" {
  orders = [
    Observation.withdrawal(hour(2), 2, arrived_at: hour(5)),
    Observation { at: hour(1), value: 7.0 },
    Observation { at: hour(2), value: 20.0, id: 2, arrived_at: hour(2) },
    Observation { at: hour(1), value: 8.0 },
    Observation { at: hour(2), value: 25.0, id: 2, arrived_at: hour(7) },
  ]

  expect last_and_sum(orders, [1, 2, 5, 7])
    == [[8.0, 15.0], [20.0, 35.0], [8.0, 15.0], [25.0, 40.0]]
}

test "a withdrawal counts from when it arrived, and a correction with no arrival time never does" {
  record = Observation { at: hour(1), value: 10.0, id: 1, arrived_at: hour(1) }
  withdrawal = Observation.withdrawal(hour(1), 1, arrived_at: hour(3))
  expect last_and_sum([record, withdrawal], [2, 5]) == [[10.0, 10.0], [none, 0.0]]

  correction = Observation { at: hour(1), value: 20.0, id: 1 }
  expect last_and_sum([record, correction], [2, 5]) == [[10.0, 10.0], [10.0, 10.0]]
}

test "a correction with no arrival time rewrites the past, if its record has none either" {
  versions = [10.0, 20.0].map(value => Observation { at: hour(1), value, id: 1 })
  expect last_and_sum(versions, [1, 5]) == [[20.0, 20.0], [20.0, 20.0]]
}

test "a source with nothing stored has an empty history" {
  plan = Plan.new([
    Feature.rolling_sum("refunded", "refunds", 24h, 0s),
    Feature.rolling_sum("sum", "orders", 24h, 0s),
    Feature.latest("refund", "refunds", 0s),
    Feature.ratio("rate", "refunded", "sum", 0s),
    Feature.lagged("last_refund", "refund", 0s),
  ])

  history = history_of("orders", [Observation { at: hour(1), value: 100.0 }])
  expect table_of(plan, history, [hour(2)]).rows.map(row => row.values) == [[0.0, none]]
}

test "a withdrawal leaves a record with the same ID in another source alone" {
  plan = Plan.new([
    Feature.rolling_sum("refunds", "refunds", 24h, 0s),
    Feature.rolling_sum("sales", "orders", 24h, 0s),
    Feature.ratio("rate", "refunds", "sales", 0s),
  ])

  order = Observation { at: hour(1), value: 100.0, id: 1, arrived_at: hour(1) }
  refund = Observation { ..order, value: 25.0 }
  history = shop([order], [refund, Observation.withdrawal(hour(1), 1, arrived_at: hour(3))])
  expect table_of(plan, history, [hour(2), hour(3)]).column("rate") == [0.25, 0.0]
}

test "two chains to one history each see what was known at their own times" {
  plan = Plan.new([
    Feature.latest("order", "orders", 2h),
    Feature.lagged("now", "order", 0s),
    Feature.lagged("before", "order", 3h),
  ])

  orders = [
    Observation { at: hour(5), value: 50.0, id: 2, arrived_at: hour(6) },
    Observation { at: hour(1), value: 11.0, id: 1, arrived_at: hour(4) },
    Observation.withdrawal(hour(5), 2, arrived_at: hour(9)),
    Observation { at: hour(1), value: 10.0, id: 1, arrived_at: hour(1) },
  ]

  table = table_of(plan, history_of("orders", orders), [3, 6, 7, 9, 10].map(hour))
  expect table.column("now") == [10.0, 11.0, 50.0, 11.0, 11.0]
  expect table.column("before") == [none, 10.0, 11.0, 11.0, 50.0]
}

test "a record may be at the first Moment, and be corrected at the last" {
  plan = plan_of([Feature.latest("order", "orders", 0s)])
  orders = [
    Observation { at: first_moment, value: 1.0, id: 1, arrived_at: first_moment },
    Observation { at: first_moment, value: 2.0, id: 1, arrived_at: last_moment },
  ]

  labels = [first_moment, last_moment - 1us, last_moment]
  expect table_of(plan, history_of("orders", orders), labels).column("order_column")
    == [1.0, 1.0, 2.0]
}

test "the index answers a request that a program builds itself" {
  on_time = Observation { at: hour(1), value: 10.0, id: 1, arrived_at: hour(1) }
  late = Observation { at: hour(2), value: 20.0, id: 2, arrived_at: hour(1000) }
  history = history_of("orders", [on_time, late])
  index = HistoryIndex.new(history)

  request = Request { source: "orders", cutoff: hour(3), after: none, is_latest_only: true }
  expect index.search(request) == [late]
  expect index.search(Request { ..request, known_by: hour(3) }) == [on_time]
  expect index.search(Request { ..request, known_by: hour(3), after: hour(1) }).is_empty()
}
