// Checks the README's plain and fast lookups, on histories as callers store them.
import cutoffs { Feature, HistoryIndex, Observation, Plan, Request }
import ./helpers { history_of, hour, last_and_sum, table_of }

test "a history may be stored newest first" {
  orders = [3, 2, 1].map(n => Observation { at: hour(n), value: F64(n) })
  expect last_and_sum(orders, [1, 2, 3]) == [[1.0, 1.0], [2.0, 3.0], [3.0, 6.0]]
}

test "versions may be stored in any order, and of a tie the one stored later is newer" {
  orders = [
    Observation.withdrawal(hour(2), 2, arrived_at: hour(5)),
    Observation { at: hour(1), value: 7.0 },
    Observation { at: hour(2), value: 20.0, id: 2, arrived_at: hour(2) },
    Observation { at: hour(1), value: 8.0 },
    Observation { at: hour(2), value: 25.0, id: 2, arrived_at: hour(7) },
  ]

  expect last_and_sum(orders, [1, 2, 5, 7])
    == [[8.0, 15.0], [20.0, 35.0], [8.0, 15.0], [25.0, 40.0]]
}

test "a source with nothing stored has an empty history" {
  plan = Plan.new([
    Feature.rolling_sum("refunded", "refunds", 24h, 0s),
    Feature.rolling_sum("sum", "orders", 24h, 0s),
    Feature.latest("refund", "refunds", 0s),
    Feature.ratio("rate", "refunded", "sum", 0s),
    Feature.lagged("last_refund", "refund", 0s),
  ])

  history = history_of("orders", [Observation { at: hour(1), value: 100.0 }])
  expect table_of(plan, history, [hour(2)]).rows.map(row => row.values) == [[0.0, none]]
}

test "two chains to one history each see what was known at their own times" {
  plan = Plan.new([
    Feature.latest("order", "orders", 2h),
    Feature.lagged("now", "order", 0s),
    Feature.lagged("before", "order", 3h),
  ])

  orders = [
    Observation { at: hour(5), value: 50.0, id: 2, arrived_at: hour(6) },
    Observation { at: hour(1), value: 11.0, id: 1, arrived_at: hour(4) },
    Observation.withdrawal(hour(5), 2, arrived_at: hour(9)),
    Observation { at: hour(1), value: 10.0, id: 1, arrived_at: hour(1) },
  ]

  table = table_of(plan, history_of("orders", orders), [3, 6, 7, 9, 10].map(hour))
  expect table.column("now") == [10.0, 11.0, 50.0, 11.0, 11.0]
  expect table.column("before") == [none, 10.0, 11.0, 11.0, 50.0]
}

test "the index answers a request that a program builds itself" {
  on_time = Observation { at: hour(1), value: 10.0, id: 1, arrived_at: hour(1) }
  late = Observation { at: hour(2), value: 20.0, id: 2, arrived_at: hour(1000) }
  history = history_of("orders", [on_time, late])
  index = HistoryIndex.new(history)

  request = Request { source: "orders", cutoff: hour(3), after: none, is_latest_only: true }
  expect index.search(request) == [late]
  expect index.search(Request { ..request, known_by: hour(3) }) == [on_time]
  expect index.search(Request { ..request, known_by: hour(3), after: hour(1) }).is_empty()
}
