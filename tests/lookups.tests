// Checks the README's plain and fast lookups, on histories as callers store them.
import cutoffs { Feature, HistoryIndex, Observation, Plan }
import ./helpers { history_of, hour }

// The values of each row at these hours, which both lookups have to agree on.
fn rows_of(plan: Plan, history: Map<Text, List<Observation>>, hours: [Int]) -> List<List<F64?>> {
  table = plan.compute(hours.map(hour), request => {
    (history.get(request.source) else []).filter(observation => request.includes(observation))
  })

  index = HistoryIndex.new(history)
  expect plan.compute(hours.map(hour), request => index.search(request)) == table
  table.rows.map(row => row.values)
}

// The latest order and a day's sum of orders.
fn last_and_sum(orders: [Observation], hours: [Int]) -> List<List<F64?>> {
  plan = Plan.new([
    Feature.latest("latest", "orders", 0s),
    Feature.rolling_sum("sales", "orders", 24h, 0s),
    Feature.lagged("last", "latest", 0s),
    Feature.lagged("sum", "sales", 0s),
  ])

  rows_of(plan, history_of("orders", orders), hours)
}

test "a history may be stored newest first" {
  orders = [3, 2, 1].map(n => Observation { at: hour(n), value: F64(n) })
  expect last_and_sum(orders, [1, 2, 3]) == [[1.0, 1.0], [2.0, 3.0], [3.0, 6.0]]
}

test "versions may be stored in any order, and of a tie the one stored later is newer" {
  orders = [
    Observation.withdrawal(hour(2), 2, arrived_at: hour(5)),
    Observation { at: hour(1), value: 7.0 },
    Observation { at: hour(2), value: 20.0, id: 2, arrived_at: hour(2) },
    Observation { at: hour(1), value: 8.0 },
    Observation { at: hour(2), value: 25.0, id: 2, arrived_at: hour(7) },
  ]

  expect last_and_sum(orders, [1, 2, 5, 7])
    == [[8.0, 15.0], [20.0, 35.0], [8.0, 15.0], [25.0, 40.0]]
}

test "a withdrawal counts from when it arrived, and a correction with no arrival time never does" {
  record = Observation { at: hour(1), value: 10.0, id: 1, arrived_at: hour(1) }
  withdrawal = Observation.withdrawal(hour(1), 1, arrived_at: hour(3))
  expect last_and_sum([record, withdrawal], [2, 5]) == [[10.0, 10.0], [none, 0.0]]

  correction = Observation { at: hour(1), value: 20.0, id: 1 }
  expect last_and_sum([record, correction], [2, 5]) == [[10.0, 10.0], [10.0, 10.0]]
}

test "a correction with no arrival time rewrites the past, if its record has none either" {
  versions = [10.0, 20.0].map(value => Observation { at: hour(1), value, id: 1 })
  expect last_and_sum(versions, [1, 5]) == [[20.0, 20.0], [20.0, 20.0]]
}

test "a source with nothing stored has an empty history" {
  plan = Plan.new([
    Feature.rolling_sum("refunded", "refunds", 24h, 0s),
    Feature.rolling_sum("sum", "orders", 24h, 0s),
    Feature.latest("refund", "refunds", 0s),
    Feature.ratio("rate", "refunded", "sum", 0s),
    Feature.lagged("last_refund", "refund", 0s),
  ])

  history = history_of("orders", [Observation { at: hour(1), value: 100.0 }])
  expect rows_of(plan, history, [2]) == [[0.0, none]]
}
