// Checks that a record counts once, as the newest version that was known.
import cutoffs { Feature, FutureValue, LateArrival, Observation, Plan }
import ./helpers { column_of, digits, hour }

fn version(id: Int, at: Int, value: F64, arrival: Int) -> Observation {
  Observation { at: hour(at), value, arrived_at: hour(arrival), id }
}

fn withdrawal(id: Int, at: Int, arrival: Int) -> Observation {
  Observation.withdrawal(hour(at), id, arrived_at: hour(arrival))
}

fn sales() -> Feature {
  Feature.rolling_sum("sales", "orders", window: 24h, delay: 1h)
}

fn price() -> Feature { Feature.latest("price", "prices", 0s) }

fn orders() -> List<Observation> {
  [
    version(1, at: 10, value: 100.0, arrival: 11),
    version(1, at: 10, value: 40.0, arrival: 14),
    withdrawal(1, at: 10, arrival: 16),
    version(1, at: 10, value: 70.0, arrival: 18),
    version(2, at: 10, value: 5.0, arrival: 11),
  ]
}

test "a record is corrected, withdrawn and restored, in any order of the answer" {
  var history = orders()
  for i in 1..history.size { history.swap(i, each(0..=i)) }
  expect column_of(sales(), history, [10, 11, 13, 14, 16, 18])
    == [0.0, 105.0, 105.0, 45.0, 5.0, 75.0]
}

test "a lag sees what was known then" {
  plan =
    Plan.new([sales(), Feature.lagged("now", "sales", 0s), Feature.lagged("before", "sales", 3h)])
  table = plan.compute([hour(16), hour(17)], request => {
    orders().filter(each => request.includes(each))
  })

  expect table.column("now") == [5.0, 5.0] and table.column("before") == [105.0, 45.0]
}

fn prices() -> List<Observation> {
  [
    version(1, at: 1, value: 10.0, arrival: 1),
    version(1, at: 1, value: 11.0, arrival: 4),
    withdrawal(1, at: 1, arrival: 6),
    version(2, at: 2, value: 20.0, arrival: 2),
    withdrawal(2, at: 2, arrival: 5),
    version(3, at: 3, value: 30.0, arrival: 9),
  ]
}

test "the latest value falls back to the newest record that remains" {
  expect column_of(price(), prices(), [1, 4, 5, 6, 9]) == [10.0, 20.0, 11.0, none, 30.0]
}

fn sales_at_twenty(history: [Observation]) -> F64? { column_of(sales(), history, [20])[0] }

test "a record is one time and one ID" {
  hundred = Observation { at: hour(10), value: 100.0, id: 1 }
  expect sales_at_twenty([hundred, Observation { at: hour(11), value: 40.0, id: 1 }]) == 140.0
  expect sales_at_twenty([hundred, Observation { ..hundred, at: hour(10) + 1us }]) == 200.0
  expect sales_at_twenty([hundred, withdrawal(2, at: 10, arrival: 12)]) == 100.0
  expect sales_at_twenty([hundred, withdrawal(1, at: 11, arrival: 12)]) == 100.0
}

test "observations without an ID never replace each other, and are never replaced" {
  unnamed = [
    Observation { at: hour(10), value: 100.0, arrived_at: hour(11) },
    Observation { at: hour(10), value: 40.0, arrived_at: hour(12) },
  ]

  expect sales_at_twenty(unnamed) == 140.0
  expect sales_at_twenty(unnamed + [withdrawal(0, at: 10, arrival: 13)]) == 140.0
}

test "of versions that tie the later in the answer counts, and no arrival time is oldest" {
  expect sales_at_twenty([version(1, 10, 100.0, 12), version(1, 10, 40.0, 12)]) == 40.0
  undated = Observation { at: hour(10), value: 100.0, id: 1 }
  expect sales_at_twenty([version(1, 10, 40.0, 9), undated]) == 40.0
  expect sales_at_twenty([withdrawal(1, 10, 9), undated]) == 0.0
  expect sales_at_twenty([version(1, 10, 100.0, 12), withdrawal(1, 10, 12)]) == 0.0
  expect sales_at_twenty([withdrawal(1, 10, 12), version(1, 10, 100.0, 12)]) == 100.0
}

test "a corrected record takes its place from the version that counts" {
  history = [version(1, 10, 9.0, 11), version(1, 10, 2.0, 13), version(2, 10, 1.0, 12)]
  expect column_of(Feature.rolling("digits", "prices", 24h, digits, 0s), history, [12, 13])
    == [91.0, 12.0]
  expect column_of(price(), history, [12, 13]) == [1.0, 2.0]
}

test "a replaced value and a withdrawal's value leave no trace, even if they're NaN" {
  spoiled = version(1, 10, 0.0 / 0.0, 11)
  expect sales_at_twenty([spoiled, version(1, 10, 40.0, 12)]) == 40.0
  expect sales_at_twenty([Observation { ..spoiled, is_withdrawal: true }]) == 0.0
}

test "a withdrawal that wasn't known yet fails the call, as a value would" {
  plan = Plan.new([sales(), Feature.lagged("now", "sales", 0s)])
  expect plan.compute([hour(15)], _ => orders()) fails LateArrival {
    source: "orders",
    known_by: hour(15),
    arrived_at: hour(16),
  }

  expect plan.compute([hour(15)], _ => [withdrawal(1, at: 15, arrival: 1)]) fails FutureValue {
    source: "orders",
    cutoff: hour(14),
    at: hour(15),
  }
}
