// Checks what a withdrawal cancels and from when, and that it needs an ID and an arrival time.
import cutoffs { Feature, FutureValue, LateArrival, Observation, Plan }
import sim
import tasks
import ./helpers {
  column_of, hour, last_and_sum, price, sales, sales_at_twenty, shop, table_of, version,
}

fn withdrawal(id: Int, at: Int, arrival: Int) -> Observation {
  Observation.withdrawal(hour(at), id, arrived_at: hour(arrival))
}

fn orders() -> List<Observation> {
  [
    version(1, at: 10, value: 100.0, arrival: 11),
    version(1, at: 10, value: 40.0, arrival: 14),
    withdrawal(1, at: 10, arrival: 16),
    version(1, at: 10, value: 70.0, arrival: 18),
    version(2, at: 10, value: 5.0, arrival: 11),
  ]
}

test "a record is corrected, withdrawn and restored, in any order of the answer" {
  var history = orders()
  for i in 1..history.size { history.swap(i, each(0..=i)) }
  expect column_of(sales(), history, [10, 11, 13, 14, 16, 18])
    == [0.0, 105.0, 105.0, 45.0, 5.0, 75.0]
}

test "a lag sees what was known then" {
  plan =
    Plan.new([sales(), Feature.lagged("now", "sales", 0s), Feature.lagged("before", "sales", 3h)])
  table = plan.compute([hour(16), hour(17)], request => {
    orders().filter(each => request.includes(each))
  })

  expect table.column("now") == [5.0, 5.0] and table.column("before") == [105.0, 45.0]
}

fn prices() -> List<Observation> {
  [
    version(1, at: 1, value: 10.0, arrival: 1),
    version(1, at: 1, value: 11.0, arrival: 4),
    withdrawal(1, at: 1, arrival: 6),
    version(2, at: 2, value: 20.0, arrival: 2),
    withdrawal(2, at: 2, arrival: 5),
    version(3, at: 3, value: 30.0, arrival: 9),
  ]
}

test "the latest value falls back to the newest record that remains" {
  expect column_of(price(), prices(), [1, 4, 5, 6, 9]) == [10.0, 20.0, 11.0, none, 30.0]
}

test "a withdrawal counts from when it arrived" {
  history = [version(1, at: 1, value: 10.0, arrival: 1), withdrawal(1, at: 1, arrival: 3)]
  expect last_and_sum(history, [2, 5]) == [[10.0, 10.0], [none, 0.0]]
}

test "a withdrawal cancels nothing with another ID or another time" {
  hundred = Observation { at: hour(10), value: 100.0, id: 1 }
  expect sales_at_twenty([hundred, withdrawal(2, at: 10, arrival: 12)]) == 100.0
  expect sales_at_twenty([hundred, withdrawal(1, at: 11, arrival: 12)]) == 100.0
}

test "observations without an ID are never withdrawn" {
  unnamed = [
    Observation { at: hour(10), value: 100.0, arrived_at: hour(11) },
    Observation { at: hour(10), value: 40.0, arrived_at: hour(12) },
  ]

  expect sales_at_twenty(unnamed + [withdrawal(0, at: 10, arrival: 13)]) == 140.0
}

test "a withdrawal leaves a record with the same ID in another source alone" {
  plan = Plan.new([
    Feature.rolling_sum("refunds", "refunds", 24h, 0s),
    Feature.rolling_sum("sales", "orders", 24h, 0s),
    Feature.ratio("rate", "refunds", "sales", 0s),
  ])

  order = Observation { at: hour(1), value: 100.0, id: 1, arrived_at: hour(1) }
  refund = Observation { ..order, value: 25.0 }
  history = shop([order], [refund, Observation.withdrawal(hour(1), 1, arrived_at: hour(3))])
  expect table_of(plan, history, [hour(2), hour(3)]).column("rate") == [0.25, 0.0]
}

test "a withdrawal is newer than a version with no arrival time, and a tie goes by their order" {
  undated = Observation { at: hour(10), value: 100.0, id: 1 }
  expect sales_at_twenty([withdrawal(1, 10, 9), undated]) == 0.0
  expect sales_at_twenty([version(1, 10, 100.0, 12), withdrawal(1, 10, 12)]) == 0.0
  expect sales_at_twenty([withdrawal(1, 10, 12), version(1, 10, 100.0, 12)]) == 100.0
}

test "a withdrawal's value leaves no trace, even if it's NaN" {
  spoiled = version(1, 10, 0.0 / 0.0, 11)
  expect sales_at_twenty([Observation { ..spoiled, is_withdrawal: true }]) == 0.0
}

test "a withdrawal that wasn't known yet fails the call, as a value would" {
  plan = Plan.new([sales(), Feature.lagged("now", "sales", 0s)])
  expect plan.compute([hour(15)], _ => orders()) fails LateArrival {
    source: "orders",
    known_by: hour(15),
    arrived_at: hour(16),
  }

  expect plan.compute([hour(15)], _ => [withdrawal(1, at: 15, arrival: 1)]) fails FutureValue {
    source: "orders",
    cutoff: hour(14),
    at: hour(15),
  }
}

// The ways to make a withdrawal where the compiler can't see its fields.
type Way = literal | spread | marked | cleared

fn made(way: Way, id: Int?, arrived_at: Moment?) -> Observation {
  var value = Observation { at: hour(1), value: 10.0, id, arrived_at }
  var withdrawal = Observation.withdrawal(hour(1), 1, arrived_at: hour(3))
  match way {
    :literal => Observation { at: hour(1), value: 0.0, id, arrived_at, is_withdrawal: true }
    :spread => Observation { ..withdrawal, id, arrived_at }
    :marked => {
      value.is_withdrawal = true
      value
    }
    :cleared => {
      withdrawal.id = id
      withdrawal.arrived_at = arrived_at
      withdrawal
    }
  }
}

test "a withdrawal is made just when it has an ID and an arrival time, in whatever way" {
  (way, id, arrived_at) = (each(Way.all), each(some(1), none), each(some(hour(3)), none))
  sim.allow_panics(1)
  is_made = tasks.isolated(() => made(way, id, arrived_at).is_withdrawal) catch _ { false }
  expect is_made == (id is not none and arrived_at is not none)
}
