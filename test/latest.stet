// Times the fast lookup's latest values, on large histories of many shapes.
import cutoffs { Feature, HistoryIndex, Observation, Plan }

data WrongAnswer { check: Text, row: Int }
data TooSlow { check: Text }

fn minute(n: Int) -> Moment { Moment.epoch() + n * 1m }

fn plan_of_last(delay: Duration) -> Plan {
  Plan.new([Feature.latest("order", "orders", delay), Feature.lagged("last", "order", 0s)])
}

// Returns the latest order at each label time, unless that takes five seconds with the indexing.
fn last_orders(check: Str, orders: [Observation], labels: [Moment], delay: Duration) -> List<F64?> {
  history = Map.of_pairs([(copy "orders", copy orders)])
  deadline = Clock.monotonic() + 5s
  index = HistoryIndex.new(history)
  table = plan_of_last(delay).compute(labels, request => {
    if Clock.monotonic() > deadline { fail TooSlow { check } }
    index.search(request)
  })

  table.rows.map(row => row.values[0])
}

fn verify(
  check: Str,
  orders: [Observation],
  labels: [Moment],
  delay: Duration,
  expected: fn(Int) -> F64?,
) {
  values = last_orders(check, orders, labels, delay)
  for row in 0..labels.size {
    if values[row] != expected(row) { fail WrongAnswer { check, row } }
  }
}

// There are 10,000 of these moments in a day.
fn tick(n: Int) -> Moment { Moment.epoch() + n * 8640ms }

fn daily_order(n: Int) -> Observation {
  Observation { at: tick(n - n % 10_000), value: F64(n), id: n }
}

fn dated_by_the_day() {
  orders = List.filled_by(300_000, daily_order)
  labels = List.filled_by(300_000, n => tick(n) + 24h)
  verify("dated by the day", orders, labels, 24h, n => F64(n - n % 10_000 + 9_999))

  unnamed = orders.map(order => Observation { ..order, id: none })
  verify("dated by the day, with no IDs", unnamed, labels, 24h, n => F64(n - n % 10_000 + 9_999))
}

fn arriving_through_the_day() {
  var orders = List.filled_by(300_000, n => Observation { ..daily_order(n), arrived_at: tick(n) })
  labels = List.filled_by(300_000, n => tick(n) + 2s)
  verify("arriving through the day", orders, labels, 0s, n => F64(n))

  for n in 1..300_000 by 2 {
    orders.push(Observation.withdrawal(orders[n].at, n, tick(n) + 1s))
  }

  verify("with the odd orders withdrawn", orders, labels, 0s, n => F64(n - n % 2))
}

fn main() {
  dated_by_the_day()
  arriving_through_the_day()
}
