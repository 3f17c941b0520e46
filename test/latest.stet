// Times the fast lookup's latest values, on large histories of many shapes.
import cutoffs { Feature, HistoryIndex, Observation, Plan }
import ./checks { minute, stored_orders, verify }

data TooSlow { check: Text, took: Duration }

fn plan_of_last(delay: Duration) -> Plan {
  Plan.new([Feature.latest("order", "orders", delay), Feature.lagged("last", "order", 0s)])
}

// Returns the latest order at each label time, unless that takes five seconds with the indexing.
fn last_orders(check: Str, orders: [Observation], labels: [Moment], delay: Duration) -> List<F64?> {
  history = stored_orders(orders)
  start = Clock.monotonic()
  index = HistoryIndex.new(history)
  table = plan_of_last(delay).compute(labels, request => index.search(request))
  took = Clock.monotonic() - start
  if took >= 5s { fail TooSlow { check, took } }
  table.rows.map(row => row.values[0])
}

fn verify_rows(
  check: Str,
  orders: [Observation],
  labels: [Moment],
  delay: Duration,
  expected: fn(Int) -> F64?,
) {
  values = last_orders(check, orders, labels, delay)
  for row in 0..labels.size { verify(check, values[row] == expected(row), row) }
}

// There are 10,000 of these moments in a day.
fn tick(n: Int) -> Moment { Moment.epoch() + n * 8640ms }

fn daily_order(n: Int) -> Observation {
  Observation { at: tick(n - n % 10_000), value: F64(n), id: n }
}

fn dated_by_the_day() {
  orders = List.filled_by(300_000, daily_order)
  labels = List.filled_by(300_000, n => tick(n) + 24h)
  verify_rows("dated by the day", orders, labels, 24h, n => F64(n - n % 10_000 + 9_999))

  unnamed = orders.map(order => Observation { ..order, id: none })
  verify_rows(
    "dated by the day, with no IDs",
    unnamed,
    labels,
    24h,
    n => F64(n - n % 10_000 + 9_999),
  )
}

fn arriving_through_the_day() {
  var orders = List.filled_by(300_000, n => Observation { ..daily_order(n), arrived_at: tick(n) })
  labels = List.filled_by(300_000, n => tick(n) + 2s)
  verify_rows("arriving through the day", orders, labels, 0s, n => F64(n))

  for n in 1..300_000 by 2 {
    orders.push(Observation.withdrawal(orders[n].at, n, tick(n) + 1s))
  }

  verify_rows("with the odd orders withdrawn", orders, labels, 0s, n => F64(n - n % 2))
}

// Each odd row's latest order is withdrawn, so the search has to go back one time, and no further.
fn withdrawn_by_turns() {
  count = 300_000
  orders = List.filled_by(2 * count, n => {
    at = minute(n / 2)
    if n % 2 == 0 {
      Observation { at, value: F64(n / 2), id: 1 }
    } else {
      Observation.withdrawal(at, 1, arrived_at: if n % 4 == 3 { at } else { minute(count) })
    }
  })

  verify_rows("withdrawn by turns", orders, List.filled_by(count, minute), 0s, n => F64(n - n % 2))
}

fn late_orders(arrival: fn(Int) -> Int) -> List<Observation> {
  List.filled_by(1_000_000, n => {
    Observation { at: minute(n), value: F64(n), arrived_at: minute(arrival(n)), id: n }
  })
}

fn arriving_late() {
  labels = List.filled_by(1_000_000, minute)
  month = 43_200
  verify_rows("30 days late", late_orders(n => n + month), labels, 0s, n => {
    if n < month { none } else { F64(n - month) }
  })

  orders = late_orders(n => if n % 50_000 == 0 { n } else { labels.size })
  verify_rows("a few on time", orders, labels, 0s, n => F64(n - n % 50_000))
}

const shape_size = 300_000

// Times a row for each minute of a history, and compares some of them with the plain lookup's.
fn verify_shape(check: Str, order: fn(Int) -> Observation) {
  // 7,919 has no factor in common with the size, so this stores each order once, out of order.
  orders = List.filled_by(shape_size, n => order(n * 7919 % shape_size))
  values = last_orders(check, orders, List.filled_by(shape_size, minute), 0s)
  for row in 0..shape_size by 59_999 {
    plain = plan_of_last(0s)
      .compute([minute(row)], request => { orders.filter(each => request.includes(each)) })

    verify(check, plain.rows[0].values == [values[row]], row)
  }
}

type Naming = no_ids | own_ids | one_id

fn Naming.id(self, n: Int) -> Int? {
  match self {
    :no_ids => none
    :own_ids => n
    :one_id => 0
  }
}

fn shared_times() {
  for crowd in [1000, shape_size] {
    for naming in Naming.all {
      for has_arrivals in [false, true] {
        verify_shape("{crowd} at a time, {naming}, arrival times: {has_arrivals}", n => {
          arrived_at = if has_arrivals { some(minute(n)) } else { none }
          Observation { at: minute(n - n % crowd), value: F64(n), id: naming.id(n), arrived_at }
        })
      }
    }
  }
}

// How many minutes late each order is.
type Lateness = all_at_the_end | newest_first | scattered | growing | in_batches | rarely_on_time

fn Lateness.minutes(self, n: Int) -> Int {
  match self {
    :all_at_the_end => shape_size - n
    :newest_first => shape_size - 2 * n
    :scattered => n * 104_729 % shape_size
    :growing => n
    :in_batches => 50_000 - n % 50_000
    :rarely_on_time => if n % 70_001 == 0 { 0 } else { shape_size }
  }
}

fn late_records() {
  for lateness in Lateness.all {
    for crowd in [1, 10_000] {
      verify_shape("{lateness}, {crowd} at a time", n => {
        arrived_at = minute(n + lateness.minutes(n))
        Observation { at: minute(n - n % crowd), value: F64(n), id: n, arrived_at }
      })
    }
  }

  // This is one withdrawn record and not a long run of them, however many versions it had.
  verify_shape("a much corrected record that's withdrawn", n => {
    if n == 0 { return Observation { at: minute(-1), value: 1.0 } }
    is_withdrawal = n == shape_size / 2
    arrived_at = minute(if n <= shape_size / 2 { n } else { shape_size + n })
    Observation { at: minute(0), value: F64(n), id: 1, arrived_at, is_withdrawal }
  })
}

fn main() {
  dated_by_the_day()
  arriving_through_the_day()
  withdrawn_by_turns()
  arriving_late()
  shared_times()
  late_records()
}
