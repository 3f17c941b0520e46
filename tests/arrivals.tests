// Checks that an observation only counts once it has arrived.
import cutoffs { Feature, FutureValue, LateArrival, Observation, Plan, Request }
import /src/time_limits { first_moment, last_moment, longest_duration }
import ./helpers { History, digits, hour, hourly, refund_rate, row_given, shop, table_of }

fn arrived(at: Int, value: F64, arrival: Int) -> Observation {
  Observation { at: hour(at), value, arrived_at: hour(arrival) }
}

// One order and one refund that were on time, and some more refunds.
fn with_refunds(refunds: [Observation]) -> History {
  shop(orders: hourly([(10, 100.0)]), refunds: hourly([(12, 25.0)]) + refunds)
}

fn rates_with(refund: Observation) -> List<F64?>? {
  table = table_of(Plan.new(refund_rate()), with_refunds([refund]), [hour(30), hour(31)])
  table.column("refund_rate")
}

test "a late record counts from when it arrived" {
  expect rates_with(arrived(20, 50.0, 29)) == [0.25, 0.75]
  expect rates_with(Observation { at: hour(20), value: 50.0, arrived_at: hour(29) + 1us })
    == [0.25, 0.25]
}

test "a record that arrived early still waits for the cutoff" {
  expect rates_with(arrived(23, 50.0, 5)) == [0.25, 0.75]
}

fn ignoring_arrivals(request: Request) -> List<Observation> {
  with_refunds([arrived(20, 50.0, 29)])[request.source].filter(each => each.at <= request.cutoff)
}

test "a lookup that ignores arrivals fails the call, if one of them is too late" {
  plan = Plan.new(refund_rate())
  expect plan.compute([hour(31), hour(30)], ignoring_arrivals) fails LateArrival {
    source: "refunds",
    known_by: hour(28),
    arrived_at: hour(29),
  }

  expect plan.compute([hour(31)], ignoring_arrivals).column("refund_rate") == [0.75]
}

test "a value from after the cutoff is reported ahead of a late arrival" {
  var refunds: List<Observation> = [arrived(20, 50.0, 29), Observation { at: hour(40), value: 1.0 }]
  if each(false, true) { refunds.reverse() }
  expect Plan.new(refund_rate())
    .compute([hour(30)], request => with_refunds(refunds)[request.source]) fails FutureValue {
      source: "refunds",
      cutoff: hour(22),
      at: hour(40),
    }
}

test "the answer's first value from after the cutoff is named" {
  refunds = [arrived(30, 1.0, 5), arrived(40, 1.0, 5), arrived(25, 1.0, 5)]
  expect Plan.new(refund_rate())
    .compute([hour(30)], request => with_refunds(refunds)[request.source]) fails FutureValue {
      source: "refunds",
      cutoff: hour(22),
      at: hour(30),
    }
}

test "the first late arrival is named, even if it's older than the window" {
  refunds = [arrived(-50, 1.0, 30), arrived(20, 50.0, 29)]
  expect Plan.new(refund_rate())
    .compute([hour(30)], request => with_refunds(refunds)[request.source]) fails LateArrival {
      source: "refunds",
      known_by: hour(28),
      arrived_at: hour(30),
    }
}

test "a late arrival's failure says which times were at fault" {
  expect "{LateArrival { source: "refunds", known_by: hour(4), arrived_at: hour(5) }}"
    == "the lookup of refunds returned an observation that arrived at 1970-01-01T05:00:00.000Z,"
      + " after its known-by time of 1970-01-01T04:00:00.000Z"
}

// The digits of a window and the latest value, at hour 20.
fn order_of(answer: [Observation]) -> List<F64?> {
  window = Feature.rolling("digits", "prices", 24h, digits, 0s)
  row_given(answer, [window, Feature.latest("price", "prices", 0s)], hour(20))
}

test "values are in order of time, and then of arrival" {
  expect order_of([arrived(10, 3.0, 15), arrived(10, 2.0, 12), arrived(9, 1.0, 19)]) == [123.0, 3.0]
}

test "no arrival time is older than any, and a tie goes by the answer's order" {
  answer = [
    arrived(10, 3.0, 12),
    Observation { at: hour(10), value: 2.0, arrived_at: first_moment },
    arrived(10, 4.0, 12),
    Observation { at: hour(10), value: 1.0 },
  ]

  expect order_of(answer) == [1234.0, 4.0]
}

test "a known-by time is exact from the first Moment to the last" {
  plan = Plan.new([
    Feature.latest("price", "prices", longest_duration - 1us),
    Feature.lagged("column", "price", 1us),
  ])

  table = plan.compute([last_moment], request => {
    if request.known_by != last_moment - 1us { panic("the known-by time is wrong") }
    [Observation { at: request.cutoff, value: 1.0, arrived_at: request.known_by }]
  })

  expect table.column("column") == [1.0]
}
