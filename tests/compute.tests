import cutoffs { CutoffOutOfRange, Feature, FutureValue, Observation, Plan, Request }
import /src/time_limits { first_moment }
import ./helpers { QuietSpy, Spy, clock, hour, hourly, refund_rate, shop }

test "a ratio of two rolling sums uses only what was known" {
  history = shop(orders: hourly([(10, 60.0), (20, 40.0), (28, 100.0)]), refunds: hourly([
    (21, 5.0),
    (22, 20.0),
    (23, 25.0),
  ]))

  table = Plan.new(refund_rate()).compute([5, 28, 30, 31, 37].map(hour), request => {
    history[request.source].filter(each => request.covers(each.at))
  })

  expect table.columns == ["refund_rate"]
  expect table.column("refund_rate") == [none, 0.0, 0.25, 0.25, 50.0 / 140.0]
  expect table.column("sales") is none
}

test "a feature that's reached by two chains has a cutoff for each" {
  plan = Plan.new([
    Feature.ratio("growth", "now", "before", 1h),
    Feature.lagged("before", "now", 24h),
    Feature.lagged("now", "time", 2h),
    Feature.latest("time", "clock", 4h),
  ])

  table = plan.compute([hour(100)], clock)
  expect table.columns == ["growth", "before", "now"]
  expect table.rows[0].values == [93.0 / 69.0, 70.0, 94.0]
}

fn hour_late() -> Plan {
  Plan.new([Feature.latest("time", "clock", 1h), Feature.lagged("late", "time", 0s)])
}

test "label times may be unsorted, repeated or far in the future" {
  table = hour_late().compute([hour(9), hour(-3), hour(9), hour(100_000_000)], clock)
  expect table.column("late") == [8.0, -4.0, 8.0, 99_999_999.0]
}

test "a label time that's given twice is looked up twice" with Spy = QuietSpy {} {
  _ = hour_late().compute([hour(9), hour(9)], request => {
    Spy.saw(request.source, request.cutoff, request.known_by)
    []
  })

  expect Spy.saw.calls.map(call => call.args.cutoff) == [hour(8), hour(8)]
}

test "a lookup gets the whole request, to the microsecond" (label: i32, delay: u32, window: u32) {
  label_time = hour(0) + Int(label) * 1us
  length = (Int(window) + 1) * 1us
  plan = Plan.new([
    Feature.latest("price", "prices", Int(delay) * 1us),
    Feature.rolling_sum("sales", "orders", length, Int(delay) * 1us),
    Feature.ratio("units", "sales", "price", 1us),
  ])

  cutoff = label_time - (Int(delay) + 1) * 1us
  known_by = label_time - 1us
  price = Request { source: "prices", cutoff, after: none, is_latest_only: true, known_by }
  sales = Request {
    source: "orders",
    cutoff,
    after: cutoff - length,
    is_latest_only: false,
    known_by,
  }

  table = plan.compute([label_time], request => {
    if request == price { return [Observation { at: cutoff, value: 2.0 }] }
    if request == sales { return [Observation { at: cutoff, value: 6.0 }] }
    panic("no other request should be made")
  })

  expect table.column("units") == [3.0]
}

fn never_called(_request: Request) -> List<Observation> { panic("nothing should be fetched") }

test "nothing is fetched without label times or derived features" {
  table = hour_late().compute([], never_called)
  expect table.columns == ["late"] and table.rows.is_empty()
  expect Plan.new([]).compute([hour(1)], never_called).rows[0].values.is_empty()
  expect Plan.new(refund_rate()[..2]).compute([hour(1)], never_called).columns.is_empty()
}

fn input_count(values: [F64?]) -> F64? { F64(values.size) }

test "a feature with no inputs has a value, and fetches nothing" {
  plan = Plan.new([Feature.derived("bias", [], input_count, 1h)])
  expect plan.compute([hour(1)], never_called).column("bias") == [0.0]
}

test "a column is found by its whole name, and an unknown one is none" {
  plan = Plan.new([
    Feature.latest("time", "clock", 0s),
    Feature.lagged("late_2", "time", 2h),
    Feature.lagged("late", "time", 1h),
  ])

  table = plan.compute([hour(9)], clock)
  expect table.column("late") == [8.0] and table.column("late_2") == [7.0]
  expect table.column(each("lat", "Late", "")) is none
}

test "a plan keeps its own copy of the definitions" {
  var definitions = copy hour_late().definitions()
  plan = Plan.new(definitions)
  definitions[0].delay = 0s
  expect plan.compute([hour(9)], clock).column("late") == [8.0]
  expect Plan.new(definitions).compute([hour(9)], clock).column("late") == [9.0]
}

test "a cycle leaves no plan to compute, even beside sound features" {
  definitions = refund_rate() + [Feature.lagged("echo", "echo", 1h)]
  expect Plan.new(definitions) fails :cycle(["echo"])
}

test "a lookup that ignores its cutoff fails the call, even in the last row" {
  everything = [Observation { at: hour(5), value: 1.0 }]
  expect hour_late().compute([hour(9), hour(6), hour(5)], _ => everything) fails FutureValue {
    source: "clock",
    cutoff: hour(4),
    at: hour(5),
  }
}

data StoreIsDown {}

test "a lookup's own failure reaches the caller" {
  expect hour_late().compute([hour(1)], _ => fail StoreIsDown {}) fails StoreIsDown {}
}

test "a cutoff before the first Moment is refused, and not clamped" {
  expect hour_late().compute([first_moment + 1h], clock).rows.size == 1
  label_time = first_moment + 1h - 1us
  expect hour_late().compute([label_time], clock) fails CutoffOutOfRange {
    feature: "time",
    label_time,
  }
}

test "a failure says which times were at fault" {
  expect "{FutureValue { source: "orders", cutoff: hour(4), at: hour(5) }}"
    == "the lookup of orders returned a value from 1970-01-01T05:00:00.000Z,"
      + " after its cutoff of 1970-01-01T04:00:00.000Z"
  expect "{CutoffOutOfRange { feature: "sales", label_time: hour(4) }}"
    == "the cutoff of sales for 1970-01-01T04:00:00.000Z is too far in the past"
}
