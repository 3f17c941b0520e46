// Runs the built package on many label times, on a very long chain, on a very wide feature, on
// windows that are full of versions and on a column that's full of gaps.
import cutoffs { Feature, HistoryIndex, Observation, Plan, Request }
import ./checks { minute, stored_orders, verify }

fn clock(request: Request) -> List<Observation> {
  [Observation { at: request.cutoff, value: F64((request.cutoff - minute(0)) / 1m) }]
}

fn many_label_times() {
  count = 1_000_000
  history = List.filled_by(count, n => Observation { at: minute(n), value: F64(n) })
  plan = Plan.new([
    Feature.rolling_sum("hour", "orders", window: 1h, delay: 5m),
    Feature.rolling_sum("minute", "orders", window: 1m, delay: 1m),
    Feature.ratio("share", "minute", "hour", delay: 2m),
  ])

  table = plan.compute(List.filled_by(count, minute), request => {
    end = history.partition_point(each => each.at <= request.cutoff)
    history[history[..end].partition_point(each => not request.covers(each.at))..end]
  })

  verify("a row for each label time", table.rows.size == count)
  for n in 100..count {
    // The hour's values are n - 66 to n - 7.
    verify("each share", table.rows[n].values == [F64(n - 3) / F64(30 * (2 * n - 73))])
  }
}

fn long_chain() {
  length = 200_000
  var definitions = List.filled_by(length, n => {
    Feature.lagged("{n}", "{n + 1}", if n == 0 { 1m } else { 0s })
  })

  definitions.push(Feature.latest("{length}", "clock", 2m))
  plan = Plan.new(definitions)
  verify("the chain's value", plan.compute([minute(10)], clock).column("0") == [7.0])
  all = List.filled_by(length, n => "{n}")
  verify("every column filled", plan.compute_filled([minute(10)], all, clock).column("0") == [7.0])
  traces = plan.explain("0", minute(10)) else panic("the feature is derived")
  verify("the chain's trace", traces.map(trace => trace.links.size) == [length + 1])

  definitions[length] = Feature.lagged("{length}", "0", 0s)
  _ = Plan.new(definitions) catch error {
    return verify("the whole cycle", error is :cycle(names) and names.size == length + 1)
  }

  verify("the cycle is rejected", false)
}

fn last_input(values: [F64?]) -> F64? { try values.last() }

fn wide_feature() {
  width = 200_000
  var definitions = List.filled_by(width, n => Feature.latest("{n}", "clock", n * 1m))
  definitions.push(Feature.derived("all", definitions.map(each => each.name), last_input, 0s))
  plan = Plan.new(definitions)
  verify("the wide value", plan.compute([minute(width)], clock).column("all") == [1.0])
  verify("a trace for each input", plan.explain("all", minute(0))?.size == width)
}

const version_count = 100_000

// Checks the sum and the latest value of one window, with both of the README's lookups.
fn verify_window(check: Str, history: [Observation], sum: F64, latest: F64?) {
  plan = Plan.new([
    Feature.rolling_sum("sales", "orders", window: version_count * 1m, delay: 0s),
    Feature.latest("price", "orders", 0s),
    Feature.lagged("sum", "sales", 0s),
    Feature.lagged("latest", "price", 0s),
  ])

  labels = [minute(version_count - 1)]
  start = Clock.monotonic()
  plain = plan.compute(labels, request => history.filter(each => request.includes(each)))
  index = HistoryIndex.new(stored_orders(history))
  fast = plan.compute(labels, request => index.search(request))
  verify("{check}, in under a second", Clock.monotonic() - start < 1s)
  verify(check, plain.rows[0].values == [some(sum), latest] and fast == plain)
}

fn many_versions() {
  // These are 0 to 99,999, out of order.
  numbers = List.filled_by(version_count, n => n * 7919 % version_count)
  one_record =
    numbers.map(n => Observation { at: minute(0), value: F64(n), arrived_at: minute(n), id: 1 })
  verify_window("versions of one record", one_record, 99_999.0, 99_999.0)

  one_time =
    numbers.map(n => Observation { at: minute(0), value: F64(n), arrived_at: minute(n), id: n })
  verify_window("records of one time", one_time, 4_999_950_000.0, 99_999.0)

  corrected = numbers.map(n => {
    Observation { at: minute(n / 2), value: F64(n % 2), arrived_at: minute(n), id: n / 2 }
  })

  verify_window("corrected records", corrected, 50_000.0, 1.0)

  withdrawn = corrected.map(each => Observation { ..each, is_withdrawal: each.value == 1.0 })
  verify_window("withdrawn records", withdrawn, 0.0, none)
}

fn if_even(values: [F64?]) -> F64? {
  value = try values[0]
  if (value / 2.0).floor() * 2.0 == value { value } else { none }
}

// The label times are out of order, and every odd minute is a gap.
fn many_gaps() {
  count = 1_000_000
  minutes = List.filled_by(count, n => n * 387_799 % count)
  labels = minutes.map(minute)
  plan =
    Plan.new([Feature.latest("time", "clock", 0s), Feature.derived("even", ["time"], if_even, 0s)])

  start = Clock.monotonic()
  _ = plan.compute(labels, clock)
  middle = Clock.monotonic()
  table = plan.compute_filled(labels, ["even"], clock)
  added = (Clock.monotonic() - middle) - (middle - start)

  // The aim is about a second at most, and this leaves room for a busy machine.
  verify("the time that filling adds", added < 2s)

  for position, n in minutes {
    expected = if n % 2 == 0 { n } else { n / 2 }
    verify("each filled value", table.rows[position].values == [F64(expected)])
  }
}

fn main() {
  many_label_times()
  long_chain()
  wide_feature()
  many_versions()
  many_gaps()
}
