// Runs the built package on many label times, on a very long chain and on a very wide feature.
import cutoffs { Feature, Observation, Plan, Request }

data WrongAnswer { check: Text }

fn verify(check: Str, is_right: Bool) {
  if not is_right { fail WrongAnswer { check } }
}

fn minute(n: Int) -> Moment { Moment.epoch() + n * 1m }

fn clock(request: Request) -> List<Observation> {
  [Observation { at: request.cutoff, value: F64((request.cutoff - minute(0)) / 1m) }]
}

fn many_label_times() {
  count = 1_000_000
  history = List.filled_by(count, n => Observation { at: minute(n), value: F64(n) })
  plan = Plan.new([
    Feature.rolling_sum("hour", "orders", window: 1h, delay: 5m),
    Feature.rolling_sum("minute", "orders", window: 1m, delay: 1m),
    Feature.ratio("share", "minute", "hour", delay: 2m),
  ])

  table = plan.compute(List.filled_by(count, minute), request => {
    end = history.partition_point(each => each.at <= request.cutoff)
    history[history[..end].partition_point(each => not request.covers(each.at))..end]
  })

  verify("a row for each label time", table.rows.size == count)
  for n in 100..count {
    // The hour's values are n - 66 to n - 7.
    verify("each share", table.rows[n].values == [F64(n - 3) / F64(30 * (2 * n - 73))])
  }
}

fn long_chain() {
  length = 200_000
  var definitions = List.filled_by(length, n => {
    Feature.lagged("{n}", "{n + 1}", if n == 0 { 1m } else { 0s })
  })

  definitions.push(Feature.latest("{length}", "clock", 2m))
  plan = Plan.new(definitions)
  verify("the chain's value", plan.compute([minute(10)], clock).column("0") == [7.0])
  traces = plan.explain("0", minute(10)) else panic("the feature is derived")
  verify("the chain's trace", traces.map(trace => trace.links.size) == [length + 1])

  definitions[length] = Feature.lagged("{length}", "0", 0s)
  _ = Plan.new(definitions) catch error {
    return verify("the whole cycle", error is :cycle(names) and names.size == length + 1)
  }

  fail WrongAnswer { check: "the cycle is rejected" }
}

fn last_input(values: [F64?]) -> F64? { try values.last() }

fn wide_feature() {
  width = 200_000
  var definitions = List.filled_by(width, n => Feature.latest("{n}", "clock", n * 1m))
  definitions.push(Feature.derived("all", definitions.map(each => each.name), last_input, 0s))
  plan = Plan.new(definitions)
  verify("the wide value", plan.compute([minute(width)], clock).column("all") == [1.0])
  verify("a trace for each input", plan.explain("all", minute(0))?.size == width)
}

fn main() {
  many_label_times()
  long_chain()
  wide_feature()
}
