import cutoffs { CutoffOutOfRange, Feature, Link, Plan, Trace }
import /src/time_limits { first_moment }
import ./helpers { hour, refund_rate }

fn explained(definitions: [Feature], name: Str, label_time: Moment) -> List<Trace> {
  Plan.new(definitions).explain(name, label_time) else panic("the feature is derived")
}

test "a trace has each delay, and the cutoff that it leaves" {
  traces = explained(refund_rate(), "refund_rate", hour(30))
  expect traces.map(trace => trace.source) == ["refunds", "orders"]
  expect traces[1] == Trace {
    source: "orders",
    cutoff: hour(27),
    label_time: hour(30),
    links: [
      Link { feature: "refund_rate", delay: 2h, cutoff: hour(28) },
      Link { feature: "sales", delay: 1h, cutoff: hour(27) },
    ],
  }
}

test "a trace prints as its sum" {
  definitions = [
    Feature.lagged("a", "b", 48h),
    Feature.lagged("b", "c", 25h),
    Feature.lagged("c", "d", 0s),
    Feature.lagged("d", "e", 90m),
    Feature.latest("e", "prices", 1.5s),
  ]

  expect "{explained(definitions, "a", hour(96))[0]}"
    == "prices up to 1970-01-01T21:29:58.500Z = 1970-01-05T00:00:00.000Z"
      + " - 2d (a) - 25h (b) - 0s (c) - 90m (d) - 1.5s (e), known by 1970-01-01T21:30:00.000Z"
}

test "a trace ends with its known-by time" {
  traces = explained(refund_rate(), "refund_rate", hour(30))
  expect traces.map(trace => trace.known_by()) == [hour(28), hour(28)]
  expect traces.map(trace => "{trace}") == [
    "refunds up to 1970-01-01T22:00:00.000Z = 1970-01-02T06:00:00.000Z"
      + " - 2h (refund_rate) - 6h (refunds), known by 1970-01-02T04:00:00.000Z",
    "orders up to 1970-01-02T03:00:00.000Z = 1970-01-02T06:00:00.000Z"
      + " - 2h (refund_rate) - 1h (sales), known by 1970-01-02T04:00:00.000Z",
  ]
}

test "only a derived feature can be explained" {
  expect Plan.new(refund_rate()).explain(each("sales", "nothing"), hour(1)) is none
}

test "2^60 chains to one lookup are reported once" {
  var definitions: List<Feature> = [Feature.latest("0", "prices", 1h)]
  for n in 1..=60 {
    definitions.push(Feature.ratio("{n}", "{n - 1}", "{n - 1}", 1h))
  }

  expect explained(definitions, "60", hour(100)).map(trace => trace.cutoff) == [hour(39)]
}

test "of chains that share a lookup, the one through the earliest input is shown" {
  definitions = [
    Feature.latest("price", "prices", 1h),
    Feature.lagged("short", "price", 2h),
    Feature.lagged("middle", "price", 1h),
    Feature.lagged("long", "middle", 1h),
    Feature.ratio("a", "short", "long", 0s),
    Feature.ratio("b", "long", "short", 0s),
  ]

  expect chains_of(definitions, "a") == [["a", "short", "price"]]
  expect chains_of(definitions, "b") == [["b", "long", "middle", "price"]]
}

fn chains_of(definitions: [Feature], name: Str) -> List<List<Text>> {
  explained(definitions, name, hour(9)).map(trace => trace.links.map(link => link.feature))
}

fn one(_values: [F64?]) -> F64? { 1.0 }

test "a feature with no inputs has no lookups" {
  expect explained([Feature.derived("bias", [], one, 1h)], "bias", hour(1)).is_empty()
}

test "a cutoff before the first Moment isn't reported as a later one" {
  label_time = first_moment + 3h
  expect explained(refund_rate(), "refund_rate", label_time) fails CutoffOutOfRange {
    feature: "refunds",
    label_time,
  }
}
