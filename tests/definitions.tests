// Checks which definitions a caller can make a plan of, and what they're told about the others.
import cutoffs { DefinitionError, Feature, Plan }
import /src/time_limits { longest_duration }
import ./helpers { refund_rate }

fn refusal_of(definitions: [Feature]) -> Text {
  _ = Plan.new(definitions) catch error { return "{error}" }
  "accepted"
}

test "a raw feature is checked even if nothing uses it" {
  expect Plan.new(refund_rate() + [Feature.latest("x", "x", -1us)]) fails :negative_delay("x")
  expect Plan.new(refund_rate() + [Feature.rolling_sum("x", "x", 0s, 0s)]) fails :empty_window("x")
  expect Plan.new(refund_rate() + [Feature.latest("refund_rate", "x", 0s)]) fails :duplicate_name(
    "refund_rate"
  )
}

test "of two faults of a kind, the first is reported" {
  late = [Feature.latest("b", "x", -1h), Feature.latest("a", "x", -2h)]
  expect Plan.new(late) fails :negative_delay("b")
  unknown = [Feature.ratio("b", "z", "y", 0s), Feature.lagged("a", "x", 0s)]
  expect refusal_of(unknown) == "b uses z, which isn't defined"
}

test "of faults of different kinds, the notes say which is reported" {
  faults = [
    Feature.lagged("top", "price", 1us),
    Feature.latest("price", "prices", longest_duration),
    Feature.lagged("echo", "echo", 0s),
    Feature.lagged("lost", "nothing", 0s),
    Feature.latest("price", "prices", 0s),
    Feature.latest("early", "prices", -1h),
  ]

  expect Plan.new(faults) fails :negative_delay("early")
  expect Plan.new(faults[..5]) fails :duplicate_name("price")
  expect Plan.new(faults[..4]) fails :unknown_input(_)
  expect Plan.new(faults[..3]) fails :cycle(["echo"])
  expect Plan.new(faults[..2]) fails :delays_too_long("price")
}

test "names are compared exactly" {
  names = ["a", "A", "a ", ""]
  expect refusal_of(names.map(name => Feature.latest(name, "x", 0s))) == "accepted"
  expect refusal_of([Feature.latest("a", "x", 0s), Feature.lagged("b", "A", 0s)])
    == "b uses A, which isn't defined"
}

test "a refusal names the feature, and says what's wrong" {
  price = Feature.latest("price", "prices", longest_duration)
  expect refusal_of([price, price]) == "price is defined more than once"
  expect refusal_of([price, Feature.lagged("top", "price", 1us)])
    == "the delays that lead to price add up to over 36,000 years"
  expect refusal_of([price, Feature.lagged("top", "price", -1us)])
    == "top has a negative delay, which would read the future"
  expect refusal_of([Feature.rolling_sum("sales", "orders", 0s, 0s)])
    == "sales needs a window that's longer than 0s"
}

const feature_count = 12

type Node = Int where 0 <= it < feature_count

data Use { user: Node, input: Node }

fn first_value(values: [F64?]) -> F64? { try values.first() }

// Whether the uses lead from some feature back to itself, by Warshall's closure.
fn has_cycle(uses: [Use]) -> Bool {
  var leads_to = List.filled(feature_count, List.filled(feature_count, false))
  for use in uses { leads_to[use.user][use.input] = true }
  for via in 0..feature_count {
    for from in 0..feature_count {
      for to in 0..feature_count {
        if leads_to[from][via] and leads_to[via][to] { leads_to[from][to] = true }
      }
    }
  }

  any node in 0..feature_count { leads_to[node][node] }
}

// Most random uses would have a cycle, so `sound` is turned to point one way, and only `extra` can
// close one. `first` says where in the list the definitions begin.
test "definitions are refused just if they have a cycle, and it's named" (
  sound: List<Use>,
  extra: Use?,
  first: Node,
) {
  var uses = sound
    .filter(use => use.user != use.input)
    .map(use => Use { user: min(use.user, use.input), input: max(use.user, use.input) })
  if extra is some(use) { uses.push(use) }
  definitions = List.filled_by(feature_count, position => {
    user = (first + position) % feature_count
    inputs = uses.filter(use => use.user == user).map(use => "{use.input}")
    Feature.derived("{user}", inputs, first_value, (user % 3) * 1h)
  })

  _ = Plan.new(definitions) catch error {
    :cycle(names) = error else panic("only a cycle can be wrong here")
    expect has_cycle(uses) and not names.is_empty() and Set.of(names).size == names.size
    for i, name in names {
      expect uses.any(use => "{use.user}" == name and "{use.input}" == names[(i + 1) % names.size])
    }

    return
  }

  expect not has_cycle(uses)
}
