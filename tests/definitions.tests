// Checks which definitions a caller can make a plan of, and what they're told about the others.
import cutoffs { DefinitionError, Feature, Plan }
import ./helpers { refund_rate }

fn refusal_of(definitions: [Feature]) -> Text {
  _ = Plan.new(definitions) catch error { return "{error}" }
  "accepted"
}

test "a raw feature is checked even if nothing uses it" {
  expect Plan.new(refund_rate() + [Feature.latest("x", "x", -1us)]) fails :negative_delay("x")
  expect Plan.new(refund_rate() + [Feature.rolling_sum("x", "x", 0s, 0s)]) fails :empty_window("x")
  expect Plan.new(refund_rate() + [Feature.latest("refund_rate", "x", 0s)]) fails :duplicate_name(
    "refund_rate"
  )
}

test "of two faults of a kind, the first is reported" {
  late = [Feature.latest("b", "x", -1h), Feature.latest("a", "x", -2h)]
  expect Plan.new(late) fails :negative_delay("b")
  unknown = [Feature.ratio("b", "z", "y", 0s), Feature.lagged("a", "x", 0s)]
  expect refusal_of(unknown) == "b uses z, which isn't defined"
}

test "names are compared exactly" {
  names = ["a", "A", "a ", ""]
  expect refusal_of(names.map(name => Feature.latest(name, "x", 0s))) == "accepted"
  expect refusal_of([Feature.latest("a", "x", 0s), Feature.lagged("b", "A", 0s)])
    == "b uses A, which isn't defined"
}

test "a refusal names the feature, and says what's wrong" {
  price = Feature.latest("price", "prices", 1us * (1 << 60))
  expect refusal_of([price, price]) == "price is defined more than once"
  expect refusal_of([price, Feature.lagged("top", "price", 1us)])
    == "the delays that lead to price add up to over 36,000 years"
  expect refusal_of([price, Feature.lagged("top", "price", -1us)])
    == "top has a negative delay, which would read the future"
  expect refusal_of([Feature.rolling_sum("sales", "orders", 0s, 0s)])
    == "sales needs a window that's longer than 0s"
}
