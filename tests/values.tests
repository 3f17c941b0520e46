// Checks the values that a caller gets from odd numbers and from times that are microseconds apart.
import cutoffs { Feature, Observation, Plan }
import ./helpers { digits, hour, hourly, row_given }

const nan = 0.0 / 0.0
const infinity = F64.infinity()

// This compares texts, since NaN isn't equal to itself.
fn is_same(a: F64?, b: F64?) -> Bool { "{[a]}" == "{[b]}" }

// The value of a raw feature at hour 9, if the lookup returns this history.
fn value_at_nine(raw: Feature, history: [Observation]) -> F64? {
  row_given(history, [raw], hour(9))[0]
}

// The last of the values is at hour 9.
fn a_second_apart(values: [F64]) -> List<Observation> {
  List.filled_by(values.size, i => {
    Observation { at: hour(9) - (values.size - 1 - i) * 1s, value: values[i] }
  })
}

fn latest_of(values: [F64]) -> F64? {
  value_at_nine(Feature.latest("price", "prices", 0s), a_second_apart(values))
}

fn sum_of(values: [F64]) -> F64? {
  value_at_nine(Feature.rolling_sum("sales", "orders", 1h, 0s), a_second_apart(values))
}

fn ratio_of(numerator: F64, denominator: F64) -> F64? {
  plan = Plan.new([
    Feature.latest("top", "top", 0s),
    Feature.latest("bottom", "bottom", 0s),
    Feature.ratio("ratio", "top", "bottom", 0s),
  ])

  table = plan.compute([hour(9)], request => {
    a_second_apart([if request.source == "top" { numerator } else { denominator }])
  })

  table.rows[0].values[0]
}

test "a ratio's sides may be negative or tiny" {
  expect ratio_of(3.0, -4.0) == -0.75 and ratio_of(-3.0, 4.0) == -0.75
  expect ratio_of(-3.0, -4.0) == 0.75 and ratio_of(0.0, -4.0) == 0.0
  expect ratio_of(5e-324, 5e-324) == 1.0
  expect ratio_of(-3.0, 0.0) is none and ratio_of(0.0, -0.0) is none
}

test "a ratio is the plain quotient, unless the denominator is 0" (top: F64, bottom: F64) {
  expect is_same(ratio_of(top, bottom), if bottom == 0.0 { none } else { top / bottom })
}

test "NaN and infinities pass through a ratio" {
  expect is_same(ratio_of(nan, 2.0), nan) and is_same(ratio_of(2.0, nan), nan)
  expect is_same(ratio_of(infinity, infinity), nan)
  expect ratio_of(infinity, -2.0) == -infinity and ratio_of(2.0, infinity) == 0.0
  expect ratio_of(1e308, 1e-308) == infinity
  expect ratio_of(each(nan, infinity), 0.0) is none
}

test "the newest value is the latest, whatever number it is" {
  value = each(nan, infinity, -infinity, 0.0, -1.0)
  expect is_same(latest_of([1.0, value]), value)
  expect latest_of([value, 1.0]) == 1.0
}

test "NaN and infinities pass through a sum" {
  expect is_same(sum_of([1.0, nan, 2.0]), nan)
  expect sum_of([1.0, infinity, 2.0]) == infinity and sum_of([1.0, -infinity]) == -infinity
  expect is_same(sum_of([infinity, -infinity]), nan)
  expect sum_of([1e308, 1e308]) == infinity
}

test "a sum doesn't overflow on the way to a total that fits" {
  expect sum_of([1e308, 1e308, -1e308]) == 1e308
}

test "a sum doesn't depend on the order of its values" (values: [F64; 5]) {
  expect is_same(sum_of(values), sum_of(values.reversed()))
  expect is_same(sum_of(values), sum_of(values[2..] + values[..2]))
}

test "a window of any length has its end and its first microsecond, and nothing older" {
  window = each(1us, 2us, 1ms, 1s, 1m, 24h * 36_500)
  history = [
    Observation { at: hour(9), value: 1.0 },
    Observation { at: hour(9) - window + 1us, value: 10.0 },
    Observation { at: hour(9) - window, value: nan },
  ]

  expect value_at_nine(Feature.rolling_sum("sales", "orders", window, 0s), history) == 11.0
}

test "the latest value may be newer by a microsecond, or very old" {
  price = Feature.latest("price", "prices", 0s)
  close = [Observation { at: hour(9), value: 1.0 }, Observation { at: hour(9) - 1us, value: 2.0 }]
  expect value_at_nine(price, close) == 1.0
  expect value_at_nine(price, [Observation { at: hour(-100_000_000), value: 3.0 }]) == 3.0
}

test "a summary gets every value, with ties in the lookup's order, and may be missing" {
  summary = Feature.rolling("digits", "prices", 5h, digits, 0s)
  history = hourly([(8, 3.0), (6, 2.0), (8, 1.0), (8, 1.0), (6, 0.0), (8, 4.0)])
  expect value_at_nine(summary, history) == 203_114.0
  expect value_at_nine(summary, []) is none
}

test "every value of a long answer is used" {
  ones = List.filled_by(100_000, n => Observation { at: hour(9) - n * 1us, value: 1.0 })
  expect value_at_nine(Feature.rolling_sum("sales", "orders", 1s, 0s), ones) == 100_000.0
}
