import /tests/helpers { hour }

fn filled(hours: [Int], values: [F64?]) -> List<F64?> { fill_gaps(hours.map(hour), values) }

// What a gap is filled with, when it comes after these values.
fn average(values: [F64]) -> F64 {
  column = values.map(value => some(value)) + [none]
  filled(List.filled_by(column.size, n => n), column)[values.size] else panic("there are values")
}

test "a gap gets the mean of the real values up to its label time" {
  expect filled([0, 1, 2, 3, 4], [none, 1.0, none, 4.0, none]) == [none, 1.0, 1.0, 4.0, 2.5]
  expect filled([4, 3, 2, 1, 0], [none, 4.0, none, 1.0, none]) == [2.5, 4.0, 1.0, 1.0, none]
  expect filled([], []) == []
}

// A lookup that reads a file can answer differently for one label time that's given twice.
test "another row with the gap's own label time counts, on either side of it" {
  expect filled([1, 1, 1], [2.0, none, 4.0]) == [2.0, 3.0, 4.0]
}

test "small values aren't lost among large ones that cancel" {
  expect average([1e300, 3.0, -1e300]) == 1.0
}

test "the largest and smallest floats average to themselves" {
  tiniest = F64.from_bits(1)
  value = each(F64.max_value(), -F64.max_value(), tiniest)
  mean = average(List.filled(each(1..=40), value))
  expect (mean / value - 1.0).abs() <= F64.epsilon()
}

test "infinities and NaN go into an average as floats do" {
  infinity = F64.infinity()
  expect average([1.0, infinity, 2.0]) == infinity
  expect average([F64.max_value(), F64.max_value(), -infinity]) == -infinity
  expect average([infinity, 1.0, -infinity]).is_nan()
  expect average([1.0, 0.0 / 0.0, 2.0]).is_nan()
}
