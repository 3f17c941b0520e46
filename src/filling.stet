// Fills the gaps in a table's columns with the average of what was known by then.
part of cutoffs

import math { ExactSum }

// A name that was given for filling isn't a column's.
pub type FillError = raw_feature(Text) | unknown_name(Text)

FillError is Shown {
  fn text(self) -> Text {
    match self {
      :raw_feature(name) => "can't fill {name}, which is a raw feature and has no column"
      :unknown_name(name) => "can't fill {name}, which isn't defined"
    }
  }
}

fn Plan.check_columns(self, names: [Text]) fails FillError {
  claim succeeds == every name in names { @has_column(name) }
  claim if fails error {
    match error {
      :raw_feature(name) => names.has(name)
        and any feature in @definitions() { feature.name == name and feature.rule is :raw(_) }
      :unknown_name(name) => names.has(name)
        and every feature in @definitions() { feature.name != name }
    }
  }

  columns = Set.of(@schedule.columns.map(position => @definitions()[position].name))
  name = names.first_where(each => not columns.has(each)) else return
  if @definitions().any(feature => feature.name == name) { fail :raw_feature(name) }
  fail :unknown_name(name)
}

fn Table.filled(take self, names: [Text]) -> Table {
  claim is_filled(old self, names, result)

  Table { columns, rows } = take self
  wanted = Set.of(names)
  var filled_rows = rows
  for column, name in columns {
    invariant every i in 0..columns.size {
      is_column_right((old self).rows, filled_rows, i, i < column and names.has(columns[i]))
    }

    if wanted.has(name) { fill_column(edit filled_rows, column) }
  }

  Table { columns, rows: filled_rows }
}

// Whether `filled` is `plain` with the gaps filled in just the columns that are named.
spec fn is_filled(plain: Table, names: [Text], filled: Table) -> Bool {
  filled.columns == plain.columns
    and is_same_shape(plain.rows, filled.rows)
    and every column, name in plain.columns {
      is_column_right(plain.rows, filled.rows, column, names.has(name))
    }
}

fn fill_column(edit rows: [Row], column: Size) {
  proved require every row in rows { column < row.values.size }
  claim is_same_shape(old rows, rows)
  claim is_column_right(old rows, rows, column, true)
  claim every other: Size {
    other == column or is_column_right(old rows, rows, other, false)
  }

  values = fill_gaps(rows.map(row => row.label_time), rows.map(row => row.values[column]))
  for position, value in values { rows[position].values[column] = value }
}

spec fn is_same_shape(plain: [Row], filled: [Row]) -> Bool {
  filled.size == plain.size and every i, row in plain {
    filled[i].label_time == row.label_time and filled[i].values.size == row.values.size
  }
}

spec fn is_column_right(plain: [Row], filled: [Row], column: Int, is_named: Bool) -> Bool {
  before = column_at(plain, column)
  after = column_at(filled, column)
  if is_named {
    is_filling_of(plain.map(row => row.label_time), before, after)
  } else {
    identical(after, before)
  }
}

spec fn column_at(rows: [Row], column: Int) -> [F64?] {
  rows.map(row => if 0 <= column < row.values.size { row.values[column] } else { none })
}

// A row's value that wasn't missing.
data Known { label_time: Moment, value: F64 }

// Whether `filled` is `values` with each gap replaced by the mean of the real values up to its
// label time, if there are any.
spec fn is_filling_of(label_times: [Moment], values: [F64?], filled: [F64?]) -> Bool {
  opaque

  known = known_values(label_times, values, values.size).sorted_by(each => each.label_time)
  label_times.size == values.size and filled.size == values.size and every row, value in values {
    identical(filled[row], value else mean_known_by(known, label_times[row]))
  }
}

spec fn mean_known_by(known: [Known], label_time: Moment) -> F64? {
  opaque

  mean_of(known.filter(each => each.label_time <= label_time).map(each => each.value))
}

// Whether any of the first `count` rows has a real value, and is at or before the label time.
spec fn has_value_by(
  label_times: [Moment],
  values: [F64?],
  count: Int,
  label_time: Moment,
) -> Bool {
  any row in 0..min(count, min(label_times.size, values.size)) {
    values[row] is not none and label_times[row] <= label_time
  }
}

// The real values in the first `count` rows.
spec fn known_values(label_times: [Moment], values: [F64?], count: Int) -> [Known] {
  claim result.size <= max(count, 0) and result.size <= Size.max_items()

  if not (0 < count <= min(label_times.size, values.size) and count <= Size.max_items()) {
    return []
  }

  earlier = known_values(label_times, values, count - 1)
  value = values[count - 1] else return earlier
  earlier + [Known { label_time: label_times[count - 1], value }]
}

// This shares `Total` with the code, so it says which values go in, and not that they add up right.
// A proof's lists can be of any length, so it leaves out those whose size the code couldn't hold.
spec fn mean_of(values: [F64]) -> F64? {
  if 0 < values.size <= Size.largest() { total_of(values).divided_by(values.size) } else { none }
}

spec fn total_of(values: [F64]) -> Total {
  last = values.last() else return Total {}
  total_of(values[..values.size - 1]).plus(last)
}

// Replaces each missing value with the mean of the real ones whose label times are at or before its
// own, if there are any. A later row is left out, since it holds values from after the gap's
// cutoffs.
fn fill_gaps(label_times: [Moment], values: [F64?]) -> List<F64?> {
  require label_times.size == values.size
  claim is_filling_of(label_times, values, result)

  // No real value is changed, and no gap is filled unless a real value was known by then.
  claim result.size == values.size and every row, value in values {
    if value is not none { identical(result[row], value) }
  }

  claim every row, value in result {
    (value is not none) == has_value_by(label_times, values, values.size, label_times[row])
  }

  known = real_values(label_times, values).sorted_by(each => each.label_time)
  means = running_means(known.map(each => each.value))
  var filled = List<F64?>()
  for row, value in values {
    invariant filled.size == row and every i in 0..row {
      identical(filled[i], values[i] else mean_known_by(known, label_times[i]))
    }

    invariant every i in 0..row {
      (filled[i] is not none) == has_value_by(label_times, values, values.size, label_times[i])
    }

    filled.push(value else mean_up_to(label_times[row], known, means))
  }

  filled
}

fn real_values(label_times: [Moment], values: [F64?]) -> List<Known> {
  proved require label_times.size == values.size
  claim identical(result[..], known_values(label_times, values, values.size))
  claim every time: Moment {
    result.any(each => each.label_time <= time)
      == has_value_by(label_times, values, values.size, time)
  }

  var known = List<Known>()
  for row, label_time in label_times {
    invariant every time: Moment {
      known.any(each => each.label_time <= time) == has_value_by(label_times, values, row, time)
    }

    if values[row] is some(value) { known.push(Known { label_time, value }) }
  }

  known
}

fn mean_up_to(label_time: Moment, known: [Known], means: [F64]) -> F64? {
  proved require known.sorted((a, b) => a.label_time < b.label_time)
  proved require are_running_means(known.map(each => each.value), means)
  claim identical(result, mean_known_by(known, label_time))

  claim (result is not none) == known.any(each => each.label_time <= label_time)

  count = known.partition_point(each => each.label_time <= label_time)
  prove identical(known.filter(each => each.label_time <= label_time)[..], known[..count])
  prove identical(
    known[..count].map(each => each.value)[..],
    known.map(each => each.value)[..count],
  )
  means[..count].last()
}

// Whether `means` has the mean of the first value, of the first two, and so on.
spec fn are_running_means(values: [F64], means: [F64]) -> Bool {
  means.size == values.size
    and every i, mean in means { identical(some(mean), mean_of(values[..=i])) }
}

fn running_means(values: [F64]) -> List<F64> {
  claim are_running_means(values, result)

  var means = List<F64>(), total = Total {}
  for position, value in values {
    invariant identical(total, total_of(values[..position]))
    invariant are_running_means(values[..position], means)

    total = total.plus(value)
    means.push(total.divided_by(position + 1))
  }

  means
}

// Finite values can add up to more than a float holds, though their mean never does. `shrunk` is
// the same sum divided by `headroom`.
type Total { whole: ExactSum = ExactSum.new(), shrunk: ExactSum = ExactSum.new() }

// This is more than any list's size, so `shrunk` can't overflow. It's a power of two, so scaling by
// it only changes a float's exponent.
const headroom = F64(16 * Size.largest())

fn Total.plus(take self, value: F64) -> Total {
  @whole.add(value)
  @shrunk.add_product(value, 1.0 / headroom)
  self
}

fn Total.divided_by(self, count: Int) -> F64 {
  sum = @whole.value()
  if sum.is_finite() { sum / F64(count) } else { @shrunk.value() / F64(count) * headroom }
}
