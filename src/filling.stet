// Fills the gaps in a column with the average of what was known by then.
import math { ExactSum }

// A row's value that wasn't missing.
data Known { label_time: Moment, value: F64 }

// Replaces each missing value with the mean of the real ones whose label times are at or before its
// own, if there are any. A later row is left out, since it holds values from after the gap's
// cutoffs.
pub fn fill_gaps(label_times: [Moment], values: [F64?]) -> List<F64?> {
  require label_times.size == values.size

  var known = List<Known>()
  for row, label_time in label_times {
    if values[row] is some(value) { known.push(Known { label_time, value }) }
  }

  known.sort_by_int(each => each.label_time.micros())
  means = running_means(known.map(each => each.value))

  List.filled_by(values.size, row => {
    values[row]
      else means[..known.partition_point(each => each.label_time <= label_times[row])].last()
  })
}

// Returns the mean of the first value, of the first two, and so on.
fn running_means(values: [F64]) -> List<F64> {
  var means = List<F64>(), total = Total {}
  for position, value in values {
    total.add(value)
    means.push(total.divided_by(position + 1))
  }

  means
}

// Finite values can add up to more than a float holds, though their mean never does. `shrunk` is
// the same sum divided by `headroom`, which is a power of two that's more than any list's size.
type Total { whole: ExactSum = ExactSum.new(), shrunk: ExactSum = ExactSum.new() }

const headroom = F64(1 << 60)

fn Total.add(edit self, value: F64) {
  @whole.add(value)
  @shrunk.add_product(value, 1.0 / headroom)
}

fn Total.divided_by(self, count: Int) -> F64 {
  sum = @whole.value()
  if sum.is_finite() { sum / F64(count) } else { @shrunk.value() / F64(count) * headroom }
}
