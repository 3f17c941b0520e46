// The words that the claims use for a row's values. They say how each value follows from the
// lookup's answers, and nothing about the order that it was worked out in. A Schedule's own claims
// tie its steps, their lags and their inputs to the caller's definitions.
import ./raw_values { was_read }
import ./schedule { Schedule }

// Whether the row's values are those of the columns' steps, when every step has its right value.
pub spec fn is_right_row(schedule: Schedule, label_time: Moment, row: [F64?]) -> Bool {
  any values: List<F64?> {
    are_right_values(schedule, label_time, values)
      and row.size == schedule.columns.size
      and row.size <= values.size
      and identical(row, values[..row.size])
  }
}

pub spec fn are_right_values(schedule: Schedule, label_time: Moment, values: [F64?]) -> Bool {
  values.size == schedule.steps.size and every step in 0..values.size {
    is_right_value(schedule, label_time, values, step, values[step])
  }
}

// A raw step's value was read from the answer to a lookup at its cutoff and known-by time. A
// derived step's is what its formula gives for the values of its inputs' steps, in order.
pub spec fn is_right_value(
  schedule: Schedule,
  label_time: Moment,
  values: [F64?],
  step: Size,
  value: F64?,
) -> Bool {
  step < schedule.steps.size and match schedule.feature_of(step).rule {
    :raw(raw) => {
      cutoff = label_time.micros() - schedule.steps[step].lag.micros()
      was_read(raw, cutoff, cutoff + schedule.feature_of(step).delay.micros(), value)
    }
    :derived(derived) => identical(value, derived.formula(values_at(values, schedule.inputs[step])))
  }
}

pub spec fn values_at(values: [F64?], steps: [Size]) -> [F64?] {
  steps.map(step => if step < values.size { values[step] } else { none })
}
