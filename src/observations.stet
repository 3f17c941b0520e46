// What a source's history is made of, and which of two observations is newer.

// A raw value, and the time that it's about.
pub data Observation {
  at: Moment,
  value: F64,
  // When it became known. If there's no time here, it's known once its feature's delay has passed.
  arrived_at: Moment? = none,
  // Observations with the same source, time and ID are versions of one record.
  id: Int? = none,
  // If this is true, the observation cancels its record, and `value` isn't used. It needs an
  // arrival time, or nobody could tell when the record stopped counting.
  is_withdrawal: Bool = false,
} where not is_withdrawal or (id is not none and arrived_at is not none)

// Cancels the record that has this time and ID, until a newer version restores it.
pub fn Observation.withdrawal(at: Moment, id: Int, arrived_at: Moment) -> Observation {
  claim result.is_withdrawal and result.at == at and result.id == id
  claim result.arrived_at == arrived_at

  Observation { at, value: 0.0, arrived_at, id, is_withdrawal: true }
}

// Returns the observation's arrival time, if it has one that's later than `known_by`.
pub fn Observation.arrival_after(self, known_by: Moment) -> Moment? {
  arrival = try @arrived_at
  if arrival > known_by { arrival } else { none }
}

pub spec fn is_late(observation: Observation, known_by: Moment) -> Bool {
  observation.arrived_at is some(arrival) and arrival > known_by
}

// Of two observations, the one with the greater key is newer. If they tie, it's the later one in
// the lookup's answer.
pub fn Observation.order_key(self) -> (Moment, Int) {
  (@at, if @arrived_at is some(arrival) { arrival.micros() } else { Int.min_value() })
}

// Whether `a` is older than `b`, wherever they are in an answer.
pub spec fn is_older(a: Observation, b: Observation) -> Bool {
  if a.at != b.at { return a.at < b.at }
  b.arrived_at is some(later) and if a.arrived_at is some(earlier) { earlier < later } else { true }
}

pub spec fn is_oldest_first(history: [Observation]) -> Bool {
  history.sorted((a, b) => a.order_key() < b.order_key())
}

// The history oldest first. Observations that tie keep their order.
pub spec fn in_order(history: [Observation]) -> [Observation] {
  history.sorted_by(each => each.order_key())
}

// Whether the observation at position `i` is newer than the one at `j`.
pub spec fn is_newer_at(answer: [Observation], i: Int, j: Int) -> Bool {
  0 <= i < answer.size
    and 0 <= j < answer.size
    and (is_older(answer[j], answer[i]) or (j < i and not is_older(answer[i], answer[j])))
}

// The claims sort by `order_key`, so this says what order that is.
pub proof fn keys_are_in_order(a: Observation, b: Observation) {
  claim (a.order_key() < b.order_key()) == is_older(a, b)
}
