// What a source's history is made of, and which version of each record counts.

// A raw value, and the time that it's about.
pub data Observation {
  at: Moment,
  value: F64,
  // When it became known. If there's no time here, it's known once its feature's delay has passed.
  arrived_at: Moment? = none,
  // Observations with the same source, time and ID are versions of one record.
  id: Int? = none,
  // If this is true, the observation cancels its record, and `value` isn't used. It needs an
  // arrival time, or nobody could tell when the record stopped counting.
  is_withdrawal: Bool = false,
} where not is_withdrawal or (id is not none and arrived_at is not none)

// Cancels the record that has this time and ID, until a newer version restores it.
pub fn Observation.withdrawal(at: Moment, id: Int, arrived_at: Moment) -> Observation {
  claim result.is_withdrawal and result.at == at and result.id == id
  claim result.arrived_at == arrived_at

  Observation { at, value: 0.0, arrived_at, id, is_withdrawal: true }
}

// Returns the observation's arrival time, if it has one that's later than `known_by`.
pub fn Observation.arrival_after(self, known_by: Moment) -> Moment? {
  arrival = try @arrived_at
  if arrival > known_by { arrival } else { none }
}

pub spec fn is_late(observation: Observation, known_by: Moment) -> Bool {
  observation.arrived_at is some(arrival) and arrival > known_by
}

// Of two observations, the one with the greater key is newer. If they tie, it's the later one in
// the lookup's answer.
pub fn Observation.order_key(self) -> (Moment, Int) {
  (@at, if @arrived_at is some(arrival) { arrival.micros() } else { Int.min_value() })
}

// Whether `a` is older than `b`, wherever they are in an answer.
pub spec fn is_older(a: Observation, b: Observation) -> Bool {
  if a.at != b.at { return a.at < b.at }
  b.arrived_at is some(later) and if a.arrived_at is some(earlier) { earlier < later } else { true }
}

pub spec fn is_oldest_first(history: [Observation]) -> Bool {
  history.sorted((a, b) => a.order_key() < b.order_key())
}

// Whether the observation at position `i` is newer than the one at `j`.
pub spec fn is_newer_at(answer: [Observation], i: Int, j: Int) -> Bool {
  0 <= i < answer.size
    and 0 <= j < answer.size
    and (is_older(answer[j], answer[i]) or (j < i and not is_older(answer[i], answer[j])))
}

// The claims sort by `order_key`, so this says what order that is.
pub proof fn keys_are_in_order(a: Observation, b: Observation) {
  claim (a.order_key() < b.order_key()) == is_older(a, b)
}

// The observations that count, in the answer's order.
pub spec fn counted(answer: [Observation]) -> [Observation] {
  range_list(0, answer.size).filter(i => counts(answer, i)).map(i => answer[i])
}

// Whether the observation at `i` has a value, and its record has no newer version.
pub spec fn counts(answer: [Observation], i: Int) -> Bool {
  0 <= i < answer.size and not answer[i].is_withdrawal and every j in 0..answer.size {
    not (is_same_record(answer[j], answer[i]) and is_newer_at(answer, j, i))
  }
}

pub spec fn is_same_record(a: Observation, b: Observation) -> Bool {
  a.id is not none and a.id == b.id and a.at == b.at
}

// Leaves each record's newest version, unless that's a withdrawal, and whatever has no ID.
pub fn current_versions(take answer: List<Observation>) -> List<Observation> {
  claim identical(result[..], counted(answer))

  // Whichever version is chosen, no record counts twice, and no withdrawal counts as a value.
  claim every j, each in result {
    not each.is_withdrawal and every i in 0..j { not is_same_record(result[i], each) }
  }

  if answer.all(observation => observation.id is none) { return answer }

  newest = newest_versions(answer)
  var current = List<Observation>()
  for position, observation in answer {
    invariant identical(
      current[..],
      range_list(0, position).filter(i => counts(answer, i)).map(i => answer[i]),
    )

    is_replaced = observation.id is some(id) and newest[(observation.at, id)] != position
    prove counts(answer, position) == (not is_replaced and not observation.is_withdrawal)
    if not is_replaced and not observation.is_withdrawal { current.push(observation) }
  }

  current
}

// Returns the position of each record's newest version, by the record's time and ID.
fn newest_versions(answer: [Observation]) -> Map<(Moment, Int), Size> {
  claim has_newest_of(result, answer, answer.size)

  var newest = Map<(Moment, Int), Size>()
  for position, observation in answer {
    invariant has_newest_of(newest, answer, position)

    id = observation.id else continue
    edit best = newest.get_or_insert((observation.at, id), position)
    if answer[best].order_key() <= observation.order_key() { best = position }
  }

  newest
}

// Whether `newest` leads from each record to its newest version among the first `count`.
spec fn has_newest_of(newest: Map<(Moment, Int), Size>, answer: [Observation], count: Int) -> Bool {
  count <= answer.size
    and (every record, best in newest {
      best < count and answer[best].at == record.0 and answer[best].id == record.1
    })
    and every i in 0..count {
      if answer[i].id is some(id) {
        newest.get((answer[i].at, id)) is some(best) and (best == i or is_newer_at(answer, best, i))
      }
    }
}
