// Which version of each record counts. The claims say that in three ways, each for its own use.
import ./observations { Observation, is_late, is_newer_at }
import ./requests { Request }

// The observations that count, in the answer's order.
pub spec fn counted(answer: [Observation]) -> [Observation] {
  range_list(0, answer.size).filter(i => is_current_version(answer, i)).map(i => answer[i])
}

// Whether the observation at `i` has a value, and its record has no newer version. This is for a
// lookup's answer, which is in any order and has only what had arrived.
pub spec fn is_current_version(answer: [Observation], i: Int) -> Bool {
  0 <= i < answer.size and not answer[i].is_withdrawal and every j in 0..answer.size {
    not (is_same_record(answer[j], answer[i]) and is_newer_at(answer, j, i))
  }
}

// Whether the observation at `i` has a value and had arrived by `known_by`, and no later version of
// it had. This is for a source's whole history, which is oldest first.
pub spec fn was_current_at(sorted: [Observation], i: Int, known_by: Moment) -> Bool {
  0 <= i < sorted.size
    and not sorted[i].is_withdrawal
    and not is_late(sorted[i], known_by)
    and every j in i + 1..sorted.size {
      if is_same_record(sorted[j], sorted[i]) { is_late(sorted[j], known_by) }
    }
}

// Whether the observation at `i` was current at the request's known-by time, and is from a time
// that it asks for. The index looks for the last of these.
pub spec fn matches_request(sorted: [Observation], request: Request, i: Int) -> Bool {
  was_current_at(sorted, i, request.known_by) and request.covers(sorted[i].at)
}

pub spec fn is_same_record(a: Observation, b: Observation) -> Bool {
  a.id is not none and a.id == b.id and a.at == b.at
}

// Leaves each record's newest version, unless that's a withdrawal, and whatever has no ID.
pub fn current_versions(take answer: List<Observation>) -> List<Observation> {
  claim identical(result[..], counted(answer))

  // Whichever version is chosen, no record counts twice, and no withdrawal counts as a value.
  claim every j, each in result {
    not each.is_withdrawal and every i in 0..j { not is_same_record(result[i], each) }
  }

  if answer.all(observation => observation.id is none) { return answer }

  newest = newest_versions(answer)
  var current = List<Observation>()
  for position, observation in answer {
    invariant identical(
      current[..],
      range_list(0, position).filter(i => is_current_version(answer, i)).map(i => answer[i]),
    )

    is_replaced = observation.id is some(id) and newest[(observation.at, id)] != position
    prove is_current_version(answer, position)
      == (not is_replaced and not observation.is_withdrawal)
    if not is_replaced and not observation.is_withdrawal { current.push(observation) }
  }

  current
}

// Returns the position of each record's newest version, by the record's time and ID.
fn newest_versions(answer: [Observation]) -> Map<(Moment, Int), Size> {
  claim has_newest_of(result, answer, answer.size)

  var newest = Map<(Moment, Int), Size>()
  for position, observation in answer {
    invariant has_newest_of(newest, answer, position)

    id = observation.id else continue
    edit best = newest.get_or_insert((observation.at, id), position)
    if answer[best].order_key() <= observation.order_key() { best = position }
  }

  newest
}

// Whether `newest` leads from each record to its newest version among the first `count`.
spec fn has_newest_of(newest: Map<(Moment, Int), Size>, answer: [Observation], count: Int) -> Bool {
  count <= answer.size
    and (every record, best in newest {
      best < count and answer[best].at == record.0 and answer[best].id == record.1
    })
    and every i in 0..count {
      if answer[i].id is some(id) {
        newest.get((answer[i].at, id)) is some(best) and (best == i or is_newer_at(answer, best, i))
      }
    }
}
