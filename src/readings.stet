// Works out a raw feature's value from a lookup's answer.
import ./answers { FutureValue, LateArrival, check_answer }
import ./features { Reading }
import ./observations { Observation, in_order, is_newer_at }
import ./raw_values { is_newest, was_all_known }
import ./requests { Request }
import ./versions { counted, current_versions }

// Checks an answer, and returns the records that its value is read from. A window's are oldest
// first, and a latest value's end with the newest. The answer may be in any order, and go back
// further than was asked.
//
// It's inline because a call would add about 5% to a latest value from the index.
pub inline fn records_from(request: Request, take answer: List<Observation>) -> List<Observation>
    fails FutureValue | LateArrival {
  spec covered = (old answer).filter(each => request.covers(each.at))
  claim succeeds == was_all_known(request, answer)
  claim if succeeds { was_all_known(request, result) }
  claim if succeeds {
    if request.is_latest_only {
      is_newest(counted(covered), result.last()?.value)
    } else {
      identical(result[..], in_order(counted(covered)))
    }
  }

  // For speed, this one pass stands in for the five below: the checks of times and of arrivals, the
  // trim to the window, the choice of versions and the ordering. None would have anything to do.
  if is_plain_and_in_order(request, answer) {
    prove identical(covered[..], answer[..])
    prove identical(counted(answer), answer[..])
    prove identical(in_order(answer), answer[..])
    return answer
  }

  check_answer(request, answer)
  answer.retain(observation => request.covers(observation.at))
  var records = current_versions(answer)
  if request.is_latest_only { end_at_newest(edit records) } else { sort_oldest_first(edit records) }
  records
}

// The records are those that `records_from` gave for this reading's request.
pub fn value_of(reading: Reading, records: [Observation]) -> F64? {
  match reading {
    :latest => records.last()?.value
    :rolling(rolling) => rolling.summarize(records.map(record => record.value))
  }
}

// Whether the answer has no arrival times or IDs, is oldest first, and is all within the request.
fn is_plain_and_in_order(request: Request, answer: [Observation]) -> Bool {
  claim if result {
    every i, each in answer {
      request.covers(each.at)
        and each.arrived_at is none
        and each.id is none
        and every j in 0..i { answer[j].at <= each.at }
    }
  }

  var previous = answer.first()?.at else return true
  if not request.covers(previous) { return false }
  for position, observation in answer {
    invariant every i in 0..position {
      answer[i].arrived_at is none
        and answer[i].id is none
        and answer[0].at <= answer[i].at <= previous
        and every j in 0..i { answer[j].at <= answer[i].at }
    }

    if observation.arrived_at is not none or observation.id is not none { return false }
    if observation.at < previous { return false }
    previous = observation.at
  }

  request.covers(previous)
}

// Drops whatever comes after the newest record, which is quicker than sorting.
fn end_at_newest(edit records: List<Observation>) {
  claim is_newest(old records, records.last()?.value)
  claim records.size <= (old records).size and identical(records[..], (old records)[..records.size])

  if records.is_empty() { return }
  var best = 0
  for position, record in records {
    invariant every j in 0..position { j == best or is_newer_at(records, best, j) }

    if records[best].order_key() <= record.order_key() { best = position }
  }

  records.truncate(best + 1)
}

fn sort_oldest_first(edit records: List<Observation>) {
  spec sorted = in_order(old records)
  claim identical(records[..], sorted)

  spec unsorted = records
  if records.all(record => record.arrived_at is none) {
    // This is the same order, and a key of one number sorts faster.
    records.sort_by_int(record => record.at.micros())
    prove identical(records[..], sorted) by {
      stable_sorts_agree(records, sorted, unsorted, (a, b) => a.order_key() < b.order_key())
    }
  } else {
    records.sort_by(record => record.order_key())
  }
}
