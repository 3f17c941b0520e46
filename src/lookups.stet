// Asks the caller's lookup for a source's history, and turns the answer into a raw feature's value.
import ./features { Raw, Reading }
import ./observations { Observation, counted, current_versions, is_late, is_newer_at }

const last_moment = Moment.checked_from_micros(1 << 59) else panic("it's in range")

// What a lookup is asked for: the observations of `source` up to and including `cutoff`, as they
// were known at `known_by`.
pub data Request {
  source: Str,
  cutoff: Moment,
  // If there's a time here, only values that are later than it are needed.
  after: Moment?,
  // If this is true, only the newest value is needed. That may be older than the newest
  // observation, since records can be withdrawn.
  is_latest_only: Bool,
  // Nothing may be returned that arrived later than this. The package always sets it, and the
  // default is for programs that build a request of their own.
  known_by: Moment = last_moment,
}

// Whether a value with this time is among those that are asked for.
pub fn Request.covers(self, at: Moment) -> Bool {
  claim result == not (at > @cutoff or (@after is some(start) and at <= start))

  at <= @cutoff and if @after is some(start) { at > start } else { true }
}

// Whether the observation is among those that are asked for, by both its time and its arrival.
pub fn Request.includes(self, observation: Observation) -> Bool {
  claim result == (@covers(observation.at) and not is_late(observation, @known_by))

  @covers(observation.at) and observation.arrival_after(@known_by) is none
}

// A lookup returned a value from after its cutoff.
pub data FutureValue { source: Text, cutoff: Moment, at: Moment }

FutureValue is Shown {
  fn text(self) -> Text {
    "the lookup of {@source} returned a value from {@at}, after its cutoff of {@cutoff}"
  }
}

// A lookup returned an observation that arrived after its known-by time.
pub data LateArrival { source: Text, known_by: Moment, arrived_at: Moment }

LateArrival is Shown {
  fn text(self) -> Text {
    "the lookup of {@source} returned an observation that arrived at {@arrived_at},"
      + " after its known-by time of {@known_by}"
  }
}

// Whether the lookup was asked for a raw feature at these times, and `value` is from its answer.
pub spec fn was_read(raw: Raw, cutoff: Int, known_by: Int, value: F64?) -> Bool {
  any call_lookup(request, _) returned answer {
    request.cutoff.micros() == cutoff
      and request.known_by.micros() == known_by
      and asks_for(raw, request)
      and was_all_known(request, answer)
      and is_read_from(raw.reading, request.cutoff, answer, value)
  }
}

// Whether the lookup has failed, or has returned something that wasn't known yet.
pub spec fn has_lookup_gone_wrong() -> Bool {
  call_lookup failed _
    or any call_lookup(request, _) returned answer { not was_all_known(request, answer) }
}

// Whether nothing in the answer is from after the cutoff, or arrived after the known-by time.
spec fn was_all_known(request: Request, answer: [Observation]) -> Bool {
  every observation in answer {
    observation.at <= request.cutoff and not is_late(observation, request.known_by)
  }
}

// Whether the request asks for just what a raw feature needs at its cutoff.
spec fn asks_for(raw: Raw, request: Request) -> Bool {
  request.source == raw.source and is_window_of(raw.reading, request)
}

pub spec fn is_window_of(reading: Reading, request: Request) -> Bool {
  match reading {
    :latest => request.is_latest_only and request.after is none
    :rolling(rolling) => {
      start = request.cutoff.micros() - rolling.window.micros()
      not request.is_latest_only
        and if request.after is some(after) { after.micros() == start } else { start < -(1 << 59) }
    }
  }
}

// Whether `value` is what a raw feature reads from a lookup's answer, which has nothing from after
// the cutoff.
pub spec fn is_read_from(
  reading: Reading,
  cutoff: Moment,
  answer: [Observation],
  value: F64?,
) -> Bool {
  (every observation in answer { observation.at <= cutoff }) and match reading {
    :latest => is_newest(counted(answer), value)
    :rolling(rolling) => {
      current = counted(in_window(answer, cutoff, rolling.window))
      identical(value, rolling.summarize(values_by_time(current)))
    }
  }
}

pub spec fn in_window(answer: [Observation], cutoff: Moment, window: Duration) -> [Observation] {
  answer.filter(each => cutoff.micros() - window.micros() < each.at.micros() <= cutoff.micros())
}

pub spec fn values_by_time(observations: [Observation]) -> [F64] {
  observations.sorted_by(each => each.order_key()).map(each => each.value)
}

pub spec fn is_newest(answer: [Observation], value: F64?) -> Bool {
  if value is some(number) {
    any i, chosen in answer {
      identical(chosen.value, number)
        and every j in 0..answer.size { j == i or is_newer_at(answer, i, j) }
    }
  } else {
    answer.is_empty()
  }
}

// Returns a raw feature's value at a cutoff, as it was known at `known_by`.
pub fn read_raw<E>(
  raw: Raw,
  cutoff: Moment,
  known_by: Moment,
  lookup: readonly fn(Request) -> List<Observation> fails E,
) -> F64? fails E | FutureValue | LateArrival {
  // A `proved require` on a pub function would have every importer prove this package again.
  require if raw.reading is :rolling(rolling) { rolling.window > 0s }
  claim before call_lookup(request, _) {
    request.source == raw.source and request.cutoff == cutoff and request.known_by == known_by
  }

  // No value is worked out until the whole answer has passed, or from anything that wasn't known.
  claim before value_of(_, records) {
    not has_lookup_gone_wrong()
      and every record in records { record.at <= cutoff and not is_late(record, known_by) }
  }

  claim before call_lookup(request, _) { asks_for(raw, request) }
  claim if succeeds { was_read(raw, cutoff.micros(), known_by.micros(), result) }
  claim fails == has_lookup_gone_wrong()

  request = request_for(raw, cutoff, known_by)
  answer = call_lookup(request, lookup)
  value_of(raw.reading, records_from(request, answer))
}

// Refuses an answer that holds anything which wasn't known yet.
fn check_answer(request: Request, answer: [Observation]) fails FutureValue | LateArrival {
  claim succeeds == was_all_known(request, answer)

  // A late arrival is only reported if it's real, and nothing is from after the cutoff.
  claim if fails LateArrival(late) {
    late.source == request.source
      and late.known_by == request.known_by
      and late.arrived_at > request.known_by
      and (any each in answer { each.arrived_at == late.arrived_at })
      and every each in answer { each.at <= request.cutoff }
  }

  Request { source, cutoff, known_by, .. } = request
  if answer.first_where(observation => observation.at > cutoff) is some(future) {
    fail FutureValue { source, cutoff, at: future.at }
  }

  for observation in answer {
    if observation.arrival_after(known_by) is some(arrived_at) {
      fail LateArrival { source, known_by, arrived_at }
    }
  }
}

// A claim can't name a parameter's calls, so every call of the lookup goes through here.
pub fn call_lookup<E>(
  request: Request,
  lookup: readonly fn(Request) -> List<Observation> fails E,
) -> List<Observation> fails E {
  // This only covers a lookup that uses no ports, since another may not give one answer twice.
  claim if succeeds { identical(result, lookup(request)) }

  lookup(request)
}

fn request_for(raw: Raw, cutoff: Moment, known_by: Moment) -> Request {
  after = match raw.reading {
    :latest => none
    // This is none if the window begins before the first Moment, and so takes in all of history.
    :rolling(rolling) => Moment.checked_from_micros(cutoff.micros() - rolling.window.micros())
  }

  Request { source: raw.source, cutoff, after, is_latest_only: raw.reading is :latest, known_by }
}

// Checks an answer, and returns the records that its value is read from. A window's are oldest
// first, and a latest value's end with the newest. The answer may be in any order, and go back
// further than was asked.
//
// It's inline because a call would add about 5% to a latest value from the index.
inline fn records_from(request: Request, take answer: List<Observation>) -> List<Observation>
    fails FutureValue | LateArrival {
  spec covered = (old answer).filter(each => request.covers(each.at))
  claim succeeds == was_all_known(request, answer)
  claim if succeeds { was_all_known(request, result) }
  claim if succeeds {
    if request.is_latest_only {
      is_newest(counted(covered), result.last()?.value)
    } else {
      identical(result[..], counted(covered).sorted_by(each => each.order_key())[..])
    }
  }

  // For speed, this one pass stands in for the five below: the checks of times and of arrivals, the
  // trim to the window, the choice of versions and the ordering. None would have anything to do.
  if is_plain_and_in_order(request, answer) {
    prove identical(covered[..], answer[..])
    prove identical(counted(answer), answer[..])
    prove identical(answer.sorted_by(each => each.order_key())[..], answer[..])
    return answer
  }

  check_answer(request, answer)
  answer.retain(observation => request.covers(observation.at))
  var records = current_versions(answer)
  if request.is_latest_only { end_at_newest(edit records) } else { sort_oldest_first(edit records) }
  records
}

fn value_of(reading: Reading, records: [Observation]) -> F64? {
  match reading {
    :latest => records.last()?.value
    :rolling(rolling) => rolling.summarize(records.map(record => record.value))
  }
}

// Whether the answer has no arrival times or IDs, is oldest first, and is all within the request.
fn is_plain_and_in_order(request: Request, answer: [Observation]) -> Bool {
  claim if result {
    every i, each in answer {
      request.covers(each.at)
        and each.arrived_at is none
        and each.id is none
        and every j in 0..i { answer[j].at <= each.at }
    }
  }

  var previous = answer.first()?.at else return true
  if not request.covers(previous) { return false }
  for position, observation in answer {
    invariant every i in 0..position {
      answer[i].arrived_at is none
        and answer[i].id is none
        and answer[0].at <= answer[i].at <= previous
        and every j in 0..i { answer[j].at <= answer[i].at }
    }

    if observation.arrived_at is not none or observation.id is not none { return false }
    if observation.at < previous { return false }
    previous = observation.at
  }

  request.covers(previous)
}

// Drops whatever comes after the newest record, which is quicker than sorting.
fn end_at_newest(edit records: List<Observation>) {
  claim is_newest(old records, records.last()?.value)
  claim records.size <= (old records).size and identical(records[..], (old records)[..records.size])

  if records.is_empty() { return }
  var best = 0
  for position, record in records {
    invariant every j in 0..position { j == best or is_newer_at(records, best, j) }

    if records[best].order_key() <= record.order_key() { best = position }
  }

  records.truncate(best + 1)
}

fn sort_oldest_first(edit records: List<Observation>) {
  spec sorted = (old records).sorted_by(each => each.order_key())
  claim identical(records[..], sorted[..])

  spec unsorted = records
  if records.all(record => record.arrived_at is none) {
    // This is the same order, and a key of one number sorts faster.
    records.sort_by_int(record => record.at.micros())
    prove identical(records[..], sorted[..]) by {
      stable_sorts_agree(records, sorted, unsorted, (a, b) => a.order_key() < b.order_key())
    }
  } else {
    records.sort_by(record => record.order_key())
  }
}
