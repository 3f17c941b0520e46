// Asks the caller's lookup for a source's history, and turns the answer into a raw feature's value.
import ./features { Raw, Reading }
import ./observations { Observation, counted, current_versions, is_late, is_newer_at }

const last_moment = Moment.checked_from_micros(1 << 59) else panic("it's in range")

// What a lookup is asked for: the observations of `source` up to and including `cutoff`, as they
// were known at `known_by`.
pub data Request {
  source: Str,
  cutoff: Moment,
  // If there's a time here, only values that are later than it are needed.
  after: Moment?,
  // If this is true, only the newest value is needed. That may be older than the newest
  // observation, since records can be withdrawn.
  is_latest_only: Bool,
  // Nothing may be returned that arrived later than this. The package always sets it, and the
  // default is for programs that build a request of their own.
  known_by: Moment = last_moment,
}

// Whether a value with this time is among those that are asked for.
pub fn Request.covers(self, at: Moment) -> Bool {
  claim result == not (at > @cutoff or (@after is some(start) and at <= start))

  at <= @cutoff and if @after is some(start) { at > start } else { true }
}

// Whether the observation is among those that are asked for, by both its time and its arrival.
pub fn Request.includes(self, observation: Observation) -> Bool {
  claim result == (@covers(observation.at) and not is_late(observation, @known_by))

  @covers(observation.at) and observation.arrival_after(@known_by) is none
}

// A lookup returned a value from after its cutoff.
pub data FutureValue { source: Text, cutoff: Moment, at: Moment }

FutureValue is Shown {
  fn text(self) -> Text {
    "the lookup of {@source} returned a value from {@at}, after its cutoff of {@cutoff}"
  }
}

// A lookup returned an observation that arrived after its known-by time.
pub data LateArrival { source: Text, known_by: Moment, arrived_at: Moment }

LateArrival is Shown {
  fn text(self) -> Text {
    "the lookup of {@source} returned an observation that arrived at {@arrived_at},"
      + " after its known-by time of {@known_by}"
  }
}

// Whether the lookup was asked for a raw feature at these times, and `value` is from its answer.
pub spec fn was_read(raw: Raw, cutoff: Int, known_by: Int, value: F64?) -> Bool {
  any call_lookup(request, _) returned answer {
    request.cutoff.micros() == cutoff
      and request.known_by.micros() == known_by
      and asks_for(raw, request)
      and was_all_known(request, answer)
      and is_read_from(raw.reading, request.cutoff, answer, value)
  }
}

// Whether the lookup has failed, or has returned something that wasn't known yet.
pub spec fn has_lookup_gone_wrong() -> Bool {
  call_lookup failed _
    or any call_lookup(request, _) returned answer { not was_all_known(request, answer) }
}

// Whether nothing in the answer is from after the cutoff, or arrived after the known-by time.
spec fn was_all_known(request: Request, answer: [Observation]) -> Bool {
  every observation in answer {
    observation.at <= request.cutoff and not is_late(observation, request.known_by)
  }
}

// Whether the request asks for just what a raw feature needs at its cutoff.
spec fn asks_for(raw: Raw, request: Request) -> Bool {
  request.source == raw.source and is_window_of(raw.reading, request)
}

pub spec fn is_window_of(reading: Reading, request: Request) -> Bool {
  match reading {
    :latest => request.is_latest_only and request.after is none
    :rolling(rolling) => {
      start = request.cutoff.micros() - rolling.window.micros()
      not request.is_latest_only
        and if request.after is some(after) { after.micros() == start } else { start < -(1 << 59) }
    }
  }
}

// Whether `value` is what a raw feature reads from a lookup's answer, which has nothing from after
// the cutoff.
pub spec fn is_read_from(
  reading: Reading,
  cutoff: Moment,
  answer: [Observation],
  value: F64?,
) -> Bool {
  (every observation in answer { observation.at <= cutoff }) and match reading {
    :latest => is_newest(counted(answer), value)
    :rolling(rolling) => {
      current = counted(in_window(answer, cutoff, rolling.window))
      identical(value, rolling.summarize(values_by_time(current)))
    }
  }
}

pub spec fn in_window(answer: [Observation], cutoff: Moment, window: Duration) -> [Observation] {
  answer.filter(each => cutoff.micros() - window.micros() < each.at.micros() <= cutoff.micros())
}

pub spec fn values_by_time(observations: [Observation]) -> [F64] {
  observations.sorted_by(each => each.order_key()).map(each => each.value)
}

pub spec fn is_newest(answer: [Observation], value: F64?) -> Bool {
  if value is some(number) {
    any i, chosen in answer {
      identical(chosen.value, number)
        and every j in 0..answer.size { j == i or is_newer_at(answer, i, j) }
    }
  } else {
    answer.is_empty()
  }
}

// Returns a raw feature's value at a cutoff, as it was known at `known_by`.
pub fn read_raw<E>(
  raw: Raw,
  cutoff: Moment,
  known_by: Moment,
  lookup: readonly fn(Request) -> List<Observation> fails E,
) -> F64? fails E | FutureValue | LateArrival {
  // A `proved require` on a pub function would have every importer prove this package again.
  require if raw.reading is :rolling(rolling) { rolling.window > 0s }
  claim before call_lookup(request, _) {
    request.source == raw.source and request.cutoff == cutoff and request.known_by == known_by
  }

  claim before value_of(_, _, history) {
    every observation in history {
      observation.at <= cutoff and not is_late(observation, known_by)
    }
  }

  claim before value_of_ready(_, _, history) {
    every observation in history {
      observation.at <= cutoff and not is_late(observation, known_by)
    }
  }

  claim before call_lookup(request, _) { asks_for(raw, request) }
  claim if succeeds { was_read(raw, cutoff.micros(), known_by.micros(), result) }
  claim fails == has_lookup_gone_wrong()

  request = request_for(raw, cutoff, known_by)
  history = call_lookup(request, lookup)
  if is_ready(request, history) { return value_of_ready(raw.reading, request, history) }
  check_answer(request, history)
  value_of(raw.reading, request, history)
}

// Refuses an answer that holds anything which wasn't known yet.
fn check_answer(request: Request, answer: [Observation]) fails FutureValue | LateArrival {
  claim succeeds == was_all_known(request, answer)

  // A late arrival is only reported if it's real, and nothing is from after the cutoff.
  claim if fails LateArrival(late) {
    late.source == request.source
      and late.known_by == request.known_by
      and late.arrived_at > request.known_by
      and (any each in answer { each.arrived_at == late.arrived_at })
      and every each in answer { each.at <= request.cutoff }
  }

  Request { source, cutoff, known_by, .. } = request
  if answer.first_where(observation => observation.at > cutoff) is some(future) {
    fail FutureValue { source, cutoff, at: future.at }
  }

  for observation in answer {
    if observation.arrival_after(known_by) is some(arrived_at) {
      fail LateArrival { source, known_by, arrived_at }
    }
  }
}

// A claim can't name a parameter's calls, so every call of the lookup goes through here.
pub fn call_lookup<E>(
  request: Request,
  lookup: readonly fn(Request) -> List<Observation> fails E,
) -> List<Observation> fails E {
  // This only covers a lookup that uses no ports, since another may not give one answer twice.
  claim if succeeds { identical(result, lookup(request)) }

  lookup(request)
}

fn request_for(raw: Raw, cutoff: Moment, known_by: Moment) -> Request {
  after = match raw.reading {
    :latest => none
    // This is none if the window begins before the first Moment, and so takes in all of history.
    :rolling(rolling) => Moment.checked_from_micros(cutoff.micros() - rolling.window.micros())
  }

  Request { source: raw.source, cutoff, after, is_latest_only: raw.reading is :latest, known_by }
}

// The history may be in any order, and go back further than was asked.
fn value_of(reading: Reading, request: Request, take history: List<Observation>) -> F64? {
  proved require is_window_of(reading, request)
  proved require every observation in history { observation.at <= request.cutoff }
  claim is_read_from(reading, request.cutoff, history, result)

  history.retain(observation => request.covers(observation.at))
  current = current_versions(history)

  match reading {
    :latest => newest(current)
    :rolling(rolling) => rolling.summarize(oldest_first(current))
  }
}

// Whether the history is in order and in the window already, and has no arrival times or IDs. This
// one pass then stands in for five, which keeps such histories fast.
fn is_ready(request: Request, history: [Observation]) -> Bool {
  claim if result { is_plain_and_in_order(request, history) }

  var previous = history.first()?.at else return true
  if not request.covers(previous) { return false }
  for position, observation in history {
    invariant every i in 0..position {
      history[i].arrived_at is none
        and history[i].id is none
        and history[0].at <= history[i].at <= previous
        and every j in 0..i { history[j].at <= history[i].at }
    }

    if observation.arrived_at is not none or observation.id is not none { return false }
    if observation.at < previous { return false }
    previous = observation.at
  }

  request.covers(previous)
}

spec fn is_plain_and_in_order(request: Request, history: [Observation]) -> Bool {
  every i, each in history {
    request.covers(each.at)
      and each.arrived_at is none
      and each.id is none
      and every j in 0..i { history[j].at <= each.at }
  }
}

fn value_of_ready(reading: Reading, request: Request, history: [Observation]) -> F64? {
  proved require is_window_of(reading, request) and is_plain_and_in_order(request, history)
  claim is_read_from(reading, request.cutoff, history, result)

  // Choosing versions and sorting would both leave this history as it is.
  prove identical(history.filter(each => request.covers(each.at))[..], history)
  prove identical(counted(history), history)
  prove identical(history.sorted_by(each => each.order_key())[..], history)

  match reading {
    :latest => history.last()?.value
    :rolling(rolling) => rolling.summarize(history.map(observation => observation.value))
  }
}

fn newest(history: [Observation]) -> F64? {
  claim is_newest(history, result)

  if history.is_empty() { return none }
  var best = 0
  for position, observation in history {
    invariant every j in 0..position { j == best or is_newer_at(history, best, j) }

    if history[best].order_key() <= observation.order_key() { best = position }
  }

  history[best].value
}

fn oldest_first(take history: List<Observation>) -> List<F64> {
  claim identical(result[..], values_by_time(history))

  spec unsorted = history
  if history.all(observation => observation.arrived_at is none) {
    // This is the same order, and a key of one number sorts faster.
    history.sort_by_int(observation => observation.at.micros())
    prove identical(history[..], unsorted.sorted_by(each => each.order_key())[..]) by {
      stable_sorts_agree(
        history,
        unsorted.sorted_by(each => each.order_key()),
        unsorted,
        (a, b) => a.order_key() < b.order_key(),
      )
    }
  } else {
    history.sort_by(observation => observation.order_key())
  }

  history.map(observation => observation.value)
}
