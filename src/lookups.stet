// Asks the caller's lookup for a source's history, and turns the answer into a raw feature's value.
import ./features { Raw, Reading }

// A raw value, and the time that it's about. Its feature's delay says how much later it's known.
pub data Observation { at: Moment, value: F64 }

// What a lookup is asked for: the values of `source` up to and including `cutoff`.
pub data Request {
  source: Str,
  cutoff: Moment,
  // If there's a time here, only values that are later than it are needed.
  after: Moment?,
  // If this is true, only the newest value is needed.
  is_latest_only: Bool,
}

// Whether a value with this time is among those that are asked for.
pub fn Request.covers(self, at: Moment) -> Bool {
  claim result == not (at > @cutoff or (@after is some(start) and at <= start))

  at <= @cutoff and if @after is some(start) { at > start } else { true }
}

// A lookup returned a value from after its cutoff.
pub data FutureValue { source: Text, cutoff: Moment, at: Moment }

FutureValue is Shown {
  fn text(self) -> Text {
    "the lookup of {@source} returned a value from {@at}, after its cutoff of {@cutoff}"
  }
}

// Whether the lookup was asked for a raw feature at this cutoff, and `value` is from its answer.
pub spec fn was_read(raw: Raw, cutoff: Int, value: F64?) -> Bool {
  any call_lookup(request, _) returned answer {
    request.cutoff.micros() == cutoff
      and asks_for(raw, request)
      and is_read_from(raw.reading, request.cutoff, answer, value)
  }
}

// Whether the lookup has failed, or has returned a value from after its cutoff.
pub spec fn has_lookup_gone_wrong() -> Bool {
  call_lookup failed _ or any call_lookup(request, _) returned answer {
    any observation in answer { observation.at > request.cutoff }
  }
}

// Whether the request asks for just what a raw feature needs at its cutoff.
spec fn asks_for(raw: Raw, request: Request) -> Bool {
  request.source == raw.source and is_window_of(raw.reading, request)
}

spec fn is_window_of(reading: Reading, request: Request) -> Bool {
  match reading {
    :latest => request.is_latest_only and request.after is none
    :rolling(rolling) => {
      start = request.cutoff.micros() - rolling.window.micros()
      not request.is_latest_only
        and if request.after is some(after) { after.micros() == start } else { start < -(1 << 59) }
    }
  }
}

// Whether `value` is what a raw feature reads from a lookup's answer, which has nothing from after
// the cutoff.
spec fn is_read_from(reading: Reading, cutoff: Moment, answer: [Observation], value: F64?) -> Bool {
  (every observation in answer { observation.at <= cutoff }) and match reading {
    :latest => is_newest(answer, value)
    :rolling(rolling) => {
      identical(value, rolling.summarize(values_by_time(in_window(answer, cutoff, rolling.window))))
    }
  }
}

spec fn in_window(answer: [Observation], cutoff: Moment, window: Duration) -> [Observation] {
  answer.filter(each => cutoff.micros() - window.micros() < each.at.micros() <= cutoff.micros())
}

spec fn values_by_time(observations: [Observation]) -> [F64] {
  observations.sorted_by(each => each.at).map(each => each.value)
}

spec fn is_newest(answer: [Observation], value: F64?) -> Bool {
  if value is some(number) {
    any i, chosen in answer {
      identical(chosen.value, number)
        and every j, other in answer { other.at < chosen.at or (other.at == chosen.at and j <= i) }
    }
  } else {
    answer.is_empty()
  }
}

// Returns a raw feature's value at a cutoff.
pub fn read_raw<E>(
  raw: Raw,
  cutoff: Moment,
  lookup: readonly fn(Request) -> List<Observation> fails E,
) -> F64? fails E | FutureValue {
  // A `proved require` on a pub function would have every importer prove this package again.
  require if raw.reading is :rolling(rolling) { rolling.window > 0s }
  claim before call_lookup(request, _) { request.source == raw.source and request.cutoff == cutoff }
  claim before value_of(_, _, history) {
    every observation in history { observation.at <= cutoff }
  }

  claim before call_lookup(request, _) { asks_for(raw, request) }
  claim if succeeds { was_read(raw, cutoff.micros(), result) }
  claim fails == has_lookup_gone_wrong()

  request = request_for(raw, cutoff)
  history = call_lookup(request, lookup)
  if history.first_where(observation => observation.at > cutoff) is some(late) {
    fail FutureValue { source: raw.source, cutoff, at: late.at }
  }

  value_of(raw.reading, request, history)
}

// A claim can't name a parameter's calls, so every call of the lookup goes through here.
pub fn call_lookup<E>(
  request: Request,
  lookup: readonly fn(Request) -> List<Observation> fails E,
) -> List<Observation> fails E {
  // This only covers a lookup that uses no ports, since another may not give one answer twice.
  claim if succeeds { identical(result, lookup(request)) }

  lookup(request)
}

fn request_for(raw: Raw, cutoff: Moment) -> Request {
  after = match raw.reading {
    :latest => none
    // This is none if the window begins before the first Moment, and so takes in all of history.
    :rolling(rolling) => Moment.checked_from_micros(cutoff.micros() - rolling.window.micros())
  }

  Request { source: raw.source, cutoff, after, is_latest_only: raw.reading is :latest }
}

// The history may be in any order, and go back further than was asked. Of values with the same
// time, the one that's later in the list counts as newer.
fn value_of(reading: Reading, request: Request, take history: List<Observation>) -> F64? {
  proved require is_window_of(reading, request)
  proved require every observation in history { observation.at <= request.cutoff }
  claim is_read_from(reading, request.cutoff, history, result)

  history.retain(observation => request.covers(observation.at))

  match reading {
    :latest => newest(history)
    :rolling(rolling) => rolling.summarize(oldest_first(history))
  }
}

fn newest(take history: List<Observation>) -> F64? {
  claim is_newest(history, result)

  history.sort_by(observation => observation.at)
  history.last()?.value
}

fn oldest_first(take history: List<Observation>) -> List<F64> {
  claim identical(result[..], values_by_time(history))

  history.sort_by(observation => observation.at)
  history.map(observation => observation.value)
}
