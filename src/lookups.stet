// Asks the caller's lookup for a source's history, and turns the answer into a raw feature's value.
import ./features { Raw, Reading }

// A raw value, and the time that it's about. Its feature's delay says how much later it's known.
pub data Observation { at: Moment, value: F64 }

// What a lookup is asked for: the values of `source` up to and including `cutoff`.
pub data Request {
  source: Str,
  cutoff: Moment,
  // If there's a time here, only values that are later than it are needed.
  after: Moment?,
  // If this is true, only the newest value is needed.
  is_latest_only: Bool,
}

// Whether a value with this time is among those that are asked for.
pub fn Request.covers(self, at: Moment) -> Bool {
  claim result == not (at > @cutoff or (@after is some(start) and at <= start))

  at <= @cutoff and if @after is some(start) { at > start } else { true }
}

// A lookup returned a value from after its cutoff.
pub data FutureValue { source: Text, cutoff: Moment, at: Moment }

FutureValue is Shown {
  fn text(self) -> Text {
    "the lookup of {@source} returned a value from {@at}, after its cutoff of {@cutoff}"
  }
}

// Returns a raw feature's value at a cutoff.
pub fn read_raw<E>(
  raw: Raw,
  cutoff: Moment,
  lookup: readonly fn(Request) -> List<Observation> fails E,
) -> F64? fails E | FutureValue {
  claim before call_lookup(request, _) { request.source == raw.source and request.cutoff == cutoff }
  claim before value_of(_, _, history) {
    every observation in history { observation.at <= cutoff }
  }

  request = request_for(raw, cutoff)
  history = call_lookup(request, lookup)
  if history.first_where(observation => observation.at > cutoff) is some(late) {
    fail FutureValue { source: raw.source, cutoff, at: late.at }
  }

  value_of(raw.reading, request, history)
}

// A claim can't name a parameter's calls, so every call of the lookup goes through here.
pub fn call_lookup<E>(
  request: Request,
  lookup: readonly fn(Request) -> List<Observation> fails E,
) -> List<Observation> fails E {
  lookup(request)
}

fn request_for(raw: Raw, cutoff: Moment) -> Request {
  after = match raw.reading {
    :latest => none
    // This is none if the window begins before the first Moment, and so takes in all of history.
    :rolling(rolling) => Moment.checked_from_micros(cutoff.micros() - rolling.window.micros())
  }

  Request { source: raw.source, cutoff, after, is_latest_only: raw.reading is :latest }
}

// The history may be in any order, and go back further than was asked. Of values with the same
// time, the one that's later in the list counts as newer.
fn value_of(reading: Reading, request: Request, take history: List<Observation>) -> F64? {
  history.retain(observation => request.covers(observation.at))
  history.sort_by(observation => observation.at)
  match reading {
    :latest => history.last()?.value
    :rolling(rolling) => rolling.summarize(history.map(observation => observation.value))
  }
}
