// What the caller's lookup is asked for.
import ./features { Raw }
import ./observations { Observation, is_late }
import ./time_limits { last_moment }

// What a lookup is asked for: the observations of `source` up to and including `cutoff`, as they
// were known at `known_by`.
pub data Request {
  source: Str,
  cutoff: Moment,
  // If there's a time here, only values that are later than it are needed.
  after: Moment?,
  // If this is true, only the newest value is needed. That may be older than the newest
  // observation, since records can be withdrawn.
  is_latest_only: Bool,
  // Nothing may be returned that arrived later than this. The package always sets it, and the
  // default is for programs that build a request of their own.
  known_by: Moment = last_moment,
}

// Whether a value with this time is among those that are asked for.
pub fn Request.covers(self, at: Moment) -> Bool {
  claim result == not (at > @cutoff or (@after is some(start) and at <= start))

  at <= @cutoff and if @after is some(start) { at > start } else { true }
}

// Whether the observation is among those that are asked for, by both its time and its arrival.
pub fn Request.includes(self, observation: Observation) -> Bool {
  claim result == (@covers(observation.at) and not is_late(observation, @known_by))

  @covers(observation.at) and observation.arrival_after(@known_by) is none
}

pub fn request_for(raw: Raw, cutoff: Moment, known_by: Moment) -> Request {
  after = match raw.reading {
    :latest => none
    // This is none if the window begins before the first Moment, and so takes in all of history.
    :rolling(rolling) => Moment.checked_from_micros(cutoff.micros() - rolling.window.micros())
  }

  Request { source: raw.source, cutoff, after, is_latest_only: raw.reading is :latest, known_by }
}
