// The words that the claims use for a raw feature's value. They say what the lookup was asked for,
// and how the value follows from its answer.
import ./features { Raw, Reading }
import ./lookups { call_lookup }
import ./observations { Observation, in_order, is_late, is_newer_at }
import ./requests { Request }
import ./time_limits { first_moment }
import ./versions { counted }

// Whether the lookup was asked for a raw feature at these times, and `value` is from its answer.
pub spec fn was_read(raw: Raw, cutoff: Int, known_by: Int, value: F64?) -> Bool {
  any call_lookup(request, _) returned answer {
    request.cutoff.micros() == cutoff
      and request.known_by.micros() == known_by
      and asks_for(raw, request)
      and was_all_known(request, answer)
      and is_read_from(raw.reading, request.cutoff, answer, value)
  }
}

// Whether the lookup has failed, or has returned something that wasn't known yet.
pub spec fn has_lookup_gone_wrong() -> Bool {
  call_lookup failed _
    or any call_lookup(request, _) returned answer { not was_all_known(request, answer) }
}

// Whether nothing in the answer is from after the cutoff, or arrived after the known-by time.
pub spec fn was_all_known(request: Request, answer: [Observation]) -> Bool {
  every observation in answer {
    observation.at <= request.cutoff and not is_late(observation, request.known_by)
  }
}

// Whether the request asks for just what a raw feature needs at its cutoff.
pub spec fn asks_for(raw: Raw, request: Request) -> Bool {
  request.source == raw.source and is_window_of(raw.reading, request)
}

pub spec fn is_window_of(reading: Reading, request: Request) -> Bool {
  match reading {
    :latest => request.is_latest_only and request.after is none
    :rolling(rolling) => {
      start = request.cutoff.micros() - rolling.window.micros()
      not request.is_latest_only
        and if request.after is some(after) {
          after.micros() == start
        } else {
          start < first_moment.micros()
        }
    }
  }
}

// Whether `value` is what a raw feature reads from a lookup's answer, which has nothing from after
// the cutoff.
pub spec fn is_read_from(
  reading: Reading,
  cutoff: Moment,
  answer: [Observation],
  value: F64?,
) -> Bool {
  (every observation in answer { observation.at <= cutoff }) and match reading {
    :latest => is_newest(counted(answer), value)
    :rolling(rolling) => {
      current = counted(in_window(answer, cutoff, rolling.window))
      identical(value, rolling.summarize(values_by_time(current)))
    }
  }
}

pub spec fn in_window(answer: [Observation], cutoff: Moment, window: Duration) -> [Observation] {
  answer.filter(each => cutoff.micros() - window.micros() < each.at.micros() <= cutoff.micros())
}

pub spec fn values_by_time(observations: [Observation]) -> [F64] {
  in_order(observations).map(each => each.value)
}

pub spec fn is_newest(answer: [Observation], value: F64?) -> Bool {
  if value is some(number) {
    any i, chosen in answer {
      identical(chosen.value, number)
        and every j in 0..answer.size { j == i or is_newer_at(answer, i, j) }
    }
  } else {
    answer.is_empty()
  }
}
