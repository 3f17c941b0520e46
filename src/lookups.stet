// Asks the caller's lookup for a source's history, and returns a raw feature's value.
import ./answers { FutureValue, LateArrival }
import ./features { Raw }
import ./observations { Observation, is_late }
import ./raw_values { asks_for, has_lookup_gone_wrong, in_window, is_read_from, was_read }
import ./readings { records_from, value_of }
import ./requests { Request, request_for }

// Returns a raw feature's value at a cutoff, as it was known at `known_by`.
pub fn read_raw<E>(
  raw: Raw,
  cutoff: Moment,
  known_by: Moment,
  lookup: readonly fn(Request) -> List<Observation> fails E,
) -> F64? fails E | FutureValue | LateArrival {
  // A `proved require` on a pub function would have every importer prove this package again.
  require if raw.reading is :rolling(rolling) { rolling.window > 0s }
  claim before call_lookup(request, _) {
    request.source == raw.source and request.cutoff == cutoff and request.known_by == known_by
  }

  // No value is worked out until the whole answer has passed, or from anything that wasn't known.
  claim before value_of(_, records) {
    not has_lookup_gone_wrong()
      and every record in records { record.at <= cutoff and not is_late(record, known_by) }
  }

  claim before call_lookup(request, _) { asks_for(raw, request) }
  claim if succeeds { was_read(raw, cutoff.micros(), known_by.micros(), result) }
  claim fails == has_lookup_gone_wrong()

  request = request_for(raw, cutoff, known_by)
  answer = call_lookup(request, lookup)
  spec returned = answer
  spec covered = answer.filter(each => request.covers(each.at))
  records = records_from(request, answer)

  // The times that the request covers are just those that the feature reads.
  prove match raw.reading {
    :latest => identical(covered[..], returned[..])
    :rolling(rolling) => identical(covered[..], in_window(returned, cutoff, rolling.window))
  }

  value = value_of(raw.reading, records)
  prove is_read_from(raw.reading, cutoff, returned, value)
  value
}

// A claim can't name a parameter's calls, so every call of the lookup goes through here.
pub fn call_lookup<E>(
  request: Request,
  lookup: readonly fn(Request) -> List<Observation> fails E,
) -> List<Observation> fails E {
  // This only covers a lookup that uses no ports, since another may not give one answer twice.
  claim if succeeds { identical(result, lookup(request)) }

  lookup(request)
}
