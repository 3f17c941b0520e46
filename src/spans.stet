// When each observation of a sorted history counts, so that a search needn't choose among versions.
import ./observations { Observation, is_oldest_first }
import ./versions { was_current_at }

// The known-by times, in microseconds, from `start` up to but not including `end`.
pub data Span { start: Int, end: Int }

const no_time = Span { start: Int.max_value(), end: Int.min_value() }

pub fn Span.has(self, known_by: Moment) -> Bool { @start <= known_by.micros() < @end }

// The shortest span that takes in both.
pub fn Span.hull(self, other: Span) -> Span {
  Span { start: min(@start, other.start), end: max(@end, other.end) }
}

// Returns each observation's span, for a history that's oldest first. A value counts from its
// arrival until its record's next version arrives, and a withdrawal never does.
pub fn spans_of(sorted: [Observation]) -> List<Span> {
  claim if is_oldest_first(sorted) { are_spans_of(sorted, result) }

  var spans = List.filled(sorted.size, no_time), next_arrivals = Map<(Moment, Int), Int>()
  for position, observation in reverse sorted {
    invariant if is_oldest_first(sorted) { has_first_arrivals(next_arrivals, sorted, position) }
    invariant if is_oldest_first(sorted) {
      every i in position..sorted.size { is_span_of(sorted, i, spans[i]) }
    }

    // The key has the arrival time, or else a number that's below every Moment. An observation
    // with no arrival time is never late, so its span should start before any known-by time.
    (at, start) = observation.order_key()
    var end = Int.max_value()
    if observation.id is some(id) {
      end = replace(edit next_arrivals.get_or_insert((at, id), Int.max_value()), start)
    }

    if not observation.is_withdrawal { spans[position] = Span { start, end } }
  }

  spans
}

pub spec fn are_spans_of(sorted: [Observation], spans: [Span]) -> Bool {
  spans.size == sorted.size and every i, span in spans { is_span_of(sorted, i, span) }
}

spec fn is_span_of(sorted: [Observation], i: Int, span: Span) -> Bool {
  every known_by: Moment { span.has(known_by) == was_current_at(sorted, i, known_by) }
}

// Whether `arrivals` leads from each record to its first arrival, among those from `first` on.
spec fn has_first_arrivals(
  arrivals: Map<(Moment, Int), Int>,
  sorted: [Observation],
  first: Int,
) -> Bool {
  first >= 0
    and (every record, arrival in arrivals {
      any i in first..sorted.size {
        sorted[i].id == record.1 and sorted[i].order_key() == (record.0, arrival)
      }
    })
    and every i in first..sorted.size {
      if sorted[i].id is some(id) {
        arrivals.get((sorted[i].at, id)) is some(arrival) and arrival <= sorted[i].order_key().1
      }
    }
}
