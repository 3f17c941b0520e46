// When each observation of a sorted history counts, so that a search needn't choose among versions.
import ./observations { Observation }

// The known-by times, in microseconds, from `start` up to but not including `end`.
pub data Span { start: Int, end: Int }

const no_time = Span { start: Int.max_value(), end: Int.min_value() }

pub fn Span.has(self, known_by: Moment) -> Bool { @start <= known_by.micros() < @end }

// The shortest span that takes in both.
pub fn Span.hull(self, other: Span) -> Span {
  Span { start: min(@start, other.start), end: max(@end, other.end) }
}

// Returns each observation's span, for a history that's oldest first. A value counts from its
// arrival until its record's next version arrives, and a withdrawal never does.
pub fn spans_of(sorted: [Observation]) -> List<Span> {
  var spans = List.filled(sorted.size, no_time), next_arrivals = Map<(Moment, Int), Int>()
  for position, observation in reverse sorted {
    (at, start) = observation.order_key()
    var end = Int.max_value()
    if observation.id is some(id) {
      end = replace(edit next_arrivals.get_or_insert((at, id), Int.max_value()), start)
    }

    if not observation.is_withdrawal { spans[position] = Span { start, end } }
  }

  spans
}
