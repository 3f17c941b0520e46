// The fast lookup, which searches a copy of the caller's history that it has put in order itself.
import ./lookups { Request }
import ./observations { Observation }
import ./span_tree { SpanTree }
import ./spans { spans_of }

// The history of each source, ready to be searched.
pub type HistoryIndex {
  // This borrow makes the compiler refuse an index whose history has changed since it was made.
  stored: read Map<Text, List<Observation>>,
  timelines: Map<Text, Timeline>,
}

// One source's observations, oldest first. Those that tie are in the order that they were stored.
type Timeline { sorted: List<Observation>, spans: SpanTree }

// Indexes the observations of each source, which may be stored in any order.
pub fn HistoryIndex.new(stored: Map<Text, List<Observation>>) -> HistoryIndex {
  var timelines = Map<Text, Timeline>()
  for source, observations in stored { timelines[source] = Timeline.new(observations) }
  HistoryIndex { stored, timelines }
}

// Returns what the request needs. It gives the same value as filtering the source's history by
// `includes` does, without reading all of it. A source with nothing stored has an empty history.
pub fn HistoryIndex.search(self, request: Request) -> List<Observation> {
  claim every observation in result { request.includes(observation) }

  // However many records share a time, the package has just one to read for a latest value.
  claim if request.is_latest_only { result.size <= 1 }

  timeline = @timelines.get(request.source) else return []
  timeline.search(request)
}

fn Timeline.new(stored: [Observation]) -> Timeline {
  sorted = stored.sorted_by(each => each.order_key())
  spans = SpanTree.new(spans_of(sorted))
  Timeline { sorted, spans }
}

fn Timeline.search(self, request: Request) -> List<Observation> {
  claim every observation in result { request.includes(observation) }
  claim if request.is_latest_only { result.size <= 1 }
  claim if not request.is_latest_only and @sorted.sorted((a, b) => a.at < b.at) {
    identical(result, @sorted.filter(each => request.includes(each)))
  }

  end = @sorted.partition_point(each => each.at <= request.cutoff)
  start = @sorted[..end].partition_point(each => not request.covers(each.at))
  if not request.is_latest_only {
    return @sorted[start..end].filter(each => request.includes(each))
  }

  newest = @spans.find_last(start, end, request.known_by) else return []
  [@sorted[newest]]
}
