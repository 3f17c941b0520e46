// The fast lookup, which searches a copy of the caller's history that it has put in order itself.
import ./lookups { Request }
import ./observations { Observation, current_versions }

// The history of each source, ready to be searched.
pub type HistoryIndex {
  // This borrow makes the compiler refuse an index whose history has changed since it was made.
  stored: read Map<Text, List<Observation>>,
  timelines: Map<Text, Timeline>,
}

// One source's observations, oldest first. Those that tie are in the order that they were stored.
type Timeline { sorted: List<Observation> }

// Indexes the observations of each source, which may be stored in any order.
pub fn HistoryIndex.new(stored: Map<Text, List<Observation>>) -> HistoryIndex {
  var timelines = Map<Text, Timeline>()
  for source, observations in stored { timelines[source] = Timeline.new(observations) }
  HistoryIndex { stored, timelines }
}

// Returns what the request needs. It gives the same value as filtering the source's history by
// `includes` does, without reading all of it. A source with nothing stored has an empty history.
pub fn HistoryIndex.search(self, request: Request) -> List<Observation> {
  claim every observation in result { request.includes(observation) }

  // However many records share a time, the package has just one to read for a latest value.
  claim if request.is_latest_only { result.size <= 1 }

  timeline = @timelines.get(request.source) else return []
  timeline.search(request)
}

fn Timeline.new(stored: [Observation]) -> Timeline {
  Timeline { sorted: stored.sorted_by(each => each.order_key()) }
}

fn Timeline.search(self, request: Request) -> List<Observation> {
  claim every observation in result { request.includes(observation) }
  claim if request.is_latest_only { result.size <= 1 }
  claim if not request.is_latest_only and @sorted.sorted((a, b) => a.at < b.at) {
    identical(result, @sorted.filter(each => request.includes(each)))
  }

  past = @sorted[..@sorted.partition_point(each => each.at <= request.cutoff)]
  var rest = past[past.partition_point(each => not request.covers(each.at))..]
  if not request.is_latest_only { return rest.filter(each => request.includes(each)) }

  // A record's versions share one time, so this goes back a time at a step until a record remains.
  while rest.last() is some(last) {
    var start = rest.size - 1
    while start > 0 and rest[start - 1].at == last.at { start -= 1 }
    versions = rest[start..].filter(each => request.includes(each))
    if not current_versions(versions).is_empty() { return versions }
    rest = rest[..start]
  }

  []
}
