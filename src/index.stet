// The fast lookup, which searches a copy of the caller's history that it has put in order itself.
part index_lemmas

import ./features { Reading }
import ./observations { Observation, in_order, is_oldest_first }
import ./order_lemmas { sorting_keeps_filter }
import ./raw_values { is_read_from, is_window_of }
import ./requests { Request }
import ./span_tree { SpanTree }
import ./spans { are_spans_of, spans_of }
import ./versions { counted, matches_request }

// The history of each source, ready to be searched.
pub type HistoryIndex {
  // This borrow makes the compiler refuse an index whose history has changed since it was made.
  stored: read Map<Text, List<Observation>>,
  timelines: Map<Text, Timeline>,
}
  claim every source, _ in @stored { @timelines.has(source) }
  claim every source, timeline in @timelines {
    @stored.get(source) is some(observations)
      and identical(timeline.sorted[..], in_order(observations))
  }

// One source's observations, oldest first. Those that tie are in the order that they were stored.
// `tree` has a span for each, of the known-by times at which it counts.
type Timeline { sorted: List<Observation>, tree: SpanTree }
  claim is_oldest_first(@sorted) and are_spans_of(@sorted, @tree.spans())

// Indexes the observations of each source, which may be stored in any order.
pub fn HistoryIndex.new(stored: Map<Text, List<Observation>>) -> HistoryIndex {
  claim identical(result.stored, stored)

  var timelines = Map<Text, Timeline>()
  for source, observations in stored { timelines[source] = Timeline.new(observations) }
  HistoryIndex { stored, timelines }
}

// Returns what the request needs. It gives the same value as filtering the source's history by
// `includes` does, without reading all of it. A source with nothing stored has an empty history.
pub fn HistoryIndex.search(self, request: Request) -> List<Observation> {
  claim every observation in result { request.includes(observation) }
  claim identical(result[..], needed(request, in_order(plain_answer(@stored, request))))

  // However many records share a time, the package has just one to read for a latest value.
  claim if request.is_latest_only { result.size <= 1 }

  timeline = @timelines.get(request.source) else return []
  proof sorting_keeps_filter(@stored[request.source], each => request.includes(each))
  timeline.search(request)
}

// Whichever lookup answers a raw feature's request, the feature has the same value.
pub proof fn both_lookups_agree(
  index: HistoryIndex,
  request: Request,
  reading: Reading,
  plain: F64?,
  fast: F64?,
) {
  require is_window_of(reading, request)
  require is_read_from(reading, request.cutoff, plain_answer(index.stored, request), plain)
  require is_read_from(reading, request.cutoff, index.search(request), fast)
  claim identical(fast, plain)

  answer = plain_answer(index.stored, request)
  if request.is_latest_only {
    latest_values_agree(answer, plain, fast)
  } else {
    windows_agree(request, reading, answer, plain, fast)
  }
}

// What the README's plain lookup returns.
pub spec fn plain_answer(stored: Map<Text, List<Observation>>, request: Request) -> [Observation] {
  observations = stored.get(request.source) else return []
  observations.filter(each => request.includes(each))
}

// A window needs all of an answer that's oldest first, and a latest value its last that counts.
pub spec fn needed(request: Request, answer: [Observation]) -> [Observation] {
  if request.is_latest_only { counted(answer).last_items(1) } else { answer }
}

fn Timeline.new(stored: [Observation]) -> Timeline {
  claim identical(result.sorted[..], in_order(stored))

  sorted = stored.sorted_by(each => each.order_key())
  tree = SpanTree.new(spans_of(sorted))
  Timeline { sorted, tree }
}

fn Timeline.search(self, request: Request) -> List<Observation> {
  claim every observation in result { request.includes(observation) }
  claim identical(result[..], needed(request, @sorted.filter(each => request.includes(each))))

  end = @sorted.partition_point(each => each.at <= request.cutoff)
  start = @sorted[..end].partition_point(each => not request.covers(each.at))
  prove every i, each in @sorted { request.covers(each.at) == (start <= i < end) }
  if not request.is_latest_only {
    return @sorted[start..end].filter(each => request.includes(each))
  }

  found = @tree.find_last(start, end, request.known_by)
  prove every i in 0..@sorted.size {
    matches_request(@sorted, request, i)
      == (start <= i < end and @tree.spans()[i].has(request.known_by))
  }

  proof last_match_counts_last(@sorted, request, found)
  newest = found else return []
  [@sorted[newest]]
}
