type Time = Int where 0 <= it <= 12

test "a search finds what reading every span does" (bounds: [(Time, Time); 20], now: Time) {
  spans = bounds.map(((start, end)) => Span { start, end })
  tree = SpanTree.new(spans)
  time = Moment.epoch() + now * 1us
  for end in 0..=spans.size {
    for start in 0..=end {
      found = spans[start..end].find_last_where(span => span.start <= now < span.end)
      expect tree.find_last(start, end, time) == found.map(offset => start + offset)
    }
  }
}
