// Finds the last of many spans that has a time, without reading those in between.
import ./spans { Span }

// There's a node for each span, in their order. A node is either a leaf, or the root of the two
// trees of equal size that come just before it. So any first part of the list is a few whole trees.
pub type SpanTree { nodes: List<Node> }
  claim every position, node in @nodes { is_root_after(@nodes[..position], node) }

// A node's tree is the `size` nodes that end with it, and `hull` takes in all of their spans.
type Node { span: Span, size: Size, hull: Span }

spec fn is_root_after(earlier: [Node], node: Node) -> Bool {
  1 <= node.size <= earlier.size + 1
    and is_within(node.span, node.hull)
    and every i in earlier.size + 1 - node.size..earlier.size {
      is_within(earlier[i].span, node.hull)
    }
}

spec fn is_within(inner: Span, outer: Span) -> Bool {
  outer.start <= inner.start and inner.end <= outer.end
}

pub spec fn SpanTree.spans(self) -> [Span] { @nodes.map(node => node.span) }

pub fn SpanTree.new(spans: [Span]) -> SpanTree {
  claim result.spans() == spans

  var nodes = List<Node>()
  for span in spans { nodes.push(node_after(nodes, span)) }
  SpanTree { nodes }
}

fn node_after(nodes: [Node], span: Span) -> Node {
  proved require every position, node in nodes { is_root_after(nodes[..position], node) }
  claim result.span == span and is_root_after(nodes, result)

  if nodes.last() is some(right)
      and nodes.get(nodes.size - 1 - right.size) is some(left)
      and left.size == right.size {
    return Node { span, size: 2 * left.size + 1, hull: span.hull(left.hull).hull(right.hull) }
  }

  Node { span, size: 1, hull: span }
}

// Returns the last position in `start..end` whose span has the time.
//
// It skips each tree whose spans all begin later, or have all ended. So it's only slow where many
// spans of those two kinds are mixed.
pub fn SpanTree.find_last(self, start: Size, end: Size, time: Moment) -> Size? {
  require end <= @nodes.size
  claim if result is some(found) { start <= found < end and @spans()[found].has(time) }
  claim every i in start..end {
    if @spans()[i].has(time) { result is some(found) and i <= found }
  }

  var position = end - 1
  while position >= start {
    // No span that's been passed or skipped has the time.
    invariant every i in max(position + 1, start)..end { not @nodes[i].span.has(time) }

    node = @nodes[position]
    if node.span.has(time) { return position }
    position -= if node.hull.has(time) { 1 } else { node.size }
  }

  none
}
