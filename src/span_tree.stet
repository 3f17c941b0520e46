// Finds the last of many spans that has a time, without reading those in between.
import ./spans { Span }

// There's a node for each span, in their order. A node is either a leaf, or the root of the two
// trees of equal size that come just before it. So any first part of the list is a few whole trees.
pub type SpanTree { nodes: List<Node> }

// A node's tree is the `size` nodes that end with it, and `hull` takes in all of their spans.
type Node { span: Span, size: Size, hull: Span }

pub fn SpanTree.new(spans: [Span]) -> SpanTree {
  var nodes = List<Node>()
  for span in spans { nodes.push(node_after(nodes, span)) }
  SpanTree { nodes }
}

fn node_after(nodes: [Node], span: Span) -> Node {
  if nodes.last() is some(right)
      and nodes.get(nodes.size - 1 - right.size) is some(left)
      and left.size == right.size {
    return Node { span, size: 2 * left.size + 1, hull: span.hull(left.hull).hull(right.hull) }
  }

  Node { span, size: 1, hull: span }
}

// Returns the last position in `start..end` whose span has the time.
//
// It skips each tree whose spans all begin later, or have all ended. So it's only slow where many
// spans of those two kinds are mixed.
pub fn SpanTree.find_last(self, start: Size, end: Size, time: Moment) -> Size? {
  require end <= @nodes.size

  var position = end - 1
  while position >= start {
    node = @nodes[position]
    if node.span.has(time) { return position }
    position -= if node.hull.has(time) { 1 } else { node.size }
  }

  none
}
