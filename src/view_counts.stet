// Counts how many of a list of views cover each byte of a chunk, with one sort and one pass.

import ./runs { Run, count_at, in_order, push_run }
import ./span { Span }

// Where the number of views goes up or down.
data Edge { at: Size, change: Int }

pub type ViewCounts { pub readonly runs: List<Run> }
  claim in_order(@runs)

pub fn ViewCounts.of(views: [Span]) -> ViewCounts {
  claim every at: Int { result.count(at) == covering(views, at) }

  var bounds = views.first() else return ViewCounts { runs: [] }
  for view in views {
    bounds = Span { start: min(bounds.start, view.start), end: max(bounds.end, view.end) }
  }

  ViewCounts.within(bounds, views)
}

// Counts the views of just the bytes of a span.
pub fn ViewCounts.within(span: Span, views: [Span]) -> ViewCounts {
  claim every at: Int {
    result.count(at) == if span.has(at) { covering(views, at) } else { 0 }
  }

  var count = 0, edges = List<Edge>()
  for index, view in views {
    invariant every edge in edges { span.start < edge.at < span.end }
    invariant every at in span.start..span.end {
      count + change_by(edges, at) == covering(views[..index], at)
    }

    if view.has(span.start) { count += 1 }
    if span.start < view.start < span.end { edges.push(Edge { at: view.start, change: 1 }) }
    if span.start < view.end < span.end { edges.push(Edge { at: view.end, change: -1 }) }
  }

  if edges.size > 1 { edges.sort_by_int(edge => edge.at) }
  spec initial = count
  var counted = List<Run>(), start = span.start
  for index, edge in edges {
    // The runs reach as far as `start`, and `count` views cover the bytes from there to this edge.
    invariant span.start <= start <= span.end and in_order(counted)
    invariant count == initial + edges[..index].sum(each => each.change)
    invariant every at: Int {
      count_at(counted, at) == if span.start <= at < start { covering(views, at) } else { 0 }
    }

    if edge.at > start {
      prove every at in start..edge.at { covering(views, at) == count } by {
        passed_edges(edges, index, at)
      }

      push_run(edit counted, Span { start, end: edge.at }, count)
      start = edge.at
    }

    count += edge.change
  }

  prove every at in start..span.end { covering(views, at) == count } by {
    passed_edges(edges, edges.size, at)
  }

  push_run(edit counted, Span { start, end: span.end }, count)
  ViewCounts { runs: counted }
}

pub fn ViewCounts.into_runs(take self) -> List<Run> { @runs }

// The claims above are written in terms of these definitions, which are never compiled.

pub spec fn ViewCounts.count(self, at: Int) -> Int {
  claim result >= 0

  count_at(@runs, at)
}

// How many of the views cover a byte.
pub spec fn covering(views: [Span], at: Int) -> Int {
  views.count(view => view.start <= at < view.end)
}

// The total change from the edges up to a position.
spec fn change_by(edges: [Edge], at: Int) -> Int {
  edges.sum(edge => if edge.at <= at { edge.change } else { 0 })
}

// In sorted edges, the change up to a position is that of the edges which have been passed.
proof fn passed_edges(edges: [Edge], index: Int, at: Int) {
  require 0 <= index <= edges.size
  require every i in 0..edges.size { (edges[i].at <= at) == (i < index) }
  claim change_by(edges, at) == edges[..index].sum(each => each.change)
}
