// Tracks which bytes of one chunk are secret, and how many views cover each of them.
//
// Only secret bytes have a count, so a chunk with no secrets has an empty list, and a view of it
// comes and goes without any work here. Counts are kept for runs of bytes, so a long secret costs
// no more to share than a short one.

import ./span { Span }

// Secret bytes that are all covered by the same number of views.
data Run { start: Size, end: Size, views: Int }

// Where the number of views goes up or down.
data Edge { at: Size, change: Int }

// The runs are in order, and don't overlap.
pub type Marks { runs: List<Run> = [] }

pub fn Marks.new() -> Marks { Marks {} }

// Returns the secret parts of a span, in order, as offsets from its start.
pub fn Marks.within(self, span: Span) -> List<Span> {
  var secrets = List<Span>()
  for run in @runs[first_ending_after(@runs, span.start)..] {
    start = max(run.start, span.start)
    end = min(run.end, span.end)
    if start >= end { break }
    secrets.push(Span { start: start - span.start, end: end - span.start })
  }

  secrets
}

// Returns a span of the chunk's bytes, with a none in place of each secret one.
pub fn Marks.masked(self, span: Span, bytes: [u8]) -> List<u8?> {
  var cells = List<u8?>(), index = first_ending_after(@runs, span.start)
  for at in span.start..span.end {
    if index < @runs.size and @runs[index].end <= at { index += 1 }
    is_secret = index < @runs.size and @runs[index].start <= at
    cells.push(if is_secret { none } else { bytes[at] })
  }

  cells
}

// Marks new bytes, which come after all the other marks and have a single view.
pub fn Marks.push(edit self, span: Span) {
  if span.size() == 0 { return }
  @runs.push(Run { start: span.start, end: span.end, views: 1 })
  merge_at(edit @runs, @runs.size - 1)
}

// Marks bytes that any of the chunk's views may already cover. At least one of them has to.
pub fn Marks.mark(edit self, span: Span, views: [Span]) {
  // Counting looks at every view, so if each of many readers marked the same secret, it would take
  // quadratic time.
  if is_all_secret(@runs, span) { return }
  first = cut_at(edit @runs, span.start)
  last = cut_at(edit @runs, span.end)
  counted = count_views(span, views)
  end = first + counted.size
  @runs.replace_range(first, last, counted)
  merge_at(edit @runs, end)
  merge_at(edit @runs, first)
}

// Counts one more view of a span.
pub fn Marks.cover(edit self, span: Span) {
  if @runs.is_empty() { return }
  first = cut_at(edit @runs, span.start)
  last = cut_at(edit @runs, span.end)
  for index in first..last { @runs[index].views += 1 }
  merge_at(edit @runs, last)
  merge_at(edit @runs, first)
}

// Counts one view fewer of a span. The secret bytes that it was the last to cover are set to zero,
// and lose their marks. Returns how many those were.
pub fn Marks.uncover(edit self, span: Span, edit bytes: [u8]) -> Int {
  if @runs.is_empty() { return 0 }
  first = cut_at(edit @runs, span.start)
  last = cut_at(edit @runs, span.end)
  var kept = first, wiped = 0
  for index in first..last {
    run = @runs[index]
    if run.views == 1 {
      bytes[run.start..run.end].fill(0)
      wiped += run.end - run.start
    } else {
      @runs[kept] = Run { ..run, views: run.views - 1 }
      kept += 1
    }
  }

  @runs.remove_range(kept, last)
  merge_at(edit @runs, kept)
  merge_at(edit @runs, first)
  wiped
}

fn first_ending_after(runs: [Run], at: Size) -> Size { runs.partition_point(run => run.end <= at) }

fn is_all_secret(runs: [Run], span: Span) -> Bool {
  var reached = span.start
  for index in first_ending_after(runs, span.start)..runs.size {
    if reached >= span.end or runs[index].start > reached { break }
    reached = runs[index].end
  }

  reached >= span.end
}

// Splits the run that crosses a position, if one does. Returns how many runs come before it.
fn cut_at(edit runs: List<Run>, at: Size) -> Size {
  index = first_ending_after(runs, at)
  if index == runs.size or runs[index].start >= at { return index }
  run = runs[index]
  runs[index].end = at
  runs.insert(index + 1, Run { ..run, start: at })
  index + 1
}

// Merges a run into the one before it, if they touch and have the same count. Without this, views
// that came and went would leave a secret in ever smaller runs.
fn merge_at(edit runs: List<Run>, index: Size) {
  if not 0 < index < runs.size { return }
  run = runs[index]
  if runs[index - 1].end == run.start and runs[index - 1].views == run.views {
    runs[index - 1].end = run.end
    runs.remove(index)
  }
}

// Divides a span into runs, by how many views cover each part of it.
fn count_views(span: Span, views: [Span]) -> List<Run> {
  var count = 0, edges = List<Edge>()
  for view in views {
    if view.has(span.start) { count += 1 }
    if span.start < view.start < span.end { edges.push(Edge { at: view.start, change: 1 }) }
    if span.start < view.end < span.end { edges.push(Edge { at: view.end, change: -1 }) }
  }

  edges.sort_by(edge => edge.at)
  var runs = List<Run>(), start = span.start
  for edge in edges {
    if edge.at > start {
      runs.push(Run { start, end: edge.at, views: count })
      start = edge.at
    }

    count += edge.change
  }

  runs.push(Run { start, end: span.end, views: count })
  runs
}
