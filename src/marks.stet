// Tracks which bytes of one chunk have one kind of mark, and how many views cover each of them.
//
// Only marked bytes have a count, so a chunk of ordinary bytes has an empty list, and a view of it
// comes and goes without any work here. Counts are kept for runs of bytes, so a long secret costs
// no more to share than a short one.

part proofs/runs

import ./kind { Cell }
import ./span { Progress, Span }

// Marked bytes that are all covered by the same number of views.
data Run { start: Size, end: Size, views: Int }

// Where the number of views goes up or down.
data Edge { at: Size, change: Int }

// What becomes of the counts of the bytes that a change leaves out.
type Rest = kept | dropped

// It's quicker to walk past this many runs than to search for their end.
const max_walked_runs = 4

pub type Marks { runs: List<Run> = [] }
  claim in_order(@runs)

// How many views cover a marked byte, or 0 for any other byte.
pub spec fn Marks.count(self, at: Int) -> Int {
  claim result >= 0

  count_at(@runs, at)
}

pub fn Marks.new() -> Marks {
  claim every at: Int { result.count(at) == 0 }

  Marks {}
}

// Marks each byte that any of the spans covers, with the number that do.
pub fn Marks.of(spans: [Span]) -> Marks {
  claim every at: Int { result.count(at) == covering(spans, at) }

  var bounds = spans.first() else return Marks.new()
  for span in spans {
    bounds = Span { start: min(bounds.start, span.start), end: max(bounds.end, span.end) }
  }

  count_views(bounds, spans)
}

pub fn Marks.run_count(self) -> Size { @runs.size }

// Returns how many bytes of a span are marked.
pub fn Marks.size_within(self, span: Span) -> Size {
  var size = 0
  for run in @runs[first_ending_after(@runs, span.start)..] {
    if run.start >= span.end { break }
    size += run.moved(span, 0).size()
  }

  size
}

// Returns how many of a span's first bytes are all marked or all not, and which.
pub fn Marks.first_stretch(self, span: Span) -> (Size, Bool) {
  claim result.0 <= span.size()
  claim every at in span.start..span.start + result.0 { (@count(at) > 0) == result.1 }

  (count, end) = level(@runs, first_ending_after(@runs, span.start), span)
  (end - span.start, count > 0)
}

// Whether a span has a marked byte with more than one view.
pub fn Marks.has_shared(self, span: Span) -> Bool {
  claim result or every at in span.start..span.end { @count(at) <= 1 }

  for index in first_ending_after(@runs, span.start)..@runs.size {
    if @runs[index].start >= span.end { break }
    if @runs[index].views > 1 { return true }
  }

  false
}

// Returns the marked bytes that have more than one view, each with a count of 1.
pub fn Marks.shared(self) -> Marks {
  claim every at: Int { result.count(at) == Int(@count(at) > 1) }

  var shared = Marks.new()
  for index, run in @runs {
    invariant every at: Int { shared.count(at) == Int(count_at(@runs[..index], at) > 1) }

    if run.views > 1 { shared.push(Span { start: run.start, end: run.end }) }
  }

  shared
}

// Puts a mask in the cell of each marked byte of a span.
pub fn Marks.mask(self, span: Span, mask: Cell, edit cells: [Cell]) {
  proved require cells.size == span.size()
  claim every i in 0..cells.size {
    cells[i] == if @count(span.start + i) > 0 { mask } else { (old cells)[i] }
  }

  for index in first_ending_after(@runs, span.start)..@runs.size {
    // The runs before `index` have been masked.
    invariant every i in 0..cells.size {
      cells[i] == if count_at(@runs[..index], span.start + i) > 0 { mask } else { (old cells)[i] }
    }

    if @runs[index].start >= span.end { break }
    part = @runs[index].moved(span, 0)
    cells[part.start..part.end].fill(mask)
  }
}

// Marks new bytes, which come after all the other marks.
pub fn Marks.push(edit self, span: Span, views: Int = 1) {
  proved require views >= 0 and every at: Int { at < span.start or @count(at) == 0 }
  claim every at: Int {
    @count(at) == if span.has(at) { views } else { (old self).count(at) }
  }

  claim is_extended(@runs, old @runs, span.start)

  prove every i in 0..@runs.size { @runs[i].end <= span.start } by {
    inside_run(@runs, i, @runs[i].end - 1)
  }

  if span.size() == 0 or views == 0 { return }
  @runs.push(Run { start: span.start, end: span.end, views })
  merge_at(edit @runs, @runs.size - 1)
}

// Marks the new bytes from `start` on as a span of another chunk is marked.
pub fn Marks.push_copy(edit self, start: Size, source: Marks, span: Span) {
  proved require every at: Int { at < start or @count(at) == 0 }
  claim @has_copied(old self, start, source.runs, span)

  for index in first_ending_after(source.runs, span.start)..source.runs.size {
    invariant @has_copied(old self, start, source.runs[..index], span)

    run = source.runs[index]
    if run.start >= span.end { break }
    @push(run.moved(span, start))
  }
}

// The same, for a span of this chunk.
pub fn Marks.push_own(edit self, start: Size, span: Span) {
  proved require every at: Int { at < start or @count(at) == 0 }
  proved require span.end <= start
  claim @has_copied(old self, start, old @runs, span)

  prove every i in 0..@runs.size { @runs[i].end <= start } by {
    inside_run(@runs, i, @runs[i].end - 1)
  }

  for index in first_ending_after(@runs, span.start)..@runs.size {
    invariant is_extended(@runs, old @runs, start)
    invariant @has_copied(old self, start, (old @runs)[..index], span)

    run = @runs[index]
    if run.start >= span.end { break }
    @push(run.moved(span, start))
  }
}

// Marks the bytes of a span that the chunk's views cover.
pub fn Marks.mark(edit self, span: Span, views: [Span]) {
  proved require every at: Int { @count(at) == 0 or @count(at) == covering(views, at) }
  claim every at: Int {
    @count(at) == if span.has(at) { covering(views, at) } else { (old self).count(at) }
  }

  // Counting looks at every view, so if each of many readers marked the same secret, it would take
  // quadratic time.
  if is_all_marked(@runs, span) { return }
  @replace(span, count_views(span, views))
}

// The same, for all the bytes that `chosen` has. It looks at each view once.
pub fn Marks.mark_all(edit self, chosen: Marks, views: [Span]) {
  proved require every at: Int { @count(at) == 0 or @count(at) == covering(views, at) }
  claim every at: Int {
    @count(at) == if chosen.count(at) > 0 { covering(views, at) } else { (old self).count(at) }
  }

  if chosen.runs.all(run => is_all_marked(@runs, Span { start: run.start, end: run.end })) {
    return
  }

  counted = count_views(chosen.bounds(), views).combined(chosen, :dropped, (count, _) => count)
  @update(counted, (_, count) => count)
}

// Takes the marks off a span, and leaves its bytes as they are.
pub fn Marks.unmark(edit self, span: Span) {
  claim every at: Int {
    @count(at) == if span.has(at) { 0 } else { (old self).count(at) }
  }

  if @runs.is_empty() or span.size() == 0 { return }
  (first, last) = cut_around(edit @runs, span)
  @runs.remove_range(first, last)
}

pub fn Marks.unmark_all(edit self, chosen: Marks) {
  claim every at: Int {
    @count(at) == if chosen.count(at) > 0 { 0 } else { (old self).count(at) }
  }

  @update(chosen, (_, _) => 0)
}

// Counts one more view of a span.
pub fn Marks.cover(edit self, span: Span) {
  claim every at: Int {
    @count(at) == (old self).count(at) + Int(span.has(at) and (old self).count(at) > 0)
  }

  if @runs.is_empty() { return }
  (first, last) = cut_around(edit @runs, span)
  spec cut = @runs
  for index in first..last {
    invariant every i in 0..cut.size {
      @runs[i].start == cut[i].start
        and @runs[i].end == cut[i].end
        and @runs[i].views == cut[i].views + Int(first <= i < index)
    }

    @runs[index].views += 1
  }

  prove every at: Int {
    count_at(@runs, at) == count_at(cut, at) + Int(span.has(at) and count_at(cut, at) > 0)
  } by {
    if cut.find_where(run => run.start <= at < run.end) is some(i) { inside_run(cut, i, at) }
  }

  merge_at(edit @runs, last)
  merge_at(edit @runs, first)
}

// The same for all the views that `added` counts, in one pass over the runs.
pub fn Marks.cover_all(edit self, added: Marks) {
  claim every at: Int {
    @count(at) == if (old self).count(at) > 0 { (old self).count(at) + added.count(at) } else { 0 }
  }

  @update(added, (count, more) => if count > 0 { count + more } else { 0 })
}

// Counts one view fewer of a span. The marked bytes that it was the last to cover are set to zero,
// and lose their marks. Returns how many those were.
pub inline fn Marks.uncover(edit self, span: Span, edit bytes: [u8]) -> Int {
  if @runs.is_empty() or span.size() == 0 { 0 } else { @uncover_runs(span, edit bytes) }
}

// The same for all the views that `gone` counts, in a few passes over the runs.
pub fn Marks.uncover_all(edit self, gone: Marks, edit bytes: [u8]) -> Int {
  claim every at: Int { @count(at) == max((old self).count(at) - gone.count(at), 0) }

  claim every at in 0..bytes.size {
    bytes[at] == if (old self).count(at) > 0 and @count(at) == 0 { 0 } else { (old bytes)[at] }
  }

  if @runs.is_empty() { return 0 }
  bare = @combined(gone, :dropped, (count, fewer) => Int(0 < count <= fewer))
  @update(gone, (count, fewer) => max(count - fewer, 0))
  var wiped = 0
  for index, run in bare.runs {
    invariant every at in 0..bytes.size {
      bytes[at] == if count_at(bare.runs[..index], at) > 0 { 0 } else { (old bytes)[at] }
    }

    bytes[run.start..run.end].fill(0)
    wiped += run.end - run.start
  }

  wiped
}

// This is apart from `uncover`, so that a kind of mark that a chunk doesn't have costs no call.
fn Marks.uncover_runs(edit self, span: Span, edit bytes: [u8]) -> Int {
  claim every at: Int {
    @count(at) == (old self).count(at) - Int(span.has(at) and (old self).count(at) > 0)
  }

  claim every at in 0..bytes.size {
    bytes[at] == if span.has(at) and (old self).count(at) == 1 { 0 } else { (old bytes)[at] }
  }

  (first, last) = cut_around(edit @runs, span)
  spec cut = @runs

  var kept = first, wiped = 0
  for index in first..last {
    // The runs before `kept` are the finished form of those that were before `index`.
    invariant every i in index..cut.size { @runs[i] == cut[i] }

    // The finished runs are in order, and end before the next one that's left.
    invariant in_order(@runs[..kept])
    invariant every i in 0..kept { index == cut.size or @runs[i].end <= cut[index].start }
    invariant every at: Int {
      count_at(@runs[..kept], at)
        == count_at(cut[..index], at) - Int(span.has(at) and count_at(cut[..index], at) > 0)
    }

    invariant every at in 0..bytes.size {
      bytes[at]
        == if span.has(at) and count_at(cut[..index], at) == 1 { 0 } else { (old bytes)[at] }
    }

    run = @runs[index]
    spec done = @runs[..kept]

    if run.views == 1 {
      bytes[run.start..run.end].fill(0)
      wiped += run.end - run.start
    } else {
      @runs[kept] = Run { ..run, views: run.views - 1 }
      prove every at: Int {
        count_at(@runs[..kept + 1], at)
          == count_at(done, at) + if run.start <= at < run.end { run.views - 1 } else { 0 }
      }

      kept += 1
    }
  }

  prove every at: Int {
    count_at(cut, at) == count_at(cut[..last], at) + count_at(cut[last..], at)
      and (at >= span.end or count_at(cut[last..], at) == 0)
  }

  spec front = @runs[..kept]
  @runs.remove_range(kept, last)
  prove @runs == front + cut[last..]

  merge_at(edit @runs, kept)
  merge_at(edit @runs, first)
  wiped
}

// Returns a span that holds every marked byte.
fn Marks.bounds(self) -> Span {
  claim every at: Int { result.has(at) or @count(at) == 0 }

  Span { start: @runs.first()?.start else 0, end: @runs.last()?.end else 0 }
}

// Changes the count of each byte that `other` has. `rule` is given both of its counts.
fn Marks.update(edit self, other: Marks, rule: pure fn(Int, Int) -> Size) {
  claim every at: Int { @count(at) == (old self).combined_at(other, :kept, rule, at) }

  @replace(other.bounds(), @combined(other, :kept, rule))
}

// Returns such new counts, from the first byte that `other` has to its last.
fn Marks.combined(self, other: Marks, rest: Rest, rule: pure fn(Int, Int) -> Size) -> Marks {
  spec bounds = other.bounds()

  claim every at: Int {
    result.count(at) == if bounds.has(at) { @combined_at(other, rest, rule, at) } else { 0 }
  }

  var combined = Marks.new(), left = other.bounds()
  var ours = first_ending_after(@runs, left.start), theirs = 0
  while left.size() > 0 {
    decreases left.size()
    invariant bounds.start <= left.start and left.end == bounds.end
    invariant is_next(@runs, ours, left.start) and is_next(other.runs, theirs, left.start)
    invariant every at: Int {
      combined.count(at)
        == if bounds.start <= at < left.start { @combined_at(other, rest, rule, at) } else { 0 }
    }

    (our_count, our_end) = level(@runs, ours, left)
    (their_count, their_end) = level(other.runs, theirs, left)
    end = min(our_end, their_end)
    count = if their_count > 0 {
      rule(our_count, their_count)
    } else if rest == :kept {
      our_count
    } else {
      0
    }

    combined.push(Span { ..left, end }, count)
    left = left.part(Progress(end - left.start), left.size())
    if ours < @runs.size and @runs[ours].end == end { ours += 1 }
    if theirs < other.runs.size and other.runs[theirs].end == end { theirs += 1 }

    // A long gap in `other` is crossed in one step, so that a sparse change costs about a copy.
    if their_count == 0
        and @runs.get(ours + max_walked_runs) is some(run)
        and run.end <= their_end {
      next = first_ending_after(@runs, their_end)
      spec crossed = Span { start: end, end: @runs[next - 1].end }
      prove every at: Int {
        count_at(@runs[ours..next], at) == if crossed.has(at) { @count(at) } else { 0 }
      } by {
        between_cuts(@runs, crossed, ours, next, at)
      }

      if rest == :kept { combined.push_runs(@runs[ours..next], proof_only(end)) }
      left = left.part(@runs[next - 1].end - end, left.size())
      ours = next
    }
  }

  combined
}

// Adds runs that start from a position, which all the others end by.
fn Marks.push_runs(edit self, runs: [Run], start: ProofOnly<Size>) {
  proved require in_order(runs) and every run in runs { start <= run.start }
  proved require every at: Int { at < start or @count(at) == 0 }
  claim every at: Int { @count(at) == (old self).count(at) + count_at(runs, at) }

  prove every i in 0..@runs.size { @runs[i].end <= start } by {
    inside_run(@runs, i, @runs[i].end - 1)
  }

  seam = @runs.size
  @runs.extend(runs)
  merge_at(edit @runs, seam)
}

// Gives a span new counts, which have to be inside it. The later runs only move a few times.
fn Marks.replace(edit self, span: Span, take counted: Marks) {
  proved require every at: Int { span.has(at) or counted.count(at) == 0 }
  claim every at: Int {
    @count(at) == if span.has(at) { (old counted).count(at) } else { (old self).count(at) }
  }

  prove every i in 0..counted.runs.size {
    span.start <= counted.runs[i].start and counted.runs[i].end <= span.end
  } by {
    inside_run(counted.runs, i, counted.runs[i].start)
    inside_run(counted.runs, i, counted.runs[i].end - 1)
  }

  if span.size() == 0 { return }
  (first, last) = cut_around(edit @runs, span)
  end = first + counted.runs.size
  @runs.replace_range(first, last, counted.runs)
  merge_at(edit @runs, end)
  merge_at(edit @runs, first)
}

// Returns the part of a run that's in a span, once the span has been moved to `start`.
fn Run.moved(self, span: Span, start: Size) -> Span {
  Span { start: start + max(@start - span.start, 0), end: start + min(@end, span.end) - span.start }
}

fn first_ending_after(runs: [Run], at: Size) -> Size {
  proved require in_order(runs)
  claim result <= runs.size and every i in 0..runs.size { (runs[i].end <= at) == (i < result) }

  runs.partition_point(run => run.end <= at)
}

// Returns the count at a span's start, and how far into the span that's sure to last.
fn level(runs: [Run], index: Size, span: Span) -> (Int, Size) {
  proved require in_order(runs) and is_next(runs, index, span.start)
  claim span.start <= result.1 <= span.end and result.0 >= 0
  claim every at in span.start..result.1 { count_at(runs, at) == result.0 }

  run = runs.get(index) else return (0, span.end)
  if run.start <= span.start {
    (run.views, min(run.end, span.end))
  } else {
    (0, min(run.start, span.end))
  }
}

fn is_all_marked(runs: [Run], span: Span) -> Bool {
  proved require in_order(runs)
  claim if result {
    every at in span.start..span.end { count_at(runs, at) > 0 }
  }

  claim if span.size() == 0 { result }

  var reached = span.start
  for index in first_ending_after(runs, span.start)..runs.size {
    invariant every at in span.start..reached { count_at(runs, at) > 0 }

    if reached >= span.end or runs[index].start > reached { break }

    reached = runs[index].end
  }

  reached >= span.end
}

// Splits the runs that cross a span's ends. Returns the range of the runs that are then inside it.
fn cut_around(edit runs: List<Run>, span: Span) -> (Size, Size) {
  proved require in_order(runs)
  claim in_order(runs) and every at: Int { count_at(runs, at) == count_at(old runs, at) }
  claim result.0 <= result.1
    and is_cut(runs, result.0, span.start)
    and is_cut(runs, result.1, span.end)

  first = cut_at(edit runs, span.start)
  (first, cut_at(edit runs, span.end))
}

// Splits the run that crosses a position, if one does. Returns how many runs come before it.
fn cut_at(edit runs: List<Run>, position: Size) -> Size {
  proved require in_order(runs)
  claim in_order(runs) and every at: Int { count_at(runs, at) == count_at(old runs, at) }
  claim is_cut(runs, result, position)
  claim every index: Int {
    every at: Int {
      if at <= position and is_cut(old runs, index, at) {
        index <= result and is_cut(runs, index, at)
      }
    }
  }

  index = first_ending_after(runs, position)
  if index == runs.size or runs[index].start >= position { return index }
  run = runs[index]
  runs[index].end = position
  runs.insert(index + 1, Run { ..run, start: position })
  index + 1
}

// Merges a run into the one before it, if they touch and have the same count. Without this, views
// that came and went would leave a secret in ever smaller runs.
fn merge_at(edit runs: List<Run>, index: Size) {
  proved require in_order(runs)
  claim in_order(runs) and every at: Int { count_at(runs, at) == count_at(old runs, at) }

  if not 0 < index < runs.size { return }
  run = runs[index]
  if runs[index - 1].end == run.start and runs[index - 1].views == run.views {
    runs[index - 1].end = run.end
    runs.remove(index)
  }
}

// Marks the bytes of a span that the views cover, with how many do.
fn count_views(span: Span, views: [Span]) -> Marks {
  claim every at: Int {
    result.count(at) == if span.has(at) { covering(views, at) } else { 0 }
  }

  var count = 0, edges = List<Edge>()
  for index, view in views {
    invariant every edge in edges { span.start < edge.at < span.end }
    invariant every at in span.start..span.end {
      count + change_by(edges, at) == covering(views[..index], at)
    }

    if view.has(span.start) { count += 1 }
    if span.start < view.start < span.end { edges.push(Edge { at: view.start, change: 1 }) }
    if span.start < view.end < span.end { edges.push(Edge { at: view.end, change: -1 }) }
  }

  if edges.size > 1 { edges.sort_by_int(edge => edge.at) }
  spec initial = count
  var counted = Marks.new(), start = span.start
  for index, edge in edges {
    // The marks reach as far as `start`, and `count` views cover the bytes from there to this edge.
    invariant span.start <= start <= span.end
    invariant count == initial + edges[..index].sum(each => each.change)
    invariant every i in 0..index { edges[i].at <= start }
    invariant every at: Int {
      counted.count(at) == if span.start <= at < start { covering(views, at) } else { 0 }
    }

    if edge.at > start {
      prove every at in start..edge.at { covering(views, at) == count } by {
        passed_edges(edges, index, at)
      }

      counted.push(Span { start, end: edge.at }, count)
      start = edge.at
    }

    count += edge.change
  }

  prove every at in start..span.end { covering(views, at) == count } by {
    passed_edges(edges, edges.size, at)
  }

  counted.push(Span { start, end: span.end }, count)
  counted
}

// The claims above are written in terms of these definitions, which are never compiled.

// How many of the views cover a byte.
pub spec fn covering(views: [Span], at: Int) -> Int {
  views.count(view => view.start <= at < view.end)
}

// Each marked byte's count has gone up by the number of these views that cover it.
pub spec fn Marks.has_gained(self, before: Marks, views: [Span]) -> Bool {
  every at: Int {
    @count(at) == if before.count(at) > 0 { before.count(at) + covering(views, at) } else { 0 }
  }
}

// Or it has gone down by that number.
pub spec fn Marks.has_lost(self, before: Marks, views: [Span]) -> Bool {
  every at: Int { @count(at) == max(before.count(at) - covering(views, at), 0) }
}

// A byte had a mark, and has lost it.
pub spec fn Marks.has_ended(self, before: Marks, at: Int) -> Bool {
  before.count(at) > 0 and @count(at) == 0
}

spec fn count_at(runs: [Run], at: Int) -> Int {
  runs.sum(run => if run.start <= at < run.end { run.views } else { 0 })
}

// Each run has some bytes and some views, and ends before any later one starts.
spec fn in_order(runs: [Run]) -> Bool {
  (every run in runs { run.start < run.end and run.views > 0 }) and every j in 0..runs.size {
    every i in 0..j { runs[i].end <= runs[j].start }
  }
}

// The runs before an index end by a position, and the others start from it.
spec fn is_cut(runs: [Run], index: Int, at: Int) -> Bool {
  0 <= index <= runs.size
    and (every i in 0..index { runs[i].end <= at })
    and every i in index..runs.size { at <= runs[i].start }
}

// An index is that of the first run that ends after a position.
spec fn is_next(runs: [Run], index: Int, at: Int) -> Bool {
  0 <= index <= runs.size and every i in 0..runs.size { (runs[i].end <= at) == (i < index) }
}

spec fn Marks.combined_at(
  self,
  other: Marks,
  rest: Rest,
  rule: pure fn(Int, Int) -> Size,
  at: Int,
) -> Int {
  if other.count(at) > 0 {
    rule(@count(at), other.count(at))
  } else if rest == :kept {
    @count(at)
  } else {
    0
  }
}

// The earlier runs all ended by a position, and up to there they're as they were.
spec fn is_extended(runs: [Run], earlier: [Run], at: Int) -> Bool {
  earlier.size <= runs.size and every i in 0..earlier.size {
    runs[i].start == earlier[i].start and min(runs[i].end, at) == earlier[i].end
  }
}

// The bytes from `start` on are marked as a span of the source is, and have a single view.
spec fn Marks.has_copied(self, before: Marks, start: Int, source: [Run], span: Span) -> Bool {
  every at: Int {
    @count(at)
      == if start <= at < start + span.size() {
        Int(count_at(source, span.start + at - start) > 0)
      } else {
        before.count(at)
      }
  }
}

// The total change from the edges up to a position.
spec fn change_by(edges: [Edge], at: Int) -> Int {
  edges.sum(edge => if edge.at <= at { edge.change } else { 0 })
}
