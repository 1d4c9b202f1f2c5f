// The bytes of one chunk that are of one protected kind, with how many views cover each of them. A
// chunk has one of these for its secret bytes, and one for its unvetted ones.
//
// Ordinary bytes have no count, so a view of them comes and goes without any work here.

import ./byte_set { ByteSet }
import ./kind { Cell }
import ./runs {
  Run, bounds_of, combined, count_at, cut_around, first_ending_after, in_order, inside_run,
  is_extended, merge_at, push_run, replace_runs, size_in, update,
}
import ./span { Span }
import ./view_counts { ViewCounts, covering }

pub type ProtectedBytes { runs: List<Run> = [] }
  claim in_order(@runs)

// How many views have been counted for one of these bytes, or 0 for any other byte.
pub spec fn ProtectedBytes.count(self, at: Int) -> Int {
  claim result >= 0

  count_at(@runs, at)
}

pub fn ProtectedBytes.new() -> ProtectedBytes {
  claim every at: Int { result.count(at) == 0 }

  ProtectedBytes {}
}

pub fn ProtectedBytes.run_count(self) -> Size { @runs.size }

// Returns how many bytes of a span are among these.
pub fn ProtectedBytes.size_within(self, span: Span) -> Size { size_in(@runs, span) }

// Whether a span has one of these bytes with more than one view.
pub fn ProtectedBytes.has_shared(self, span: Span) -> Bool {
  claim result or every at in span.start..span.end { @count(at) <= 1 }

  for index in first_ending_after(@runs, span.start)..@runs.size {
    if @runs[index].start >= span.end { break }
    if @runs[index].count > 1 { return true }
  }

  false
}

// Returns those of these bytes that have more than one view.
pub fn ProtectedBytes.shared(self) -> ByteSet {
  claim every at: Int { result.has(at) == (@count(at) > 1) }

  var shared = ByteSet.new()
  for index, run in @runs {
    invariant every at: Int { shared.has(at) == (count_at(@runs[..index], at) > 1) }

    if run.count > 1 { shared.push(Span { start: run.start, end: run.end }) }
  }

  shared
}

// Puts a mask in the cell of each of these bytes that's in a span.
pub fn ProtectedBytes.mask(self, span: Span, mask: Cell, edit cells: [Cell]) {
  proved require cells.size == span.size()
  claim every i in 0..cells.size {
    cells[i] == if @count(span.start + i) > 0 { mask } else { (old cells)[i] }
  }

  for index in first_ending_after(@runs, span.start)..@runs.size {
    // The runs before `index` have been masked.
    invariant every i in 0..cells.size {
      cells[i] == if count_at(@runs[..index], span.start + i) > 0 { mask } else { (old cells)[i] }
    }

    if @runs[index].start >= span.end { break }
    part = @runs[index].moved(span, 0)
    cells[part.start..part.end].fill(mask)
  }
}

// Adds new bytes, which have one view and come after all the others.
pub fn ProtectedBytes.push(edit self, span: Span) {
  proved require every at: Int { at < span.start or @count(at) == 0 }
  claim every at: Int {
    @count(at) == if span.has(at) { 1 } else { (old self).count(at) }
  }

  claim is_extended(@runs, old @runs, span.start)

  push_run(edit @runs, span, 1)
}

// Adds the copies of those of another chunk that are in a span, which has been copied to `start`.
pub fn ProtectedBytes.push_copy(edit self, start: Size, source: ProtectedBytes, span: Span) {
  proved require every at: Int { at < start or @count(at) == 0 }
  claim @has_copied(old self, start, source.runs, span)

  for index in first_ending_after(source.runs, span.start)..source.runs.size {
    invariant @has_copied(old self, start, source.runs[..index], span)

    run = source.runs[index]
    if run.start >= span.end { break }
    @push(run.moved(span, start))
  }
}

// The same, for a span of this chunk.
pub fn ProtectedBytes.push_own(edit self, start: Size, span: Span) {
  proved require every at: Int { at < start or @count(at) == 0 }
  proved require span.end <= start
  claim @has_copied(old self, start, old @runs, span)

  prove every i in 0..@runs.size { @runs[i].end <= start } by {
    inside_run(@runs, i, @runs[i].end - 1)
  }

  for index in first_ending_after(@runs, span.start)..@runs.size {
    invariant is_extended(@runs, old @runs, start)
    invariant @has_copied(old self, start, (old @runs)[..index], span)

    run = @runs[index]
    if run.start >= span.end { break }
    @push(run.moved(span, start))
  }
}

// Adds the bytes of a span that the chunk's views cover.
pub fn ProtectedBytes.add(edit self, span: Span, views: [Span]) {
  proved require every at: Int { @count(at) == 0 or @count(at) == covering(views, at) }
  claim every at: Int {
    @count(at) == if span.has(at) { covering(views, at) } else { (old self).count(at) }
  }

  // Counting looks at every view, so if each of many readers marked the same secret, it would take
  // quadratic time.
  if has_all(@runs, span) { return }
  replace_runs(edit @runs, span, ViewCounts.within(span, views).into_runs())
}

// The same, for all the bytes that `chosen` has. It looks at each view once.
pub fn ProtectedBytes.add_all(edit self, chosen: ByteSet, views: [Span]) {
  proved require every at: Int { @count(at) == 0 or @count(at) == covering(views, at) }
  claim every at: Int {
    @count(at) == if chosen.has(at) { covering(views, at) } else { (old self).count(at) }
  }

  if chosen.runs.all(run => has_all(@runs, Span { start: run.start, end: run.end })) { return }

  around = ViewCounts.within(bounds_of(chosen.runs), views)
  counted = combined(around.runs, chosen.runs, (count, _) => count)
  update(edit @runs, counted, (_, count) => count)
}

// Takes a span out of these bytes, without wiping it.
pub fn ProtectedBytes.remove(edit self, span: Span) {
  claim every at: Int {
    @count(at) == if span.has(at) { 0 } else { (old self).count(at) }
  }

  if @runs.is_empty() or span.size() == 0 { return }
  (first, last) = cut_around(edit @runs, span)
  @runs.remove_range(first, last)
}

// The same for all the bytes that `chosen` has, in one pass over the runs.
pub fn ProtectedBytes.remove_all(edit self, chosen: ByteSet) {
  claim every at: Int {
    @count(at) == if chosen.has(at) { 0 } else { (old self).count(at) }
  }

  update(edit @runs, chosen.runs, (_, _) => 0)
}

// Counts one more view of a span.
pub fn ProtectedBytes.cover(edit self, span: Span) {
  claim every at: Int {
    @count(at) == (old self).count(at) + Int(span.has(at) and (old self).count(at) > 0)
  }

  if @runs.is_empty() { return }
  (first, last) = cut_around(edit @runs, span)
  spec cut = @runs
  for index in first..last {
    invariant every i in 0..cut.size {
      @runs[i].start == cut[i].start
        and @runs[i].end == cut[i].end
        and @runs[i].count == cut[i].count + Int(first <= i < index)
    }

    @runs[index].count += 1
  }

  prove every at: Int {
    count_at(@runs, at) == count_at(cut, at) + Int(span.has(at) and count_at(cut, at) > 0)
  } by {
    if cut.find_where(run => run.start <= at < run.end) is some(i) { inside_run(cut, i, at) }
  }

  merge_at(edit @runs, last)
  merge_at(edit @runs, first)
}

// The same for all the views that `added` counts, in one pass over the runs.
pub fn ProtectedBytes.cover_all(edit self, added: ViewCounts) {
  claim every at: Int {
    @count(at) == if (old self).count(at) > 0 { (old self).count(at) + added.count(at) } else { 0 }
  }

  update(edit @runs, added.runs, (count, more) => if count > 0 { count + more } else { 0 })
}

// Counts one view fewer of a span. Those of these bytes that it was the last to cover are set to
// zero, and become ordinary. Returns how many those were.
pub inline fn ProtectedBytes.uncover(edit self, span: Span, edit bytes: [u8]) -> Int {
  if @runs.is_empty() or span.size() == 0 { 0 } else { @uncover_runs(span, edit bytes) }
}

// The same for all the views that `gone` counts, in a few passes over the runs.
pub fn ProtectedBytes.uncover_all(edit self, gone: ViewCounts, edit bytes: [u8]) -> Int {
  claim every at: Int { @count(at) == max((old self).count(at) - gone.count(at), 0) }

  claim every at in 0..bytes.size {
    bytes[at] == if (old self).count(at) > 0 and @count(at) == 0 { 0 } else { (old bytes)[at] }
  }

  if @runs.is_empty() { return 0 }
  bare = combined(@runs, gone.runs, (count, fewer) => Int(0 < count <= fewer))
  update(edit @runs, gone.runs, (count, fewer) => max(count - fewer, 0))
  var wiped = 0
  for index, run in bare {
    invariant every at in 0..bytes.size {
      bytes[at] == if count_at(bare[..index], at) > 0 { 0 } else { (old bytes)[at] }
    }

    bytes[run.start..run.end].fill(0)
    wiped += run.end - run.start
  }

  wiped
}

// This is apart from `uncover`, so that a kind of byte that a chunk doesn't have costs no call.
fn ProtectedBytes.uncover_runs(edit self, span: Span, edit bytes: [u8]) -> Int {
  claim every at: Int {
    @count(at) == (old self).count(at) - Int(span.has(at) and (old self).count(at) > 0)
  }

  claim every at in 0..bytes.size {
    bytes[at] == if span.has(at) and (old self).count(at) == 1 { 0 } else { (old bytes)[at] }
  }

  (first, last) = cut_around(edit @runs, span)
  spec cut = @runs

  var kept = first, wiped = 0
  for index in first..last {
    // The runs before `kept` are the finished form of those that were before `index`.
    invariant every i in index..cut.size { @runs[i] == cut[i] }

    // The finished runs are in order, and end before the next one that's left.
    invariant in_order(@runs[..kept])
    invariant every i in 0..kept { index == cut.size or @runs[i].end <= cut[index].start }
    invariant every at: Int {
      count_at(@runs[..kept], at)
        == count_at(cut[..index], at) - Int(span.has(at) and count_at(cut[..index], at) > 0)
    }

    invariant every at in 0..bytes.size {
      bytes[at]
        == if span.has(at) and count_at(cut[..index], at) == 1 { 0 } else { (old bytes)[at] }
    }

    run = @runs[index]
    spec done = @runs[..kept]

    if run.count == 1 {
      bytes[run.start..run.end].fill(0)
      wiped += run.end - run.start
    } else {
      @runs[kept] = Run { ..run, count: run.count - 1 }
      prove every at: Int {
        count_at(@runs[..kept + 1], at)
          == count_at(done, at) + if run.start <= at < run.end { run.count - 1 } else { 0 }
      }

      kept += 1
    }
  }

  prove every at: Int {
    count_at(cut, at) == count_at(cut[..last], at) + count_at(cut[last..], at)
      and (at >= span.end or count_at(cut[last..], at) == 0)
  }

  spec front = @runs[..kept]
  @runs.remove_range(kept, last)
  prove @runs == front + cut[last..]

  merge_at(edit @runs, kept)
  merge_at(edit @runs, first)
  wiped
}

fn has_all(runs: [Run], span: Span) -> Bool {
  proved require in_order(runs)
  claim if result {
    every at in span.start..span.end { count_at(runs, at) > 0 }
  }

  claim if span.size() == 0 { result }

  var reached = span.start
  for index in first_ending_after(runs, span.start)..runs.size {
    invariant every at in span.start..reached { count_at(runs, at) > 0 }

    if reached >= span.end or runs[index].start > reached { break }

    reached = runs[index].end
  }

  reached >= span.end
}

// The claims above are written in terms of these definitions, which are never compiled.

// The count of each of these bytes has gone up by the number of these views that cover it.
pub spec fn ProtectedBytes.has_gained(self, before: ProtectedBytes, views: [Span]) -> Bool {
  every at: Int {
    @count(at) == if before.count(at) > 0 { before.count(at) + covering(views, at) } else { 0 }
  }
}

// Or it has gone down by that number.
pub spec fn ProtectedBytes.has_lost(self, before: ProtectedBytes, views: [Span]) -> Bool {
  every at: Int { @count(at) == max(before.count(at) - covering(views, at), 0) }
}

// A byte was one of these, and no longer is.
pub spec fn ProtectedBytes.has_ended(self, before: ProtectedBytes, at: Int) -> Bool {
  before.count(at) > 0 and @count(at) == 0
}

// From `start` on, these are the copies of the source's bytes in a span, and have a single view.
spec fn ProtectedBytes.has_copied(
  self,
  before: ProtectedBytes,
  start: Int,
  source: [Run],
  span: Span,
) -> Bool {
  every at: Int {
    @count(at)
      == if start <= at < start + span.size() {
        Int(count_at(source, span.start + at - start) > 0)
      } else {
        before.count(at)
      }
  }
}
