// Tracks which bytes of one chunk have one kind of mark, and how many views cover each of them.
//
// Only marked bytes have a count, so a chunk of ordinary bytes has an empty list, and a view of it
// comes and goes without any work here. Counts are kept for runs of bytes, so a long secret costs
// no more to share than a short one.

import ./byte_set { ByteSet }
import ./kind { Cell }
import ./runs {
  Run, bounds_of, combined, count_at, cut_around, first_ending_after, in_order, inside_run,
  is_extended, merge_at, push_run, replace_runs, size_in, update,
}
import ./span { Span }
import ./view_counts { ViewCounts, covering }

pub type Marks { runs: List<Run> = [] }
  claim in_order(@runs)

// How many views cover a marked byte, or 0 for any other byte.
pub spec fn Marks.count(self, at: Int) -> Int {
  claim result >= 0

  count_at(@runs, at)
}

pub fn Marks.new() -> Marks {
  claim every at: Int { result.count(at) == 0 }

  Marks {}
}

pub fn Marks.run_count(self) -> Size { @runs.size }

// Returns how many bytes of a span are marked.
pub fn Marks.size_within(self, span: Span) -> Size { size_in(@runs, span) }

// Whether a span has a marked byte with more than one view.
pub fn Marks.has_shared(self, span: Span) -> Bool {
  claim result or every at in span.start..span.end { @count(at) <= 1 }

  for index in first_ending_after(@runs, span.start)..@runs.size {
    if @runs[index].start >= span.end { break }
    if @runs[index].count > 1 { return true }
  }

  false
}

// Returns the marked bytes that have more than one view.
pub fn Marks.shared(self) -> ByteSet {
  claim every at: Int { result.has(at) == (@count(at) > 1) }

  var shared = ByteSet.new()
  for index, run in @runs {
    invariant every at: Int { shared.has(at) == (count_at(@runs[..index], at) > 1) }

    if run.count > 1 { shared.push(Span { start: run.start, end: run.end }) }
  }

  shared
}

// Puts a mask in the cell of each marked byte of a span.
pub fn Marks.mask(self, span: Span, mask: Cell, edit cells: [Cell]) {
  proved require cells.size == span.size()
  claim every i in 0..cells.size {
    cells[i] == if @count(span.start + i) > 0 { mask } else { (old cells)[i] }
  }

  for index in first_ending_after(@runs, span.start)..@runs.size {
    // The runs before `index` have been masked.
    invariant every i in 0..cells.size {
      cells[i] == if count_at(@runs[..index], span.start + i) > 0 { mask } else { (old cells)[i] }
    }

    if @runs[index].start >= span.end { break }
    part = @runs[index].moved(span, 0)
    cells[part.start..part.end].fill(mask)
  }
}

// Marks new bytes, which come after all the other marks.
pub fn Marks.push(edit self, span: Span) {
  proved require every at: Int { at < span.start or @count(at) == 0 }
  claim every at: Int {
    @count(at) == if span.has(at) { 1 } else { (old self).count(at) }
  }

  claim is_extended(@runs, old @runs, span.start)

  push_run(edit @runs, span, 1)
}

// Marks the new bytes from `start` on as a span of another chunk is marked.
pub fn Marks.push_copy(edit self, start: Size, source: Marks, span: Span) {
  proved require every at: Int { at < start or @count(at) == 0 }
  claim @has_copied(old self, start, source.runs, span)

  for index in first_ending_after(source.runs, span.start)..source.runs.size {
    invariant @has_copied(old self, start, source.runs[..index], span)

    run = source.runs[index]
    if run.start >= span.end { break }
    @push(run.moved(span, start))
  }
}

// The same, for a span of this chunk.
pub fn Marks.push_own(edit self, start: Size, span: Span) {
  proved require every at: Int { at < start or @count(at) == 0 }
  proved require span.end <= start
  claim @has_copied(old self, start, old @runs, span)

  prove every i in 0..@runs.size { @runs[i].end <= start } by {
    inside_run(@runs, i, @runs[i].end - 1)
  }

  for index in first_ending_after(@runs, span.start)..@runs.size {
    invariant is_extended(@runs, old @runs, start)
    invariant @has_copied(old self, start, (old @runs)[..index], span)

    run = @runs[index]
    if run.start >= span.end { break }
    @push(run.moved(span, start))
  }
}

// Marks the bytes of a span that the chunk's views cover.
pub fn Marks.mark(edit self, span: Span, views: [Span]) {
  proved require every at: Int { @count(at) == 0 or @count(at) == covering(views, at) }
  claim every at: Int {
    @count(at) == if span.has(at) { covering(views, at) } else { (old self).count(at) }
  }

  // Counting looks at every view, so if each of many readers marked the same secret, it would take
  // quadratic time.
  if is_all_marked(@runs, span) { return }
  replace_runs(edit @runs, span, ViewCounts.within(span, views).into_runs())
}

// The same, for all the bytes that `chosen` has. It looks at each view once.
pub fn Marks.mark_all(edit self, chosen: ByteSet, views: [Span]) {
  proved require every at: Int { @count(at) == 0 or @count(at) == covering(views, at) }
  claim every at: Int {
    @count(at) == if chosen.has(at) { covering(views, at) } else { (old self).count(at) }
  }

  if chosen.runs.all(run => is_all_marked(@runs, Span { start: run.start, end: run.end })) {
    return
  }

  around = ViewCounts.within(bounds_of(chosen.runs), views)
  counted = combined(around.runs, chosen.runs, (count, _) => count)
  update(edit @runs, counted, (_, count) => count)
}

// Takes the marks off a span, and leaves its bytes as they are.
pub fn Marks.unmark(edit self, span: Span) {
  claim every at: Int {
    @count(at) == if span.has(at) { 0 } else { (old self).count(at) }
  }

  if @runs.is_empty() or span.size() == 0 { return }
  (first, last) = cut_around(edit @runs, span)
  @runs.remove_range(first, last)
}

pub fn Marks.unmark_all(edit self, chosen: ByteSet) {
  claim every at: Int {
    @count(at) == if chosen.has(at) { 0 } else { (old self).count(at) }
  }

  update(edit @runs, chosen.runs, (_, _) => 0)
}

// Counts one more view of a span.
pub fn Marks.cover(edit self, span: Span) {
  claim every at: Int {
    @count(at) == (old self).count(at) + Int(span.has(at) and (old self).count(at) > 0)
  }

  if @runs.is_empty() { return }
  (first, last) = cut_around(edit @runs, span)
  spec cut = @runs
  for index in first..last {
    invariant every i in 0..cut.size {
      @runs[i].start == cut[i].start
        and @runs[i].end == cut[i].end
        and @runs[i].count == cut[i].count + Int(first <= i < index)
    }

    @runs[index].count += 1
  }

  prove every at: Int {
    count_at(@runs, at) == count_at(cut, at) + Int(span.has(at) and count_at(cut, at) > 0)
  } by {
    if cut.find_where(run => run.start <= at < run.end) is some(i) { inside_run(cut, i, at) }
  }

  merge_at(edit @runs, last)
  merge_at(edit @runs, first)
}

// The same for all the views that `added` counts, in one pass over the runs.
pub fn Marks.cover_all(edit self, added: ViewCounts) {
  claim every at: Int {
    @count(at) == if (old self).count(at) > 0 { (old self).count(at) + added.count(at) } else { 0 }
  }

  update(edit @runs, added.runs, (count, more) => if count > 0 { count + more } else { 0 })
}

// Counts one view fewer of a span. The marked bytes that it was the last to cover are set to zero,
// and lose their marks. Returns how many those were.
pub inline fn Marks.uncover(edit self, span: Span, edit bytes: [u8]) -> Int {
  if @runs.is_empty() or span.size() == 0 { 0 } else { @uncover_runs(span, edit bytes) }
}

// The same for all the views that `gone` counts, in a few passes over the runs.
pub fn Marks.uncover_all(edit self, gone: ViewCounts, edit bytes: [u8]) -> Int {
  claim every at: Int { @count(at) == max((old self).count(at) - gone.count(at), 0) }

  claim every at in 0..bytes.size {
    bytes[at] == if (old self).count(at) > 0 and @count(at) == 0 { 0 } else { (old bytes)[at] }
  }

  if @runs.is_empty() { return 0 }
  bare = combined(@runs, gone.runs, (count, fewer) => Int(0 < count <= fewer))
  update(edit @runs, gone.runs, (count, fewer) => max(count - fewer, 0))
  var wiped = 0
  for index, run in bare {
    invariant every at in 0..bytes.size {
      bytes[at] == if count_at(bare[..index], at) > 0 { 0 } else { (old bytes)[at] }
    }

    bytes[run.start..run.end].fill(0)
    wiped += run.end - run.start
  }

  wiped
}

// This is apart from `uncover`, so that a kind of mark that a chunk doesn't have costs no call.
fn Marks.uncover_runs(edit self, span: Span, edit bytes: [u8]) -> Int {
  claim every at: Int {
    @count(at) == (old self).count(at) - Int(span.has(at) and (old self).count(at) > 0)
  }

  claim every at in 0..bytes.size {
    bytes[at] == if span.has(at) and (old self).count(at) == 1 { 0 } else { (old bytes)[at] }
  }

  (first, last) = cut_around(edit @runs, span)
  spec cut = @runs

  var kept = first, wiped = 0
  for index in first..last {
    // The runs before `kept` are the finished form of those that were before `index`.
    invariant every i in index..cut.size { @runs[i] == cut[i] }

    // The finished runs are in order, and end before the next one that's left.
    invariant in_order(@runs[..kept])
    invariant every i in 0..kept { index == cut.size or @runs[i].end <= cut[index].start }
    invariant every at: Int {
      count_at(@runs[..kept], at)
        == count_at(cut[..index], at) - Int(span.has(at) and count_at(cut[..index], at) > 0)
    }

    invariant every at in 0..bytes.size {
      bytes[at]
        == if span.has(at) and count_at(cut[..index], at) == 1 { 0 } else { (old bytes)[at] }
    }

    run = @runs[index]
    spec done = @runs[..kept]

    if run.count == 1 {
      bytes[run.start..run.end].fill(0)
      wiped += run.end - run.start
    } else {
      @runs[kept] = Run { ..run, count: run.count - 1 }
      prove every at: Int {
        count_at(@runs[..kept + 1], at)
          == count_at(done, at) + if run.start <= at < run.end { run.count - 1 } else { 0 }
      }

      kept += 1
    }
  }

  prove every at: Int {
    count_at(cut, at) == count_at(cut[..last], at) + count_at(cut[last..], at)
      and (at >= span.end or count_at(cut[last..], at) == 0)
  }

  spec front = @runs[..kept]
  @runs.remove_range(kept, last)
  prove @runs == front + cut[last..]

  merge_at(edit @runs, kept)
  merge_at(edit @runs, first)
  wiped
}

fn is_all_marked(runs: [Run], span: Span) -> Bool {
  proved require in_order(runs)
  claim if result {
    every at in span.start..span.end { count_at(runs, at) > 0 }
  }

  claim if span.size() == 0 { result }

  var reached = span.start
  for index in first_ending_after(runs, span.start)..runs.size {
    invariant every at in span.start..reached { count_at(runs, at) > 0 }

    if reached >= span.end or runs[index].start > reached { break }

    reached = runs[index].end
  }

  reached >= span.end
}

// The claims above are written in terms of these definitions, which are never compiled.

// Each marked byte's count has gone up by the number of these views that cover it.
pub spec fn Marks.has_gained(self, before: Marks, views: [Span]) -> Bool {
  every at: Int {
    @count(at) == if before.count(at) > 0 { before.count(at) + covering(views, at) } else { 0 }
  }
}

// Or it has gone down by that number.
pub spec fn Marks.has_lost(self, before: Marks, views: [Span]) -> Bool {
  every at: Int { @count(at) == max(before.count(at) - covering(views, at), 0) }
}

// A byte had a mark, and has lost it.
pub spec fn Marks.has_ended(self, before: Marks, at: Int) -> Bool {
  before.count(at) > 0 and @count(at) == 0
}

// The bytes from `start` on are marked as a span of the source is, and have a single view.
spec fn Marks.has_copied(self, before: Marks, start: Int, source: [Run], span: Span) -> Bool {
  every at: Int {
    @count(at)
      == if start <= at < start + span.size() {
        Int(count_at(source, span.start + at - start) > 0)
      } else {
        before.count(at)
      }
  }
}
