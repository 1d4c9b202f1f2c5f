// Keeps a count for each byte of a chunk, as a sorted list of runs. A byte that's in no run has a
// count of 0, and a long stretch of equal counts costs no more than a short one. What the counts
// mean is up to the types that hold such a list.

part proofs/runs

import ./span { Progress, Span }

// Bytes in a row that all have the same count.
pub data Run { start: Size, end: Size, count: Int }

// It's quicker to walk past this many runs than to search for their end.
const max_walked_runs = 4

// Returns the part of a run that's in a span, once the span has been moved to `start`.
pub fn Run.moved(self, span: Span, start: Size) -> Span {
  Span { start: start + max(@start - span.start, 0), end: start + min(@end, span.end) - span.start }
}

pub fn first_ending_after(runs: [Run], at: Size) -> Size {
  proved require in_order(runs)
  claim result <= runs.size and every i in 0..runs.size { (runs[i].end <= at) == (i < result) }

  runs.partition_point(run => run.end <= at)
}

// Returns the count at a span's start, and how far into the span that's sure to last.
pub fn level(runs: [Run], index: Size, span: Span) -> (Int, Size) {
  proved require in_order(runs) and is_next(runs, index, span.start)
  claim span.start <= result.1 <= span.end and result.0 >= 0
  claim every at in span.start..result.1 { count_at(runs, at) == result.0 }

  run = runs.get(index) else return (0, span.end)
  if run.start <= span.start {
    (run.count, min(run.end, span.end))
  } else {
    (0, min(run.start, span.end))
  }
}

// Returns a span that holds every run.
pub fn bounds_of(runs: [Run]) -> Span {
  proved require in_order(runs)
  claim every at: Int { result.has(at) or count_at(runs, at) == 0 }

  Span { start: runs.first()?.start else 0, end: runs.last()?.end else 0 }
}

// Returns how many bytes of a span are in a run.
pub fn size_in(runs: [Run], span: Span) -> Size {
  proved require in_order(runs)

  var size = 0
  for run in runs[first_ending_after(runs, span.start)..] {
    if run.start >= span.end { break }
    size += run.moved(span, 0).size()
  }

  size
}

// Gives a count to a span that comes after all the runs.
pub fn push_run(edit runs: List<Run>, span: Span, count: Int) {
  proved require in_order(runs) and count >= 0
  proved require every at: Int { at < span.start or count_at(runs, at) == 0 }
  claim in_order(runs) and is_extended(runs, old runs, span.start)
  claim every at: Int {
    count_at(runs, at) == if span.has(at) { count } else { count_at(old runs, at) }
  }

  prove every i in 0..runs.size { runs[i].end <= span.start } by {
    inside_run(runs, i, runs[i].end - 1)
  }

  if span.size() == 0 or count == 0 { return }
  runs.push(Run { start: span.start, end: span.end, count })
  merge_at(edit runs, runs.size - 1)
}

// Adds runs that start from a position, which all the others end by.
fn push_runs(edit runs: List<Run>, added: [Run], start: ProofOnly<Size>) {
  proved require in_order(added) and every run in added { start <= run.start }
  proved require in_order(runs) and every at: Int { at < start or count_at(runs, at) == 0 }
  claim in_order(runs)
  claim every at: Int {
    count_at(runs, at) == count_at(old runs, at) + count_at(added, at)
  }

  prove every i in 0..runs.size { runs[i].end <= start } by { inside_run(runs, i, runs[i].end - 1) }

  seam = runs.size
  runs.extend(added)
  merge_at(edit runs, seam)
}

// Gives a span new counts, which have to be inside it. The later runs only move a few times.
pub fn replace_runs(edit runs: List<Run>, span: Span, take inside: List<Run>) {
  proved require in_order(runs) and in_order(inside)
  proved require every at: Int { span.has(at) or count_at(inside, at) == 0 }
  claim in_order(runs) and every at: Int {
    count_at(runs, at)
      == if span.has(at) { count_at(old inside, at) } else { count_at(old runs, at) }
  }

  prove every i in 0..inside.size {
    span.start <= inside[i].start and inside[i].end <= span.end
  } by {
    inside_run(inside, i, inside[i].start)
    inside_run(inside, i, inside[i].end - 1)
  }

  if span.size() == 0 { return }
  (first, last) = cut_around(edit runs, span)
  end = first + inside.size
  runs.replace_range(first, last, inside)
  merge_at(edit runs, end)
  merge_at(edit runs, first)
}

// Returns new counts for just the bytes that `other` has. `rule` is given both of a byte's counts.
pub fn combined(runs: [Run], other: [Run], rule: pure fn(Int, Int) -> Size) -> List<Run> {
  proved require in_order(runs) and in_order(other)
  claim in_order(result)
  claim every at: Int {
    count_at(result, at) == combined_at(runs, other, rule, at, 0)
  }

  var out = List<Run>(), next = 0
  spec var reached = 0
  for index, run in other {
    invariant reached == if index > 0 { other[index - 1].end } else { 0 }
    invariant is_next(runs, next, reached) and in_order(out)
    invariant every at: Int {
      count_at(out, at) == if at < reached { combined_at(runs, other, rule, at, 0) } else { 0 }
    }

    proof around_run(other, index)
    next = push_combined(edit out, runs, skip_to(runs, next, run.start), run, rule)
    spec reached = run.end
  }

  out
}

// Gives those new counts to the bytes that `other` has, and leaves the rest as they are.
pub fn update(edit runs: List<Run>, other: [Run], rule: pure fn(Int, Int) -> Size) {
  proved require in_order(runs) and in_order(other)
  claim in_order(runs) and every at: Int {
    count_at(runs, at) == combined_at(old runs, other, rule, at, count_at(old runs, at))
  }

  proof counts_fit(runs)
  proof counts_fit(other)
  bounds = bounds_of(other)
  var out = List<Run>(), reached = bounds.start, next = first_ending_after(runs, reached)
  for index, run in other {
    invariant reached == if index > 0 { other[index - 1].end } else { bounds.start }
    invariant is_next(runs, next, reached) and in_order(out)
    invariant every at: Int {
      count_at(out, at)
        == if bounds.start <= at < reached {
          combined_at(runs, other, rule, at, count_at(runs, at))
        } else {
          0
        }
    }

    proof around_run(other, index)
    next = push_unchanged(edit out, runs, next, Span { start: reached, end: run.start })
    next = push_combined(edit out, runs, next, run, rule)
    reached = run.end
  }

  replace_runs(edit runs, bounds, out)
}

// Adds what `rule` makes of the counts under another list's run. Here and in the next two
// functions, `next` is the first run that ends after where the walk has got to, and the result is
// its new value.
fn push_combined(
  edit out: List<Run>,
  runs: [Run],
  next: Size,
  other: Run,
  rule: pure fn(Int, Int) -> Size,
) -> Size {
  proved require in_order(runs) and is_next(runs, next, other.start) and other.start < other.end
  proved require in_order(out) and every at: Int { at < other.start or count_at(out, at) == 0 }
  claim is_next(runs, result, other.end) and in_order(out)
  claim every at: Int {
    count_at(out, at)
      == if other.start <= at < other.end {
        rule(count_at(runs, at), other.count)
      } else {
        count_at(old out, at)
      }
  }

  var index = next, left = Span { start: other.start, end: other.end }
  while left.size() > 0 {
    decreases left.size()

    // The bytes before `left` are done, and `index` is the first run that reaches into it.
    invariant is_next(runs, index, left.start) and in_order(out)
    invariant every at: Int {
      count_at(out, at)
        == if other.start <= at < left.start {
          rule(count_at(runs, at), other.count)
        } else {
          count_at(old out, at)
        }
    }

    (count, end) = level(runs, index, left)
    push_run(edit out, Span { ..left, end }, rule(count, other.count))
    left = left.part(Progress(end - left.start), left.size())
    if index < runs.size and runs[index].end == end { index += 1 }
  }

  index
}

// Adds the counts of a span as they are. The runs that are wholly inside it go in one step, so that
// a sparse change costs about a copy.
fn push_unchanged(edit out: List<Run>, runs: [Run], next: Size, span: Span) -> Size {
  proved require in_order(runs) and is_next(runs, next, span.start)
  proved require in_order(out) and every at: Int { at < span.start or count_at(out, at) == 0 }
  claim is_next(runs, result, span.end) and in_order(out)
  claim every at: Int {
    count_at(out, at) == if span.has(at) { count_at(runs, at) } else { count_at(old out, at) }
  }

  last = skip_to(runs, next, span.end)
  if next < last {
    push_run(edit out, runs[next].moved(span, span.start), runs[next].count)
  }

  if next + 1 < last {
    push_runs(edit out, runs[next + 1..last], proof_only(runs[next].end))
  }

  if runs.get(last) is some(run) and run.start < span.end {
    push_run(edit out, run.moved(span, span.start), run.count)
  }

  last
}

// Passes the runs that end by a position.
fn skip_to(runs: [Run], next: Size, at: Size) -> Size {
  proved require in_order(runs) and next <= runs.size and every i in 0..next { runs[i].end <= at }
  claim next <= result and is_next(runs, result, at)

  for index in next..next + max_walked_runs {
    if index == runs.size or runs[index].end > at { return index }
  }

  first_ending_after(runs, at)
}

// Splits the runs that cross a span's ends. Returns the range of the runs that are then inside it.
pub fn cut_around(edit runs: List<Run>, span: Span) -> (Size, Size) {
  proved require in_order(runs)
  claim in_order(runs) and every at: Int { count_at(runs, at) == count_at(old runs, at) }
  claim result.0 <= result.1
    and is_cut(runs, result.0, span.start)
    and is_cut(runs, result.1, span.end)

  first = cut_at(edit runs, span.start)
  (first, cut_at(edit runs, span.end))
}

// Splits the run that crosses a position, if one does. Returns how many runs come before it.
fn cut_at(edit runs: List<Run>, position: Size) -> Size {
  proved require in_order(runs)
  claim in_order(runs) and every at: Int { count_at(runs, at) == count_at(old runs, at) }
  claim is_cut(runs, result, position)
  claim every index: Int {
    every at: Int {
      if at <= position and is_cut(old runs, index, at) {
        index <= result and is_cut(runs, index, at)
      }
    }
  }

  index = first_ending_after(runs, position)
  if index == runs.size or runs[index].start >= position { return index }
  run = runs[index]
  runs[index].end = position
  runs.insert(index + 1, Run { ..run, start: position })
  index + 1
}

// Merges a run into the one before it, if they touch and have the same count. Without this, views
// that came and went would leave a secret in ever smaller runs.
pub fn merge_at(edit runs: List<Run>, index: Size) {
  proved require in_order(runs)
  claim in_order(runs) and every at: Int { count_at(runs, at) == count_at(old runs, at) }

  if not 0 < index < runs.size { return }
  run = runs[index]
  if runs[index - 1].end == run.start and runs[index - 1].count == run.count {
    runs[index - 1].end = run.end
    runs.remove(index)
  }
}

// The claims above are written in terms of these definitions, which are never compiled.

pub spec fn count_at(runs: [Run], at: Int) -> Int {
  runs.sum(run => if run.start <= at < run.end { run.count } else { 0 })
}

// Each run has some bytes and a count above 0, and ends before any later one starts.
pub spec fn in_order(runs: [Run]) -> Bool {
  (every run in runs { run.start < run.end and run.count > 0 }) and every j in 0..runs.size {
    every i in 0..j { runs[i].end <= runs[j].start }
  }
}

// The runs before an index end by a position, and the others start from it.
pub spec fn is_cut(runs: [Run], index: Int, at: Int) -> Bool {
  0 <= index <= runs.size
    and (every i in 0..index { runs[i].end <= at })
    and every i in index..runs.size { at <= runs[i].start }
}

// An index is that of the first run that ends after a position.
pub spec fn is_next(runs: [Run], index: Int, at: Int) -> Bool {
  0 <= index <= runs.size and every i in 0..runs.size { (runs[i].end <= at) == (i < index) }
}

// The earlier runs all ended by a position, and up to there they're as they were.
pub spec fn is_extended(runs: [Run], earlier: [Run], at: Int) -> Bool {
  earlier.size <= runs.size and every i in 0..earlier.size {
    runs[i].start == earlier[i].start and min(runs[i].end, at) == earlier[i].end
  }
}

// What `rule` makes of a byte's two counts, or `otherwise` if `other` doesn't have the byte.
spec fn combined_at(
  runs: [Run],
  other: [Run],
  rule: pure fn(Int, Int) -> Size,
  at: Int,
  otherwise: Int,
) -> Int {
  if count_at(other, at) > 0 { rule(count_at(runs, at), count_at(other, at)) } else { otherwise }
}
