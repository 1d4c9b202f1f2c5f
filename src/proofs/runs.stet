// Lemmas about lists of runs.

part of runs

// A byte that's in a run has that run's count, and nothing from the runs on either side.
pub proof fn inside_run(runs: [Run], index: Int, at: Int) {
  require in_order(runs), 0 <= index < runs.size, runs[index].start <= at < runs[index].end
  claim count_at(runs, at) == runs[index].count
  claim count_at(runs[..index], at) == 0 and count_at(runs[index + 1..], at) == 0
}

// The runs between two cuts hold exactly the counts of the span between them.
proof fn between_cuts(runs: [Run], span: Span, first: Int, last: Int, at: Int) {
  require in_order(runs),
    is_cut(runs, first, span.start),
    is_cut(runs, last, span.end),
    first <= last
  claim count_at(runs, at)
    == count_at(runs[..first], at) + count_at(runs[first..last], at) + count_at(runs[last..], at)
  claim if at >= span.start { count_at(runs[..first], at) == 0 }
  claim if at < span.end { count_at(runs[last..], at) == 0 }
  claim if not span.has(at) { count_at(runs[first..last], at) == 0 }
}
