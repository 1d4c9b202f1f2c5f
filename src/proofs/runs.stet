// Lemmas about lists of runs.

part of runs

// A byte that's in a run has that run's count, and nothing from the runs on either side.
pub proof fn inside_run(runs: [Run], index: Int, at: Int) {
  require in_order(runs), 0 <= index < runs.size, runs[index].start <= at < runs[index].end
  claim count_at(runs, at) == runs[index].count
  claim count_at(runs[..index], at) == 0 and count_at(runs[index + 1..], at) == 0
}

// A run's bytes have its count, and those between it and the run before it have none.
proof fn around_run(runs: [Run], index: Int) {
  require in_order(runs), 0 <= index < runs.size
  claim every at in runs[index].start..runs[index].end { count_at(runs, at) == runs[index].count }
  claim every at: Int {
    if at < runs[index].start and (index == 0 or runs[index - 1].end <= at) {
      count_at(runs, at) == 0
    }
  }
}

// A byte's count comes from one run, so it fits in an Int and can be passed to a rule.
proof fn counts_fit(runs: [Run]) {
  require in_order(runs)
  claim every at: Int { 0 <= count_at(runs, at) <= Int.max_value() }
}
