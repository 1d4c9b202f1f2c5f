// A set of the bytes of one chunk, such as those that a mark is to reach or that are pinned.

import ./runs { Run, count_at, first_ending_after, in_order, level, push_run, size_in }
import ./span { Span }
import ./view_counts { ViewCounts, covering }

// A byte is in the set if it's in a run, whatever that run's count.
pub type ByteSet { pub readonly runs: List<Run> }
  claim in_order(@runs)

pub spec fn ByteSet.has(self, at: Int) -> Bool { count_at(@runs, at) > 0 }

pub fn ByteSet.new() -> ByteSet { ByteSet { runs: [] } }

// Returns the bytes of any of the spans, which may overlap and be in any order.
pub fn ByteSet.of(spans: [Span]) -> ByteSet {
  claim every at: Int { result.has(at) == (covering(spans, at) > 0) }

  ByteSet { runs: ViewCounts.of(spans).into_runs() }
}

// Adds a span that comes after all the other bytes.
pub fn ByteSet.push(edit self, span: Span) {
  proved require every at: Int { at < span.start or not @has(at) }
  claim every at: Int { @has(at) == (span.has(at) or (old self).has(at)) }

  push_run(edit @runs, span, 1)
}

// Returns how many bytes of a span are in the set.
pub fn ByteSet.size_within(self, span: Span) -> Size { size_in(@runs, span) }

// Returns how many of a span's first bytes are all in the set or all not, and which.
pub fn ByteSet.first_stretch(self, span: Span) -> (Size, Bool) {
  claim result.0 <= span.size()
  claim every at in span.start..span.start + result.0 { @has(at) == result.1 }

  (count, end) = level(@runs, first_ending_after(@runs, span.start), span)
  (end - span.start, count > 0)
}
