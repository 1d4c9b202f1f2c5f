fn span(start: Size, end: Size) -> Span { Span { start, end } }

// Returns marks on every byte that the views cover.
fn all_marked(views: [Span]) -> Marks { Marks { runs: ViewCounts.of(views).into_runs() } }

// Returns the marked parts of a copy of a span.
fn Marks.within(self, part: Span) -> List<Span> {
  var copied = Marks.new()
  copied.push_copy(0, self, part)
  copied.runs.map(run => span(run.start, run.end))
}

test "only the secret bytes that lose their last view are wiped" {
  var marks = Marks.new(), bytes = copy "abcdefgh".bytes
  marks.push(span(2, 6))
  marks.cover(span(3, 4))
  expect marks.uncover(span(0, 8), edit bytes) == 3
  expect bytes == ['a', 'b', 0, 'd', 0, 0, 'g', 'h']
  expect marks.within(span(0, 8)) == [span(3, 4)]
}

test "secrets are clipped to the span that's asked about, and counted from its start" {
  var marks = Marks.new()
  for secret in [span(0, 3), span(4, 5), span(6, 9)] { marks.push(secret) }
  expect marks.within(span(2, 7)) == [span(0, 1), span(2, 3), span(4, 5)]
  expect marks.within(span(3, 4)).is_empty() and marks.within(span(1, 1)).is_empty()
}

test "a run that's copied to just after itself isn't copied again" {
  var marks = Marks.new()
  for secret in [span(0, 1), span(2, 4)] { marks.push(secret) }
  marks.push_own(4, span(0, 4))
  expect marks.within(span(0, 12)) == [span(0, 1), span(2, 5), span(6, 8)]
}

test "views that come and go leave a secret in one run" {
  var marks = Marks.new(), bytes = [u8(7); 100]
  marks.push(span(0, 100))
  for at in 0..98 {
    marks.cover(span(at, at + 3))
    expect marks.uncover(span(at, at + 3), edit bytes) == 0
  }

  expect marks.runs == [Run { start: 0, end: 100, count: 1 }]
}

type Position = Int where 0 <= it <= 12

test "a late mark counts the views that are already there" (ends: List<(Position, Position)>) {
  var views = [span(0, 12)].list(), marks = Marks.new()
  for (a, b) in ends { views.push(span(min(a, b), max(a, b))) }
  marks.mark(span(4, 6), views)
  marks.mark(span(2, 10), views)
  for at in 0..12 {
    counts = marks.runs.filter(run => run.start <= at < run.end).map(run => run.count)
    expected = views.count(view => view.start <= at < view.end)
    if 2 <= at < 10 { expect counts == [expected] } else { expect counts.is_empty() }
  }
}

test "a sparse change leaves the runs between its parts as they were" {
  views = List.filled_by(40, at => span(at, at + 1 + at % 2))
  var together = all_marked(views), our_bytes = [u8(7); 41]
  var in_turn = copy together, their_bytes = [u8(7); 41], wiped = 0
  gone = [views[each(0..10)], views[each(20..23)], views[each(30..40)]]
  for view in gone { wiped += in_turn.uncover(view, edit their_bytes) }
  expect together.uncover_all(ViewCounts.of(gone), edit our_bytes) == wiped
  expect together.runs == in_turn.runs and our_bytes == their_bytes
}

type Ends = List<(Position, Position)>

fn spans(ends: Ends) -> List<Span> { ends.map(((a, b)) => span(min(a, b), max(a, b))) }

// Returns marks that were made one at a time.
fn marked(parts: [Span], views: [Span]) -> Marks {
  var marks = Marks.new()
  for part in parts { marks.mark(part, views) }
  marks
}

test "marking many parts at once is like marking each" (views: Ends, earlier: Ends, parts: Ends) {
  var marks = marked(spans(earlier), spans(views))
  marks.mark_all(ByteSet.of(spans(parts)), spans(views))
  expect marks.runs == marked(spans(earlier + parts), spans(views)).runs
}

test "unmarking many parts at once is like unmarking each" (views: Ends, parts: Ends) {
  var together = all_marked(spans(views)), in_turn = all_marked(spans(views))
  together.unmark_all(ByteSet.of(spans(parts)))
  for part in spans(parts) { in_turn.unmark(part) }
  expect together.runs == in_turn.runs
}

test "covering many views at once is like covering each" (views: Ends, added: Ends) {
  var together = all_marked(spans(views)), in_turn = all_marked(spans(views))
  together.cover_all(ViewCounts.of(spans(added)))
  for view in spans(added) { in_turn.cover(view) }
  expect together.runs == in_turn.runs
}

test "uncovering many views at once is like uncovering each" (kept: Ends, gone: Ends, parts: Ends) {
  var together = marked(spans(parts), spans(kept + gone)), our_bytes = [u8(7); 12]
  var in_turn = copy together, their_bytes = [u8(7); 12], wiped = 0
  for view in spans(gone) { wiped += in_turn.uncover(view, edit their_bytes) }
  expect together.uncover_all(ViewCounts.of(spans(gone)), edit our_bytes) == wiped
  expect together.runs == in_turn.runs and our_bytes == their_bytes
}
