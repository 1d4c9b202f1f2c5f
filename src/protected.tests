fn span(start: Size, end: Size) -> Span { Span { start, end } }

// Returns every byte that the views cover.
fn all_covered(views: [Span]) -> ProtectedBytes {
  ProtectedBytes { runs: ViewCounts.of(views).into_runs() }
}

// Returns the protected parts of a copy of a span.
fn ProtectedBytes.within(self, part: Span) -> List<Span> {
  var copied = ProtectedBytes.new()
  copied.push_copy(0, self, part)
  copied.runs.map(run => span(run.start, run.end))
}

test "only the secret bytes that lose their last view are wiped" {
  var secrets = ProtectedBytes.new(), bytes = copy "abcdefgh".bytes
  secrets.push(span(2, 6))
  secrets.cover(span(3, 4))
  expect secrets.uncover(span(0, 8), edit bytes) == 3
  expect bytes == ['a', 'b', 0, 'd', 0, 0, 'g', 'h']
  expect secrets.within(span(0, 8)) == [span(3, 4)]
}

test "secrets are clipped to the span that's asked about, and counted from its start" {
  var secrets = ProtectedBytes.new()
  for secret in [span(0, 3), span(4, 5), span(6, 9)] { secrets.push(secret) }
  expect secrets.within(span(2, 7)) == [span(0, 1), span(2, 3), span(4, 5)]
  expect secrets.within(span(3, 4)).is_empty() and secrets.within(span(1, 1)).is_empty()
}

test "a run that's copied to just after itself isn't copied again" {
  var secrets = ProtectedBytes.new()
  for secret in [span(0, 1), span(2, 4)] { secrets.push(secret) }
  secrets.push_own(4, span(0, 4))
  expect secrets.within(span(0, 12)) == [span(0, 1), span(2, 5), span(6, 8)]
}

test "views that come and go leave a secret in one run" {
  var secrets = ProtectedBytes.new(), bytes = [u8(7); 100]
  secrets.push(span(0, 100))
  for at in 0..98 {
    secrets.cover(span(at, at + 3))
    expect secrets.uncover(span(at, at + 3), edit bytes) == 0
  }

  expect secrets.runs == [Run { start: 0, end: 100, count: 1 }]
}

type Position = Int where 0 <= it <= 12

test "a late mark counts the views that are already there" (ends: List<(Position, Position)>) {
  var views = [span(0, 12)].list(), secrets = ProtectedBytes.new()
  for (a, b) in ends { views.push(span(min(a, b), max(a, b))) }
  secrets.add(span(4, 6), views)
  secrets.add(span(2, 10), views)
  for at in 0..12 {
    counts = secrets.runs.filter(run => run.start <= at < run.end).map(run => run.count)
    expected = views.count(view => view.start <= at < view.end)
    if 2 <= at < 10 { expect counts == [expected] } else { expect counts.is_empty() }
  }
}

test "a sparse change leaves the runs between its parts as they were" {
  views = List.filled_by(40, at => span(at, at + 1 + at % 2))
  var together = all_covered(views), our_bytes = [u8(7); 41]
  var in_turn = copy together, their_bytes = [u8(7); 41], wiped = 0
  gone = [views[each(0..10)], views[each(20..23)], views[each(30..40)]]
  for view in gone { wiped += in_turn.uncover(view, edit their_bytes) }
  expect together.uncover_all(ViewCounts.of(gone), edit our_bytes) == wiped
  expect together.runs == in_turn.runs and our_bytes == their_bytes
}

type Ends = List<(Position, Position)>

fn spans(ends: Ends) -> List<Span> { ends.map(((a, b)) => span(min(a, b), max(a, b))) }

// Returns the covered bytes of some parts, which were added one at a time.
fn added_in_turn(parts: [Span], views: [Span]) -> ProtectedBytes {
  var secrets = ProtectedBytes.new()
  for part in parts { secrets.add(part, views) }
  secrets
}

test "adding many parts at once is like adding each" (views: Ends, earlier: Ends, parts: Ends) {
  var secrets = added_in_turn(spans(earlier), spans(views))
  secrets.add_all(ByteSet.of(spans(parts)), spans(views))
  expect secrets.runs == added_in_turn(spans(earlier + parts), spans(views)).runs
}

test "removing many parts at once is like removing each" (views: Ends, parts: Ends) {
  var together = all_covered(spans(views)), in_turn = all_covered(spans(views))
  together.remove_all(ByteSet.of(spans(parts)))
  for part in spans(parts) { in_turn.remove(part) }
  expect together.runs == in_turn.runs
}

test "covering many views at once is like covering each" (views: Ends, added: Ends) {
  var together = all_covered(spans(views)), in_turn = all_covered(spans(views))
  together.cover_all(ViewCounts.of(spans(added)))
  for view in spans(added) { in_turn.cover(view) }
  expect together.runs == in_turn.runs
}

test "uncovering many views at once is like uncovering each" (kept: Ends, gone: Ends, parts: Ends) {
  var together = added_in_turn(spans(parts), spans(kept + gone)), our_bytes = [u8(7); 12]
  var in_turn = copy together, their_bytes = [u8(7); 12], wiped = 0
  for view in spans(gone) { wiped += in_turn.uncover(view, edit their_bytes) }
  expect together.uncover_all(ViewCounts.of(spans(gone)), edit our_bytes) == wiped
  expect together.runs == in_turn.runs and our_bytes == their_bytes
}
