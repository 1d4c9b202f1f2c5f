fn span(start: Size, end: Size) -> Span { Span { start, end } }

// Returns a chunk whose one view, in slot 0, holds "id=KEY;" with KEY marked.
fn chunk_with_key() -> Chunk {
  var chunk = Chunk.new(8)
  slot = chunk.append(none, "id=", :ordinary)
  _ = chunk.append(slot, "KEY", :secret)
  _ = chunk.append(slot, ";", :ordinary)
  chunk
}

// Returns all that the chunk holds, with a dot for each zero.
fn contents(chunk: Chunk) -> Text { chunk.bytes.replace([0], ".").utf8_lossy() }

test "a secret is wiped while the rest of its chunk is in use" {
  var chunk = chunk_with_key()
  chunk.narrow(0, span(0, 3))
  expect contents(chunk) == "id=...;." and chunk.wiped == 3 and not chunk.is_idle()
}

test "a shared secret lasts until its last view goes" {
  var chunk = chunk_with_key()
  other = chunk.share(0, span(4, 7))
  chunk.release(0)
  expect contents(chunk) == "id=.EY;."
  chunk.release(other)
  expect contents(chunk) == "id=...;." and chunk.is_idle() and chunk.room() == 8
}

test "each half of a split view keeps its own part of a secret" {
  var chunk = chunk_with_key()
  rest = chunk.split(0, 5)
  expect contents(chunk) == "id=KEY;."
  chunk.release(rest)
  expect contents(chunk) == "id=KE.;."
}

test "a late mark holds for a view that was made before it" {
  var chunk = chunk_with_key()
  other = chunk.share(0, span(1, 3))
  chunk.apply(:mark, span(0, 2))
  chunk.release(0)
  expect contents(chunk) == ".d=...;." and chunk.masked(span(1, 3)) == [:secret, :ordinary('=')]
  chunk.release(other)
  expect contents(chunk) == "..=...;."
}

test "a view can't grow over bytes that were handed out" {
  var chunk = chunk_with_key()
  chunk.narrow(0, span(0, 6))
  expect chunk.append(0, "!", :ordinary) == 1 and contents(chunk) == "id=KEY;!"
}
