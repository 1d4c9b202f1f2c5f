// One block of the pool's memory, with its views and its secret marks. This is the only module that
// holds message bytes, and it offers no way to write under a view or to copy without the marks.

import ./marks { Marks }
import ./span { Span }

// Names one of a chunk's views.
pub type Slot = Size

// The chunk is unique because a copy would hold secrets that nothing wipes. For the same reason,
// `bytes` never changes size: a list that grows leaves its old contents in freed memory.
pub unique type Chunk {
  bytes: List<u8>,
  // Bytes are handed out from the front, and none again until the chunk has no views. So a new
  // write never lands under a view.
  used: Size = 0,
  // A view is never empty, and a vacant slot holds an empty span.
  views: List<Span> = [],
  vacant: List<Slot> = [],
  marks: Marks,
  // How many bytes have been wiped since the chunk was made.
  pub readonly wiped: Int = 0,
}

pub fn Chunk.new(size: Size) -> Chunk { Chunk { bytes: List.filled(size, 0), marks: Marks.new() } }

pub fn Chunk.room(self) -> Size { @bytes.size - @used }

pub fn Chunk.is_idle(self) -> Bool { @views.is_empty() }

pub fn Chunk.span(self, slot: Slot) -> Span { @views[slot] }

pub fn Chunk.bytes_in(self, span: Span) -> [u8] {
  from self

  @bytes[span.start..span.end]
}

// Returns the secret parts of a span, as offsets from its start.
pub fn Chunk.secrets_in(self, span: Span) -> List<Span> { @marks.within(span) }

// Returns a span's bytes, with a none in place of each secret one. Dumps are made from this, so
// they never have a secret to leak.
pub fn Chunk.masked(self, span: Span) -> List<u8?> { @marks.masked(span, @bytes) }

// Adds bytes, and returns the view that covers them. Here and in the next three methods, that's
// `last` if it ends just where they go, and otherwise a new view.
pub fn Chunk.append(edit self, last: Slot?, bytes: [u8], is_secret: Bool) -> Slot {
  require 0 < bytes.size <= @room()

  start = @used
  slot = @reserve_alike(last, bytes.size, is_secret)
  @bytes[start..@used].copy_from(bytes)
  slot
}

// Adds a copy of a span of another chunk, with its marks.
pub fn Chunk.append_from(edit self, last: Slot?, source: Chunk, span: Span) -> Slot {
  require 0 < span.size() <= @room(), span.end <= source.used

  start = @used
  slot = @reserve(last, span.size(), source.secrets_in(span))
  @bytes[start..@used].copy_from(source.bytes_in(span))
  slot
}

// Adds a copy of a span of this chunk, with its marks.
pub fn Chunk.append_own(edit self, last: Slot?, span: Span) -> Slot {
  require 0 < span.size() <= @room(), span.end <= @used

  start = @used
  secrets = @secrets_in(span)
  slot = @reserve(last, span.size(), secrets)
  @bytes.copy_items(span.start, start, span.size())
  slot
}

// Lends `max_size` bytes for `fill` to write, and keeps as many as it says that it wrote. Returns
// their view and that count, unless it's zero. A view covers all the lent bytes while `fill` runs,
// so whatever it leaves in the rest is wiped like any other secret.
pub fn Chunk.receive<E>(
  edit self,
  last: Slot?,
  max_size: Size,
  is_secret: Bool,
  fill: fn(edit [u8]) -> Int fails E,
) -> (Slot, Size)? fails E {
  require 0 < max_size <= @room()

  start = @used
  slot = @reserve_alike(last, max_size, is_secret)
  written = fill(edit @bytes[start..start + max_size]) catch e {
    @give_back(slot, start)
    fail e
  }

  if not 0 <= written <= max_size {
    @give_back(slot, start)
    panic("fill returned a count that's outside the bytes it was lent")
  }

  @give_back(slot, start + written)
  if written == 0 { none } else { (slot, written) }
}

// Adds a view of a part of another.
pub fn Chunk.share(edit self, slot: Slot, part: Span) -> Slot {
  require @views[slot].contains(part), part.size() > 0

  @marks.cover(part)
  add_view(edit @views, edit @vacant, part)
}

// Ends a view at a position, and returns a new view of the rest of it.
pub fn Chunk.split(edit self, slot: Slot, at: Size) -> Slot {
  require @views[slot].start < at < @views[slot].end

  view = @views[slot]
  @views[slot] = Span { start: view.start, end: at }
  add_view(edit @views, edit @vacant, Span { start: at, end: view.end })
}

// Shrinks a view to a part of itself, and wipes the secrets that this leaves uncovered.
pub fn Chunk.narrow(edit self, slot: Slot, kept: Span) {
  require @views[slot].contains(kept), kept.size() > 0

  view = @views[slot]
  @wiped += @marks.uncover(Span { start: view.start, end: kept.start }, edit @bytes)
  @wiped += @marks.uncover(Span { start: kept.end, end: view.end }, edit @bytes)
  @views[slot] = kept
}

// Removes a view, and wipes the secrets that this leaves uncovered.
pub fn Chunk.release(edit self, slot: Slot) {
  require @views[slot].size() > 0

  @wiped += @marks.uncover(@views[slot], edit @bytes)
  @views[slot] = Span { start: 0, end: 0 }
  @vacant.push(slot)
  if @vacant.size == @views.size {
    @views.clear()
    @vacant.clear()
    @used = 0
  }
}

// Marks a part of a view as secret, for every view of those bytes.
pub fn Chunk.mark(edit self, slot: Slot, part: Span) {
  require @views[slot].contains(part)

  @marks.mark(part, @views)
}

// Covers the next unused bytes with a view, and returns it. `secrets` are offsets into those bytes,
// so a secret is marked before it arrives.
fn Chunk.reserve(edit self, last: Slot?, size: Size, secrets: [Span]) -> Slot {
  added = Span { start: @used, end: @used + size }
  for secret in secrets { @marks.push(added.part(secret.start, secret.end)) }
  @used = added.end
  if last is some(slot) and @views[slot].start < @views[slot].end == added.start {
    @views[slot].end = added.end
    return slot
  }

  add_view(edit @views, edit @vacant, added)
}

// Like `reserve`, for bytes that are all secret or all ordinary.
fn Chunk.reserve_alike(edit self, last: Slot?, size: Size, is_secret: Bool) -> Slot {
  if is_secret {
    @reserve(last, size, [Span { start: 0, end: size }])
  } else {
    @reserve(last, size, [])
  }
}

// Undoes the last `reserve` from a position on, so that those bytes can be handed out again.
fn Chunk.give_back(edit self, slot: Slot, from: Size) {
  start = @views[slot].start
  if start < from { @narrow(slot, Span { start, end: from }) } else { @release(slot) }

  // A chunk that has lost its last view has already started over.
  if not @is_idle() { @used = from }
}

fn add_view(edit views: List<Span>, edit vacant: List<Slot>, span: Span) -> Slot {
  if vacant.pop() is some(slot) {
    views[slot] = span
    return slot
  }

  views.push(span)
  views.size - 1
}
