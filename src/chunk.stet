// One block of the pool's memory, with its views and its secret marks. This is the only module that
// holds message bytes.

import ./marks { Marks }
import ./span { Span }

// Names one of a chunk's views.
pub type Slot = Size

// The chunk is unique because a copy would hold secrets that nothing wipes. For the same reason,
// `bytes` never changes size: a list that grows leaves its old contents in freed memory.
pub unique type Chunk {
  bytes: List<u8>,
  // Bytes are handed out from the front, and none again until the chunk has no views. So a new
  // write never lands under a view.
  pub readonly used: Size = 0,
  // A vacant slot holds an empty span, which covers nothing.
  views: List<Span> = [],
  vacant: List<Slot> = [],
  marks: Marks,
  // How many bytes have been wiped since the chunk was made.
  pub readonly wiped: Int = 0,
}

pub fn Chunk.new(size: Size) -> Chunk { Chunk { bytes: List.filled(size, 0), marks: Marks.new() } }

pub fn Chunk.room(self) -> Size { @bytes.size - @used }

pub fn Chunk.is_idle(self) -> Bool { @views.is_empty() }

pub fn Chunk.span(self, slot: Slot) -> Span { @views[slot] }

pub fn Chunk.bytes_in(self, span: Span) -> [u8] {
  from self

  @bytes[span.start..span.end]
}

// Returns the secret parts of a span, as offsets from its start.
pub fn Chunk.secrets_in(self, span: Span) -> List<Span> { @marks.within(span) }

// Returns a span's bytes, with a none in place of each secret one. Dumps are made from this, so
// they never have a secret to leak.
pub fn Chunk.masked(self, span: Span) -> List<u8?> { @marks.masked(span, @bytes) }

// Adds an empty view at the end of the used bytes, from where it can grow.
pub fn Chunk.start_view(edit self) -> Slot { @add_view(Span { start: @used, end: @used }) }

pub fn Chunk.can_grow(self, slot: Slot) -> Bool { @views[slot].end == @used }

// Extends a view over the next unused bytes, and returns them for the caller to write. `secrets`
// are offsets into those, so a secret is marked before it arrives.
pub fn Chunk.grow(edit self, slot: Slot, size: Size, secrets: [Span]) -> Span {
  require @can_grow(slot), size <= @room()

  added = Span { start: @used, end: @used + size }
  for secret in secrets { @marks.push(added.part(secret.start, secret.end)) }
  @views[slot].end = added.end
  @used = added.end
  added
}

// Hands out the bytes from a position on again. No view may cover any of them.
pub fn Chunk.rewind(edit self, at: Size) {
  // A chunk that has lost its last view has already started over.
  if not @is_idle() { @used = at }
}

pub fn Chunk.write(edit self, span: Span, bytes: [u8]) {
  require bytes.size == span.size()

  @bytes[span.start..span.end].copy_from(bytes)
}

pub fn Chunk.write_with<E>(edit self, span: Span, fill: fn(edit [u8]) -> Int fails E) -> Int
    fails E {
  fill(edit @bytes[span.start..span.end])
}

pub fn Chunk.copy_within(edit self, from: Span, to: Span) {
  require from.size() == to.size()

  @bytes.copy_items(from.start, to.start, to.size())
}

// Adds a view of bytes that another view covers.
pub fn Chunk.share(edit self, span: Span) -> Slot {
  @marks.cover(span)
  @add_view(span)
}

// Ends a view at a position, and returns a new view of the rest of it.
pub fn Chunk.split(edit self, slot: Slot, at: Size) -> Slot {
  view = @views[slot]
  @views[slot] = Span { start: view.start, end: at }
  @add_view(Span { start: at, end: view.end })
}

// Shrinks a view to a part of itself, and wipes the secrets that this leaves uncovered.
pub fn Chunk.narrow(edit self, slot: Slot, kept: Span) {
  view = @views[slot]
  @wiped += @marks.uncover(Span { start: view.start, end: kept.start }, edit @bytes)
  @wiped += @marks.uncover(Span { start: kept.end, end: view.end }, edit @bytes)
  @views[slot] = kept
}

// Removes a view, and wipes the secrets that this leaves uncovered.
pub fn Chunk.release(edit self, slot: Slot) {
  @wiped += @marks.uncover(@views[slot], edit @bytes)
  @views[slot] = Span { start: 0, end: 0 }
  @vacant.push(slot)
  if @vacant.size == @views.size {
    @views.clear()
    @vacant.clear()
    @used = 0
  }
}

// Marks bytes that a view covers as secret, for every view of them.
pub fn Chunk.mark(edit self, span: Span) { @marks.mark(span, @views) }

fn Chunk.add_view(edit self, span: Span) -> Slot {
  if @vacant.pop() is some(slot) {
    @views[slot] = span
    return slot
  }

  @views.push(span)
  @views.size - 1
}
