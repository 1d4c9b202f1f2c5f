// Keeps the chunks, and decides where new bytes go.

import ./chunk { Chunk, Slot }
import ./span { Span }

pub type ChunkSize = Size where it > 0

pub data View { chunk: Size, slot: Slot }

// All chains write to the one open chunk, so that small chains share memory. Any other chunk is
// idle once it has no views, and is then reused before a new one is made.
pub type Arena {
  pub readonly chunk_size: ChunkSize,
  pub chunks: List<Chunk>,
  open: Size = 0,
  idle: List<Size> = [],
}

pub fn Arena.new(chunk_size: ChunkSize) -> Arena {
  Arena { chunk_size, chunks: [Chunk.new(chunk_size)] }
}

pub fn Arena.span(self, view: View) -> Span { @chunks[view.chunk].span(view.slot) }

// Makes sure that the open chunk has room for this many bytes, and returns the room that it has.
pub fn Arena.make_room(edit self, size: Size) -> ignorable Size {
  require size <= @chunk_size

  // A chunk with no views is all room, so the one that's closed here still has a view to release.
  if @chunks[@open].room() < size {
    @open = @idle.pop() else { @add_chunk() }
  }

  @chunks[@open].room()
}

// Opens another chunk if the next `size` bytes would otherwise be spread over more chunks than they
// need.
pub fn Arena.make_room_for_fewest_views(edit self, size: Size) {
  if size > 0 { @make_room((size - 1) % @chunk_size + 1) }
}

// Adds bytes to the open chunk, which has to have room, and returns the view that covers them. Here
// and in the next two methods, that's `last` if it ends just where they go.
pub fn Arena.append(edit self, last: View?, bytes: [u8], is_secret: Bool) -> View {
  slot = @chunks[@open].append(@open_slot(last), bytes, is_secret)
  View { chunk: @open, slot }
}

// Adds a copy of a span of any chunk. It goes straight there, so no secret passes through a buffer.
pub fn Arena.append_copy(edit self, last: View?, chunk: Size, span: Span) -> View {
  last_slot = @open_slot(last)
  slot = if chunk == @open {
    @chunks[@open].append_own(last_slot, span)
  } else {
    @chunks.edit_two(@open, chunk, (open, source) => open.append_from(last_slot, source, span))
  }

  View { chunk: @open, slot }
}

// Adds the bytes that `fill` writes, and returns their view and their count, unless there are none.
pub fn Arena.receive<E>(
  edit self,
  last: View?,
  max_size: Size,
  is_secret: Bool,
  fill: fn(edit [u8]) -> Int fails E,
) -> (View, Size)? fails E {
  (slot, written) = try @chunks[@open].receive(@open_slot(last), max_size, is_secret, fill)
  (View { chunk: @open, slot }, written)
}

// Adds a view of a span that another view covers.
pub fn Arena.share(edit self, view: View, part: Span) -> View {
  View { chunk: view.chunk, slot: @chunks[view.chunk].share(view.slot, part) }
}

// Cuts a view down to its first bytes, and returns a new view of the rest.
pub fn Arena.split(edit self, view: View, size: Size) -> View {
  at = @span(view).start + size
  View { chunk: view.chunk, slot: @chunks[view.chunk].split(view.slot, at) }
}

// Shrinks a view to the bytes between two offsets from its start.
pub fn Arena.narrow(edit self, view: View, from: Size, to: Size) {
  @chunks[view.chunk].narrow(view.slot, @span(view).part(from, to))
}

pub fn Arena.release(edit self, view: View) {
  @chunks[view.chunk].release(view.slot)
  if view.chunk != @open and @chunks[view.chunk].is_idle() { @idle.push(view.chunk) }
}

// Returns a view's slot, if it's in the open chunk.
fn Arena.open_slot(self, view: View?) -> Slot? {
  if view is some(found) and found.chunk == @open { found.slot } else { none }
}

fn Arena.add_chunk(edit self) -> Size {
  @chunks.push(Chunk.new(@chunk_size))
  @chunks.size - 1
}
