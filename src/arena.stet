// Keeps the chunks, and decides where new bytes go.

import ./chunk { Chunk, Slot }
import ./span { Span }

pub type ChunkSize = Size where it > 0

pub data View { chunk: Size, slot: Slot }

// All chains write to the one open chunk, so that small chains share memory. Any other chunk is
// idle once it has no views, and is then reused before a new one is made.
pub type Arena {
  pub readonly chunk_size: ChunkSize,
  pub chunks: List<Chunk>,
  open: Size = 0,
  idle: List<Size> = [],
}

pub fn Arena.new(chunk_size: ChunkSize) -> Arena {
  Arena { chunk_size, chunks: [Chunk.new(chunk_size)] }
}

pub fn Arena.span(self, view: View) -> Span { @chunks[view.chunk].span(view.slot) }

// Makes sure that the open chunk has room for this many bytes, and returns the room that it has.
pub fn Arena.make_room(edit self, size: Size) -> ignorable Size {
  require size <= @chunk_size

  // A chunk with no views is all room, so the one that's closed here still has a view to release.
  if @chunks[@open].room() < size {
    @open = @idle.pop() else { @add_chunk() }
  }

  @chunks[@open].room()
}

// Opens another chunk if the next `size` bytes would otherwise be spread over more chunks than they
// need.
pub fn Arena.make_room_for_fewest_views(edit self, size: Size) {
  if size > 0 { @make_room((size - 1) % @chunk_size + 1) }
}

// Whether a view ends where the next bytes will go.
pub fn Arena.can_grow(self, view: View) -> Bool {
  view.chunk == @open and @chunks[@open].can_grow(view.slot)
}

// Adds an empty view where the next bytes will go.
pub fn Arena.start_view(edit self) -> View {
  View { chunk: @open, slot: @chunks[@open].start_view() }
}

// Copies bytes straight from one span to another, so that no secret passes through a buffer.
pub fn Arena.copy_bytes(edit self, from_chunk: Size, from: Span, to_chunk: Size, to: Span) {
  if from_chunk == to_chunk {
    @chunks[to_chunk].copy_within(from, to)
  } else {
    @chunks.edit_two(
      from_chunk,
      to_chunk,
      (source, target) => target.write(to, source.bytes_in(from)),
    )
  }
}

// Cuts a view down to its first bytes, and returns a new view of the rest.
pub fn Arena.split(edit self, view: View, size: Size) -> View {
  at = @span(view).start + size
  View { chunk: view.chunk, slot: @chunks[view.chunk].split(view.slot, at) }
}

// Shrinks a view to the bytes between two offsets from its start.
pub fn Arena.narrow(edit self, view: View, from: Size, to: Size) {
  @chunks[view.chunk].narrow(view.slot, @span(view).part(from, to))
}

pub fn Arena.release(edit self, view: View) {
  @chunks[view.chunk].release(view.slot)
  if view.chunk != @open and @chunks[view.chunk].is_idle() { @idle.push(view.chunk) }
}

fn Arena.add_chunk(edit self) -> Size {
  @chunks.push(Chunk.new(@chunk_size))
  @chunks.size - 1
}
