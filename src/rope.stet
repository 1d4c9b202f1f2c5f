// The contents of one chain: a sequence of views, which is searched by offset in logarithmic time.
// This file keeps that sequence, and each job that's done on it has a part in rope/.
//
// Most claims here are about a rope that `is_in` its arena. A pool proves that all of its ropes
// are.

part rope/reading, rope/adding, rope/marking, rope/cutting, rope/compaction, proofs/pieces

import ./arena { Arena, Extent, View, covered_by_extent, in_two_extents }
import ./audit { Holding, LiveView, holdings_in }
import ./chunk { Batch }
import ./kind { Action, Cell, Kind }
import ./places { Byte, Place, bytes_of, cells_of, places_between, places_from, places_in }
import ./rope/pins { Pins }
import ./span { Progress, Span }

// A view, and where it stands in its rope. The first piece can start at any number, so that the
// others needn't be renumbered when the front changes.
data Piece {
  start: Int,
  end: Int,
  view: View,
  // Where the view starts in its chunk. With this, claims can compare a rope with the chunks.
  chunk_offset: ProofOnly<Size>,
}

pub type Rope { pieces: Deque<Piece> }
  claim are_adjacent(@pieces.items())

pub fn Rope.new() -> Rope { Rope { pieces: Deque() } }

pub fn Rope.size(self) -> Size {
  claim result == @places().size

  if @pieces.is_empty() { 0 } else { @pieces[@pieces.size - 1].end - @pieces[0].start }
}

inline fn Rope.push_back(edit self, view: View, size: Size, chunk_offset: ProofOnly<Size>) {
  spec added = Extent { view, start: chunk_offset, end: chunk_offset + size }

  proved require size > 0
  claim @places() == (old self).places() + added.places()
  claim every extent: Extent {
    @count(extent) == (old self).count(extent) + Int(extent == added)
  }

  start = @pieces.last()?.end else 0
  @pieces.push_back(Piece { start, end: start + size, view, chunk_offset })
}

fn Rope.push_front(edit self, view: View, size: Size, chunk_offset: ProofOnly<Size>) {
  spec added = Extent { view, start: chunk_offset, end: chunk_offset + size }

  proved require size > 0
  claim @places() == added.places() + (old self).places()
  claim every extent: Extent {
    @count(extent) == (old self).count(extent) + Int(extent == added)
  }

  end = @pieces.first()?.start else size
  @pieces.push_front(Piece { start: end - size, end, view, chunk_offset })
}

// Returns the index of the piece that holds the byte at an offset.
fn Rope.index_of(self, offset: Size) -> Size {
  claim result < @pieces.size and offset_of(@pieces.items(), result) <= offset
  claim if offset < @places().size { offset < offset_of(@pieces.items(), result + 1) }

  at = @pieces[0].start + offset
  var low = 0, high = @pieces.size - 1
  while low < high {
    decreases high - low

    // The byte is in one of the pieces from `low` to `high`, unless it's past the rope's end.
    invariant 0 <= low <= high < @pieces.size and @pieces[low].start <= at

    // `high` only comes down to a piece that ends after the byte.
    invariant high == @pieces.size - 1 or at < @pieces[high].end

    middle = low + (high - low) / 2
    if @pieces[middle].end <= at { low = middle + 1 } else { high = middle }
  }

  low
}

// Returns the indexes of the pieces that a range touches.
inline fn Rope.indexes_of(self, range: Span) -> Span {
  claim result.end <= @pieces.size and @reached(result.start, range) == range.start
  claim if range.end <= @places().size { @reached(result.end, range) == range.end }

  if range.size() == 0 { return Span { start: 0, end: 0 } }
  Span { start: @index_of(range.start), end: @index_of(range.end - 1) + 1 }
}

// Returns the span of a piece's chunk that's in a range of the rope.
fn Rope.part_at(self, arena: Arena, index: Size, range: Span) -> Span {
  claim if @is_in(arena) and range.end <= @places().size {
    places_in(@pieces[index].view.chunk, result)
      == @places()[@reached(index, range)..@reached(index + 1, range)]
  }

  piece = @pieces[index]
  proof places_around(@pieces.items(), index)
  prove @count(piece.extent()) > 0  // So the arena has the span that the piece remembers.
  offset = piece.start - @pieces[0].start
  span = arena.span(piece.view)
  span.part(max(range.start - offset, 0), min(range.end - offset, span.size()))
}

// The claims above are written in terms of these definitions, which are never compiled.

// Where each of the rope's bytes is, in order.
pub spec fn Rope.places(self) -> [Place] {
  claim result.size == offset_of(@pieces.items(), @pieces.size) by {
    size_before(@pieces.items(), @pieces.size)
  }

  places_of(@pieces.items())
}

// How many of the rope's pieces are just such a view.
pub spec fn Rope.count(self, extent: Extent) -> Int { count_of(@pieces.items(), extent) }

// Each piece is one of the arena's views, and no two are the same one.
pub spec fn Rope.is_in(self, arena: Arena) -> Bool {
  every extent: Extent { @count(extent) <= arena.count(extent) }
}

// The arena has gained and lost exactly the views that the rope has.
pub spec fn Rope.is_in_step(self, arena: Arena, before: Rope, arena_before: Arena) -> Bool {
  every extent: Extent {
    @count(extent) - before.count(extent) == arena.count(extent) - arena_before.count(extent)
  }
}

pub spec fn Rope.bytes(self, arena: Arena) -> [Byte] { arena.bytes_at(@places()) }

spec fn Piece.extent(self) -> Extent {
  Extent { view: @view, start: @chunk_offset, end: @chunk_offset + @end - @start }
}

spec fn Piece.places(self) -> [Place] { @extent().places() }

spec fn places_of(pieces: [Piece]) -> [Place] { pieces.flat_map(piece => piece.places()) }

spec fn count_of(pieces: [Piece], extent: Extent) -> Int {
  pieces.count(piece => piece.extent() == extent)
}

// Each piece starts where the one before it ends, and none is empty.
spec fn are_adjacent(pieces: [Piece]) -> Bool {
  (every piece in pieces { piece.start < piece.end })
    and every i in 1..pieces.size { pieces[i - 1].end == pieces[i].start }
}

// How many bytes come before a piece, by the pieces' numbering.
spec fn offset_of(pieces: [Piece], index: Int) -> Int {
  if 0 < index <= pieces.size { pieces[index - 1].end - pieces[0].start } else { 0 }
}

// How far a walk over a range has got when it comes to a piece.
spec fn Rope.reached(self, index: Int, range: Span) -> Int {
  min(max(offset_of(@pieces.items(), index), range.start), range.end)
}
