// Finds the bytes that a compaction has to leave where they are. A byte is *pinned* if it's
// unvetted and has more than one view, since a mark through one of those wouldn't reach a copy.

import ./arena { Arena, View }
import ./marks { Marks }
import ./span { Span }

// The pinned bytes of some chunks. Each chunk's are found once, however many views ask.
pub type Pins { by_chunk: Map<Size, Marks> }

pub fn Pins.new() -> Pins { Pins { by_chunk: Map() } }

pub fn Pins.is_empty(self) -> Bool { @by_chunk.is_empty() }

// Makes sure that a view's pinned bytes are among these, and returns how many it has.
pub fn Pins.add(edit self, arena: Arena, view: View) -> Size {
  chunk = arena.chunks[view.chunk]
  span = chunk.span(view.slot)
  if @is_empty() or not @by_chunk.has(view.chunk) {
    if not chunk.has_pinned(span) { return 0 }
    @by_chunk[view.chunk] = chunk.pinned()
  }

  @by_chunk[view.chunk].size_within(span)
}

// Returns how many of a span's first bytes are all pinned or all not, and which.
pub fn Pins.first_stretch(self, chunk: Size, span: Span) -> (Size, Bool) {
  pinned = @by_chunk.get(chunk) else return (span.size(), false)
  pinned.first_stretch(span)
}
