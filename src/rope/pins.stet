// Finds the bytes that a compaction has to leave where they are. A byte is *pinned* if it's
// unvetted and has more than one view, since a mark through one of those wouldn't reach a copy.

import ../arena { Arena, View }
import ../byte_set { ByteSet }
import ../places { Place }
import ../span { Span }

// The pinned bytes of some chunks. Each chunk's are found once, however many views ask.
pub type Pins { by_chunk: Map<Size, ByteSet> }

pub fn Pins.new() -> Pins { Pins { by_chunk: Map() } }

pub fn Pins.is_empty(self) -> Bool { @by_chunk.is_empty() }

// Makes sure that a view's pinned bytes are among these, and returns how many it has.
pub fn Pins.add(edit self, arena: Arena, view: View) -> Size {
  claim if (old self).is_from(arena) {
    @is_from(arena) and every place: Place {
      if arena.extent_of(view).has(place) or (old self).is_right(arena, place) {
        @is_right(arena, place)
      }
    }
  }

  chunk = arena.chunks[view.chunk]
  span = chunk.span(view.slot)
  if @is_empty() or not @by_chunk.has(view.chunk) {
    if not chunk.has_pinned(span) { return 0 }
    @by_chunk[view.chunk] = chunk.pinned()
  }

  @by_chunk[view.chunk].size_within(span)
}

// Returns how many of a span's first bytes are all pinned or all not, and which.
pub fn Pins.first_stretch(self, chunk: Size, span: Span) -> (Size, Bool) {
  claim result.0 <= span.size()
  claim every at in span.start..span.start + result.0 { @has(Place { chunk, at }) == result.1 }

  pinned = @by_chunk.get(chunk) else return (span.size(), false)
  pinned.first_stretch(span)
}

// The claims above are written in terms of these definitions, which are never compiled.

pub spec fn Pins.has(self, place: Place) -> Bool {
  Size.of(place.chunk) is some(chunk)
    and @by_chunk.get(chunk) is some(pinned)
    and pinned.has(place.at)
}

pub spec fn Pins.is_right(self, arena: Arena, place: Place) -> Bool {
  @has(place) == arena.is_pinned(place)
}

// These are just the arena's pinned bytes, in the chunks that have been looked at.
pub spec fn Pins.is_from(self, arena: Arena) -> Bool {
  every chunk: Size {
    every at: Int {
      not @by_chunk.has(chunk) or @is_right(arena, Place { chunk, at })
    }
  }
}
