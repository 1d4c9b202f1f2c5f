// Reads a rope, for a caller, a dump or an audit.

part of rope

// Calls visit with each view that a range of the rope touches, and the span of its chunk that's in
// the range.
pub fn Rope.each_part<E>(self, arena: Arena, range: Span, visit: fn(View, Span) fails E) fails E {
  indexes = @indexes_of(range)
  for index in indexes.start..indexes.end {
    visit(@pieces[index].view, @part_at(arena, index, range))
  }
}

// Returns the offset of the first such byte in a range.
pub fn Rope.find(self, arena: Arena, byte: u8, range: Span) -> Size? {
  indexes = @indexes_of(range)
  var offset = range.start
  for index in indexes.start..indexes.end {
    bytes = arena.chunks[@pieces[index].view.chunk].bytes_in(@part_at(arena, index, range))
    if bytes.find(byte) is some(at) { return offset + at }
    offset += bytes.size
  }

  none
}

// Returns what a dump may show of the rope's bytes.
pub fn Rope.masked(self, arena: Arena) -> List<Cell> {
  claim if @is_in(arena) { result == cells_of(@bytes(arena)) }

  var cells = List<Cell>()
  for index, piece in @pieces {
    invariant if @is_in(arena) {
      cells == cells_of(arena.bytes_at(places_of(@pieces.items()[..index])))
    }

    prove @count(piece.extent()) > 0
    cells.append(arena.masked(piece.view.chunk, arena.span(piece.view)))
  }

  cells
}

// Adds a line of an audit for each view.
pub fn Rope.list_views(self, arena: Arena, chain: Size, label: Str, edit views: List<LiveView>) {
  claim if @is_in(arena) {
    holdings_in(views) == holdings_in(old views) + @holdings(chain)
  }

  for index, piece in @pieces {
    invariant if @is_in(arena) {
      holdings_in(views) == holdings_in(old views) + @holdings(chain)[..index]
    }

    prove @count(piece.extent()) > 0
    span = arena.span(piece.view)
    chunk = arena.chunks[piece.view.chunk]
    views.push(LiveView {
      chain,
      label,
      offset: piece.start - @pieces[0].start,
      size: span.size(),
      secret_bytes: chunk.secret_bytes(span),
      unvetted_bytes: chunk.unvetted_bytes(span),
      chunk: piece.view.chunk,
      chunk_offset: span.start,
    })
  }
}

// The claims above are written in terms of these definitions, which are never compiled.

// The rope's views, as those of the chain with this number.
pub spec fn Rope.holdings(self, chain: Int) -> [Holding] {
  @pieces.items().map(piece => Holding {
    chain,
    chunk: piece.view.chunk,
    start: piece.extent().start,
    end: piece.extent().end,
  })
}
