// The contents of one chain: a sequence of views, which is searched by offset in logarithmic time.
//
// Most claims here are about a rope that `is_in` its arena. A pool proves that all of its ropes
// are.

part proofs/pieces

import ./arena { Arena, Extent, View, covered_by_extent, in_two_extents }
import ./audit { Holding, LiveView, holdings_in }
import ./chunk { Batch }
import ./kind { Action, Cell, Kind }
import ./pins { Pins }
import ./places { Byte, Place, bytes_of, cells_of, places_between, places_from, places_in }
import ./span { Progress, Span }

// A view, and where it stands in its rope. The first piece can start at any number, so that the
// others needn't be renumbered when the front changes.
data Piece {
  start: Int,
  end: Int,
  view: View,
  // Where the view starts in its chunk. With this, claims can compare a rope with the chunks.
  chunk_offset: ProofOnly<Size>,
}

pub type Rope { pieces: Deque<Piece> }
  claim are_adjacent(@pieces.items())

pub fn Rope.new() -> Rope { Rope { pieces: Deque() } }

pub fn Rope.size(self) -> Size {
  claim result == @places().size

  if @pieces.is_empty() { 0 } else { @pieces[@pieces.size - 1].end - @pieces[0].start }
}

// Calls visit with each view that a range of the rope touches, and the span of its chunk that's in
// the range.
pub fn Rope.each_part<E>(self, arena: Arena, range: Span, visit: fn(View, Span) fails E) fails E {
  indexes = @indexes_of(range)
  for index in indexes.start..indexes.end {
    visit(@pieces[index].view, @part_at(arena, index, range))
  }
}

// Returns what a dump may show of the rope's bytes.
pub fn Rope.masked(self, arena: Arena) -> List<Cell> {
  claim if @is_in(arena) { result == cells_of(@bytes(arena)) }

  var cells = List<Cell>()
  for index, piece in @pieces {
    invariant if @is_in(arena) {
      cells == cells_of(arena.bytes_at(places_of(@pieces.items()[..index])))
    }

    prove @count(piece.extent()) > 0
    cells.append(arena.masked(piece.view.chunk, arena.span(piece.view)))
  }

  cells
}

// Adds a line of an audit for each view.
pub fn Rope.list_views(self, arena: Arena, chain: Size, label: Str, edit views: List<LiveView>) {
  claim if @is_in(arena) {
    holdings_in(views) == holdings_in(old views) + @holdings(chain)
  }

  for index, piece in @pieces {
    invariant if @is_in(arena) {
      holdings_in(views) == holdings_in(old views) + @holdings(chain)[..index]
    }

    prove @count(piece.extent()) > 0
    span = arena.span(piece.view)
    chunk = arena.chunks[piece.view.chunk]
    views.push(LiveView {
      chain,
      label,
      offset: piece.start - @pieces[0].start,
      size: span.size(),
      secret_bytes: chunk.secret_bytes(span),
      unvetted_bytes: chunk.unvetted_bytes(span),
      chunk: piece.view.chunk,
      chunk_offset: span.start,
    })
  }
}

// Returns the offset of the first such byte in a range.
pub fn Rope.find(self, arena: Arena, byte: u8, range: Span) -> Size? {
  indexes = @indexes_of(range)
  var offset = range.start
  for index in indexes.start..indexes.end {
    bytes = arena.chunks[@pieces[index].view.chunk].bytes_in(@part_at(arena, index, range))
    if bytes.find(byte) is some(at) { return offset + at }
    offset += bytes.size
  }

  none
}

pub fn Rope.append(edit self, edit arena: Arena, bytes: [u8], kind: Kind) {
  claim arena.has_only_added(old arena)
  claim if (old self).is_in(old arena) {
    @has_grown(arena, old self, old arena, bytes.size)
      and @bytes(arena) == (old self).bytes(old arena) + bytes_of(bytes, kind)
  }

  var rest = bytes
  while not rest.is_empty() {
    spec done = bytes.size - rest.size

    decreases rest.size
    invariant rest.size <= bytes.size and rest == bytes[done..] and arena.has_only_added(old arena)
    invariant if (old self).is_in(old arena) {
      @has_grown(arena, old self, old arena, done)
        and @bytes(arena) == (old self).bytes(old arena) + bytes_of(bytes[..done], kind)
    }

    size = @append_some(edit arena, rest, kind)
    rest = rest[size..]
  }
}

// Adds the bytes that `fill` writes, and returns how many there are. It's lent as much as it can be
// of one chunk, between the two sizes.
pub fn Rope.receive<E>(
  edit self,
  edit arena: Arena,
  min_size: Size,
  max_size: Size,
  kind: Kind,
  fill: fn(edit [u8]) -> Int fails E,
) -> Size fails E {
  spec kept = if succeeds { result } else { 0 }

  claim arena.has_only_received(old arena, kind)
  claim if (old self).is_in(old arena) {
    @has_grown(arena, old self, old arena, kept)
      and every place in @places()[(old self).places().size..] { arena.byte(place).kind == kind }
  }

  claim kept <= max_size
  claim if (old self).is_in(old arena) {
    any start: Place {
      arena.has_only_written(old arena, start, max_size)
        and @places() == (old self).places() + places_from(start, kept)
    }
  }

  lent = min(max_size, arena.make_room(min_size))
  (view, written) = arena.receive(@last_view(), lent, kind, fill) else return 0
  @record(arena, view, written)
  written
}

// Marks or vets a range.
pub inline fn Rope.apply(self, edit arena: Arena, action: Action, range: Span) {
  require range.end <= @size()
  claim arena.has_same_views(old arena)
  claim if @is_in(old arena) {
    arena.has_applied_to(old arena, action, @places()[range.start..range.end])
  }

  indexes = @indexes_of(range)
  var batch = Batch.new(action, indexes.size())
  for index in indexes.start..indexes.end {
    spec done = @places()[range.start..@reached(index, range)]

    invariant arena.has_same_views(old arena) and batch.action == action

    // Each place that has been passed has had the action, or is waiting for it.
    invariant if @is_in(old arena) {
      every place: Place {
        if batch.has(place.chunk, place.at) { done.has(place) }
      }
    }

    invariant if @is_in(old arena) {
      every place: Place {
        arena.has_applied(old arena, action, place, done.has(place))
          or (batch.has(place.chunk, place.at)
            and arena.has_applied(old arena, action, place, false))
      }
    }

    (chunk, part) = (@pieces[index].view.chunk, @part_at(arena, index, range))
    prove if @is_in(old arena) {
      @places()[range.start..@reached(index + 1, range)] == done + places_in(chunk, part)
    }

    arena.apply(edit batch, chunk, part)
  }

  arena.finish(batch)
}

// Gives an empty rope new views of a range of another.
pub fn Rope.append_shared(edit self, edit arena: Arena, source: Rope, range: Span) {
  require @pieces.is_empty(), range.end <= source.size()
  claim arena.is_settled() and @is_in_step(arena, old self, old arena)
  claim if (old arena).is_settled() { arena.has_same_bytes(old arena) }
  claim if source.is_in(old arena) { @places() == source.places()[range.start..range.end] }

  indexes = source.indexes_of(range)
  for index in indexes.start..indexes.end {
    invariant arena.has_same_bytes(old arena) and arena.has_only_gained(old arena)
    invariant if source.is_in(old arena) {
      @places() == source.places()[range.start..source.reached(index, range)]
    }

    prove if source.is_in(old arena) { source.is_in(arena) }
    part = source.part_at(arena, index, range)
    @push_back(arena.share(source.pieces[index].view, part), part.size(), proof_only(part.start))
  }

  arena.settle()
}

// Gives an empty rope a copy of a range of another. Each byte keeps its kind.
pub fn Rope.append_copy(edit self, edit arena: Arena, source: Rope, range: Span) {
  require @pieces.is_empty(), range.end <= source.size()
  claim arena.has_only_added(old arena)
  claim if source.is_in(old arena) {
    @has_grown(arena, old self, old arena, range.size())
      and @bytes(arena) == (old arena).bytes_at(source.places()[range.start..range.end])
  }

  proof places_are_covered(source, arena)
  arena.make_room_for_fewest_views(range.size())
  indexes = source.indexes_of(range)
  for index in indexes.start..indexes.end {
    spec reached = source.reached(index, range)

    invariant arena.has_only_added(old arena)
    invariant if source.is_in(old arena) {
      @has_grown(arena, old self, old arena, reached - range.start)
        and @bytes(arena) == (old arena).bytes_at(source.places()[range.start..reached])
    }

    spec next = source.places()[source.reached(index, range)..source.reached(index + 1, range)]
    prove if source.is_in(old arena) { source.is_in(arena) and @is_in(arena) }
    prove if source.is_in(old arena) {
      arena.covers(next) and arena.bytes_at(next) == (old arena).bytes_at(next)
    }

    part = source.part_at(arena, index, range)
    @copy_part(edit arena, source.pieces[index].view.chunk, part)
  }
}

// Replaces the pieces with a copy of their bytes and kinds, apart from the pinned bytes. Each is
// released as soon as it has been copied, so that its chunk can hold the later ones.
pub fn Rope.compact(edit self, edit arena: Arena) {
  spec is_sound = (old self).is_in(old arena)

  claim arena.is_settled()
  claim if is_sound {
    @is_in_step(arena, old self, old arena) and arena.has_wiped(old arena)
  }

  claim if is_sound { @bytes(arena) == (old self).bytes(old arena) }

  // A pinned byte is where it was, and any other is in just one view.
  claim if is_sound {
    every at, was in (old self).places() {
      if (old arena).is_pinned(was) {
        @places()[at] == was
      } else {
        arena.view_count(@places()[at]) <= 1
      }
    }
  }

  // It may reuse its own places, but no other view's.
  claim if is_sound {
    every extent: Extent {
      if (old arena).count(extent) > (old self).count(extent) {
        arena.has_spared(old arena, extent)
      }
    }
  }

  (pins, pinned) = @find_pins(arena)
  arena.make_room_for_fewest_views(@size() - pinned)
  var packed = Rope.new()
  for index, piece in @pieces {
    spec done = @pieces.items()[..index]

    // The pieces that are done have been copied and released, and no other view has been touched.
    invariant if is_sound { arena.will_have_wiped(old arena) }
    invariant if is_sound { packed.is_packing(arena, 0, places_of(done), pins) }
    invariant if is_sound { packed.bytes(arena) == (old arena).bytes_at(places_of(done)) }
    invariant if is_sound {
      every extent: Extent {
        packed.count(extent) - count_of(done, extent)
          == arena.count(extent) - (old arena).count(extent)
      }
    }

    invariant if is_sound {
      every extent: Extent {
        if (old arena).count(extent) > count_of(done, extent) {
          arena.has_spared(old arena, extent)
        }
      }
    }

    // This piece's view is still there, with the bytes that it had at the start.
    spec before = arena
    spec gone = piece.extent()
    prove @count(gone) > count_of(@pieces.items()[..index], gone)
    prove if is_sound {
      arena.count(gone) > packed.count(gone) and arena.extent_of(piece.view) == gone
    }

    prove if is_sound { packed.is_in(arena) and arena.has_spared(old arena, gone) }
    prove if is_sound {
      arena.bytes_at(gone.places()) == (old arena).bytes_at(gone.places())
    }

    packed.absorb(edit arena, piece.view, pins)

    // A view that's still there has kept its places covered, so nothing has written to them.
    prove every extent: Extent {
      every place: Place {
        if is_sound and before.count(extent) > 0 and arena.count(extent) > 0 and extent.has(place) {
          arena.byte(place) == before.byte(place)
        }
      }
    } by {
      covered_by_extent(before, place)
      covered_by_extent(arena, place)
    }
  }

  spec unsettled = arena
  arena.settle()
  proof places_are_covered(packed, arena)
  prove if is_sound { packed.bytes(arena) == packed.bytes(unsettled) }
  prove every extent: Extent {
    every place: Place {
      if arena.count(extent) > 0 and extent.has(place) {
        arena.byte(place) == unsettled.byte(place)
      }
    }
  } by {
    covered_by_extent(arena, place)
  }

  swap(edit @pieces, edit packed.pieces)
}

// Moves the first bytes to an empty rope.
pub fn Rope.split_front(edit self, edit arena: Arena, size: Size, edit front: Rope) {
  require size <= @size(), front.pieces.is_empty()
  claim arena.has_same_bytes(old arena)
  claim if (old self).is_in(old arena) {
    front.places() == (old self).places()[..size] and @places() == (old self).places()[size..]
  }

  claim if (old self).is_in(old arena) {
    every extent: Extent {
      front.count(extent) + @count(extent) - (old self).count(extent)
        == arena.count(extent) - (old arena).count(extent)
    }
  }

  if size == 0 { return }
  count = @index_of(size - 1) + 1
  @move_front(count, edit front)
  proof cut_at((old @pieces).items(), count)

  // The last piece that moved may reach past the cut.
  excess = front.size() - size
  if excess == 0 { return }
  spec moved = front.pieces.items()
  edit last = front.pieces[count - 1]
  prove (old self).count(last.extent()) > 0
  last.end -= excess
  rest = arena.split(last.view, last.end - last.start)

  // That piece's places are divided between its two views.
  spec kept = front.pieces[count - 1]
  spec whole = moved[count - 1]
  prove front.pieces.items() == moved.with_item_at(count - 1, kept)
  proof replaced(moved, count - 1, kept)
  prove whole.places()
    == kept.places() + places_between(rest.chunk, kept.extent().end, whole.extent().end)
  prove front.places() == places_of(moved)[..size]
  prove front.places() == (old self).places()[..size]
  @push_front(rest, excess, proof_only(arena.start_of(rest)))
}

// Moves all of another rope to the end of this one. Only the side with fewer pieces is touched.
pub fn Rope.join(edit self, edit tail: Rope) {
  claim @places() == (old self).places() + (old tail).places() and tail.places().is_empty()
  claim every extent: Extent {
    @count(extent) == (old self).count(extent) + (old tail).count(extent)
      and tail.count(extent) == 0
  }

  if tail.pieces.size > @pieces.size {
    swap(edit @pieces, edit tail.pieces)
    for index in reverse 0..tail.pieces.size {
      invariant @places() == places_of(tail.pieces.items()[index..]) + (old tail).places()
      invariant every extent: Extent {
        @count(extent) == count_of(tail.pieces.items()[index..], extent) + (old tail).count(extent)
      }

      piece = tail.pieces[index]
      @push_front(piece.view, piece.end - piece.start, piece.chunk_offset)
    }
  } else {
    for index, piece in tail.pieces {
      invariant @places() == (old self).places() + places_of(tail.pieces.items()[..index])
      invariant every extent: Extent {
        @count(extent) == (old self).count(extent) + count_of(tail.pieces.items()[..index], extent)
      }

      @push_back(piece.view, piece.end - piece.start, piece.chunk_offset)
    }
  }

  tail.pieces.clear()
}

// Lets go of the first bytes.
pub fn Rope.drop_front(edit self, edit arena: Arena, size: Size) {
  require size <= @size()
  claim arena.has_only_let_go(old arena)
  claim if (old self).is_in(old arena) {
    @is_in_step(arena, old self, old arena) and @places() == (old self).places()[size..]
  }

  if size == 0 { return }
  cut = @pieces[0].start + size
  while @pieces.first() is some(piece) and piece.end <= cut {
    decreases @pieces.size
    invariant if (old self).is_in(old arena) { @is_in_step(arena, old self, old arena) }
    invariant @pieces.size <= old @pieces.size
      and @pieces.items() == (old @pieces).items()[old @pieces.size - @pieces.size..]
    invariant offset_of((old @pieces).items(), old @pieces.size - @pieces.size) <= size

    prove @count(piece.extent()) > 0
    arena.release(piece.view)
    @pieces.pop_front()
  }

  arena.settle()
  if @pieces.first() is some(piece) and piece.start < cut {
    @trim_first(edit arena, cut - piece.start)
  }
}

// Lets go of all but the first bytes.
pub fn Rope.truncate(edit self, edit arena: Arena, size: Size) {
  require size <= @size()
  claim arena.has_only_let_go(old arena)
  claim if (old self).is_in(old arena) {
    @is_in_step(arena, old self, old arena) and @places() == (old self).places()[..size]
  }

  if @pieces.is_empty() { return }
  cut = @pieces[0].start + size
  while @pieces.last() is some(piece) and piece.start >= cut {
    decreases @pieces.size
    invariant if (old self).is_in(old arena) { @is_in_step(arena, old self, old arena) }
    invariant @pieces.size <= old @pieces.size
      and @pieces.items() == (old @pieces).items()[..@pieces.size]
    invariant offset_of((old @pieces).items(), @pieces.size) >= size

    prove @count(piece.extent()) > 0
    arena.release(piece.view)
    @pieces.pop_back()
  }

  arena.settle()
  proof cut_at((old @pieces).items(), @pieces.size)
  if @pieces.last() is some(piece) and piece.end > cut { @trim_last(edit arena, piece.end - cut) }
}

// Lets go of every byte.
pub fn Rope.clear(edit self, edit arena: Arena) {
  claim arena.has_only_let_go(old arena) and @places().is_empty()
  claim if (old self).is_in(old arena) { @is_in_step(arena, old self, old arena) }

  for index, piece in @pieces {
    invariant if @is_in(old arena) {
      every extent: Extent {
        arena.count(extent)
          == (old arena).count(extent) - count_of(@pieces.items()[..index], extent)
      }
    }

    prove @count(piece.extent()) > 0
    arena.release(piece.view)
  }

  arena.settle()

  // A deque that's only cleared keeps its capacity, which the next chain here would inherit.
  @pieces = Deque()
}

// Moves the first pieces to an empty rope. Only the side with fewer pieces is touched.
fn Rope.move_front(edit self, count: Size, edit front: Rope) {
  spec all = (old @pieces).items()

  proved require count <= @pieces.size and front.pieces.is_empty()
  claim front.pieces.items() == all[..count] and @pieces.items() == all[count..]
  claim every extent: Extent {
    front.count(extent) + @count(extent) == (old self).count(extent)
  }

  others = @pieces.size - count
  if count <= others {
    for _ in 0..count {
      invariant front.pieces.items() + @pieces.items() == all

      front.pieces.push_back(@pieces.remove(0))
    }
  } else {
    swap(edit @pieces, edit front.pieces)
    for _ in 0..others {
      @pieces.push_front(front.pieces.remove(front.pieces.size - 1))
    }
  }
}

// Lets go of some bytes at the start of the first piece, but not of all that it has.
fn Rope.trim_first(edit self, edit arena: Arena, size: Size) {
  claim arena.has_only_let_go(old arena)
  claim if (old self).is_in(old arena) {
    @is_in_step(arena, old self, old arena) and @places() == (old self).places()[size..]
  }

  edit piece = @pieces[0]
  prove (old self).count(piece.extent()) > 0
  arena.narrow(piece.view, size, piece.end - piece.start)
  piece.start += size
  piece.chunk_offset = proof_only(arena.start_of(piece.view))
  prove @pieces.items() == (old @pieces).items().with_item_at(0, @pieces[0])
  proof replaced((old @pieces).items(), 0, @pieces[0])
}

// The same, at the end of the last piece.
fn Rope.trim_last(edit self, edit arena: Arena, size: Size) {
  spec places = (old self).places()

  claim arena.has_only_let_go(old arena)
  claim if (old self).is_in(old arena) {
    @is_in_step(arena, old self, old arena) and @places() == places[..places.size - size]
  }

  edit piece = @pieces[@pieces.size - 1]
  prove (old self).count(piece.extent()) > 0
  piece.end -= size
  arena.narrow(piece.view, 0, piece.end - piece.start)
  spec last = @pieces.size - 1
  prove @pieces.items() == (old @pieces).items().with_item_at(last, @pieces[last])
  proof replaced((old @pieces).items(), last, @pieces[last])
}

// Adds as many of the bytes as fit in one chunk, and returns how many that is.
fn Rope.append_some(edit self, edit arena: Arena, bytes: [u8], kind: Kind) -> Progress {
  claim result <= bytes.size and arena.has_only_added(old arena)
  claim if (old self).is_in(old arena) {
    @has_grown(arena, old self, old arena, result)
      and @bytes(arena) == (old self).bytes(old arena) + bytes_of(bytes[..result], kind)
  }

  proof places_are_covered(self, arena)
  size = min(bytes.size, arena.make_room(1))
  view = arena.append(@last_view(), bytes[..size], kind)
  prove if @is_in(old arena) { @bytes(arena) == @bytes(old arena) }
  @record(arena, view, size)
  size
}

// Adds a copy of a span of a chunk. Each byte keeps its kind.
fn Rope.copy_part(edit self, edit arena: Arena, chunk: Size, part: Span) {
  spec source = places_in(chunk, part)
  spec is_sound = (old self).is_in(old arena) and (old arena).covers(source)

  claim arena.has_only_added(old arena)
  claim if is_sound {
    @has_grown(arena, old self, old arena, part.size())
      and @bytes(arena) == (old self).bytes(old arena) + (old arena).bytes_at(source)
  }

  var rest = part
  while rest.size() > 0 {
    spec done = rest.start - part.start

    decreases rest.size()
    invariant part.start <= rest.start and rest.end == part.end and arena.has_only_added(old arena)
    invariant if is_sound {
      @has_grown(arena, old self, old arena, done)
        and @bytes(arena) == (old self).bytes(old arena) + (old arena).bytes_at(source)[..done]
    }

    prove if is_sound {
      @is_in(arena)
        and arena.bytes_at(places_in(chunk, rest))
          == (old arena).bytes_at(source)[rest.start - part.start..]
    }

    size = @copy_some(edit arena, chunk, rest)
    rest = rest.part(size, rest.size())
  }
}

// Copies as much of a span as fits in one chunk, and returns how many bytes that is.
fn Rope.copy_some(edit self, edit arena: Arena, chunk: Size, part: Span) -> Progress {
  claim result <= part.size() and arena.has_only_added(old arena)
  claim if (old self).is_in(old arena) {
    @has_grown(arena, old self, old arena, result)
      and @bytes(arena)
        == (old self).bytes(old arena) + (old arena).bytes_at(places_in(chunk, part))[..result]
  }

  proof places_are_covered(self, arena)
  size = min(part.size(), arena.make_room(1))
  prove arena.bytes_at(places_in(chunk, part.part(0, size)))
    == (old arena).bytes_at(places_in(chunk, part))[..size]
  view = arena.append_copy(@last_view(), chunk, part.part(0, size))
  prove if @is_in(old arena) { @bytes(arena) == @bytes(old arena) }
  @record(arena, view, size)
  size
}

// Returns the pinned bytes of the rope's chunks, and how many of the rope's own bytes are pinned.
fn Rope.find_pins(self, arena: Arena) -> (Pins, Int) {
  claim if @is_in(arena) {
    every place in @places() { result.0.is_right(arena, place) }
  }

  var pins = Pins.new(), pinned = 0
  for index, piece in @pieces {
    invariant if @is_in(arena) {
      every place in places_of(@pieces.items()[..index]) { pins.is_right(arena, place) }
    }

    prove @count(piece.extent()) > 0
    pinned += pins.add(arena, piece.view)
  }

  (pins, pinned)
}

// Adds the bytes of a view that isn't this rope's, and releases that view.
fn Rope.absorb(edit self, edit arena: Arena, view: View, pins: Pins) {
  spec gone = (old arena).extent_of(view)
  spec is_sound = (old self).is_in(old arena) and (old arena).count(gone) > (old self).count(gone)

  claim if is_sound {
    @bytes(arena) == (old self).bytes(old arena) + (old arena).bytes_at(gone.places())
  }

  claim if is_sound {
    every extent: Extent {
      @count(extent) - (old self).count(extent)
        == arena.count(extent) - (old arena).count(extent) + Int(extent == gone)
    }
  }

  claim if is_sound { @has_packed(arena, old self, old arena, gone.places(), pins) }
  claim if is_sound { arena.will_have_wiped(old arena) }
  claim if is_sound {
    every place: Place {
      if (old arena).view_count(place) > 0 {
        if arena.view_count(place) > 0 {
          arena.byte(place) == (old arena).byte(place)
        } else {
          gone.has(place)
        }
      }
    }
  }

  prove every place: Place {
    if is_sound and gone.has(place) { arena.is_covered(place) }
  }

  if pins.is_empty() {
    @copy_part(edit arena, view.chunk, arena.span(view))
  } else {
    @copy_or_share(edit arena, view, pins)
  }

  spec copied = arena
  prove if is_sound { @has_packed(arena, old self, old arena, gone.places(), pins) }
  prove if is_sound { @is_in_step(arena, old self, old arena) }
  prove if is_sound { arena.count(gone) == 1 and @count(gone) == 0 }
  arena.release(view)
  prove if is_sound { @is_in(arena) }
  proof places_are_covered(self, arena)
  prove if is_sound { @bytes(arena) == @bytes(copied) }
}

// Adds the bytes of a view that isn't this rope's. It shares the pinned ones, and copies the rest.
fn Rope.copy_or_share(edit self, edit arena: Arena, view: View, pins: Pins) {
  spec whole = (old arena).extent_of(view)
  spec is_sound = (old self).is_in(old arena) and (old arena).count(whole) > (old self).count(whole)

  claim arena.has_only_gained(old arena)
  claim if is_sound { @has_taken(arena, old self, old arena, whole.places(), pins) }

  var rest = arena.span(view)
  while rest.size() > 0 {
    spec done = places_between(view.chunk, whole.start, rest.start)

    decreases rest.size()
    invariant arena.has_only_gained(old arena)
    invariant if is_sound { whole.start <= rest.start and rest.end == whole.end }
    invariant if is_sound { @has_taken(arena, old self, old arena, done, pins) }

    prove if is_sound { @is_in(arena) and arena.count(whole) > @count(whole) }
    prove every place: Place {
      if is_sound and whole.has(place) { arena.byte(place) == (old arena).byte(place) }
    } by {
      covered_by_extent(old arena, place)
    }

    spec before = arena
    size = @copy_or_share_some(edit arena, view, rest, pins)
    spec taken = places_between(view.chunk, rest.start, rest.start + size)
    prove if is_sound { before.bytes_at(taken) == (old arena).bytes_at(taken) }
    prove if is_sound {
      places_between(view.chunk, whole.start, rest.start + size) == done + taken
    }

    rest = rest.part(size, rest.size())
  }
}

// Shares a span's first bytes if they're pinned, or else copies them. Returns how many those are.
fn Rope.copy_or_share_some(
  edit self,
  edit arena: Arena,
  view: View,
  span: Span,
  pins: Pins,
) -> Progress {
  spec whole = (old arena).extent_of(view)
  spec is_sound = (old self).is_in(old arena)
    and (old arena).count(whole) > (old self).count(whole)
    and whole.start <= span.start
    and span.end <= whole.end

  claim result <= span.size() and arena.has_only_gained(old arena)
  claim if is_sound {
    @has_taken(
      arena,
      old self,
      old arena,
      places_between(view.chunk, span.start, span.start + result),
      pins,
    )
  }

  proof places_are_covered(self, arena)
  prove every place in @places() {
    if is_sound and whole.has(place) { arena.view_count(place) > 1 }
  } by {
    held_by_extent(self, place)
    in_two_extents(arena, place)
  }

  (size, is_pinned) = pins.first_stretch(view.chunk, span)
  part = span.part(0, size)
  if is_pinned {
    @push_back(arena.share(view, part), size, proof_only(part.start))
  } else {
    @copy_part(edit arena, view.chunk, part)
  }

  size
}

fn Rope.last_view(self) -> View? { @pieces.last()?.view }

// Accounts for bytes that the arena has added, either to the last view or as a new one.
fn Rope.record(edit self, arena: Arena, view: View, size: Size) {
  proved require size > 0
  claim every before: Arena {
    if (old self).is_in(before) and arena.has_grown(before, (old self).last_view(), view, size) {
      @is_in_step(arena, old self, before)
        and @places() == (old self).places() + arena.last_places(view, size)
    }
  }

  spec last = @pieces.size - 1
  prove last < 0 or @count(@pieces[last].extent()) > 0
  if edit @pieces.last() is some(piece) and piece.view == view {
    piece.end += size
    prove @pieces.items() == (old @pieces).items().with_item_at(last, @pieces[last])
    proof replaced((old @pieces).items(), last, @pieces[last])
  } else {
    @push_back(view, size, proof_only(arena.start_of(view)))
  }
}

inline fn Rope.push_back(edit self, view: View, size: Size, chunk_offset: ProofOnly<Size>) {
  spec added = Extent { view, start: chunk_offset, end: chunk_offset + size }

  proved require size > 0
  claim @places() == (old self).places() + added.places()
  claim every extent: Extent {
    @count(extent) == (old self).count(extent) + Int(extent == added)
  }

  start = @pieces.last()?.end else 0
  @pieces.push_back(Piece { start, end: start + size, view, chunk_offset })
}

fn Rope.push_front(edit self, view: View, size: Size, chunk_offset: ProofOnly<Size>) {
  spec added = Extent { view, start: chunk_offset, end: chunk_offset + size }

  proved require size > 0
  claim @places() == added.places() + (old self).places()
  claim every extent: Extent {
    @count(extent) == (old self).count(extent) + Int(extent == added)
  }

  end = @pieces.first()?.start else size
  @pieces.push_front(Piece { start: end - size, end, view, chunk_offset })
}

// Returns the index of the piece that holds the byte at an offset.
fn Rope.index_of(self, offset: Size) -> Size {
  claim result < @pieces.size and offset_of(@pieces.items(), result) <= offset
  claim if offset < @places().size { offset < offset_of(@pieces.items(), result + 1) }

  at = @pieces[0].start + offset
  var low = 0, high = @pieces.size - 1
  while low < high {
    decreases high - low

    // The byte is in one of the pieces from `low` to `high`, unless it's past the rope's end.
    invariant 0 <= low <= high < @pieces.size and @pieces[low].start <= at

    // `high` only comes down to a piece that ends after the byte.
    invariant high == @pieces.size - 1 or at < @pieces[high].end

    middle = low + (high - low) / 2
    if @pieces[middle].end <= at { low = middle + 1 } else { high = middle }
  }

  low
}

// Returns the indexes of the pieces that a range touches.
inline fn Rope.indexes_of(self, range: Span) -> Span {
  claim result.end <= @pieces.size and @reached(result.start, range) == range.start
  claim if range.end <= @places().size { @reached(result.end, range) == range.end }

  if range.size() == 0 { return Span { start: 0, end: 0 } }
  Span { start: @index_of(range.start), end: @index_of(range.end - 1) + 1 }
}

// Returns the span of a piece's chunk that's in a range of the rope.
fn Rope.part_at(self, arena: Arena, index: Size, range: Span) -> Span {
  claim if @is_in(arena) and range.end <= @places().size {
    places_in(@pieces[index].view.chunk, result)
      == @places()[@reached(index, range)..@reached(index + 1, range)]
  }

  piece = @pieces[index]
  proof places_around(@pieces.items(), index)
  prove @count(piece.extent()) > 0  // So the arena has the span that the piece remembers.
  offset = piece.start - @pieces[0].start
  span = arena.span(piece.view)
  span.part(max(range.start - offset, 0), min(range.end - offset, span.size()))
}

// The claims above are written in terms of these definitions, which are never compiled.

// Where each of the rope's bytes is, in order.
pub spec fn Rope.places(self) -> [Place] {
  claim result.size == offset_of(@pieces.items(), @pieces.size) by {
    size_before(@pieces.items(), @pieces.size)
  }

  places_of(@pieces.items())
}

// How many of the rope's pieces are just such a view.
pub spec fn Rope.count(self, extent: Extent) -> Int { count_of(@pieces.items(), extent) }

// Each piece is one of the arena's views, and no two are the same one.
pub spec fn Rope.is_in(self, arena: Arena) -> Bool {
  every extent: Extent { @count(extent) <= arena.count(extent) }
}

// The arena has gained and lost exactly the views that the rope has.
pub spec fn Rope.is_in_step(self, arena: Arena, before: Rope, arena_before: Arena) -> Bool {
  every extent: Extent {
    @count(extent) - before.count(extent) == arena.count(extent) - arena_before.count(extent)
  }
}

// The rope has its old places and then `size` that were free, and the arena is in step with it.
pub spec fn Rope.has_grown(
  self,
  arena: Arena,
  before: Rope,
  arena_before: Arena,
  size: Int,
) -> Bool {
  @is_in_step(arena, before, arena_before)
    and @places().size == before.places().size + size
    and before.places().is_prefix_of(@places())
    and every place in @places()[before.places().size..] { not arena_before.is_covered(place) }
}

// The rope's places from an offset on stand for these. Each is the same place if that's pinned, and
// otherwise is in just one view.
spec fn Rope.is_packing(self, arena: Arena, offset: Int, sources: [Place], pins: Pins) -> Bool {
  offset >= 0 and @places().size == offset + sources.size and every at in offset..@places().size {
    if pins.has(sources[at - offset]) {
      @places()[at] == sources[at - offset]
    } else {
      arena.view_count(@places()[at]) <= 1
    }
  }
}

// The rope has gained such places, and none of its old ones has gained a second view.
spec fn Rope.has_packed(
  self,
  arena: Arena,
  before: Rope,
  arena_before: Arena,
  sources: [Place],
  pins: Pins,
) -> Bool {
  @is_packing(arena, before.places().size, sources, pins)
    and before.places().is_prefix_of(@places())
    and every place in before.places() {
      arena_before.view_count(place) > 1 or arena.view_count(place) <= 1
    }
}

// It has also gained the sources' bytes, and the arena is in step with it.
spec fn Rope.has_taken(
  self,
  arena: Arena,
  before: Rope,
  arena_before: Arena,
  sources: [Place],
  pins: Pins,
) -> Bool {
  @has_packed(arena, before, arena_before, sources, pins)
    and @is_in_step(arena, before, arena_before)
    and @bytes(arena) == before.bytes(arena_before) + arena_before.bytes_at(sources)
}

pub spec fn Rope.bytes(self, arena: Arena) -> [Byte] { arena.bytes_at(@places()) }

// The rope's views, as those of the chain with this number.
pub spec fn Rope.holdings(self, chain: Int) -> [Holding] {
  @pieces.items().map(piece => Holding {
    chain,
    chunk: piece.view.chunk,
    start: piece.extent().start,
    end: piece.extent().end,
  })
}

spec fn Piece.extent(self) -> Extent {
  Extent { view: @view, start: @chunk_offset, end: @chunk_offset + @end - @start }
}

spec fn Piece.places(self) -> [Place] { @extent().places() }

spec fn places_of(pieces: [Piece]) -> [Place] { pieces.flat_map(piece => piece.places()) }

spec fn count_of(pieces: [Piece], extent: Extent) -> Int {
  pieces.count(piece => piece.extent() == extent)
}

// Each piece starts where the one before it ends, and none is empty.
spec fn are_adjacent(pieces: [Piece]) -> Bool {
  (every piece in pieces { piece.start < piece.end })
    and every i in 1..pieces.size { pieces[i - 1].end == pieces[i].start }
}

// How many bytes come before a piece, by the pieces' numbering.
spec fn offset_of(pieces: [Piece], index: Int) -> Int {
  if 0 < index <= pieces.size { pieces[index - 1].end - pieces[0].start } else { 0 }
}

// How far a walk over a range has got when it comes to a piece.
spec fn Rope.reached(self, index: Int, range: Span) -> Int {
  min(max(offset_of(@pieces.items(), index), range.start), range.end)
}
