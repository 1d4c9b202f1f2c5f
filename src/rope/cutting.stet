// Splits, joins and trims ropes. None of this copies a byte.

part of rope

// Moves the first bytes to an empty rope.
pub fn Rope.split_front(edit self, edit arena: Arena, size: Size, edit front: Rope) {
  require size <= @size(), front.pieces.is_empty()
  claim arena.has_same_bytes(old arena)
  claim if (old self).is_in(old arena) {
    front.places() == (old self).places()[..size] and @places() == (old self).places()[size..]
  }

  claim if (old self).is_in(old arena) {
    every extent: Extent {
      front.count(extent) + @count(extent) - (old self).count(extent)
        == arena.count(extent) - (old arena).count(extent)
    }
  }

  if size == 0 { return }
  count = @index_of(size - 1) + 1
  @move_front(count, edit front)
  proof cut_at((old @pieces).items(), count)

  // The last piece that moved may reach past the cut.
  excess = front.size() - size
  if excess == 0 { return }
  spec moved = front.pieces.items()
  edit last = front.pieces[count - 1]
  prove (old self).count(last.extent()) > 0
  last.end -= excess
  rest = arena.split(last.view, last.end - last.start)

  // That piece's places are divided between its two views.
  spec kept = front.pieces[count - 1]
  spec whole = moved[count - 1]
  prove front.pieces.items() == moved.with_item_at(count - 1, kept)
  proof replaced(moved, count - 1, kept)
  prove whole.places()
    == kept.places() + places_between(rest.chunk, kept.extent().end, whole.extent().end)
  prove front.places() == places_of(moved)[..size]
  prove front.places() == (old self).places()[..size]
  @push_front(rest, excess, proof_only(arena.start_of(rest)))
}

// Moves the first pieces to an empty rope. Only the side with fewer pieces is touched.
fn Rope.move_front(edit self, count: Size, edit front: Rope) {
  spec all = (old @pieces).items()

  proved require count <= @pieces.size and front.pieces.is_empty()
  claim front.pieces.items() == all[..count] and @pieces.items() == all[count..]
  claim every extent: Extent {
    front.count(extent) + @count(extent) == (old self).count(extent)
  }

  others = @pieces.size - count
  if count <= others {
    for _ in 0..count {
      invariant front.pieces.items() + @pieces.items() == all

      front.pieces.push_back(@pieces.remove(0))
    }
  } else {
    swap(edit @pieces, edit front.pieces)
    for _ in 0..others {
      @pieces.push_front(front.pieces.remove(front.pieces.size - 1))
    }
  }
}

// Moves all of another rope to the end of this one. Only the side with fewer pieces is touched.
pub fn Rope.join(edit self, edit tail: Rope) {
  claim @places() == (old self).places() + (old tail).places() and tail.places().is_empty()
  claim every extent: Extent {
    @count(extent) == (old self).count(extent) + (old tail).count(extent)
      and tail.count(extent) == 0
  }

  if tail.pieces.size > @pieces.size {
    swap(edit @pieces, edit tail.pieces)
    for index in reverse 0..tail.pieces.size {
      invariant @places() == places_of(tail.pieces.items()[index..]) + (old tail).places()
      invariant every extent: Extent {
        @count(extent) == count_of(tail.pieces.items()[index..], extent) + (old tail).count(extent)
      }

      piece = tail.pieces[index]
      @push_front(piece.view, piece.end - piece.start, piece.chunk_offset)
    }
  } else {
    for index, piece in tail.pieces {
      invariant @places() == (old self).places() + places_of(tail.pieces.items()[..index])
      invariant every extent: Extent {
        @count(extent) == (old self).count(extent) + count_of(tail.pieces.items()[..index], extent)
      }

      @push_back(piece.view, piece.end - piece.start, piece.chunk_offset)
    }
  }

  tail.pieces.clear()
}

// Lets go of the first bytes.
pub fn Rope.drop_front(edit self, edit arena: Arena, size: Size) {
  require size <= @size()
  claim arena.has_only_let_go(old arena)
  claim if (old self).is_in(old arena) {
    @is_in_step(arena, old self, old arena) and @places() == (old self).places()[size..]
  }

  if size == 0 { return }
  cut = @pieces[0].start + size
  while @pieces.first() is some(piece) and piece.end <= cut {
    decreases @pieces.size
    invariant if (old self).is_in(old arena) { @is_in_step(arena, old self, old arena) }
    invariant @pieces.size <= old @pieces.size
      and @pieces.items() == (old @pieces).items()[old @pieces.size - @pieces.size..]
    invariant offset_of((old @pieces).items(), old @pieces.size - @pieces.size) <= size

    prove @count(piece.extent()) > 0
    arena.release(piece.view)
    @pieces.pop_front()
  }

  arena.settle()
  if @pieces.first() is some(piece) and piece.start < cut {
    @trim_first(edit arena, cut - piece.start)
  }
}

// Lets go of some bytes at the start of the first piece, but not of all that it has.
fn Rope.trim_first(edit self, edit arena: Arena, size: Size) {
  claim arena.has_only_let_go(old arena)
  claim if (old self).is_in(old arena) {
    @is_in_step(arena, old self, old arena) and @places() == (old self).places()[size..]
  }

  edit piece = @pieces[0]
  prove (old self).count(piece.extent()) > 0
  arena.narrow(piece.view, size, piece.end - piece.start)
  piece.start += size
  piece.chunk_offset = proof_only(arena.start_of(piece.view))
  prove @pieces.items() == (old @pieces).items().with_item_at(0, @pieces[0])
  proof replaced((old @pieces).items(), 0, @pieces[0])
}

// Lets go of all but the first bytes.
pub fn Rope.truncate(edit self, edit arena: Arena, size: Size) {
  require size <= @size()
  claim arena.has_only_let_go(old arena)
  claim if (old self).is_in(old arena) {
    @is_in_step(arena, old self, old arena) and @places() == (old self).places()[..size]
  }

  if @pieces.is_empty() { return }
  cut = @pieces[0].start + size
  while @pieces.last() is some(piece) and piece.start >= cut {
    decreases @pieces.size
    invariant if (old self).is_in(old arena) { @is_in_step(arena, old self, old arena) }
    invariant @pieces.size <= old @pieces.size
      and @pieces.items() == (old @pieces).items()[..@pieces.size]
    invariant offset_of((old @pieces).items(), @pieces.size) >= size

    prove @count(piece.extent()) > 0
    arena.release(piece.view)
    @pieces.pop_back()
  }

  arena.settle()
  proof cut_at((old @pieces).items(), @pieces.size)
  if @pieces.last() is some(piece) and piece.end > cut { @trim_last(edit arena, piece.end - cut) }
}

// The same, at the end of the last piece.
fn Rope.trim_last(edit self, edit arena: Arena, size: Size) {
  spec places = (old self).places()

  claim arena.has_only_let_go(old arena)
  claim if (old self).is_in(old arena) {
    @is_in_step(arena, old self, old arena) and @places() == places[..places.size - size]
  }

  edit piece = @pieces[@pieces.size - 1]
  prove (old self).count(piece.extent()) > 0
  piece.end -= size
  arena.narrow(piece.view, 0, piece.end - piece.start)
  spec last = @pieces.size - 1
  prove @pieces.items() == (old @pieces).items().with_item_at(last, @pieces[last])
  proof replaced((old @pieces).items(), last, @pieces[last])
}

// Lets go of every byte.
pub fn Rope.clear(edit self, edit arena: Arena) {
  claim arena.has_only_let_go(old arena) and @places().is_empty()
  claim if (old self).is_in(old arena) { @is_in_step(arena, old self, old arena) }

  for index, piece in @pieces {
    invariant if @is_in(old arena) {
      every extent: Extent {
        arena.count(extent)
          == (old arena).count(extent) - count_of(@pieces.items()[..index], extent)
      }
    }

    prove @count(piece.extent()) > 0
    arena.release(piece.view)
  }

  arena.settle()

  // A deque that's only cleared keeps its capacity, which the next chain here would inherit.
  @pieces = Deque()
}
