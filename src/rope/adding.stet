// Puts bytes in a rope: new ones at its end, or another rope's in a slice or a duplicate.

part of rope

pub fn Rope.append(edit self, edit arena: Arena, bytes: [u8], kind: Kind) {
  claim arena.has_only_added(old arena)
  claim if (old self).is_in(old arena) {
    @has_grown(arena, old self, old arena, bytes.size)
      and @bytes(arena) == (old self).bytes(old arena) + bytes_of(bytes, kind)
  }

  var rest = bytes
  while not rest.is_empty() {
    spec done = bytes.size - rest.size

    decreases rest.size
    invariant rest.size <= bytes.size and rest == bytes[done..] and arena.has_only_added(old arena)
    invariant if (old self).is_in(old arena) {
      @has_grown(arena, old self, old arena, done)
        and @bytes(arena) == (old self).bytes(old arena) + bytes_of(bytes[..done], kind)
    }

    size = @append_some(edit arena, rest, kind)
    rest = rest[size..]
  }
}

// Adds as many of the bytes as fit in one chunk, and returns how many that is.
fn Rope.append_some(edit self, edit arena: Arena, bytes: [u8], kind: Kind) -> Progress {
  claim result <= bytes.size and arena.has_only_added(old arena)
  claim if (old self).is_in(old arena) {
    @has_grown(arena, old self, old arena, result)
      and @bytes(arena) == (old self).bytes(old arena) + bytes_of(bytes[..result], kind)
  }

  proof places_are_covered(self, arena)
  size = min(bytes.size, arena.make_room(1))
  view = arena.append(@last_view(), bytes[..size], kind)
  prove if @is_in(old arena) { @bytes(arena) == @bytes(old arena) }
  @record(arena, view, size)
  size
}

// Adds the bytes that `fill` writes, and returns how many there are. It's lent as much as it can be
// of one chunk, between the two sizes.
pub fn Rope.receive<E>(
  edit self,
  edit arena: Arena,
  min_size: Size,
  max_size: Size,
  kind: Kind,
  fill: fn(edit [u8]) -> Int fails E,
) -> Size fails E {
  spec kept = if succeeds { result } else { 0 }

  claim arena.has_only_received(old arena, kind)
  claim if (old self).is_in(old arena) {
    @has_grown(arena, old self, old arena, kept)
      and every place in @places()[(old self).places().size..] { arena.byte(place).kind == kind }
  }

  claim kept <= max_size
  claim if (old self).is_in(old arena) {
    any start: Place {
      arena.has_only_written(old arena, start, max_size)
        and @places() == (old self).places() + places_from(start, kept)
    }
  }

  lent = min(max_size, arena.make_room(min_size))
  (view, written) = arena.receive(@last_view(), lent, kind, fill) else return 0
  @record(arena, view, written)
  written
}

// Returns a rope with new views of a range of this one.
pub fn Rope.slice(self, edit arena: Arena, range: Span) -> Rope {
  require range.end <= @size()
  claim arena.is_settled() and result.is_in_step(arena, Rope.new(), old arena)
  claim if (old arena).is_settled() { arena.has_same_bytes(old arena) }
  claim if @is_in(old arena) { result.places() == @places()[range.start..range.end] }

  var sliced = Rope.new()
  indexes = @indexes_of(range)
  for index in indexes.start..indexes.end {
    invariant arena.has_same_bytes(old arena) and arena.has_only_gained(old arena)
    invariant if @is_in(old arena) {
      sliced.places() == @places()[range.start..@reached(index, range)]
    }

    prove if @is_in(old arena) { @is_in(arena) }
    part = @part_at(arena, index, range)
    sliced.push_back(arena.share(@pieces[index].view, part), part.size(), proof_only(part.start))
  }

  arena.settle()
  sliced
}

// Returns a rope with a copy of a range of this one. Each byte keeps its kind.
pub fn Rope.duplicate(self, edit arena: Arena, range: Span) -> Rope {
  require range.end <= @size()
  claim arena.has_only_added(old arena)
  claim if @is_in(old arena) {
    result.has_grown(arena, Rope.new(), old arena, range.size())
      and result.bytes(arena) == (old arena).bytes_at(@places()[range.start..range.end])
  }

  proof places_are_covered(self, arena)
  arena.make_room_for_fewest_views(range.size())
  var duplicate = Rope.new()
  indexes = @indexes_of(range)
  for index in indexes.start..indexes.end {
    spec reached = @reached(index, range)

    invariant arena.has_only_added(old arena)
    invariant if @is_in(old arena) {
      duplicate.has_grown(arena, Rope.new(), old arena, reached - range.start)
        and duplicate.bytes(arena) == (old arena).bytes_at(@places()[range.start..reached])
    }

    spec next = @places()[@reached(index, range)..@reached(index + 1, range)]
    prove if @is_in(old arena) { @is_in(arena) and duplicate.is_in(arena) }
    prove if @is_in(old arena) {
      arena.covers(next) and arena.bytes_at(next) == (old arena).bytes_at(next)
    }

    part = @part_at(arena, index, range)
    duplicate.copy_part(edit arena, @pieces[index].view.chunk, part)
  }

  duplicate
}

// Adds a copy of a span of a chunk. Each byte keeps its kind.
fn Rope.copy_part(edit self, edit arena: Arena, chunk: Size, part: Span) {
  spec source = places_in(chunk, part)
  spec is_sound = (old self).is_in(old arena) and (old arena).covers(source)

  claim arena.has_only_added(old arena)
  claim if is_sound {
    @has_grown(arena, old self, old arena, part.size())
      and @bytes(arena) == (old self).bytes(old arena) + (old arena).bytes_at(source)
  }

  var rest = part
  while rest.size() > 0 {
    spec done = rest.start - part.start

    decreases rest.size()
    invariant part.start <= rest.start and rest.end == part.end and arena.has_only_added(old arena)
    invariant if is_sound {
      @has_grown(arena, old self, old arena, done)
        and @bytes(arena) == (old self).bytes(old arena) + (old arena).bytes_at(source)[..done]
    }

    prove if is_sound {
      @is_in(arena)
        and arena.bytes_at(places_in(chunk, rest))
          == (old arena).bytes_at(source)[rest.start - part.start..]
    }

    size = @copy_some(edit arena, chunk, rest)
    rest = rest.part(size, rest.size())
  }
}

// Copies as much of a span as fits in one chunk, and returns how many bytes that is.
fn Rope.copy_some(edit self, edit arena: Arena, chunk: Size, part: Span) -> Progress {
  claim result <= part.size() and arena.has_only_added(old arena)
  claim if (old self).is_in(old arena) {
    @has_grown(arena, old self, old arena, result)
      and @bytes(arena)
        == (old self).bytes(old arena) + (old arena).bytes_at(places_in(chunk, part))[..result]
  }

  proof places_are_covered(self, arena)
  size = min(part.size(), arena.make_room(1))
  prove arena.bytes_at(places_in(chunk, part.part(0, size)))
    == (old arena).bytes_at(places_in(chunk, part))[..size]
  view = arena.append_copy(@last_view(), chunk, part.part(0, size))
  prove if @is_in(old arena) { @bytes(arena) == @bytes(old arena) }
  @record(arena, view, size)
  size
}

fn Rope.last_view(self) -> View? { @pieces.last()?.view }

// Accounts for bytes that the arena has added, either to the last view or as a new one.
fn Rope.record(edit self, arena: Arena, view: View, size: Size) {
  proved require size > 0
  claim every before: Arena {
    if (old self).is_in(before) and arena.has_grown(before, (old self).last_view(), view, size) {
      @is_in_step(arena, old self, before)
        and @places() == (old self).places() + arena.last_places(view, size)
    }
  }

  spec last = @pieces.size - 1
  prove last < 0 or @count(@pieces[last].extent()) > 0
  if edit @pieces.last() is some(piece) and piece.view == view {
    piece.end += size
    prove @pieces.items() == (old @pieces).items().with_item_at(last, @pieces[last])
    proof replaced((old @pieces).items(), last, @pieces[last])
  } else {
    @push_back(view, size, proof_only(arena.start_of(view)))
  }
}

// The claims above are written in terms of these definitions, which are never compiled.

// The rope has its old places and then `size` that were free, and the arena is in step with it.
pub spec fn Rope.has_grown(
  self,
  arena: Arena,
  before: Rope,
  arena_before: Arena,
  size: Int,
) -> Bool {
  @is_in_step(arena, before, arena_before)
    and @places().size == before.places().size + size
    and before.places().is_prefix_of(@places())
    and every place in @places()[before.places().size..] { not arena_before.is_covered(place) }
}
