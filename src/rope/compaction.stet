// Compacts a rope, by building a new one in these steps:
//
// 1. `find_pins` finds the bytes that have to stay where they are. pins.stet says why.
// 2. `take_over` moves each old view's bytes to the new rope, and releases that view.
// 3. For that, `copy_or_share` goes through the view a *stretch* at a time. A stretch is all
//    pinned, and is then shared, or has no pins, and is then copied.

part of rope

// Replaces the pieces with a copy of their bytes and kinds, apart from the pinned bytes. Each is
// released as soon as it has been copied, so that its chunk can hold the later ones.
pub fn Rope.compact(edit self, edit arena: Arena) {
  spec is_sound = (old self).is_in(old arena)

  claim arena.is_settled()
  claim if is_sound {
    @is_in_step(arena, old self, old arena) and arena.has_wiped(old arena)
  }

  claim if is_sound { @bytes(arena) == (old self).bytes(old arena) }

  // A pinned byte is where it was, and any other is in just one view.
  claim if is_sound {
    every at, was in (old self).places() {
      if (old arena).is_pinned(was) {
        @places()[at] == was
      } else {
        arena.view_count(@places()[at]) <= 1
      }
    }
  }

  // It may reuse its own places, but no other view's.
  claim if is_sound {
    every extent: Extent {
      if (old arena).count(extent) > (old self).count(extent) {
        arena.has_spared(old arena, extent)
      }
    }
  }

  (pins, pinned) = @find_pins(arena)
  arena.make_room_for_fewest_views(@size() - pinned)
  var packed = Rope.new()
  for index, piece in @pieces {
    spec done = @pieces.items()[..index]

    // The pieces that are done have been copied and released, and no other view has been touched.
    invariant if is_sound { arena.will_have_wiped(old arena) }
    invariant if is_sound { packed.shares_only_pins(arena, 0, places_of(done), pins) }
    invariant if is_sound { packed.bytes(arena) == (old arena).bytes_at(places_of(done)) }
    invariant if is_sound {
      every extent: Extent {
        packed.count(extent) - count_of(done, extent)
          == arena.count(extent) - (old arena).count(extent)
      }
    }

    invariant if is_sound {
      every extent: Extent {
        if (old arena).count(extent) > count_of(done, extent) {
          arena.has_spared(old arena, extent)
        }
      }
    }

    // This piece's view is still there, with the bytes that it had at the start.
    spec before = arena
    spec gone = piece.extent()
    prove @count(gone) > count_of(@pieces.items()[..index], gone)
    prove if is_sound {
      arena.count(gone) > packed.count(gone) and arena.extent_of(piece.view) == gone
    }

    prove if is_sound { packed.is_in(arena) and arena.has_spared(old arena, gone) }
    prove if is_sound {
      arena.bytes_at(gone.places()) == (old arena).bytes_at(gone.places())
    }

    packed.take_over(edit arena, piece.view, pins)

    // A view that's still there has kept its places covered, so nothing has written to them.
    prove every extent: Extent {
      every place: Place {
        if is_sound and before.count(extent) > 0 and arena.count(extent) > 0 and extent.has(place) {
          arena.byte(place) == before.byte(place)
        }
      }
    } by {
      covered_by_extent(before, place)
      covered_by_extent(arena, place)
    }
  }

  spec unsettled = arena
  arena.settle()
  proof places_are_covered(packed, arena)
  prove if is_sound { packed.bytes(arena) == packed.bytes(unsettled) }
  prove every extent: Extent {
    every place: Place {
      if arena.count(extent) > 0 and extent.has(place) {
        arena.byte(place) == unsettled.byte(place)
      }
    }
  } by {
    covered_by_extent(arena, place)
  }

  swap(edit @pieces, edit packed.pieces)
}

// Returns the pinned bytes of the rope's chunks, and how many of the rope's own bytes are pinned.
fn Rope.find_pins(self, arena: Arena) -> (Pins, Int) {
  claim if @is_in(arena) {
    every place in @places() { result.0.is_right(arena, place) }
  }

  var pins = Pins.new(), pinned = 0
  for index, piece in @pieces {
    invariant if @is_in(arena) {
      every place in places_of(@pieces.items()[..index]) { pins.is_right(arena, place) }
    }

    prove @count(piece.extent()) > 0
    pinned += pins.add(arena, piece.view)
  }

  (pins, pinned)
}

// Adds the bytes of a view that isn't this rope's, and releases that view.
fn Rope.take_over(edit self, edit arena: Arena, view: View, pins: Pins) {
  spec gone = (old arena).extent_of(view)
  spec is_sound = (old self).is_in(old arena) and (old arena).count(gone) > (old self).count(gone)

  claim if is_sound {
    @bytes(arena) == (old self).bytes(old arena) + (old arena).bytes_at(gone.places())
  }

  claim if is_sound {
    every extent: Extent {
      @count(extent) - (old self).count(extent)
        == arena.count(extent) - (old arena).count(extent) + Int(extent == gone)
    }
  }

  claim if is_sound {
    @has_grown_sharing_only_pins(arena, old self, old arena, gone.places(), pins)
  }

  claim if is_sound { arena.will_have_wiped(old arena) }
  claim if is_sound {
    every place: Place {
      if (old arena).view_count(place) > 0 {
        if arena.view_count(place) > 0 {
          arena.byte(place) == (old arena).byte(place)
        } else {
          gone.has(place)
        }
      }
    }
  }

  prove every place: Place {
    if is_sound and gone.has(place) { arena.is_covered(place) }
  }

  // Most compactions have no pins. `copy_or_share` would then copy the view whole too, but looking
  // for its stretches would add about 4% to the work of a long compaction.
  if pins.is_empty() {
    @copy_part(edit arena, view.chunk, arena.span(view))
  } else {
    @copy_or_share(edit arena, view, pins)
  }

  spec copied = arena
  prove if is_sound {
    @has_grown_sharing_only_pins(arena, old self, old arena, gone.places(), pins)
  }

  prove if is_sound { @is_in_step(arena, old self, old arena) }
  prove if is_sound { arena.count(gone) == 1 and @count(gone) == 0 }
  arena.release(view)
  prove if is_sound { @is_in(arena) }
  proof places_are_covered(self, arena)
  prove if is_sound { @bytes(arena) == @bytes(copied) }
}

// Adds the bytes of a view that isn't this rope's. It shares the pinned ones, and copies the rest.
fn Rope.copy_or_share(edit self, edit arena: Arena, view: View, pins: Pins) {
  spec whole = (old arena).extent_of(view)
  spec is_sound = (old self).is_in(old arena) and (old arena).count(whole) > (old self).count(whole)

  claim arena.has_only_gained(old arena)
  claim if is_sound {
    @has_copied_or_shared(arena, old self, old arena, whole.places(), pins)
  }

  var rest = arena.span(view)
  while rest.size() > 0 {
    spec done = places_between(view.chunk, whole.start, rest.start)

    decreases rest.size()
    invariant arena.has_only_gained(old arena)
    invariant if is_sound { whole.start <= rest.start and rest.end == whole.end }
    invariant if is_sound {
      @has_copied_or_shared(arena, old self, old arena, done, pins)
    }

    prove if is_sound { @is_in(arena) and arena.count(whole) > @count(whole) }
    prove every place: Place {
      if is_sound and whole.has(place) { arena.byte(place) == (old arena).byte(place) }
    } by {
      covered_by_extent(old arena, place)
    }

    spec before = arena
    size = @copy_or_share_stretch(edit arena, view, rest, pins)
    spec taken = places_between(view.chunk, rest.start, rest.start + size)
    prove if is_sound { before.bytes_at(taken) == (old arena).bytes_at(taken) }
    prove if is_sound {
      places_between(view.chunk, whole.start, rest.start + size) == done + taken
    }

    rest = rest.part(size, rest.size())
  }
}

// Shares a span's first stretch if it's pinned, or else copies it. Returns its size.
fn Rope.copy_or_share_stretch(
  edit self,
  edit arena: Arena,
  view: View,
  span: Span,
  pins: Pins,
) -> Progress {
  spec whole = (old arena).extent_of(view)
  spec is_sound = (old self).is_in(old arena)
    and (old arena).count(whole) > (old self).count(whole)
    and whole.start <= span.start
    and span.end <= whole.end

  claim result <= span.size() and arena.has_only_gained(old arena)
  claim if is_sound {
    @has_copied_or_shared(
      arena,
      old self,
      old arena,
      places_between(view.chunk, span.start, span.start + result),
      pins,
    )
  }

  proof places_are_covered(self, arena)
  prove every place in @places() {
    if is_sound and whole.has(place) { arena.view_count(place) > 1 }
  } by {
    held_by_extent(self, place)
    in_two_extents(arena, place)
  }

  (size, is_pinned) = pins.first_stretch(view.chunk, span)
  part = span.part(0, size)
  if is_pinned {
    @push_back(arena.share(view, part), size, proof_only(part.start))
  } else {
    @copy_part(edit arena, view.chunk, part)
  }

  size
}

// The claims above are written in terms of these definitions, which are never compiled.

// Where the bytes are: from an offset on, the rope has a place for each of the sources. That's the
// source itself if it's pinned, and otherwise a place that no other view shares.
spec fn Rope.shares_only_pins(
  self,
  arena: Arena,
  offset: Int,
  sources: [Place],
  pins: Pins,
) -> Bool {
  offset >= 0 and @places().size == offset + sources.size and every at in offset..@places().size {
    if pins.has(sources[at - offset]) {
      @places()[at] == sources[at - offset]
    } else {
      arena.view_count(@places()[at]) <= 1
    }
  }
}

// How a step changes that: the rope has gained such places at its end, and none of its earlier ones
// has become shared.
spec fn Rope.has_grown_sharing_only_pins(
  self,
  arena: Arena,
  before: Rope,
  arena_before: Arena,
  sources: [Place],
  pins: Pins,
) -> Bool {
  @shares_only_pins(arena, before.places().size, sources, pins)
    and before.places().is_prefix_of(@places())
    and every place in before.places() {
      arena_before.view_count(place) > 1 or arena.view_count(place) <= 1
    }
}

// All that `copy_or_share` does: the new places also hold the sources' bytes, and the arena has
// gained just the rope's new views.
spec fn Rope.has_copied_or_shared(
  self,
  arena: Arena,
  before: Rope,
  arena_before: Arena,
  sources: [Place],
  pins: Pins,
) -> Bool {
  @has_grown_sharing_only_pins(arena, before, arena_before, sources, pins)
    and @is_in_step(arena, before, arena_before)
    and @bytes(arena) == before.bytes(arena_before) + arena_before.bytes_at(sources)
}
