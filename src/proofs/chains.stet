// Lemmas about a pool's chains.

part of wipechain

// Each chain's views are among the arena's, so its places are covered.
proof fn chains_are_sound(pool: Pool) {
  claim every entry in pool.entries { entry.rope.is_in(pool.arena) }
  claim every entry in pool.entries { pool.arena.covers(entry.rope.places()) }

  prove every entry in pool.entries { entry.rope.is_in(pool.arena) }
  prove every entry in pool.entries { pool.arena.covers(entry.rope.places()) } by {
    rope.places_are_covered(entry.rope, pool.arena)
  }
}

// A view that the chunks count belongs to some chain.
proof fn covered_is_held(pool: Pool, place: Place) {
  claim if pool.arena.is_covered(place) {
    any entry in pool.entries { entry.rope.places().has(place) }
  }

  arena.covered_by_extent(pool.arena, place)
  prove every entry in pool.entries {
    every extent: Extent {
      if entry.rope.count(extent) > 0 and extent.has(place) { entry.rope.places().has(place) }
    }
  } by {
    rope.held_by_extent(entry.rope, place)
  }
}

// A change that spares every view but one chain's spares the bytes of all the other chains.
proof fn others_are_spared(pool: Pool, number: Size, changed: Arena) {
  require number < pool.entries.size
  require every extent: Extent {
    if pool.arena.count(extent) > pool.entries[number].rope.count(extent) {
      changed.has_spared(pool.arena, extent)
    }
  }

  claim every other in 0..pool.entries.size {
    every place in pool.entries[other].rope.places() {
      other == number or changed.byte(place) == pool.byte(place)
    }
  } by {
    rope.held_by_extent(pool.entries[other].rope, place)
    prove every extent: Extent {
      other == number
        or pool.entries[other].rope.count(extent) + pool.entries[number].rope.count(extent)
          <= pool.arena.count(extent)
    }
  }
}

// Two positions only have the same place if it's in two views.
proof fn same_byte_is_shared(pool: Pool, one: Position, other: Position) {
  claim if one != other and pool.are_same_byte(one, other) { pool.view_count_at(one) > 1 }

  if one == other or not pool.are_same_byte(one, other) { return }
  place = pool.places_of(one.number)[one.at]
  (ours, theirs) = (pool.entries[one.number].rope, pool.entries[other.number].rope)
  chains_are_sound(pool)
  if one.number == other.number {
    rope.held_twice(ours, pool.arena, min(one.at, other.at), max(one.at, other.at))
  } else {
    rope.held_by_extent(ours, place)
    rope.held_by_extent(theirs, place)
    prove every extent: Extent {
      ours.count(extent) + theirs.count(extent) <= pool.arena.count(extent)
    }

    arena.in_two_extents(pool.arena, place)
  }
}
