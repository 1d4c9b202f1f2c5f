// Lemmas about lists of pieces.

part of rope

// The pieces before an index have as many places as their numbering says.
proof fn size_before(pieces: [Piece], index: Int) {
  require are_adjacent(pieces), 0 <= index <= pieces.size
  claim places_of(pieces[..index]).size == offset_of(pieces, index)

  if index > 0 { size_before(pieces, index - 1) }
}

// A piece's places are at its offset.
proof fn places_around(pieces: [Piece], index: Int) {
  require are_adjacent(pieces), 0 <= index < pieces.size
  claim places_of(pieces)
    == places_of(pieces[..index]) + pieces[index].places() + places_of(pieces[index + 1..])
  claim places_of(pieces[..index]).size == offset_of(pieces, index)
}

// Cutting the pieces at an index cuts their places at its offset.
proof fn cut_at(pieces: [Piece], index: Int) {
  spec offset = offset_of(pieces, index)

  require are_adjacent(pieces), 0 <= index <= pieces.size

  claim 0 <= offset <= places_of(pieces).size
  claim places_of(pieces[..index]) == places_of(pieces)[..offset]
  claim places_of(pieces[index..]) == places_of(pieces)[offset..]
}

// Replacing a piece replaces just its own places and its own view.
proof fn replaced(pieces: [Piece], index: Int, piece: Piece) {
  spec changed = pieces.with_item_at(index, piece)
  spec front = places_of(pieces[..index])
  spec back = places_of(pieces[index + 1..])

  require 0 <= index < pieces.size

  claim places_of(pieces) == front + pieces[index].places() + back
  claim places_of(changed) == front + piece.places() + back
  claim every extent: Extent {
    count_of(changed, extent)
      == count_of(pieces, extent)
        - Int(extent == pieces[index].extent())
        + Int(extent == piece.extent())
  }
}

// A rope has a place just if it's in one of its views.
pub proof fn held_by_extent(rope: Rope, place: Place) {
  claim every extent: Extent {
    if rope.count(extent) > 0 and extent.has(place) { rope.places().has(place) }
  }

  claim if rope.places().has(place) {
    any extent: Extent { rope.count(extent) > 0 and extent.has(place) }
  }

  if rope.pieces.items().first_where(piece => piece.places().has(place)) is some(piece) {
    prove rope.count(piece.extent()) > 0 and piece.extent().has(place)
  }
}

// A rope's places are covered, so adding bytes or releasing other views leaves them alone.
pub proof fn places_are_covered(rope: Rope, arena: Arena) {
  claim if rope.is_in(arena) { arena.covers(rope.places()) }

  prove every place in rope.places() {
    if rope.is_in(arena) { arena.is_covered(place) }
  } by {
    held_by_extent(rope, place)
  }
}

// A place that a rope has twice is in two of the arena's views.
pub proof fn held_twice(rope: Rope, arena: Arena, first: Int, second: Int) {
  require rope.is_in(arena), 0 <= first < second < rope.places().size
  require rope.places()[first] == rope.places()[second]
  claim arena.view_count(rope.places()[first]) > 1

  in_two_pieces(rope.pieces.items(), arena, first, second)
}

proof fn in_two_pieces(pieces: [Piece], arena: Arena, first: Int, second: Int) {
  require every extent: Extent { count_of(pieces, extent) <= arena.count(extent) }
  require 0 <= first < second < places_of(pieces).size
  require places_of(pieces)[first] == places_of(pieces)[second]
  claim arena.view_count(places_of(pieces)[first]) > 1

  place = places_of(pieces)[first]
  (front, last) = (pieces[..pieces.size - 1], pieces[pieces.size - 1])
  prove places_of(pieces) == places_of(front) + last.places()
  if second < places_of(front).size {
    in_two_pieces(front, arena, first, second)
  } else {
    prove places_of(front).has(place) and last.extent().has(place)
    if front.first_where(piece => piece.places().has(place)) is some(piece) {
      prove count_of(front, piece.extent()) > 0 and piece.extent().has(place)
    }
  }
}
