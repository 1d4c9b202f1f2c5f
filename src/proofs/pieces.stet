// Lemmas about lists of pieces.

part of rope

// The pieces before an index have as many places as their numbering says.
proof fn size_before(pieces: [Piece], index: Int) {
  require are_adjacent(pieces), 0 <= index <= pieces.size
  claim places_of(pieces[..index]).size == offset_of(pieces, index)

  if index > 0 { size_before(pieces, index - 1) }
}

// A piece's places are at its offset.
proof fn places_around(pieces: [Piece], index: Int) {
  require are_adjacent(pieces), 0 <= index < pieces.size
  claim places_of(pieces)
    == places_of(pieces[..index]) + pieces[index].places() + places_of(pieces[index + 1..])
  claim places_of(pieces[..index]).size == offset_of(pieces, index)

  size_before(pieces, index)
}
