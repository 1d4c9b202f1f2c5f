// The words in which claims describe the pool's memory. None of this is ever compiled.

import ./span { Span }

// Where a byte is in the pool.
pub spec data Place { chunk: Int, at: Int }

// What a place holds.
pub spec data Byte { value: u8, is_secret: Bool }

// The places between two positions in a chunk, in order.
pub spec fn places_between(chunk: Int, start: Int, end: Int) -> [Place] {
  claim every place: Place {
    result.has(place) == (place.chunk == chunk and start <= place.at < end)
  } by {
    if start <= place.at < end { prove result[place.at - start].at == place.at }
  }

  range_list(start, end).map(at => Place { chunk, at })
}

pub spec fn places_in(chunk: Int, span: Span) -> [Place] {
  places_between(chunk, span.start, span.end)
}

pub spec fn places_from(start: Place, size: Int) -> [Place] {
  places_between(start.chunk, start.at, start.at + size)
}

// These values, all secret or all ordinary.
pub spec fn bytes_of(values: [u8], is_secret: Bool) -> [Byte] {
  values.map(value => Byte { value, is_secret })
}

// What a byte has to become when its last view goes.
pub spec fn Byte.let_go(self) -> Byte {
  if @is_secret { Byte { value: 0, is_secret: false } } else { self }
}

// What a dump may show of some bytes.
pub spec fn without_secrets(bytes: [Byte]) -> [u8?] {
  bytes.map(byte => if byte.is_secret { none } else { some(byte.value) })
}
