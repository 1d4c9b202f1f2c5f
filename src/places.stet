// The words in which claims describe the pool's memory. None of this is ever compiled.

import crc
import ./kind { Cell, Kind }
import ./span { Span }

// Where a byte is in the pool.
pub spec data Place { chunk: Int, at: Int }

// What a place holds.
pub spec data Byte { value: u8, kind: Kind }

// The places between two positions in a chunk, in order.
pub spec fn places_between(chunk: Int, start: Int, end: Int) -> [Place] {
  claim every place: Place {
    result.has(place) == (place.chunk == chunk and start <= place.at < end)
  } by {
    if start <= place.at < end { prove result[place.at - start].at == place.at }
  }

  range_list(start, end).map(at => Place { chunk, at })
}

pub spec fn places_in(chunk: Int, span: Span) -> [Place] {
  places_between(chunk, span.start, span.end)
}

pub spec fn places_from(start: Place, size: Int) -> [Place] {
  places_between(start.chunk, start.at, start.at + size)
}

// These values, all of one kind.
pub spec fn bytes_of(values: [u8], kind: Kind) -> [Byte] {
  values.map(value => Byte { value, kind })
}

// What a byte has to become when its last view goes.
pub spec fn Byte.let_go(self) -> Byte {
  if @kind == :ordinary { self } else { Byte { value: 0, kind: :ordinary } }
}

// What a dump may show of a byte.
pub spec fn Byte.cell(self) -> Cell {
  match @kind {
    :ordinary => :ordinary(@value)
    :unvetted => :unvetted
    :secret => :secret
  }
}

pub spec fn cells_of(bytes: [Byte]) -> [Cell] { bytes.map(byte => byte.cell()) }

// The checksum that a dump may show of these bytes, wherever they're kept.
pub spec fn checksum_of(bytes: [Byte]) -> u32? {
  if bytes.any(byte => byte.kind != :ordinary) { return none }
  crc.crc32(0, bytes.map(byte => byte.value))
}
