// Lays bytes out as rows of hex and ASCII, and takes their checksum. It's never given the value of
// a byte that it masks.

import crc
import ./kind { Cell }

const row_size = 16
const hex_digits = "0123456789abcdef"

// Returns the CRC-32 of the bytes, or none if any is masked. A checksum that covered masked bytes
// would give away a short secret, and let a reader test guesses at a long one.
pub fn checksum(cells: [Cell]) -> u32? {
  claim (result is none) == cells.any(cell => cell is not :ordinary(_))
  claim every values: List<u8> {
    if cells == values.map(value => Cell.ordinary(value)) { result == crc.crc32(0, values) }
  }

  var bytes = List<u8>()
  for at, cell in cells {
    invariant cells[..at] == bytes.map(value => Cell.ordinary(value))

    :ordinary(byte) = cell else return none
    bytes.push(byte)
  }

  crc.crc32(0, bytes)
}

pub fn add_checksum(edit out: Text, sum: u32?) {
  if sum is some(value) { out.add(", crc32 {value.hex(8)}") }
}

pub fn add_rows(edit out: Text, cells: [Cell]) {
  for offset in 0..cells.size by row_size {
    row = cells[offset..].first_items(row_size)
    out.add("{offset.hex(8)} ")
    for cell in row {
      match cell {
        :ordinary(byte) => add_hex(edit out, byte)
        :unvetted => out.add(" ??")
        :secret => out.add(" **")
      }
    }

    out.add("   ".repeat(row_size - row.size))
    out.add("  |")
    for cell in row { out.push(shown(cell)) }
    out.add("|\n")
  }
}

fn add_hex(edit out: Text, byte: u8) {
  out.push(' ')
  out.push(hex_digits[byte / 16])
  out.push(hex_digits[byte % 16])
}

fn shown(cell: Cell) -> u8 {
  match cell {
    :ordinary(byte) => if ' ' <= byte <= '~' { byte } else { '.' }
    :unvetted => '?'
    :secret => '*'
  }
}
