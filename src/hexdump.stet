// Lays bytes out as rows of hex and ASCII. It's never given the value of a byte that it masks.

import ./kind { Cell }

const row_size = 16
const hex_digits = "0123456789abcdef"

pub fn add_rows(edit out: Text, cells: [Cell]) {
  for offset in 0..cells.size by row_size {
    row = cells[offset..].first_items(row_size)
    out.add("{offset.hex(8)} ")
    for cell in row {
      match cell {
        :ordinary(byte) => add_hex(edit out, byte)
        :unvetted => out.add(" ??")
        :secret => out.add(" **")
      }
    }

    out.add("   ".repeat(row_size - row.size))
    out.add("  |")
    for cell in row { out.push(shown(cell)) }
    out.add("|\n")
  }
}

fn add_hex(edit out: Text, byte: u8) {
  out.push(' ')
  out.push(hex_digits[byte / 16])
  out.push(hex_digits[byte % 16])
}

fn shown(cell: Cell) -> u8 {
  match cell {
    :ordinary(byte) => if ' ' <= byte <= '~' { byte } else { '.' }
    :unvetted => '?'
    :secret => '*'
  }
}
