// Lays bytes out as rows of hex and ASCII. It's never given the value of a byte that it masks.

import ./kind { Cell }

const row_size = 16

pub fn add_rows(edit out: Text, cells: [Cell]) {
  for offset in 0..cells.size by row_size {
    row = cells[offset..].first_items(row_size)
    out.add("{offset.hex(8)} ")
    for cell in row {
      match cell {
        :ordinary(byte) => out.add(" {Int(byte).hex(2)}")
        :unvetted => out.add(" ??")
        :secret => out.add(" **")
      }
    }

    out.add("   ".repeat(row_size - row.size))
    out.add("  |")
    for cell in row { out.push_char(shown(cell)) }
    out.add("|\n")
  }
}

fn shown(cell: Cell) -> Char {
  match cell {
    :ordinary(byte) => if ' ' <= byte <= '~' { Char(byte) } else { '.' }
    :unvetted => '?'
    :secret => '*'
  }
}
