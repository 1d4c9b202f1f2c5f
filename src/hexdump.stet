// Lays bytes out as rows of hex and ASCII. It's never given a secret byte, only a none in its
// place.

const row_size = 16

pub fn add_rows(edit out: Text, cells: [u8?]) {
  for offset in 0..cells.size by row_size {
    row = cells[offset..].first_items(row_size)
    out.add("{offset.hex(8)} ")
    for cell in row {
      if cell is some(byte) { out.add(" {Int(byte).hex(2)}") } else { out.add(" **") }
    }

    out.add("   ".repeat(row_size - row.size))
    out.add("  |")
    for cell in row { out.push_char(shown(cell)) }
    out.add("|\n")
  }
}

fn shown(cell: u8?) -> Char {
  byte = cell else return '*'
  if ' ' <= byte <= '~' { Char(byte) } else { '.' }
}
