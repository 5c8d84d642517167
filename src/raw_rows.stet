// Finds where each of the staff file's rows ends, which stray quotes make uncertain. The csv
// library gives up on a row at its first one, and would take the lines of a later cell for rows.
import unicode

const cell_ends = ascii_set(",\n")

// `text` leaves out the last line feed. `holds_rows` says that one cell seems to hold other rows.
pub data RawRow { line: Int, text: [u8], holds_rows: Bool }

// Returns every row that isn't an empty line, from a part of the file that begins on `first_line`.
// `commas` is how many separate a good row's cells.
pub fn split(part: [u8], first_line: Int, commas: Int) -> List<RawRow> {
  var rows = List<RawRow>(), rest = part, line = first_line
  loop {
    Extent { size, has_stray_quote, holds_rows } = measure_row(rest, commas)
    text = rest[..size]
    if has_stray_quote and not holds_rows {
      // Its other quotes may not be pairs either, so each line stands by itself.
      for at, alone in text.split('\n') {
        rows.push(RawRow { line: line + at, text: alone, holds_rows })
      }
    } else {
      rows.push(RawRow { line, text, holds_rows })
    }

    line += text.count(byte => byte == '\n') + 1
    rest = rest[size..].strip_prefix("\n") else break
  }

  rows.retain(row => row.text != "" and row.text != "\r")
  rows
}

data Extent { size: Size = 0, has_stray_quote: Bool = false, holds_rows: Bool = false }

// The row that begins the text runs to the first line feed that's in no quoted cell.
fn measure_row(text: [u8], commas: Int) -> Extent {
  var row = Extent {}
  loop {
    if quoted_cell(text[row.size..]) is some(cell) {
      if seems_to_hold_rows(cell, commas) { row.holds_rows = true }
      row.size += cell.size
    }

    rest = text[row.size..]
    unquoted = rest[..(rest.find_in(cell_ends) else rest.size)]
    if unquoted.has('"') { row.has_stray_quote = true }
    row.size += unquoted.size
    if text.get(row.size) != ',' { return row }
    row.size += 1
  }
}

// Returns the quoted cell that begins the text. A quote only opens one if the next that isn't
// doubled ends a cell.
fn quoted_cell(text: [u8]) -> [u8]? {
  var rest = try text.strip_prefix("\"")
  loop {
    rest = try rest.cut('"').1
    match rest.first() else '\n' {
      '"' => rest = rest[1..]
      ',' | '\r' | '\n' => return text[..text.size - rest.size]
      else => return none
    }
  }
}

// Two stray quotes make valid CSV, with all that's between them in one cell.
fn seems_to_hold_rows(cell: [u8], commas: Int) -> Bool {
  cell.has('\n')
    and cell.count(byte => byte == ',') >= commas
    and cell.utf8_lossy().lines().any(line => {
      pieces(line).any(piece => piece.lower_ascii() is "yes" | "no")
    })
}

// What stands between a line's commas, without quotes or the spaces around it.
pub fn pieces(line: Str) -> List<Text> {
  line.replace("\"", "").split(',').map(piece => copy unicode.trim(piece))
}
