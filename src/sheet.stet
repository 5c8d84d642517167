// What the administrator's two CSV files have in common.
import csv
import unicode

const byte_order_mark = "\u{feff}"

pub data BadColumn { name: Text }

pub BadColumn is Shown {
  fn text(self) -> Text {
    "the first row doesn't name the column {@name}, or names it twice"
  }
}

pub data BadFirstRow { kind: csv.ErrorKind }

pub BadFirstRow is Shown {
  fn text(self) -> Text { "the first row isn't valid CSV: {@kind.message()}" }
}

// A file that has been cut in two after its first row.
pub data Parts {
  columns: List<Text>,  // what the first row names, with a blank for each column that's ignored
  first_row: [u8],      // as it's written, along with any empty lines before it
  body: [u8],
  body_line: Int,  // the line of the file on which the body begins
}

// A first row for the csv library to read in place of the file's. It has just the names that the
// server needs, so the library can neither miss a name nor object to one.
pub fn Parts.stand_in(self) -> Text { @columns.join(",") }

// Fails unless the first row names each of Row's columns just once. No failure quotes that row,
// which may really be an unlisted person's.
pub fn cut_after_first_row<Row: csv.Csv>(file: [u8]) -> Parts {
  text = file.utf8_lossy()
  var reader = csv.reader(text, ',')
  _ = reader.next() catch e { fail BadFirstRow { kind: e.kind } }
  wanted = csv.column_names<Row>()
  columns = reader.row.map(cell => {
    copy (wanted.first_where(name => name == unicode.trim(cell)) else "")
  })

  // Without this, any one line would pass for a file with no rows.
  for name in wanted {
    if columns.count(other => other == name) != 1 { fail BadColumn { name } }
  }

  last_line = reader.line + reader.row.sum(cell => cell.count("\n"))
  whole = file.strip_prefix(byte_order_mark) else file
  var body = whole
  for _ in 0..last_line { body = body.cut('\n').1 else "" }
  Parts { columns, first_row: whole[..whole.size - body.size], body, body_line: last_line + 1 }
}
