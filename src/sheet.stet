// What the administrator's two CSV files have in common.
import csv
import unicode

pub data BadColumn { name: Text }

pub BadColumn is Shown {
  fn text(self) -> Text {
    "the first row doesn't name the column {@name}, or names it twice"
  }
}

pub data BadFirstRow { kind: csv.ErrorKind }

pub BadFirstRow is Shown {
  fn text(self) -> Text { "the first row isn't valid CSV: {@kind.message()}" }
}

// Returns a first row for the csv library to read in place of the file's, and the rest of the file.
// It has just the names of Row's columns, with blanks for the others, so the library can neither
// miss a name nor object to one. It's padded with empty lines, so that no later row moves.
//
// No failure quotes the first row, which may really be an unlisted person's.
pub fn split_header<Row: csv.Csv>(file: [u8]) -> (Text, [u8]) {
  text = file.utf8_lossy()
  var reader = csv.reader(text, ',')
  _ = reader.next() catch e { fail BadFirstRow { kind: e.kind } }
  wanted = csv.column_names<Row>()
  names = reader.row.map(cell => wanted.first_where(name => name == unicode.trim(cell)) else "")

  // Without this, any one line would pass for a file with no rows.
  for name in wanted {
    if names.count(other => other == name) != 1 { fail BadColumn { name } }
  }

  lines = reader.line + reader.row.sum(cell => cell.count("\n"))
  var rest = file
  for _ in 0..lines { rest = rest.cut('\n').1 else "" }
  (names.join(",") + "\n".repeat(lines), rest)
}
