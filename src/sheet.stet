// What the administrator's two CSV files have in common.
import csv

pub data MissingColumn { name: Text }

pub MissingColumn is Shown {
  fn text(self) -> Text { "the first row doesn't name the column {@name}" }
}

// Without this, any one line would pass for a file with no rows. The failure doesn't quote the
// header, which may really be an unlisted person's row.
pub fn check_header<Row: csv.Csv>(header: [Text]) {
  for name in csv.column_names<Row>() {
    if not header.any(cell => cell.trim() == name) { fail MissingColumn { name } }
  }
}
