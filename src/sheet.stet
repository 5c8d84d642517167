// What the administrator's two CSV files have in common.
import csv

pub data BadColumn { name: Text }

pub BadColumn is Shown {
  fn text(self) -> Text {
    "the first row doesn't name the column {@name}, or names it twice"
  }
}

// Without this, any one line would pass for a file with no rows. The failure doesn't quote the
// header, which may really be an unlisted person's row.
pub fn check_header<Row: csv.Csv>(header: [Text]) {
  for name in csv.column_names<Row>() {
    if header.count(cell => cell.trim() == name) != 1 { fail BadColumn { name } }
  }
}
