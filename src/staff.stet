// Reads the administrator's staff file, which is CSV with a row for each person.
import csv
import ./damage
import ./raw_rows { RawRow }
import ./roster { Roster }
import ./sheet
import ./staff_rows { BadRow, Employee, Problem, Row }

// It only fails if the first row is bad.
pub fn parse(file: [u8]) -> Roster {
  claim if succeeds { result.employees == Roster(read_rows(file).0).employees }

  (rows, damaged) = read_rows(file)
  var roster = Roster(rows)
  roster.add_damaged(damaged)
  roster
}

// Returns the rows that decide who is listed, and the damaged ones.
fn read_rows(file: [u8]) -> (List<Row>, List<BadRow>) {
  parts = sheet.cut_after_first_row<Employee>(file)
  var reader = csv.named_line_reader(',')
  reader.max_row_bytes = file.size + 1
  _ = add_row(edit reader, parts.stand_in())

  var rows = List<Row>(), damaged = List<BadRow>(), damaged_lines = List<Text>()
  for raw in raw_rows_of(parts) {
    employee = decode(edit reader, raw) catch problem {
      if is_blank_row(raw.text) { continue }
      damaged.push(BadRow { line: raw.line, problem })
      for line in raw.text.utf8_lossy().lines() { damaged_lines.push(line) }
      continue
    }

    rows.push(Row { line: raw.line, employee })
  }

  rows += damage.unlistings(damaged_lines, rows)
  (rows, damaged)
}

// The rows of the body. The first row is among them only if a stray quote has hidden others in it,
// and then it's damaged as any row would be.
fn raw_rows_of(parts: sheet.Parts) -> List<RawRow> {
  commas = parts.columns.size - 1
  raw_rows.split(parts.first_row, 1, commas).filter(row => row.holds_rows)
    + raw_rows.split(parts.body, parts.body_line, commas)
}

fn add_row(edit reader: csv.LineReader, text: [u8]) -> csv.LineResult {
  for line in text.split('\n') {
    step = reader.add_line(concat([line, "\n"]))
    if step is not :need_input { return step }
  }

  reader.end()
}

fn decode(edit reader: csv.LineReader, raw: RawRow) -> Employee fails Problem {
  if raw.holds_rows { fail :holds_rows }
  if add_row(edit reader, raw.text) is :invalid(kind) {
    // If a quote is left open, `kind` is that, even if the row has an earlier mistake.
    _ = csv.rows(reader.raw_lines().utf8_lossy(), ',') catch e { fail :not_csv(e.kind) }
    fail :not_csv(kind)
  }

  // Every other column takes any text.
  reader.decode<Employee>(csv.RecordOptions { trim_cells: true }) catch _ { fail :bad_listed }
}

// It may have any number of cells. The line feed is put back, since a CR alone isn't valid CSV.
fn is_blank_row(written: [u8]) -> Bool {
  rows = csv.rows("{written.utf8_lossy()}\n", ',') catch _ { return false }
  rows.all(cells => cells.all(cell => cell.is_blank()))
}
