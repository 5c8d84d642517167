// Reads the administrator's staff file, which is CSV with a row for each person.
import csv
import ./names
import ./sheet

pub const max_listed = 100_000
pub const max_cell_bytes = 200
const max_extension_bytes = 32

pub type Listed = yes | no

pub Listed is Shown {
  fn text(self) -> Text { @name }
}

pub Listed is FromText {
  fn read(text: Str) -> Listed? { Listed.from_name(text.lower_ascii()) }
}

pub data Employee {
  extension: Text,
  given: Text,
  surname: Text,
  nicknames: Text = "",  // separated by semicolons
  department: Text = "",
  site: Text = "",
  listed: Listed,  // This has no default, so that a blank cell can't publish anyone.
}

Employee is csv.Csv

pub type Problem =
  | not_csv(csv.ErrorKind)
  | bad_listed
  | bad_extension
  | no_name
  | long_cell
  | unprintable
  | repeated
  | too_many

// No reason quotes a cell, since a bad row may be an unlisted person's.
table reason(problem: Problem) -> Text {
  :not_csv(kind) => "{kind.message()}"
  :bad_listed    => "listed is neither yes nor no"
  :bad_extension => "an extension is 1 to 32 of the characters 0-9 * # +"
  :no_name       => "there is neither a given name nor a surname"
  :long_cell     => "a cell is longer than 200 bytes"
  :unprintable   => "a cell has a tab, a line break or another control character"
  :repeated      => "this row repeats an earlier one"
  :too_many      => "more than 100,000 people are listed"
}

pub data BadRow { line: Int, problem: Problem }

pub BadRow is Shown {
  fn text(self) -> Text { "line {@line}: {reason(@problem)}" }
}

pub fn is_extension(text: Str) -> Bool {
  1 <= text.size <= max_extension_bytes and text.bytes.all(c => c is '0'..='9' | '*' | '#' | '+')
}

fn Employee.problem(self) -> Problem? {
  if not is_extension(@extension) { return :bad_extension }
  if names.key_of(@given).is_empty() and names.key_of(@surname).is_empty() { return :no_name }
  for cell in [@given, @surname, @nicknames, @department, @site] {
    if cell.size > max_cell_bytes { return :long_cell }
    if cell.char_list().any(c => c.is_unsafe_to_print()) { return :unprintable }
  }

  none
}

// What a reply relies on: that an extension is one word, and that any match's number is short.
pub spec fn is_publishable(employees: [Employee]) -> Bool {
  employees.count(employee => employee.listed is :yes) <= max_listed
    and every employee in employees {
      if employee.listed is :yes { is_extension(employee.extension) }
    }
}

// The rows that were accepted, and those that were left out.
pub type Roster {
  pub readonly employees: List<Employee> = [],
  pub readonly bad_rows: List<BadRow> = [],
  listed: Set<Employee> = Set(),
}
  claim @employees.count(employee => employee.listed is :yes) == @listed.size
  claim is_publishable(@employees)

// Only listed rows are checked, since a gap in an unlisted one takes nobody off the phones.
fn Roster.add(edit self, take employee: Employee) fails Problem {
  claim @employees == if succeeds { old @employees + [employee] } else { old @employees }

  if employee.listed is :yes {
    if employee.problem() is some(problem) { fail problem }
    if @listed.size >= max_listed { fail :too_many }
    if not @listed.add(employee) { fail :repeated }
  }

  @employees.push(employee)
}

// Leaves out the bad rows. It only fails if the header is bad.
pub fn parse(file: [u8]) -> Roster {
  var lines = file.split('\n'), reader = csv.named_line_reader(','), roster = Roster {}

  // A quote that's never closed then costs only its own line.
  reader.reread_after_error = true
  reader.max_row_bytes = file.size + 1
  loop {
    step = if reader.reread_next() is some(reread) {
      reread
    } else if lines.next() is some(line) {
      reader.add_line(concat([line, "\n"]))
    } else if reader.is_mid_row() {
      reader.end()
    } else {
      break
    }

    if step is :need_input { continue }
    roster.add(decode(reader, step)) catch problem {
      if is_blank_row(reader.raw_lines()) { continue }
      roster.bad_rows.push(BadRow { line: reader.line, problem })
    }
  }

  sheet.check_header<Employee>(reader.names)
  roster
}

fn decode(reader: csv.LineReader, step: csv.LineResult) -> Employee fails Problem {
  if step is :invalid(kind) {
    // If a quote is left open, `kind` may be about a later row's. So the row is read by itself.
    _ = csv.rows(reader.raw_lines().utf8_lossy(), ',') catch e { fail :not_csv(e.kind) }
    fail :not_csv(kind)
  }

  // Every other column takes any text.
  reader.decode<Employee>(csv.RecordOptions { trim_cells: true }) catch _ { fail :bad_listed }
}

// It may have any number of cells.
fn is_blank_row(written: [u8]) -> Bool {
  rows = csv.rows(written.utf8_lossy(), ',') catch _ { return false }
  rows.all(cells => cells.all(cell => cell.is_blank()))
}
