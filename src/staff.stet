// Reads the administrator's staff file, which is CSV with a row for each person.
import csv
import ./names
import ./sheet

pub const max_listed = 100_000
pub const max_cell_bytes = 200
const max_extension_bytes = 32

pub type Listed = yes | no

pub data Employee {
  extension: Text,
  given: Text,
  surname: Text,
  nicknames: Text = "",  // separated by semicolons
  department: Text = "",
  site: Text = "",
  listed: Listed,  // This has no default, so that a blank cell can't publish anyone.
}

Employee is csv.Csv

pub table Problem | message: Str {
  bad_extension   | "an extension is 1 to 32 of the characters 0-9 * # +"
  no_name         | "there is neither a given name nor a surname"
  long_cell       | "a cell is longer than 200 bytes"
  unprintable     | "a cell has a tab, a line break or another control character"
  repeated        | "this row repeats an earlier one"
  too_many        | "more than 100,000 people are listed"
}

pub data BadRow { line: Int, problem: Problem }

pub BadRow is Shown {
  fn text(self) -> Text { "line {@line}: {@problem.message}" }
}

pub fn is_extension(text: Str) -> Bool {
  1 <= text.size <= max_extension_bytes and text.bytes.all(c => c is '0'..='9' | '*' | '#' | '+')
}

fn Employee.problem(self) -> Problem? {
  if not is_extension(@extension) { return :bad_extension }
  if names.key_of(@given).is_empty() and names.key_of(@surname).is_empty() { return :no_name }
  for cell in [@given, @surname, @nicknames, @department, @site] {
    if cell.size > max_cell_bytes { return :long_cell }
    if cell.char_list().any(c => c.is_unsafe_to_print()) { return :unprintable }
  }

  none
}

// What a reply relies on: that an extension is one word, and that any match's number is short.
pub spec fn is_publishable(employees: [Employee]) -> Bool {
  employees.count(employee => employee.listed is :yes) <= max_listed
    and every employee in employees {
      if employee.listed is :yes { is_extension(employee.extension) }
    }
}

// The rows that have been accepted so far.
type Roster { employees: List<Employee> = [], listed: Set<Employee> = Set() }
  claim @employees.count(employee => employee.listed is :yes) == @listed.size
  claim is_publishable(@employees)

// Only listed rows are checked, so that a gap in an unlisted one can't hold up the directory.
fn Roster.add(edit self, take employee: Employee, line: Int) {
  claim @employees == if succeeds { old @employees + [employee] } else { old @employees }

  if employee.listed is :yes {
    if employee.problem() is some(problem) { fail BadRow { line, problem } }
    if @listed.size >= max_listed { fail BadRow { line, problem: :too_many } }
    if not @listed.add(employee) { fail BadRow { line, problem: :repeated } }
  }

  @employees.push(employee)
}

// Fails at the first bad row.
pub fn parse(text: Str) -> List<Employee> {
  claim if succeeds { is_publishable(result) }

  var reader = csv.named_reader(text, ','), roster = Roster {}
  sheet.check_header<Employee>(reader.names)
  while reader.next() {
    roster.add(reader.decode<Employee>(csv.RecordOptions { trim_cells: true }), reader.line)
  }

  roster.employees
}

// Leaves out the rows that `parse` would fail at. It only fails if the header is bad.
pub fn good_rows(file: [u8]) -> List<Employee> {
  claim if succeeds { is_publishable(result) }

  var lines = file.split('\n'), reader = csv.named_line_reader(','), roster = Roster {}

  // A quote that's never closed then costs only its own line.
  reader.reread_after_error = true
  reader.max_row_bytes = file.size + 1
  loop {
    step = if reader.reread_next() is some(reread) {
      reread
    } else if lines.next() is some(line) {
      reader.add_line(concat([line, "\n"]))
    } else if reader.is_mid_row() {
      reader.end()
    } else {
      break
    }

    if step is not :row { continue }
    employee = reader.decode<Employee>(csv.RecordOptions { trim_cells: true }) catch _ { continue }
    roster.add(employee, reader.line) catch _ { continue }
  }

  sheet.check_header<Employee>(reader.names)
  roster.employees
}
