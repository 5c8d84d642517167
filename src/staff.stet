// Reads the administrator's staff file, which is CSV with a row for each person.
import csv
import ./names
import ./sheet

pub const max_listed = 100_000
pub const max_cell_bytes = 200
const max_extension_bytes = 32

pub type Listed = yes | no

pub data Employee {
  extension: Text,
  given: Text,
  surname: Text,
  nicknames: Text = "",  // separated by semicolons
  department: Text = "",
  site: Text = "",
  listed: Listed,  // This has no default, so that a blank cell can't publish anyone.
}

Employee is csv.Csv

pub table Problem | message: Str {
  bad_extension   | "an extension is 1 to 32 of the characters 0-9 * # +"
  no_name         | "there is neither a given name nor a surname"
  long_cell       | "a cell is longer than 200 bytes"
  unprintable     | "a cell has a tab, a line break or another control character"
  repeated        | "this row repeats an earlier one"
  too_many        | "more than 100,000 people are listed"
}

pub data BadRow { line: Int, problem: Problem }

pub BadRow is Shown {
  fn text(self) -> Text { "line {@line}: {@problem.message}" }
}

pub fn is_extension(text: Str) -> Bool {
  1 <= text.size <= max_extension_bytes and text.bytes.all(c => c is '0'..='9' | '*' | '#' | '+')
}

fn Employee.problem(self) -> Problem? {
  if not is_extension(@extension) { return :bad_extension }
  if names.key_of(@given).is_empty() and names.key_of(@surname).is_empty() { return :no_name }
  for cell in [@given, @surname, @nicknames, @department, @site] {
    if cell.size > max_cell_bytes { return :long_cell }
    if cell.char_list().any(c => c.is_unsafe_to_print()) { return :unprintable }
  }

  none
}

// What a reply relies on: that an extension is one word, and that any match's number is short.
pub spec fn is_publishable(employees: [Employee]) -> Bool {
  employees.count(employee => employee.listed is :yes) <= max_listed
    and every employee in employees {
      if employee.listed is :yes { is_extension(employee.extension) }
    }
}

// Only listed rows are checked, so that a gap in an unlisted one can't hold up the directory.
pub fn parse(text: Str) -> List<Employee> {
  claim if succeeds { is_publishable(result) }

  var reader = csv.named_reader(text, ',')
  sheet.check_header<Employee>(reader.names)
  var employees = List<Employee>(), listed = Set<Employee>()
  while reader.next() {
    invariant employees.count(employee => employee.listed is :yes) == listed.size <= max_listed
    invariant every employee in employees {
      if employee.listed is :yes { is_extension(employee.extension) }
    }

    employee = reader.decode<Employee>(csv.RecordOptions { trim_cells: true })
    if employee.listed is :yes {
      line = reader.line
      if employee.problem() is some(problem) { fail BadRow { line, problem } }
      if not listed.add(employee) { fail BadRow { line, problem: :repeated } }
      if listed.size > max_listed { fail BadRow { line, problem: :too_many } }
    }

    employees.push(employee)
  }

  employees
}
