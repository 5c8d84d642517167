// What a row of the staff file holds, which rows are one person's, and what makes a row bad.
import csv
import ./names

pub const max_listed = 100_000
const max_cell_bytes = 200
const max_extension_bytes = 32

pub type Listed = yes | no

pub Listed is Shown {
  fn text(self) -> Text { @name }
}

pub Listed is FromText {
  fn read(text: Str) -> Listed? { Listed.from_name(text.lower_ascii()) }
}

pub data Employee {
  extension: Text,
  given: Text,
  surname: Text,
  nicknames: Text = "",  // separated by semicolons
  department: Text = "",
  site: Text = "",
  listed: Listed,  // This has no default, so that a blank cell can't publish anyone.
}

Employee is csv.Csv

pub data Row { line: Int, employee: Employee }

// Rows that agree on this are one person's. A row with no extension only has its line.
pub type Identity = extension_and_names(Text, List<Text>) | line(Int)

// Someone's only name may be in either column.
pub fn Row.identity(self) -> Identity {
  if @employee.extension.is_empty() { return :line(@line) }
  keys = [names.key_of(@employee.given), names.key_of(@employee.surname)]
  :extension_and_names(@employee.extension, keys.filter(key => not key.is_empty()))
}

pub type Problem =
  | not_csv(csv.ErrorKind)
  | holds_rows
  | bad_listed
  | bad_extension
  | no_name
  | long_cell
  | unprintable
  | repeated
  | too_many

// No reason quotes a cell, since a bad row may be an unlisted person's.
table reason(problem: Problem) -> Text {
  :not_csv(kind) => "{kind.message()}"
  :holds_rows    => "a cell seems to hold other rows, so look for a stray quote"
  :bad_listed    => "listed is neither yes nor no"
  :bad_extension => "an extension is 1 to {max_extension_bytes} of the characters 0-9 * # +"
  :no_name       => "there is neither a given name nor a surname"
  :long_cell     => "a cell is longer than {max_cell_bytes} bytes"
  :unprintable   => "a cell has a tab, a line break or another control character"
  :repeated      => "this row repeats an earlier one"
  :too_many      => "more than {max_listed.with_commas()} people are listed"
}

pub data BadRow { line: Int, problem: Problem }

pub BadRow is Shown {
  fn text(self) -> Text { "line {@line}: {reason(@problem)}" }
}

pub fn is_extension(text: Str) -> Bool {
  1 <= text.size <= max_extension_bytes and text.bytes.all(c => c is '0'..='9' | '*' | '#' | '+')
}

pub fn Employee.problem(self) -> Problem? {
  if not is_extension(@extension) { return :bad_extension }
  if names.key_of(@given).is_empty() and names.key_of(@surname).is_empty() { return :no_name }
  for cell in [@given, @surname, @nicknames, @department, @site] {
    if cell.size > max_cell_bytes { return :long_cell }
    if cell.char_list().any(c => c.is_unsafe_to_print()) { return :unprintable }
  }

  none
}
