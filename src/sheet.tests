// However its first row is written, each file is read as it is with the plainest one.
import addr
import ./offices
import ./staff

table Blank      | text: Str {
  space          | " "
  tab            | "\t"
  line_feed      | "\n"
  return_feed    | "\r\n"
  lone_return    | "\r"
  no_break_space | "\u{a0}"
}

// How one column's name is written.
data Padding { before: List<Blank>, after: List<Blank>, is_quoted: Bool }

fn Padding.around(self, name: Str) -> Text {
  text = @before.map(blank => blank.text).join("") + name + @after.map(blank => blank.text).join("")
  if @is_quoted or text.has('\n') or text.has('\r') { "\"{text}\"" } else { text }
}

// The names of the columns, a good row, and a bad one.
data Sheet { names: List<Text>, good: List<Text>, bad: List<Text> }

fn cells(row: Str) -> List<Text> { row.split(',').map(cell => copy cell) }

fn staff_sheet() -> Sheet {
  Sheet {
    names: cells("extension,given,surname,nicknames,department,site,listed"),
    good: cells("101,John,Smith,Jack,Sales,London,yes"),
    bad: cells("102,,,,IT,Oslo,yes"),
  }
}

fn offices_sheet() -> Sheet {
  Sheet { names: cells("network,site"), good: cells("10.0.0.0/8,Oslo"), bad: cells("Oslo,Oslo") }
}

fn Sheet.padded(self, paddings: [Padding]) -> Sheet {
  Sheet { ..self, names: List.filled_by(@names.size, at => paddings[at].around(@names[at])) }
}

fn Sheet.good_file(self) -> Text { "{@names.join(",")}\n{@good.join(",")}\n" }

fn Sheet.bad_file(self) -> Text { "{@good_file()}{@bad.join(",")}\n" }

fn Sheet.bad_line(self) -> Int { @bad_file().count("\n") }

fn expect_usual_staff(sheet: Sheet) {
  roster = staff.parse(sheet.bad_file())
  expect roster.employees.size == 1
  expect roster.employees == staff.parse(staff_sheet().good_file()).employees
  expect roster.bad_rows == [staff.BadRow { line: sheet.bad_line(), problem: :no_name }]
}

fn expect_usual_offices(sheet: Sheet) {
  phone = addr.parse("10.1.2.3") else panic("that's an address")
  expect offices.parse(sheet.good_file()).site_of(phone).map(site => copy site.text) == "Oslo"
  mistake = {
    _ = offices.parse(sheet.bad_file())
    "none"
  } catch e {
    "{e}"
  }

  expect mistake.starts_with("network: ") and mistake.ends_with("on line {sheet.bad_line()}")
}

test "blank space around a column's name doesn't count" (paddings: [Padding; 7]) {
  expect_usual_staff(staff_sheet().padded(paddings))
  expect_usual_offices(offices_sheet().padded(paddings))
}
