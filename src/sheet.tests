// However its first row is written, each file is read as it is with the plainest one.
import addr
import ./offices
import ./samples
import ./staff
import ./staff_rows { BadRow }

table Blank      | text: Str {
  space          | " "
  tab            | "\t"
  line_feed      | "\n"
  return_feed    | "\r\n"
  lone_return    | "\r"
  no_break_space | "\u{a0}"
}

// How one column's name is written.
data Padding { before: List<Blank>, after: List<Blank>, is_quoted: Bool }

fn Padding.around(self, name: Str) -> Text {
  text = @before.map(blank => blank.text).join("") + name + @after.map(blank => blank.text).join("")
  if @is_quoted or text.has('\n') or text.has('\r') { "\"{text}\"" } else { text }
}

// The names of the columns, a good row, and a bad one.
data Sheet { names: List<Text>, good: List<Text>, bad: List<Text> }

fn cells(row: Str) -> List<Text> { row.split(',').map(cell => copy cell) }

fn staff_sheet() -> Sheet {
  Sheet {
    names: cells(samples.first_row),
    good: cells("101,John,Smith,Jack,Sales,London,yes"),
    bad: cells("102,,,,IT,Oslo,yes"),
  }
}

fn offices_sheet() -> Sheet {
  Sheet { names: cells("network,site"), good: cells("10.0.0.0/8,Oslo"), bad: cells("Oslo,Oslo") }
}

fn Sheet.padded(self, paddings: [Padding]) -> Sheet {
  Sheet { ..self, names: List.filled_by(@names.size, at => paddings[at].around(@names[at])) }
}

fn Sheet.good_file(self) -> Text { "{@names.join(",")}\n{@good.join(",")}\n" }

fn Sheet.bad_file(self) -> Text { "{@good_file()}{@bad.join(",")}\n" }

fn Sheet.bad_line(self) -> Int { @bad_file().count("\n") }

fn expect_usual_staff(sheet: Sheet) {
  roster = staff.parse(sheet.bad_file())
  expect roster.employees.size == 1
  expect roster.employees == staff.parse(staff_sheet().good_file()).employees
  expect roster.bad_rows == [BadRow { line: sheet.bad_line(), problem: :no_name }]
}

fn expect_usual_offices(sheet: Sheet) {
  phone = addr.parse("10.1.2.3") else panic("that's an address")
  expect offices.parse(sheet.good_file()).site_of(phone).map(site => copy site.text) == "Oslo"
  mistake = {
    _ = offices.parse(sheet.bad_file())
    "none"
  } catch e {
    "{e}"
  }

  expect mistake.starts_with("network: ") and mistake.ends_with("on line {sheet.bad_line()}")
}

test "blank space around a column's name doesn't count" (paddings: [Padding; 7]) {
  expect_usual_staff(staff_sheet().padded(paddings))
  expect_usual_offices(offices_sheet().padded(paddings))
}

// The name of a column that the server doesn't read, as it's written.
table OtherName | cell: Str {
  phone         | "phone"
  padded_phone  | " phone"
  empty         | ""
  space         | " "
  upper_site    | "Site"
  comma         | `"site,listed"`
  quote         | `"""site"""`
  two_lines     | "\"si\nte\""
}

fn Sheet.with_column(self, place: Size, name: Str) -> Sheet {
  at = place % (@names.size + 1)
  var wider = self
  wider.names.insert(at, name)
  wider.good.insert(at, "no")
  wider.bad.insert(at, "")
  wider
}

fn Sheet.with_others(self, others: [(Size, OtherName)]) -> Sheet {
  var wider = self
  for (place, name) in others { wider = wider.with_column(place, name.cell) }
  wider
}

test "other columns are ignored, whatever their names" (others: List<(Size, OtherName)>) {
  expect_usual_staff(staff_sheet().with_others(others))
  expect_usual_offices(offices_sheet().with_others(others))
}

// The sheet with one column named twice, or else not at all.
fn Sheet.misnamed(self, which: Size, again: (Size, Padding)?) -> Sheet {
  (place, padding) = again else {
    var renamed = self
    renamed.names[which] = "other"
    return renamed
  }

  @with_column(place, padding.around(@names[which]))
}

test "a file is refused for just the column that's missing or repeated" (
  which: Size,
  again: (Size, Padding)?,
  others: List<(Size, OtherName)>,
) {
  for usual in [staff_sheet(), offices_sheet()] {
    at = which % usual.names.size
    file = usual.misnamed(at, again).with_others(others).good_file()
    outcome = {
      if usual == staff_sheet() { _ = staff.parse(file) } else { _ = offices.parse(file) }
      "accepted"
    } catch e {
      "{e}"
    }

    expect outcome == "the first row doesn't name the column {usual.names[at]}, or names it twice"
  }
}
