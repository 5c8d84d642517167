import ./samples { employee, labels_page_by_page }
import ./staff_rows { Employee }

test "paging shows every match once, whatever the screen's height" {
  directory = Directory(List.filled_by(7, n => employee(n, "Al", "Ng", site: "site {n % 2}")))
  rows = Rows(each(1..=8))
  var seen = List<Text>()
  for offset in 0..9 by rows {
    next = page(directory, Name("site 1"), Query { pressed: "25", columns: 16, rows, offset })
    expect next.total == 7
    seen += next.entries.map(entry => entry.extension)
  }

  expect seen == ["1", "3", "5", "0", "2", "4", "6"]
}

fn entries_at(directory: Directory, offset: Size, columns: Columns, rows: Rows) -> List<Text> {
  page(directory, Name(""), Query { pressed: "", columns, rows, offset }).entries
    .map(entry => "{entry.extension} {entry.label}")
}

test "a label's number can't be taken for a room's" {
  rooms = List.filled_by(3, at => employee(4011 + at, "Meeting", "Room #{at + 1}"))
  directory = Directory([employee(4010, "Ann", "Lee")] + rooms)
  expect entries_at(directory, 0, 9, 4)
    == ["4010 Ann Lee", "4011 2) M. Ro.", "4012 3) M. Ro.", "4013 4) M. Ro."]
  expect entries_at(directory, 1, 10, 3)
    == ["4011 M. Room #1", "4012 M. Room #2", "4013 M. Room #3"]
}

test "a numbered label keeps some of the name for as long as any fits" {
  directory = Directory(List.filled_by(10_000, at => employee(10_001 + at, "John", "Smith")))
  expect [9, 10, 100, 1000, 10_000].flat_map(place => entries_at(directory, place - 1, 8, 1))
    == ["10009 9) J. S.", "10010 10) Smi.", "10100 100) Sm.", "11000 1000) S.", "20000 10000)"]
  expect entries_at(directory, 9, 9, 1) == ["10010 10) J. S."]
}

fn nicknamed(
  extension: Int,
  given: Str,
  nicknames: Str,
  surname: Str,
  department: Str = "",
) -> Employee {
  Employee { ..employee(extension, given, surname, department), nicknames }
}

test "a nickname is told apart from another match's given name, or nickname" {
  robert = nicknamed(2, "Robert", "Bob", "Jones", "IT")
  other = each(nicknamed(1, "Bob", "", "Jones", "HR"), nicknamed(1, "Rob", "Bob", "Jones", "HR"))
  expect labels_page_by_page([other, robert], 16, "262") == ["Bob Jones/HR", "Bob Jones/IT"]
}

test "namesakes who are shown by different nicknames need nothing added" {
  pair = [
    nicknamed(1, "Robert", "Bob", "Jones", "HR"),
    nicknamed(2, "Robert", "Bert", "Jones", "IT"),
  ]
  expect labels_page_by_page(pair, 16, "2") == ["Bob Jones", "Bert Jones"]
  expect labels_page_by_page(pair, 9, "2") == ["Bob Jones", "Be. Jones"]
  expect labels_page_by_page(pair, 16, "7") == ["Robert Jones/HR", "Robert Jones/IT"]
}

test "someone who is shown by a nickname keeps their given name's place" {
  pair = [nicknamed(1, "Robert", "Bob", "Jones"), nicknamed(2, "Carl", "", "Jones")]
  expect labels_page_by_page(pair, 16, "2", each(Verb.all)) == ["Carl Jones", "Bob Jones"]
}

test "a numbered label has the nickname too" {
  pair = [nicknamed(4001, "Robert", "Bob", "Jones"), nicknamed(4002, "Bob", "", "Jones")]
  expect labels_page_by_page(pair, 9, "262") == ["1) B. Jo.", "2) B. Jo."]
}

test "a nickname is written as in the file, with its spacing tidied, and blank ones are skipped" {
  edward = nicknamed(1, "Edward", "; - ;小;  big \u{a0} Te\u{301}d ;Ted", "Okafor")
  expect labels_page_by_page([edward], 24, "833") == ["big Téd Okafor"]
}

test "a given name that SEEK takes for an initial is shown, though FIND needs the nickname" {
  john = nicknamed(1, "John", "Joy", "Owens")
  expect labels_page_by_page([john], 16, "569", :seek) == ["John Owens"]
  expect labels_page_by_page([john], 16, "569", :find) == ["Joy Owens"]
}
