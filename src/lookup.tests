import ./samples { employee }

test "paging shows every match once, whatever the screen's height" {
  directory = Directory(List.filled_by(7, n => employee(n, "Al", "Ng", site: "site {n % 2}")))
  rows = Rows(each(1..=8))
  var seen = List<Text>()
  for offset in 0..9 by rows {
    next = page(directory, Name("site 1"), Query { pressed: "25", columns: 16, rows, offset })
    expect next.total == 7
    seen += next.entries.map(entry => entry.extension)
  }

  expect seen == ["1", "3", "5", "0", "2", "4", "6"]
}

fn entries_at(directory: Directory, offset: Size, columns: Columns, rows: Rows) -> List<Text> {
  page(directory, Name(""), Query { pressed: "", columns, rows, offset }).entries
    .map(entry => "{entry.extension} {entry.label}")
}

test "a label's number can't be taken for a room's" {
  rooms = List.filled_by(3, at => employee(4011 + at, "Meeting", "Room #{at + 1}"))
  directory = Directory([employee(4010, "Ann", "Lee")] + rooms)
  expect entries_at(directory, 0, 9, 4)
    == ["4010 Ann Lee", "4011 2) M. Ro.", "4012 3) M. Ro.", "4013 4) M. Ro."]
  expect entries_at(directory, 1, 10, 3)
    == ["4011 M. Room #1", "4012 M. Room #2", "4013 M. Room #3"]
}

test "a numbered label keeps some of the name for as long as any fits" {
  directory = Directory(List.filled_by(10_000, at => employee(10_001 + at, "John", "Smith")))
  expect [9, 10, 100, 1000, 10_000].flat_map(place => entries_at(directory, place - 1, 8, 1))
    == ["10009 9) J. S.", "10010 10) Smi.", "10100 100) Sm.", "11000 1000) S.", "20000 10000)"]
  expect entries_at(directory, 9, 9, 1) == ["10010 10) J. S."]
}
