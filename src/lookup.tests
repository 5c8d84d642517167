import ./samples { employee }

test "paging shows every match once, whatever the screen's height" {
  directory = Directory(List.filled_by(7, n => employee(n, "Al", "Ng", site: "site {n % 2}")))
  rows = Rows(each(1..=8))
  var seen = List<Text>()
  for offset in 0..9 by rows {
    next = page(directory, Name("site 1"), Query { pressed: "25", columns: 16, rows, offset })
    expect next.total == 7
    seen += next.entries.map(entry => entry.extension)
  }

  expect seen == ["1", "3", "5", "0", "2", "4", "6"]
}
