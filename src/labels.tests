import ./samples { employee }
import ./staff { Employee }

fn labels_of(employees: [Employee], columns: Columns) -> List<Text> {
  directory = Directory(employees)
  matches = directory.search("", names.Name(""))
  for_page(directory, matches, 0, columns)
}

fn label_of(given: Str, surname: Str, columns: Columns) -> Text {
  labels_of([employee(1, given, surname, "Sales", "Oslo")], columns)[0]
}

test "a name is shortened just enough, starting with the given name" {
  expect label_of("Christopher", "Anderson", 80) == "Christopher Anderson"
  expect label_of("Christopher", "Anderson", 20) == "Christopher Anderson"
  expect label_of("Christopher", "Anderson", 19) == "Christoph. Anderson"
  expect label_of("Christopher", "Anderson", 11) == "C. Anderson"
  expect label_of("Christopher", "Anderson", 8) == "C. Ande."
  expect label_of("Sukarnoputri", "", 8) == "Sukarno."
}

test "width is counted in columns, and not in bytes" {
  expect label_of("Zoë", "Löwé", 8) == "Zoë Löwé"
  expect label_of("健太郎", "山田", 10) == "健太. 山田"
}

test "a label that would repeat another is numbered" {
  expect labels_of([employee(1, "Al", "Ng"), employee(2, "Al", "Ng")], 16) == ["Al Ng", "Al Ng #2"]
}

test "a name can't pass for someone else's numbered label" {
  twin = employee(1, "Al", "Ng")
  labels = labels_of([twin, twin, employee(2, "Al", "Ng #2")], 16)
  expect labels[1..] == ["Al Ng #2", "Al Ng #2 #3"]
}
