import ./samples { employee }
import ./staff_rows { Employee }

fn extensions(directory: Directory, pressed: Str, office: Str = "") -> List<Text> {
  matches(directory, pressed, Name(office)).map(at => directory.people[at].extension)
}

test "people are in order of surname and given name, whatever their case and accents" {
  directory = Directory([
    employee(4, "Al", "Zed"),
    employee(3, "Flo", "Éluard"),
    employee(2, "émile", "Eluard"),
    employee(1, "Cher", ""),
  ])
  expect extensions(directory, "") == ["1", "2", "3", "4"]
}

test "someone who matches in several ways is found once" {
  directory = Directory([
    Employee { ..employee(1, "John", "Johnson"), nicknames: "Johnny; Jack" },
    employee(2, "Ann", "Ng"),
  ])
  expect extensions(directory, "5646") == ["1"]
  expect extensions(directory, "5225") == ["1"]
}

test "the caller's office comes first, and a caller with no office favors nobody" {
  directory = Directory([
    employee(1, "Al", "Abel", site: "Oslo"),
    employee(2, "Bo", "Berg"),
    employee(3, "Cy", "Cole", site: "Zürich"),
  ])
  expect extensions(directory, "2", office: "ZURICH") == ["3", "1", "2"]
  expect extensions(directory, "2", office: "") == ["1", "2", "3"]
}
