import ./samples { employee }

fn Directory.extensions(self, pressed: Str, office: Str = "") -> List<Text> {
  @search(pressed, Name(office)).map(at => @people[at].extension)
}

test "people are in order of surname and given name, whatever their case and accents" {
  directory = Directory([
    employee(4, "Al", "Zed"),
    employee(3, "Flo", "Éluard"),
    employee(2, "émile", "Eluard"),
    employee(1, "Cher", ""),
  ])
  expect directory.extensions("") == ["1", "2", "3", "4"]
}

test "someone who matches in several ways is found once" {
  directory = Directory([
    Employee { ..employee(1, "John", "Johnson"), nicknames: "Johnny; Jack" },
    employee(2, "Ann", "Ng"),
  ])
  expect directory.extensions("5646") == ["1"]
  expect directory.extensions("5225") == ["1"]
}

test "the caller's office comes first, and a caller with no office favors nobody" {
  directory = Directory([
    employee(1, "Al", "Abel", site: "Oslo"),
    employee(2, "Bo", "Berg"),
    employee(3, "Cy", "Cole", site: "Zürich"),
  ])
  expect directory.extensions("2", office: "ZURICH") == ["3", "1", "2"]
  expect directory.extensions("2", office: "") == ["1", "2", "3"]
}

test "a change to anything that could move or relabel a match changes the edition" {
  al = Employee { ..employee(1, "Al", "Ng", "IT", "Oslo"), nicknames: "Bert" }
  namesake = Employee { ..al, extension: "2" }
  changed: List<Employee> = each(
    [namesake, al],
    [al],
    [Employee { ..al, extension: "3" }, namesake],
    [Employee { ..al, given: "Ali" }, namesake],
    [Employee { ..al, surname: "NG" }, namesake],
    [Employee { ..al, nicknames: "Bertie" }, namesake],
    [Employee { ..al, department: "HR" }, namesake],
    [Employee { ..al, site: "Paris" }, namesake],
  )
  expect Directory(changed).edition(Name("Oslo")) != Directory([al, namesake]).edition(Name("Oslo"))
}
