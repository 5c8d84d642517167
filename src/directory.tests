import ./samples { employee }

test "a change to anything that could move or relabel a match changes the edition" {
  al = Employee { ..employee(1, "Al", "Ng", "IT", "Oslo"), nicknames: "Bert" }
  namesake = Employee { ..al, extension: "2" }
  changed: List<Employee> = each(
    [namesake, al],
    [al],
    [Employee { ..al, extension: "3" }, namesake],
    [Employee { ..al, given: "Ali" }, namesake],
    [Employee { ..al, surname: "NG" }, namesake],
    [Employee { ..al, nicknames: "Bertie" }, namesake],
    [Employee { ..al, department: "HR" }, namesake],
    [Employee { ..al, site: "Paris" }, namesake],
  )
  expect Directory(changed).edition(Name("Oslo")) != Directory([al, namesake]).edition(Name("Oslo"))
}
