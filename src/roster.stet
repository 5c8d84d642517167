// Decides which of the staff file's rows are listed, and proves that an unlisted person's have no
// effect.
import ./staff_rows { BadRow, Employee, Identity, Problem, Row, is_extension, max_listed }

// What a reply relies on: that everyone is listed, that an extension is one word, and that any
// match's number is short.
pub spec fn is_publishable(employees: [Employee]) -> Bool {
  employees.size <= max_listed
    and every employee in employees { employee.listed is :yes and is_extension(employee.extension) }
}

pub spec fn is_unlisted(person: Identity, rows: [Row]) -> Bool {
  any row in rows { row.employee.listed is :no and row.identity() == person }
}

// Leaves out every row of a person who has one that says no.
fn listed_rows(take rows: List<Row>) -> List<Row> {
  claim identical(result, (old rows).filter(row => not is_unlisted(row.identity(), old rows)))

  var unlisted = Set<Identity>()
  for done, row in rows {
    invariant every person: Identity { unlisted.has(person) == is_unlisted(person, rows[..done]) }

    if row.employee.listed is :no { unlisted.add(row.identity()) }
  }

  rows.retain(row => not unlisted.has(row.identity()))
  rows
}

pub proof fn listed_rows_stay_the_same(rows: List<Row>, person: Identity) {
  require is_unlisted(person, rows)

  spec others = rows.filter(row => row.identity() != person)
  claim identical(listed_rows(rows), listed_rows(others))

  // Taking out one person's rows doesn't change whether anyone else is unlisted.
  prove every row in others {
    is_unlisted(row.identity(), others) == is_unlisted(row.identity(), rows)
  }

  filter_twice(
    rows,
    row => row.identity() != person,
    row => not is_unlisted(row.identity(), others),
    row => not is_unlisted(row.identity(), rows),
  )
}

proof fn filter_twice(
  rows: [Row],
  first: fn(Row) -> Bool,
  second: fn(Row) -> Bool,
  both: fn(Row) -> Bool,
) {
  require every row in rows { both(row) == (first(row) and second(row)) }
  claim identical(rows.filter(first).filter(second), rows.filter(both))

  if not rows.is_empty() { filter_twice(rows[..rows.size - 1], first, second, both) }
}

// Who is listed, and the bad rows that were left out.
pub type Roster {
  pub readonly employees: List<Employee> = [],
  pub readonly bad_rows: List<BadRow> = [],
  seen: Set<Employee> = Set(),
}
  claim is_publishable(@employees)

// The unlisted are taken out first, so that they can't use up the limit.
pub fn Roster.new(take rows: List<Row>) -> Roster {
  // Nobody is listed if any of their rows says no.
  claim every employee in result.employees {
    any row in old rows {
      row.employee == employee and not is_unlisted(row.identity(), old rows)
    }
  }

  // Each row of anyone else is either listed or counted as bad.
  claim result.employees.size + result.bad_rows.size
    == (old rows).count(row => not is_unlisted(row.identity(), old rows))

  roster_of(listed_rows(rows))
}

fn roster_of(take listed: List<Row>) -> Roster {
  proved require every row in listed { row.employee.listed is :yes }
  claim every employee in result.employees {
    any row in old listed { row.employee == employee }
  }

  claim result.employees.size + result.bad_rows.size == (old listed).size

  var roster = Roster {}
  for row in take listed {
    Row { line, employee } = take row
    roster.add(employee) catch problem { roster.bad_rows.push(BadRow { line, problem }) }
  }

  roster
}

fn Roster.add(edit self, take employee: Employee) fails Problem {
  proved require employee.listed is :yes
  claim @employees == if succeeds { old @employees + [employee] } else { old @employees }

  if employee.problem() is some(problem) { fail problem }
  if @employees.size >= max_listed { fail :too_many }
  if not @seen.add(employee) { fail :repeated }
  @employees.push(employee)
}

// Adds rows that were too damaged to be read. All the bad rows are then in the file's order.
pub fn Roster.add_damaged(edit self, take damaged: List<BadRow>) {
  claim identical(@employees, old @employees)

  @bad_rows += damaged
  @bad_rows.sort_by(row => row.line)
}
