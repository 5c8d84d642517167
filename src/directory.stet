// The people whom a phone may find. Unlisted staff are left out as it's built, so no later step
// can show them, count them or be influenced by them.
import ./staff { Employee }

pub type Directory { pub readonly people: List<Employee> }

pub fn Directory.new(employees: [Employee]) -> Directory {
  listed = employees.filter(employee => employee.listed is :yes)
  Directory { people: listed.sorted_by(person => (person.surname[..], person.given[..])) }
}
