// People for the other tests to use.
import ./staff { Employee }

pub fn employee(
  extension: Int,
  given: Str,
  surname: Str,
  department: Str = "",
  site: Str = "",
) -> Employee {
  Employee { extension: "{extension}", given, surname, department, site, listed: :yes }
}
