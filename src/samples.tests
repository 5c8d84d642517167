// People and staff files for the other tests to use.
import ./staff { Employee }

pub const first_row = "extension,given,surname,nicknames,department,site,listed"

// The bytes of a file that needn't be UTF-8. %E9 stands for that byte, which is é in Latin-1.
pub fn raw_bytes(text: Str) -> List<u8> {
  text.bytes.percent_decode() else panic("a % is followed by two hex digits")
}

pub fn employee(
  extension: Int,
  given: Str,
  surname: Str,
  department: Str = "",
  site: Str = "",
) -> Employee {
  Employee { extension: "{extension}", given, surname, department, site, listed: :yes }
}
