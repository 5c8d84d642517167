// People, staff files and helpers for the other tests to use.
import ./directory { Directory }
import ./labels { Columns }
import ./lookup { Query }
import ./names { Name }
import ./staff_rows { Employee }
import ./verbs { Verb }

pub const first_row = "extension,given,surname,nicknames,department,site,listed"

// The bytes of a file that needn't be UTF-8. %E9 stands for that byte, which is é in Latin-1.
pub fn raw_bytes(text: Str) -> List<u8> {
  text.bytes.percent_decode() else panic("a % is followed by two hex digits")
}

pub fn employee(
  extension: Int,
  given: Str,
  surname: Str,
  department: Str = "",
  site: Str = "",
) -> Employee {
  Employee { extension: "{extension}", given, surname, department, site, listed: :yes }
}

// Gives each match a page of their own, so that no label can depend on who shares its page.
pub fn labels_page_by_page(
  people: [Employee],
  columns: Columns,
  pressed: Str = "",
  verb: Verb = :find,
) -> List<Text> {
  directory = Directory(people)
  List.filled_by(people.size, at => at).flat_map(offset => {
    query = Query { verb, pressed: pressed.bytes, columns, rows: 1, offset }
    lookup.page(directory, Name(""), query).entries.map(entry => copy entry.label)
  })
}
