// A listed person, as requests find them and as labels show them.
import ./keypad { Spellings }
import ./names { Name }
import ./staff_rows { Employee }

pub data Person {
  extension: Text,
  given: Name,
  surname: Name,    // Someone who has only one name has it here.
  nicknames: Text,  // as in the staff file
  department: Name,
  site: Name,
  spellings: Spellings,
}

pub fn nicknames_in(cell: Str) -> List<Str> {
  if cell.is_empty() { [] } else { cell.split(';').list() }
}

pub fn Person.new(employee: Employee) -> Person {
  claim result.extension == employee.extension and result.nicknames == employee.nicknames
  claim result.department == Name(employee.department) and result.site == Name(employee.site)
  claim result.spellings
    == Spellings(employee.given, nicknames_in(employee.nicknames), employee.surname)

  // Their names are the employee's, in the same order, unless they have only one.
  spec first = Name(employee.given)
  spec last = Name(employee.surname)
  claim result.surname == if last.key.is_empty() { first } else { last }
  claim result.given == if first.key.is_empty() or last.key.is_empty() { Name("") } else { first }

  var given = Name(employee.given), surname = Name(employee.surname)
  if surname.key.is_empty() { swap(edit given, edit surname) }
  if given.key.is_empty() { given = Name("") }  // It may be a placeholder, such as "-".
  Person {
    extension: employee.extension,
    given,
    surname,
    nicknames: employee.nicknames,
    department: Name(employee.department),
    site: Name(employee.site),
    spellings: Spellings(employee.given, nicknames_in(employee.nicknames), employee.surname),
  }
}

pub fn Person.works_at(self, office: Name) -> Bool {
  not office.key.is_empty() and @site.key == office.key
}

// All that a label can say of someone. It only borrows, so it costs little to make one for a
// request.
pub data Card {
  extension: Str,
  given: read Name,
  surname: read Name,
  department: read Name,
  site: read Name,
}

pub fn Person.card(self) -> Card {
  Card {
    extension: @extension,
    given: @given,
    surname: @surname,
    department: @department,
    site: @site,
  }
}

// Whether their entry has anything that labels add themselves: a slash, a period, or a character of
// an extension.
pub fn Card.has_marks(self) -> Bool {
  [@given, @surname, @department, @site].any(name => name.plain != name.key)
    or @surname.key.bytes.any(c => c.is_digit())
}
