import ./directory { Directory }
import ./find
import ./people { Person }
import ./samples { employee, labels_page_by_page }
import ./staff_rows { Employee }
import ./verbs { NameTest }

fn everyone_in(directory: Directory) -> List<Match> {
  find.matches(directory, "", Name("")).map(at => Match(directory, at, NameTest(:find, "")))
}

fn labels_of(employees: [Employee], columns: Columns) -> List<Text> {
  directory = Directory(employees)
  matches = everyone_in(directory)
  for_page(matches, matches, 0, columns)
}

fn label_of(given: Str, surname: Str, columns: Columns) -> Text {
  labels_of([employee(1, given, surname, "Sales", "Oslo")], columns)[0]
}

test "a name is shortened just enough, starting with the given name" {
  expect label_of("Christopher", "Anderson", 80) == "Christopher Anderson"
  expect label_of("Christopher", "Anderson", 20) == "Christopher Anderson"
  expect label_of("Christopher", "Anderson", 19) == "Christoph. Anderson"
  expect label_of("Christopher", "Anderson", 11) == "C. Anderson"
  expect label_of("Christopher", "Anderson", 8) == "C. Ande."
  expect label_of("Sukarnoputri", "", 8) == "Sukarno."
}

test "a placeholder for a missing name isn't shown" {
  expect label_of("Cher", "-", 16) == "Cher"
  expect label_of(".", "Cher", 16) == "Cher"
}

test "width is counted in columns, and not in bytes" {
  expect label_of("Zoë", "Löwé", 8) == "Zoë Löwé"
  expect label_of("健太郎", "山田", 10) == "健太. 山田"
}

fn john_smith(extension: Int, department: Str, site: Str) -> Employee {
  employee(extension, "John", "Smith", department, site)
}

test "the letters that tell two people apart are kept" {
  pair = [employee(1, "Joanna", "Featherstone"), employee(2, "Jonathan", "Featherstone")]
  expect labels_of(pair[..1], 15) == ["J. Featherstone"]
  expect labels_of(pair, 15) == ["Joa. Featherst.", "Jon. Featherst."]
}

test "namesakes get a department, or else a site, or else both" {
  people = [
    john_smith(1, "Legal", "Oslo"),
    john_smith(2, "IT", "Paris"),
    john_smith(3, "IT", "Oslo"),
    employee(4, "John", "Smithson", "IT", "Oslo"),
  ]
  expect labels_of(people, 20)
    == ["John Smith/Legal", "John Smith/Paris", "John Smith/IT/Oslo", "John Smithson"]
}

test "one person's department can't be taken for another's site" {
  alike = [
    john_smith(1, "Legal", "Oslo"),
    john_smith(2, "Sales", "London"),
    john_smith(3, "Sales", "Paris"),
  ]
  expect labels_page_by_page(alike, 8) == ["J. S./O.", "J. S. x2", "J. S./P."]

  same = [
    john_smith(1, "Paris", "Oslo"),
    john_smith(2, "Sales", "Paris"),
    john_smith(3, "Sales", "London"),
  ]
  expect labels_page_by_page(same, 20)
    == ["John Smith/Oslo", "John Smith/Sal./Par.", "John Smith/London"]
}

test "a department is shortened too, but never until it looks like the other" {
  pair = [john_smith(1, "Engineering", ""), john_smith(2, "Marketing", "")]
  expect labels_of(pair, 16) == ["John Smith/Engi.", "John Smith/Mark."]
  expect labels_of(pair, 13) == ["J. Smith/Eng.", "J. Smith/Mar."]
  expect labels_of(pair, 8) == ["J. S./E.", "J. S./M."]

  similar = [john_smith(1, "Sales North", ""), john_smith(2, "Sales South", "")]
  expect labels_of(similar, 17) == ["J. Smith/Sales N.", "J. Smith/Sales S."]
}

test "a site is used if the department would squeeze out the surname" {
  pair = [john_smith(1, "Customer Support", "Oslo"), john_smith(2, "Customer Success", "Paris")]
  expect labels_of(pair, 20) == ["John Smith/Oslo", "John Smith/Paris"]
}

test "names that differ only in accents, punctuation or where they're split look alike" {
  pair = [employee(1, "José", "O'Neil", "IT"), employee(2, "Jose", "ONEIL", "HR")]
  expect labels_of(pair, 20) == ["José O'Neil/IT", "Jose ONEIL/HR"]

  split = [employee(1, "Mary", "Ann Lee", "IT"), employee(2, "Mary Ann", "Lee", "HR")]
  expect labels_of(split, 20) == ["Mary Ann Lee/IT", "Mary Ann Lee/HR"]
}

test "names that are split differently can't be shortened until they look alike" {
  pair = [employee(1, "Jo", "Ann Lewis"), employee(2, "Jo Ann", "Lee")]
  expect labels_page_by_page(pair, 11) == ["Jo Ann Lew.", "Jo Ann Lee"]
  expect labels_page_by_page(pair, 10) == ["Jo Ann. x1", "Jo Ann Lee"]
}

test "a name that's written as an initial could be anyone's" {
  pair = [employee(1, "J.", "Smith", "IT"), john_smith(2, "HR", "")]
  expect labels_page_by_page(pair, 16) == ["J. Smith/IT", "John Smith"]
}

test "a look-alike counts on any page, but only if it's a match" {
  directory = Directory([john_smith(1, "IT", ""), john_smith(2, "HR", "")])
  both = everyone_in(directory)
  expect for_page(both, both[..1], 0, 20) == ["John Smith/IT"]
  expect for_page(both[..1], both[..1], 0, 20) == ["John Smith"]
}

test "if department and site don't help, the extension does, and failing that a number" {
  pair = [john_smith(11, "IT", "Oslo"), john_smith(12, "IT", "Oslo")]
  expect labels_of(pair, 16) == ["John Smith x11", "John Smith x12"]
  expect labels_of(pair, 8) == ["1) J. S.", "2) J. S."]
  expect labels_of([pair[0], john_smith(12, "", "")], 16) == ["John Smith/IT", "John Smith x12"]
}

test "the largest number fits the narrowest screen" {
  expect numbered_label(Person(john_smith(1, "", "")).card(), staff_rows.max_listed, 8) == "100000)"
}

test "a numbered label with no room for the given name shows all of the surname that fits" {
  expect numbered_label(Person(employee(1, "Ann", "Lee")).card(), 10, 8) == "10) Lee"
  expect numbered_label(Person(employee(1, "Sukarno", "")).card(), 10, 8) == "10) Suk."

  wide = Person(employee(1, "健太郎", "山田"))
  expect [10, 100, 1000].map(number => numbered_label(wide.card(), number, 8))
    == ["10) 山田", "100) 山.", "1000)"]
}

test "a label that would repeat another gets more added" {
  people = [
    employee(1, "Al", "Ng", "HR"),
    employee(2, "Al", "Ng", "IT"),
    employee(3, "Al", "Ng/IT"),
  ]
  expect labels_of(people, 16) == ["Al Ng/HR", "Al Ng x2", "Al Ng/IT x3"]
  expect labels_page_by_page(people, 16) == labels_of(people, 16)
}

test "a department with a slash can't pass for a department and a site" {
  people = [
    john_smith(1, "Sales/Marketing", "Oslo"),
    john_smith(2, "Sales", "Madrid"),
    john_smith(3, "Sales", "Oslo"),
  ]
  expect labels_page_by_page(people, 20)
    == ["Jo. Smith/Sales/Mar.", "John Smith/Madrid", "Jo. Smith/Sales/Oslo"]
}

test "a namesake whose department has a slash gets their site, and not a number" {
  pair = [john_smith(1, "Sales/Marketing", "Oslo"), john_smith(2, "Sales", "Madrid")]
  expect labels_of(pair, 16) == ["John Smith/Oslo", "John Smith/Sales"]
}

test "two labels never differ just in case, an accent or something invisible" {
  people = [
    john_smith(1, each("Sales/MALAGA", "Sales/Málaga", "Sales/\u{200b}Malaga"), "Oslo"),
    john_smith(2, "Sales", "Malaga"),
    john_smith(3, "Sales", "Paris"),
    john_smith(4, "IT", "Malaga"),
  ]
  expect labels_of(people, 30)[..2] == ["John Smith/Oslo", "John Smith x2"]
}

test "a name isn't cut short just to differ from someone else's label" {
  pair = [employee(1, "", "J. Smith", "HR"), john_smith(2, "IT", "")]
  expect labels_of(pair, 16) == ["J. Smith/HR", "John Smith"]
}

test "a name can't pass for someone else's extension, in any case" {
  people = [employee(1, "Al", "Ng"), employee(2, "Al", "Ng"), employee(3, "Al", "Ng X2")]
  expect labels_of(people, 16) == ["Al Ng x1", "2) Al Ng", "Al Ng X2 x3"]
}

test "a name that begins like a number never repeats someone else's numbered label" {
  twin = employee(1, "Al", "Ng")
  people = [twin, twin, employee(2, "2) Al", "Ng")]
  expect labels_of(people, 16) == ["2) Al Ng x2", "2) Al Ng", "3) Al Ng"]
  expect labels_page_by_page(people, 8) == ["2. Ng x2", "2) Al Ng", "3) Al Ng"]
}

test "a name with a number of any other kind is shown as it is" {
  twin = employee(1, "Al", "Ng")
  people = [twin, twin, employee(2, "Al", "Ng #2"), employee(3, "2 Al", "Ng")]
  expect labels_of(people, 16) == ["2 Al Ng", "2) Al Ng", "3) Al Ng", "Al Ng #2"]
}

type Letters = Int where 0 <= it <= 7
type Width = Int where 8 <= it <= 16

table Ending | text: Str {
  short      | ""
  ander      | "ander"
  ington     | "ington"
}

// A name that begins "ericalex". So many letters are the given name, and a word also ends at `gap`.
data Division { given: Letters, gap: Letters, ending: Ending }

fn Division.letters(self) -> Text { "ericalex{@ending.text}" }

fn Division.employee(self, extension: Int) -> Employee {
  var parts: [Text; 2] = ["", ""]
  for at, letter in @letters().char_list() {
    parts[if at < @given { 0 } else { 1 }].add(if at == @gap { " {letter}" } else { "{letter}" })
  }

  employee(extension, parts[0], parts[1])
}

fn Division.has_break_at(self, at: Int) -> Bool { at == 0 or at == @given or at == @gap }

fn writings(name: Str) -> List<Text> {
  List.filled_by(name.size + 1, size => if size == 0 { copy name } else { "{name[..size]}." })
}

// Whether someone who overlooks spacing could take the label for this name.
fn Division.could_be(self, label: Str) -> Bool {
  letters = @letters()
  writings(letters[..@given]).any(given => {
    writings(letters[@given..]).any(surname => given + surname == label.replace(" ", ""))
  })
}

test "a name that runs together like another keeps its label just if that can't be the other" (
  one: Division,
  other: Division,
  columns: Width,
) {
  [alone] = labels_of([one.employee(1)], columns) else panic("there's one match")
  directory = Directory([one.employee(1), other.employee(2)])
  matches = everyone_in(directory)
  place = matches.find_where(found => found.person.extension == "1") else panic("both match")
  label = for_page(matches, matches, 0, columns)[place]
  expect not other.could_be(label)

  // Jo "Ann Lewis" and "Jo Ann" Lee look alike in more ways, since just a whole word has moved.
  if one.given != other.given and one.has_break_at(other.given) and other.has_break_at(one.given) {
    return
  }

  expect (label == alone) == not other.could_be(alone)
}

test "names that differ in which column has a word look alike, even with an initial" {
  pair = [employee(1, "Jo", "Ann Lewis"), employee(2, each("Jo Ann", "Jo-Ann"), "Lee")]
  expect [8, 9, 10, 11, 12].map(columns => labels_of(pair, columns)[0])
    == ["Jo A. x1", "Jo An. x1", "Jo Ann. x1", "Jo Ann Lew.", "Jo Ann Lewis"]
  expect labels_of(pair, 8)[1] == "Jo. Lee"
}

test "a name isn't cut short just to differ from one that has the same letters" {
  pair = [employee(1, "Mary", "Annlee", "IT"), employee(2, "Maryann", "Lee", "HR")]
  expect labels_of(pair, 20) == ["Mary Annlee/IT", "Maryann Lee/HR"]
}
