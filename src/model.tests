// Checks whole pages against a plain reading of the spec, which shares no logic with the server.
import unicode
import ./directory { Directory }
import ./labels { Columns }
import ./lookup { Entry, Query, Rows }
import ./names { Name }
import ./staff { Employee, Listed }

// These are few and alike, so that generated people often clash.
type Given = jo | john | joanna | jonathan | lee
type Surname = lee | smith | smithson | smyth | john
type Department = it | sales | salaries | operations | paris
type Site = oslo | osaka | paris | salem

data Colleague {
  given: Given,
  nickname: Given?,
  surname: Surname,
  department: Department,
  site: Site,
  listed: Listed,
}

type Narrow = Int where 8 <= it <= 28
type Short = Int where 1 <= it <= 5

// A colleague's extension is their position in the list.
fn directory_of(colleagues: [Colleague]) -> Directory {
  Directory(List.filled_by(colleagues.size, at => {
    colleague = colleagues[at]
    Employee {
      extension: "{at}",
      given: colleague.given.name,
      surname: colleague.surname.name,
      nicknames: colleague.nickname?.name else "",
      department: colleague.department.name,
      site: colleague.site.name,
      listed: colleague.listed,
    }
  }))
}

fn Entry.position(self) -> Int {
  @extension.to_int() else panic("extensions are numbers here")
}

fn all_pages(
  directory: Directory,
  office: Str,
  pressed: [u8],
  columns: Columns,
  rows: Rows,
) -> List<Entry> {
  var entries = List<Entry>(), totals = List<Int>()
  loop {
    page =
      lookup.page(directory, Name(office), Query { pressed, columns, rows, offset: entries.size })
    totals.push(page.total)
    if page.entries.is_empty() { break }
    entries += page.entries
  }

  expect totals.all(total => total == entries.size)
  entries
}

fn keys(letters: Str) -> List<u8> {
  letters.bytes.map(c => "22233344455566677778889999"[c - 'a'])
}

fn Colleague.is_match(self, pressed: [u8]) -> Bool {
  @listed is :yes and [@given, @nickname else @given].any(first => {
    keys(first.name + @surname.name).starts_with(pressed)
      or keys(@surname.name + first.name).starts_with(pressed)
  })
}

test "after each key, the pages hold just the matches, in order" (
  colleagues: List<Colleague>,
  sought: Colleague,
  surname_first: Bool,
  rows: Short,
) {
  directory = directory_of(colleagues)
  (given, surname) = (sought.given.name, sought.surname.name)
  spelled = keys(if surname_first { surname + given } else { given + surname })
  for size in 0..=spelled.size {
    pressed = spelled[..size]
    var expected = List.filled_by(colleagues.size, at => at)
    expected.retain(at => colleagues[at].is_match(pressed))
    expected.sort_by(at => {
      colleague = colleagues[at]
      (colleague.site != sought.site, colleague.surname.name, colleague.given.name)
    })

    expect all_pages(directory, sought.site.name, pressed, 16, rows).map(entry => entry.position())
      == expected
  }
}

fn stands_for(part: Str, word: Str) -> Bool {
  if part.strip_suffix(".") is some(start) { word.starts_with(start) } else { part == word }
}

// Reads a label as a person would, and returns the whole word for each of its parts. Returns none
// if it can't mean this colleague.
fn Colleague.read_label(self, label: Str, extension: Str, number: Int) -> List<Text>? {
  var words: List<Text> = [@given.name, @surname.name]
  parts = parts_of(label)
  match parts[2..] {
    [] => {}
    [one] => {
      choices: List<Text> = [@department.name, @site.name, "x{extension}", "#{number}"]
      words.push(try choices.first_where(word => stands_for(one, word)))
    }
    else => words += [@department.name, @site.name]
  }

  for at, part in parts {
    if not stands_for(part, words[at]) { return none }
  }

  words
}

const separators = ascii_set(" /")

fn parts_of(label: Str) -> List<Str> { label.split_in(separators).list() }

test "a label fits, means one match, and has no room for more of any part" (
  colleagues: List<Colleague>,
  columns: Narrow,
  rows: Short,
) {
  entries = all_pages(directory_of(colleagues), "oslo", "", columns, rows)
  for at, entry in entries {
    spare = columns - entry.label.size
    expect spare >= 0
    if entry.label == "#{at + 1}" {
      expect spare < "j. s. ".size
      continue
    }

    for other_at, other in entries {
      reading = colleagues[other.position()].read_label(entry.label, other.extension, other_at + 1)
      expect (reading is not none) == (other_at == at)
      if reading is some(words) and spare > 0 {
        expect parts_of(entry.label).join(" ") == words.join(" ")
      }
    }
  }
}

test "a name that fits and that no other match has is shown as it is" (
  colleagues: List<Colleague>,
  columns: Narrow,
) {
  entries = all_pages(directory_of(colleagues), "oslo", "", columns, 4)
  full_names = entries.map(entry => {
    colleague = colleagues[entry.position()]
    "{colleague.given.name} {colleague.surname.name}"
  })

  for at, name in full_names {
    is_unique = full_names.count(other => other == name) == 1
    expect (entries[at].label == name) == (is_unique and name.size <= columns)
  }
}

// Wide, combining, invisible and joining characters, and those that labels use themselves.
const pieces: List<Text> = [
  "a",
  "b",
  "ß",
  "王",
  "\u{301}",
  "\u{200d}",
  "\u{fe0f}",
  "❤",
  "👩",
  "🇳",
  "ि",
  " ",
  ".",
  "/",
  "#",
  "1",
]

type Piece = Int where 0 <= it < 16

fn odd_text(chosen: [Piece]) -> Text { chosen.map(piece => pieces[piece]).join("") }

test "labels fit and differ whatever the names are made of" (
  people: List<(List<Piece>, List<Piece>, List<Piece>)>,
  columns: Narrow,
) {
  var employees = List<Employee>()
  for (given, surname, department) in people {
    person = Employee {
      extension: "1",
      given: odd_text(given),
      surname: odd_text(surname),
      listed: :yes,
    }

    employees += [person, Employee { ..person, department: odd_text(department) }]
  }

  page =
    lookup.page(Directory(employees), Name(""), Query { pressed: [], columns, rows: 32, offset: 0 })
  for entry in page.entries { expect unicode.display_width(entry.label) <= columns }
  expect Set.of(page.entries.map(entry => entry.label)).size == page.entries.size
}
