// Checks whole pages against a plain reading of the spec, which shares no logic with the server.
import unicode
import ./directory { Directory }
import ./labels { Columns }
import ./lookup { Entry, Query, Rows }
import ./names { Name }
import ./roster { Roster }
import ./staff_rows { Employee, Listed }
import ./verbs { Verb }

// These are few and alike, so that generated people often clash.
table Given  | text: Str {
  jo         | "Jo"
  john       | "John"
  johns      | "Johns"
  joanna     | "Joanna"
  jonathan   | "Jonathan"
  jose       | "José"
  upper_jose | "JOSE"
  john_lee   | "John-Lee"
  initial    | "J."
  lee        | "Lee"
  blank      | ""
}

table Surname  | text: Str {
  lee          | "Lee"
  smith        | "Smith"
  smithson     | "Smithson"
  mithers      | "Mithers"
  smyth        | "Smyth"
  accent_smyth | "Smýth"
  john         | "John"
  st_john      | "St John"
  van_der_lee  | "van der Lee"
  l_smith      | "L. Smith"
  lee_it       | "Lee/it"
  lee_smythe   | "Lee Smythe"
  smith_2      | "Smith #2"
  smith_3      | "Smith #3"
  blank        | ""
}

table Department | text: Str {
  it             | "IT"
  sales          | "Sales"
  salaries       | "Salaries"
  sales_ops      | "Sales Ops"
  sales_slash    | "Sales/Opérations"
  sales_oslo     | "SALES / Oslo"
  operations     | "Opérations"
  paris          | "Paris"
  blank          | ""
}

table Site   | text: Str {
  oslo       | "Oslo"
  upper_oslo | "OSLO"
  osaka      | "Osaka"
  paris      | "Paris"
  paris_oslo | "Paris/Oslo"
  salem      | "Salem"
  blank      | ""
}

// A row with no name would be left out as bad, so everyone here has one.
data Colleague {
  given: Given,
  nicknames: (Given, Given),
  surname: Surname,
  department: Department,
  site: Site,
  listed: Listed,
} where given != :blank or surname != :blank

// Someone, and the places where their listed namesakes work.
data Namesakes { first: Colleague, others: List<(Department, Site)> }

fn everyone(groups: [Namesakes]) -> List<Colleague> {
  var colleagues = List<Colleague>()
  for group in groups {
    colleagues.push(group.first)
    for (department, site) in group.others {
      colleagues.push(Colleague { ..group.first, department, site, listed: :yes })
    }
  }

  colleagues
}

type Narrow = Int where 8 <= it <= 28
type Short = Int where 1 <= it <= 5

// A colleague's extension is their position in the list.
fn directory_of(colleagues: [Colleague]) -> Directory {
  rows = List.filled_by(colleagues.size, at => {
    colleague = colleagues[at]
    employee = Employee {
      extension: "{at}",
      given: colleague.given.text,
      surname: colleague.surname.text,
      nicknames: "{colleague.nicknames.0.text}; {colleague.nicknames.1.text}",
      department: colleague.department.text,
      site: colleague.site.text,
      listed: colleague.listed,
    }

    staff_rows.Row { line: at + 2, employee }
  })

  Directory(Roster(rows).employees)
}

fn Entry.position(self) -> Int {
  @extension.to_int() else panic("extensions are numbers here")
}

fn all_pages(
  directory: Directory,
  office: Str,
  verb: Verb,
  pressed: [u8],
  columns: Columns,
  rows: Rows,
) -> List<Entry> {
  var entries = List<Entry>(), totals = List<Int>()
  loop {
    query = Query { verb, pressed, columns, rows, offset: entries.size }
    page = lookup.page(directory, Name(office), query)
    totals.push(page.total)
    if page.entries.is_empty() { break }
    entries += page.entries
  }

  expect totals.all(total => total == entries.size)
  entries
}

const word_breaks = ascii_set(" -")

// What's left of a text when case, accents and the breaks between words don't count.
fn plain(text: Str) -> Text {
  text.split_in(word_breaks).list().join("").replace("é", "e").replace("ý", "y").lower_ascii()
}

fn letters(name: Str) -> Text {
  plain(name).replace(".", "").replace("/", "").replace("#", "")
}

fn keys(text: Str) -> List<u8> {
  letters(text).bytes.map(c => if c.is_digit() { c } else { "22233344455566677778889999"[c - 'a'] })
}

// Any one word, or from any word to the end.
fn spellings(name: Str) -> List<List<u8>> {
  words = name.replace("/", " ").split_in(word_breaks).list()
  words.map(word => keys(word)) + List.filled_by(words.size, at => keys(words[at..].join("")))
}

fn Colleague.full_spellings(self) -> List<List<u8>> {
  firsts = [@given, @nicknames.0, @nicknames.1].flat_map(name => spellings(name.text))
  firsts.flat_map(first => spellings(@surname.text).flat_map(last => [first + last, last + first]))
}

// Someone who has only one name is sorted and shown as if it were their surname.
fn Colleague.names(self) -> (Text, Text) {
  if @surname is :blank { ("", @given.text) } else { (@given.text, @surname.text) }
}

fn Colleague.works_at(self, office: Site) -> Bool {
  office is not :blank and plain(@site.text) == plain(office.text)
}

// The keys that spell a colleague in one of the ways that should find them.
fn Colleague.typed(self, way: Size) -> List<u8> {
  ways = @full_spellings()
  ways[way % ways.size]
}

table SkippedKey | key: u8 {
  zero           | '0'
  one            | '1'
  star           | '*'
  pound          | '#'
}

fn with_skipped_keys(digits: [u8], skipped: [(Size, SkippedKey)]) -> List<u8> {
  var pressed = copy digits
  for (at, extra) in skipped { pressed.insert(at % (pressed.size + 1), extra.key) }
  pressed
}

test "after each key, the pages hold just the matches, in order" (
  others: List<Colleague>,
  sought: Colleague,
  way: Size,
  skipped: List<(Size, SkippedKey)>,
  office: Site,
  rows: Short,
) {
  colleagues = others + [sought]
  directory = directory_of(colleagues)
  ways = colleagues.map(colleague => colleague.full_spellings())
  spelled = sought.typed(way)
  for size in 0..=spelled.size {
    digits = spelled[..size]
    var expected = List.filled_by(colleagues.size, at => at)
    expected.retain(at => colleagues[at].listed is :yes)
    expected.retain(at => ways[at].any(spelling => spelling.starts_with(digits)))
    expected.sort_by(at => {
      (given, surname) = colleagues[at].names()
      (not colleagues[at].works_at(office), letters(surname), letters(given))
    })

    entries = all_pages(directory, office.text, :find, with_skipped_keys(digits, skipped), 16, rows)
    expect entries.map(entry => entry.position()) == expected
  }
}

fn spellings_of(names: [Str]) -> List<List<u8>> {
  names.flat_map(name => spellings(name)).filter(spelling => not spelling.is_empty())
}

fn Colleague.givens(self) -> List<List<u8>> {
  spellings_of([@given.text, @nicknames.0.text, @nicknames.1.text])
}

fn Colleague.surnames(self) -> List<List<u8>> { spellings_of([@surname.text]) }

fn Colleague.places(self) -> List<List<u8>> { spellings_of([@department.text, @site.text]) }

fn begins_one(piece: [u8], ways: [List<u8>]) -> Bool {
  ways.any(way => way.starts_with(piece.replace("*", "")))
}

// Which of SEEK's three groups the colleague is in, or none if they don't match.
fn Colleague.seek_group(self, pressed: [u8]) -> Int? {
  if @listed is :no { return none }
  counted = pressed.replace("0", "").replace("1", "")
  sections = counted.split('#').list()
  for filter in sections[1..] {
    if filter.any(key => key != '*') and not begins_one(filter, @places()) { return none }
  }

  (typed, givens, surnames) = (sections[0], @givens(), @surnames())
  digits = typed.replace("*", "")
  if givens.has(digits) or surnames.has(digits) { return 1 }
  if begins_one(digits, @full_spellings()) { return 2 }
  for at, key in typed {
    if key != '*' { continue }
    (left, right) = (typed[..at], typed[at + 1..])
    if begins_one(left, givens) and begins_one(right, surnames) { return 2 }
    if begins_one(left, surnames) and begins_one(right, givens) { return 2 }
  }

  if begins_one(digits[..1], givens) and begins_one(digits[1..], surnames) { 3 } else { none }
}

// The start of one of a colleague's spellings.
data Clue { whose: Size, way: Size, keys: ClueSize }
type ClueSize = Int where 0 <= it <= 7

fn Clue.among(self, ways: [List<u8>]) -> List<u8> {
  if ways.is_empty() { [] } else { copy ways[@way % ways.size].first_items(@keys) }
}

// What a caller half remembers. It's mostly of one person, but a filter may be anyone's.
data Recollection {
  given: Clue,
  surname: Clue,
  is_surname_first: Bool,
  has_star: Bool,
  filters: List<Clue>,
  slips: List<(Size, SkippedKey)>,
} where filters.size <= 5 and slips.size <= 4

fn Recollection.keys(self, colleagues: [Colleague]) -> List<u8> {
  sought = colleagues[@given.whose % colleagues.size]
  var names = [@given.among(sought.givens()), @surname.among(sought.surnames())]
  if @is_surname_first { names.reverse() }
  var pressed = concat([names[0], if @has_star { "*" } else { "" }, names[1]])
  for clue in @filters {
    owner = if clue.whose % 3 == 2 { colleagues[clue.whose % colleagues.size] } else { sought }
    pressed += concat(["#", clue.among(owner.places())])
  }

  with_skipped_keys(pressed, @slips)
}

test "after each key, SEEK's pages hold just the matches, in order, and nobody new" (
  others: List<Namesakes>,
  sought: Colleague,
  recalled: Recollection,
  office: Site,
  rows: Short,
) {
  set_time_limit(120s)
  colleagues = [sought] + everyone(others)
  directory = directory_of(colleagues)
  all_keys = recalled.keys(colleagues)
  var earlier = List.filled_by(colleagues.size, at => at)
  for size in 0..=all_keys.size {
    pressed = all_keys[..size]
    groups = colleagues.map(colleague => colleague.seek_group(pressed))
    var expected = List.filled_by(colleagues.size, at => at).filter(at => groups[at] is not none)
    expected.sort_by(at => {
      (given, surname) = colleagues[at].names()
      group = groups[at] else panic("only matches are left")
      (not colleagues[at].works_at(office), group, letters(surname), letters(given))
    })

    entries = all_pages(directory, office.text, :seek, pressed, 16, rows)
    found = entries.map(entry => entry.position())
    expect found == expected
    expect Set.of(entries.map(entry => entry.label)).size == entries.size
    expect found.all(at => earlier.has(at))
    if not pressed.has('#') {
      by_find = all_pages(directory, office.text, :find, pressed, 16, 32)
      expect by_find.all(entry => found.has(entry.position()))
    }

    earlier = found
  }
}

fn Colleague.is_found_by(self, verb: Verb, pressed: [u8]) -> Bool {
  match verb {
    :find => begins_one(pressed.filter(key => '2' <= key <= '9'), @full_spellings())
    :seek => @seek_group(pressed) is not none
  }
}

// A match, with the name that this request shows them by as their given name.
fn Colleague.as_shown(self, verb: Verb, pressed: [u8]) -> Colleague {
  if @given is :blank or @surname is :blank { return self }
  if Colleague { ..self, nicknames: (:blank, :blank) }.is_found_by(verb, pressed) { return self }
  for nickname in [@nicknames.0, @nicknames.1] {
    if Colleague { ..self, nicknames: (nickname, :blank) }.is_found_by(verb, pressed) {
      return Colleague { ..self, given: nickname }
    }
  }

  panic("no one nickname finds this match")
}

test "after each key, a label has a nickname just if only that finds its person" (
  others: List<Colleague>,
  sought: Colleague,
  recalled: Recollection,
  verb: Verb,
) {
  set_time_limit(120s)
  colleagues = [sought] + others
  directory = directory_of(colleagues)
  all_keys = recalled.keys(colleagues)
  for size in 0..=all_keys.size {
    pressed = all_keys[..size]
    for entry in all_pages(directory, "Oslo", verb, pressed, 80, 32) {
      (given, surname) = colleagues[entry.position()].as_shown(verb, pressed).names()
      name = if given.is_empty() { surname } else { "{given} {surname}" }
      expect entry.label.starts_with(name) or entry.label.ends_with(") {name}")
    }
  }
}

// The ways to write one part of a label.
type Part = List<Text>

// A name is written whole, or up to one of its letters and then a period.
fn part(separator: Str, name: Str) -> Part {
  var ways: Part = [separator + name], start: Text = separator
  for c in name.chars {
    start.push_char(c)
    if c is not ' ' | '-' | '.' | '/' | '#' { ways.push("{start}.") }
  }

  ways
}

fn Colleague.name_parts(self) -> List<Part> {
  (given, surname) = @names()
  if given.is_empty() { [part("", surname)] } else { [part("", given), part(" ", surname)] }
}

// The parts of each kind of label that has no number.
fn Colleague.layouts(self, extension: Str) -> List<List<Part>> {
  name = @name_parts()
  (department, site) = (part("/", @department.text), part("/", @site.text))
  var layouts: List<List<Part>> = [name, name + [[" x{extension}"]]]
  if @department is not :blank { layouts.push(name + [department]) }
  if @site is not :blank { layouts.push(name + [site]) }
  if @department is not :blank and @site is not :blank { layouts.push(name + [department, site]) }
  layouts
}

// A reader can't tell which slashes come between parts, so to them any piece may be shortened.
fn as_read(ways: Part) -> Part {
  var starts: Part = [""], readings = Part()
  for piece in plain(ways[0]).split('/') {
    written = starts.flat_map(start => part(start, piece))
    readings += written.filter(way => way.ends_with("."))
    starts = written.map(way => "{way}/")
  }

  if ways.size == 1 {
    [plain(ways[0])]
  } else {
    readings + starts.map(way => copy way.trim_suffix("/"))
  }
}

// Returns how each part is written in the label, or none if it isn't made of these parts.
fn read(label: Str, parts: [Part]) -> List<Text>? {
  first = parts.first() else return if label.is_empty() { [] } else { none }
  for way in first {
    if label.strip_prefix(way) is some(rest) and read(rest, parts[1..]) is some(ways) {
      return [way] + ways
    }
  }

  none
}

// One of the matches, with its label and all that a reader might expect to see there instead.
data Row {
  colleague: Colleague,
  number: Int,
  label: Text,
  layouts: List<List<Part>>,
  plain_layouts: List<List<Part>>,
}

// The matches after the first few keys of someone's name.
fn rows_of(groups: [Namesakes], typed: Typed, columns: Columns, rows: Rows) -> List<Row> {
  colleagues = everyone(groups)
  sought = colleagues.first() else return []
  pressed = sought.typed(typed.way).first_items(typed.keys)
  entries = all_pages(directory_of(colleagues), "Oslo", typed.verb, pressed, columns, rows)
  List.filled_by(entries.size, at => {
    entry = entries[at]
    colleague = colleagues[entry.position()].as_shown(typed.verb, pressed)
    layouts = colleague.layouts(entry.extension)
    plain_layouts = layouts.map(parts => parts.map(ways => as_read(ways)))
    Row { colleague, number: at + 1, label: entry.label, layouts, plain_layouts }
  })
}

type FewKeys = Int where 0 <= it <= 3
data Typed { verb: Verb, way: Size, keys: FewKeys }

// Whether someone who overlooks case, accents and spacing could take the label to mean this row.
fn Row.could_be(self, label: Str) -> Bool {
  text = plain(label)
  @plain_layouts.any(parts => read(text, parts) is not none)
}

fn Row.is_alone_in(self, rows: [Row], label: Str) -> Bool {
  rows.all(other => other.number == @number or not other.could_be(label))
}

// Whether the label is made of these parts, and more of any one of them would be too wide.
fn is_fullest(label: Str, parts: [Part], columns: Int) -> Bool {
  written = read(label, parts) else return false
  spare = columns - label.char_count()
  for at, ways in parts {
    if written[at] == ways[0] { continue }
    start = written[at].trim_suffix(".")
    longer = ways.filter(way => way != written[at] and way.starts_with(start))
    if longer.any(way => way.char_count() <= written[at].char_count() + spare) { return false }
  }

  true
}

fn Row.is_numbered(self) -> Bool { @label.starts_with("{@number})") }

// The number and the name, or else the number and the surname, or else the number alone.
fn Row.numbered_layout(self, columns: Int) -> List<Part> {
  start: List<Part> = [["{@number}) "]]
  for parts in [start + @colleague.name_parts(), start + [part("", @colleague.names().1)]] {
    if not writings(parts, columns).is_empty() { return parts }
  }

  [["{@number})"]]
}

test "a label fits, means one match, and has no room for more of any part" (
  groups: List<Namesakes>,
  typed: Typed,
  columns: Narrow,
  page_size: Short,
) {
  rows = rows_of(groups, typed, columns, page_size)
  for row in rows {
    expect row.label.char_count() <= columns
    layouts = if row.is_numbered() { [row.numbered_layout(columns)] } else { row.layouts }
    expect layouts.any(parts => is_fullest(row.label, parts, columns))
    expect row.is_alone_in(rows, row.label)
  }
}

test "a label has its surname's first letter, and a # only if that's in the surname" (
  groups: List<Namesakes>,
  typed: Typed,
  columns: Narrow,
) {
  for row in rows_of(groups, typed, columns, 4) {
    surname = row.colleague.names().1
    expect row.label.contains(surname[..1])
    if row.label.cut('#').1 is some(rest) { expect surname.ends_with("#{rest[..1]}") }
  }
}

test "a name that fits and that means no other match is shown as it is" (
  groups: List<Namesakes>,
  typed: Typed,
  columns: Narrow,
) {
  rows = rows_of(groups, typed, columns, 4)
  for row in rows {
    name = row.colleague.name_parts().map(ways => ways[0]).join("")
    expect (row.label == name) == (row.is_alone_in(rows, name) and name.char_count() <= columns)
  }
}

// Every way to write these parts in so many columns.
fn writings(parts: [Part], columns: Int) -> List<Text> {
  var texts: List<Text> = [""]
  for ways in parts {
    texts = texts.flat_map(start => ways.map(way => start + way))
    texts.retain(text => text.char_count() <= columns)
  }

  texts
}

// The label with its given name written out. "J. Lee" for John Lee could be John-Lee too.
fn Row.in_full(self, label: Str, parts: [Part]) -> Text {
  if @colleague.name_parts().size == 1 { return label }
  written = read(label, parts) else panic("the label is made of these parts")
  parts[0][0] + written[1..].join("")
}

// Whether the label could be this row's two names, cut short as one. "John Lee." for John
// "Lee Smythe" could be John-Lee Smyth too.
fn Row.could_be_cut_to(self, label: Str) -> Bool {
  name = @colleague.name_parts()
  as_one = as_read(part("", name.map(ways => ways[0]).join("")))
  @plain_layouts.any(parts => read(plain(label), [as_one] + parts[name.size..]) is not none)
}

// How many letters come before each word of the whole name.
fn Colleague.word_starts(self) -> List<Int> {
  (given, surname) = @names()
  words = "{given} {surname}".replace("/", " ").split_in(word_breaks).list()
  List.filled_by(words.size, at => letters(words[..at].join("")).size)
}

// Whether one's given name would end in the middle of a word of the other's name, as John Smith's
// does in Johns Mithers.
fn Colleague.splits_a_word_with(self, other: Colleague) -> Bool {
  (own, others) = (letters(@names().0), letters(other.names().0))
  (own.starts_with(others) or others.starts_with(own))
    and not (other.word_starts().has(own.size) and @word_starts().has(others.size))
}

fn expect_numbers_to_be_needed(rows: [Row], columns: Columns) {
  for row in rows {
    if not row.is_numbered() { continue }
    has_two_names = row.colleague.name_parts().size == 2
    for parts in row.layouts {
      for label in writings(parts, columns) {
        in_full = row.in_full(label, parts)

        // Names that just run together alike don't excuse passing over a label that's as full as
        // fits.
        is_full = is_fullest(label, parts, columns)
        expect not row.is_alone_in(rows, label) or rows.any(other => {
          other.number != row.number
            and (other.could_be(in_full) or (has_two_names and other.could_be_cut_to(in_full)))
            and not (is_full and row.colleague.splits_a_word_with(other.colleague))
        })
      }
    }
  }
}

test "a label is numbered only if nothing else that fits would mean just one match" (
  groups: List<Namesakes>,
  typed: Typed,
  columns: Narrow,
) {
  expect_numbers_to_be_needed(rows_of(groups, typed, columns, 4), columns)
}

test "a name is numbered if all that fits of it begins another that's split differently" {
  john = Colleague {
    given: :john,
    nicknames: (:blank, :blank),
    surname: :lee_smythe,
    department: :it,
    site: :paris,
    listed: :yes,
  }

  // The unlisted make their extensions too long to fit.
  colleagues = List.filled(10, Colleague { ..john, listed: :no })
    + [john, Colleague { ..john, given: :john_lee, surname: :st_john }]
  groups = colleagues.map(first => Namesakes { first, others: [] })
  rows = rows_of(groups, Typed { verb: :find, way: 0, keys: 0 }, 8, 4)
  expect rows[0].label == "1) J. L."
  expect_numbers_to_be_needed(rows, 8)
}

// Wide, combining, invisible and joining characters, and those that labels use themselves.
const pieces: List<Text> = [
  "a",
  "b",
  "ß",
  "王",
  "\u{301}",
  "\u{200d}",
  "\u{fe0f}",
  "❤",
  "👩",
  "🇳",
  "ि",
  " ",
  ".",
  "/",
  "#",
  "1",
  ")",
  "2) ",
]

type Piece = Int where 0 <= it < 18

fn odd_text(chosen: [Piece]) -> Text { chosen.map(piece => pieces[piece]).join("") }

test "labels fit and differ whatever the names are made of" (
  people: List<(List<Piece>, List<Piece>, List<Piece>)>,
  columns: Narrow,
) {
  var employees = List<Employee>()
  for (given, surname, department) in people {
    person = Employee {
      extension: "1",
      given: odd_text(given),
      surname: odd_text(surname),
      listed: :yes,
    }

    employees += [person, Employee { ..person, department: odd_text(department) }]
  }

  page =
    lookup.page(Directory(employees), Name(""), Query { pressed: [], columns, rows: 32, offset: 0 })
  for entry in page.entries { expect unicode.display_width(entry.label) <= columns }
  expect Set.of(page.entries.map(entry => entry.label)).size == page.entries.size
}

// Only a word on the 2 key finds anyone. The given names are such that the order is the same.
test "a nickname is labeled just as a given name would be, whatever it's made of" (
  people: List<(List<Piece>, List<Piece>, List<Piece>)>,
  columns: Narrow,
) {
  var nicknamed = List<Employee>(), renamed = List<Employee>()
  for (start, surname, department) in people {
    nickname = "{odd_text(start)} a"
    person = Employee {
      extension: "1",
      given: nickname,
      surname: "{odd_text(surname).replace("a", "y").replace("b", "z").replace("2", "9")}z",
      department: odd_text(department),
      listed: :yes,
    }

    given = "z{names.key_of(nickname)}"
    renamed.push(person)
    nicknamed.push(Employee { ..person, given, nicknames: "Ted;{nickname}" })
  }

  query = Query { pressed: "2", columns, rows: 32, offset: 0 }
  shown = lookup.page(Directory(nicknamed), Name(""), query)
  expect shown.total == people.size
  expect shown.entries == lookup.page(Directory(renamed), Name(""), query).entries
}
