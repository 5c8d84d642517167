import ./samples { first_row, raw_bytes }

const header = "{first_row}\n"

test "columns are found by name, and cells are trimmed" {
  text = "listed,surname,given,badge,site,department,nicknames,extension\r\n"
    + "yes, Ng ,Ann,77,,\"Sales, North\",,+4412\r\n"
  expect parse(text).employees == [
    Employee {
      extension: "+4412",
      given: "Ann",
      surname: "Ng",
      department: "Sales, North",
      listed: :yes,
    },
  ]
}

test "a bad row is left out with its line" {
  (row, problem) = each(
    (",Ann,Ng,,,,yes", Problem.bad_extension),
    ("1 2,Ann,Ng,,,,yes", Problem.bad_extension),
    ("12, ,,Annie,,,yes", Problem.no_name),
    ("12,\"Ann\n13\",Ng,,,,yes", Problem.unprintable),
    ("11,Bo,Li,,,,yes", Problem.repeated),
    ("11,Bo,Li,,,,YES", Problem.repeated),
  )
  roster = parse("{header}11,Bo,Li,,,,yes\n{row}\n")
  expect roster.bad_rows == [BadRow { line: 3, problem }] and roster.employees.size == 1
}

test "a quote that's left open is reported as that, even if a later row has one" {
  expect parse("{header}1,\"Al,Ng,,,,yes\n2,Bo,Li,,\"IT\",,yes").bad_rows
    == [BadRow { line: 2, problem: :not_csv(:unclosed_quote) }]
}

test "a cell may have 200 bytes" {
  expect parse("{header}12,Ann,{"g".repeat(200)},,,,yes").employees.size == 1
  expect parse("{header}12,Ann,{"g".repeat(201)},,,,yes").bad_rows
    == [BadRow { line: 2, problem: :long_cell }]
}

test "nobody is listed unless the file says yes" {
  roster = parse("{header}12,Ann,Ng,,,,{each("", "n", "maybe", "y", "true")}")
  expect roster.employees == [] and roster.bad_rows == [BadRow { line: 2, problem: :bad_listed }]
  expect parse(
    "extension,given,surname,nicknames,department,site\n12,Ann,Ng,,,"
  ) fails sheet.BadColumn { name: "listed" }
}

test "an unlisted row needs no extension" { expect parse("{header},Ann,Ng,,,,no").bad_rows == [] }

test "a row is only blank if its ignored columns are too" {
  expect parse("notes,{header},,,,,,,\nleft in May,,,,,,,").bad_rows
    == [BadRow { line: 3, problem: :bad_listed }]
}

test "an unlisted row only has to be valid CSV" {
  row = each("1 2,,,,,,no", "11,Bo,Li,,,,no", "12,\"A\nB\",{"g".repeat(201)},,,,no")
  roster = parse("{header}{row}\n11,Bo,Li,,,,yes\n{row}\n")
  expect roster.bad_rows == []
  expect roster.employees.size == if row.starts_with("11,") { 0 } else { 1 }
}

test "a row with no extension that says no doesn't hide a bad one that says yes" {
  expect parse("{header},Bo,Li,,,,yes\n,Bo,Li,,,,no").bad_rows
    == [BadRow { line: 2, problem: :bad_extension }]
}

test "a row that isn't valid CSV unlists just its person, and is reported" {
  start = "notes,surname,given,site,listed,department,extension,nicknames\n"
    + ",\"Li, Jr.\",Bo,,yes,,1,\n,Ng,Bo,,yes,,1,\n"
  (row, kind) = each(
    (`,"Li, Jr.",Bo,,no,,1,Big "B"`, csv.ErrorKind.bare_quote),
    (`left, in May,"Li, Jr.",Bo,,no,,1,`, csv.ErrorKind.wrong_cell_count),
    (`,"Li, Jr.",Bo,,no,Sales, North,1,`, csv.ErrorKind.wrong_cell_count),
  )
  roster = parse(start + row)
  expect roster.employees == [Employee { extension: "1", given: "Bo", surname: "Ng", listed: :yes }]
  expect roster.bad_rows == [BadRow { line: 4, problem: :not_csv(kind) }]
}

test "a line that stray quotes make part of a damaged row unlists its person" {
  rows = "1,Bo,Li,,,,yes\n2,\"Al,Ng,,,,yes\n1,Bo,Li,,,,no\n3,Cy,Cole,,Screens 24\",,yes"
  roster = parse(header + rows)
  expect roster.employees == []
  expect roster.bad_rows == [BadRow { line: 3, problem: :holds_rows }]
}

test "a file with no rows is accepted just when it has every column" {
  columns = first_row.split(',').list()
  var kept = List<Str>()
  for column in columns {
    if each(true, false) { kept.push(column) }
  }

  is_accepted = parse(kept.join(each(",", " , "))).employees.is_empty() catch _ { false }
  expect is_accepted == (kept == columns)
}

test "the good rows of a file are read just as they would be without the bad one" {
  start = "\u{feff}notes, {header}".replace("\n", "\r\n")
  rows =
    "\"two\r\nlines\",1, Ann ,Ng,,\"Sales, North\",,yes\r\n\r\n,,Bo,Li,,,,no\n,3,Cy,Cole,,,,yes"
  bad = each("x\n", "\"x\n", ",x,Di,Day,,,,yes\n")
  expect parse("{start}{rows}").bad_rows == []
  expect parse(each("{start}{bad}{rows}", "{start}{rows}\n{bad}")).employees
    == parse("{start}{rows}").employees
}

test "a file with a bad first row isn't taken for one with no good rows" {
  start = each(
    "",
    "\"{header}",
    "x\"y,{header}",
    "site,{header}",
    " site,{header}",
    header.replace(",", ";"),
  )
  expect parse("{start}1,Ann,Ng,,,,yes\n") fails _
}

// One mistake in a cell that isn't the extension or a name.
table Slip     | cell: Str {
  open_quote   | `"Jack`
  end_quote    | `Jack"`
  inner_quotes | `"Big "J", Jack"`
  stray_comma  | "left, May"
  lone_return  | "a\rb"
  in_latin_1   | "Ren%FF"
  quoted_comma | `"Sales, EMEA"`
  mistyped     | "maybe"
}

table Surname | cell: Str {
  plain       | "Smith"
  with_comma  | `"Smith, Jr."`
  with_quotes | `"""Smithy"" Smith"`
  blank       | ""
}

type Column = Int where 0 <= it < 8
type OtherColumn = Int where 3 <= it < 8

test "no slip in the rest of a row leaves its person listed, or costs anyone else" (
  surname: Surname,
  slips: List<(OtherColumn, Slip?)>,
  swaps: List<(Column, Column)>,
  is_first: Bool,
) {
  var order = [0, 1, 2, 3, 4, 5, 6, 7]
  for (one, other) in swaps { order.swap(one, other) }
  var mistyped: List<Str?> = ["101", "John", surname.cell, "", "Sales", "London", "no", ""]
  for (column, slip) in slips { mistyped[column] = slip.map(kind => kind.cell) }
  written = order.filter_map(column => mistyped[column]).join(",")

  // Slips can cancel out. What's left is then a good row, and may be someone else's.
  as_read = csv.rows(written, ',')[0] catch _ { List<Text>() }
  if as_read.size == 8 and order.find(6) == as_read.find("no") and not written.contains("%FF") {
    return
  }

  columns = first_row.split(',').list() + ["notes"]
  var rows = [("101", "John"), ("105", "John"), ("101", "Jo")].map(((extension, given)) => {
    cells = [extension, given, surname.cell, "", `"IT"`, "Oslo", "yes", ""]
    order.map(column => cells[column]).join(",")
  })

  rows.insert(if is_first { 0 } else { 3 }, written)
  file = "{order.map(column => columns[column]).join(",")}\n{rows.join("\n")}"
  roster = parse(raw_bytes(file))
  expect roster.employees.map(employee => "{employee.extension} {employee.given}")
    == ["105 John", "101 Jo"]
  expect roster.bad_rows.map(row => row.line) == [if is_first { 2 } else { 5 }]
}

// What may stand between two commas, and how it reads as an extension and as part of a name.
table Piece    | text: Str | extension: Str | letters: Str {
  one          | "1"       | "1"            | "1"
  quoted_one   | ` " 1" `  | "1"            | "1"
  one_pound    | "1#"      | "1#"           | "1"
  twelve       | "12"      | "12"           | "12"
  one_and_name | "1 Al"    | ""             | "1al"
  al           | "Al"      | ""             | "al"
  open_al      | `"AL`     | ""             | "al"
  alan         | "Alan"    | ""             | "alan"
  lee          | "Lée"     | ""             | "lee"
  end_lee      | `Lee"`    | ""             | "lee"
  junior       | " Jr."    | ""             | "jr"
  lee_junior   | "lee jr"  | ""             | "leejr"
  empty        | ""        | ""             | ""
}

// Whether the name stands whole between two of the line's commas, which needn't be neighbors.
fn stands_on(line: [Piece], letters: Str) -> Bool {
  for start in 0..=line.size {
    for end in start..=line.size {
      if line[start..end].map(piece => piece.letters).join("") == letters { return true }
    }
  }

  false
}

const given_names = [("Al", "al"), ("Alan", "alan"), ("-", "")]
const surnames = [("Lee", "lee"), (`"Lee, Jr."`, "leejr"), ("Al", "al"), ("12", "12")]

// No piece is yes or no, so each of these lines is a damaged row, unless it's blank.
test "damaged rows unlist just those who stand whole on one of their lines" (
  lines: List<List<Piece>>,
) {
  set_time_limit(120s)
  var file: Text = header, expected = List<Text>(), damaged = List<Int>()
  for line in lines {
    if line.any(piece => piece is not :empty) { damaged.push(file.count("\n") + 1) }
    ending = if line.size % 2 == 0 { "\n" } else { "\r\n" }

    // The next row has quotes of its own, which don't close any on this line.
    file += line.map(piece => piece.text).join(",") + ending + `9,"Bo",Ng,,,,no` + "\n"
  }

  for extension in ["1", "1#", "12"] {
    for (given, given_letters) in given_names {
      for (surname, surname_letters) in surnames {
        file += "{extension},{given},{surname},,,,yes\n"
        is_named = lines.any(line => {
          line.any(piece => piece.extension == extension)
            and stands_on(line, given_letters)
            and stands_on(line, surname_letters)
        })

        if not is_named {
          expected.push("{extension} {given} {surname.replace("\"", "")}")
        }
      }
    }
  }

  roster = parse(file)
  expect roster.employees.map(one => "{one.extension} {one.given} {one.surname}") == expected
  expect roster.bad_rows.map(row => row.line) == damaged
}

fn extensions_of(roster: Roster) -> List<Text> { roster.employees.map(one => copy one.extension) }

const stray_quote_reason = "a cell seems to hold other rows, so look for a stray quote"

// Another mistake in the same rows, which makes them invalid CSV as well.
type AlsoWrong = nothing | quote_before | quote_after | latin_1

test "two stray quotes are logged, and take everyone between them off the phones" (
  says_yes: List<Bool>,
  opens: Column,
  closes: Column,
  also: AlsoWrong,
  has_returns: Bool,
) {
  var rows = List.filled_by(says_yes.size + 3, at => {
    listed = if says_yes.get(at - 2) == false { "No" } else { "yes" }
    "x,{at},Al,Ng,,IT,Oslo,{listed},,x".split(',').map(cell => copy cell)
  })

  // Everyone has a row elsewhere too, and the last of them isn't between the quotes.
  others = List.filled_by(rows.size + 1, at => "x,{at},Al,Ng,,HR,Oslo,yes,,x")
  last = rows.size - 1
  rows[0][1 + opens].insert(0, "\"")
  rows[last][1 + closes].add("\"")
  match also {
    :nothing => {}
    :quote_before => rows[0][0] = `x"`
    :quote_after => rows[last][9] = `x"`
    :latin_1 => rows[1][0] = "%FF"
  }

  lines = ["first,{first_row},notes,last"] + rows.map(cells => cells.join(",")) + others
  roster = parse(raw_bytes(lines.join(if has_returns { "\r\n" } else { "\n" })))
  expect extensions_of(roster) == ["{rows.size}"]
  expect roster.bad_rows.map(row => "{row}") == ["line 2: {stray_quote_reason}"]
}

table NotePart | text: Str {
  comma        | ","
  commas       | ",,,"
  line_break   | "\n"
  space        | " "
  quote        | `""`
  yes          | "Yes"
  no           | "NO"
  word         | "w"
}

test "a note damages its row just if it has a line break, a row's commas, and a whole yes or no" (
  parts: List<NotePart>,
) {
  note = parts.map(part => part.text).join("")
  framed = ",{note.replace("\n", ",").replace("\"", "")},"
  is_damaged = note.has('\n')
    and note.count(",") >= 7
    and framed.split(',').any(piece => piece.trim() is "Yes" | "NO")

  roster = parse("notes,{header}\"{note}\",1,Al,Ng,,,,yes\n,2,Bo,Li,,,,yes\n,3,,,,,,yes")
  expect extensions_of(roster) == if is_damaged { ["2"] } else { ["1", "2"] }
  expect roster.bad_rows.map(row => row.line)
    == if is_damaged { [2, 4 + note.count("\n")] } else { [4 + note.count("\n")] }
}

test "one cell has to have all three signs of a stray quote" {
  (cells, is_damaged) = each(
    ("\"no\n,,,,,,,,\",", true),
    ("\",,,,,,,,\n \"\"yEs\"\" \",", true),
    ("\"no\n,,,,,,,\",", false),
    ("\"no,,,,,,,,\",", false),
    ("\"no way\n,,,,,,,,\",", false),
    ("\"no\n\",\"\n,,,,,,,,\"", false),
  )
  roster = parse("notes,more,{header}{cells},1,Al,Ng,,,,yes")
  expect roster.employees.is_empty() == is_damaged
  expect roster.bad_rows.is_empty() != is_damaged
}

test "empty lines before the first row are skipped, and counted" {
  start = each("\n\n", "\u{feff}\r\n\n")
  roster = parse("{start}{header}1,Al,Ng,,,,yes\n2,,,,,,yes")
  expect extensions_of(roster) == ["1"]
  expect roster.bad_rows == [BadRow { line: 5, problem: :no_name }]
  expect parse("{start}{first_row},\"notes\n1,Al,Ng,,,,no,24\"\n").bad_rows
    == [BadRow { line: 3, problem: :holds_rows }]
}

test "a stray quote in another column's name is logged too, and the file is still used" {
  file = "{first_row},\"notes\n1,Al,Ng,,,,no,24\"\n1,Al,Ng,,,,yes,\n2,Bo,Li,,,,yes,"
  roster = parse(file)
  expect extensions_of(roster) == ["2"]
  expect roster.bad_rows.map(row => "{row}") == ["line 1: {stray_quote_reason}"]
}
