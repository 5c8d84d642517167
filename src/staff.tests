const header = "extension,given,surname,nicknames,department,site,listed\n"

test "columns are found by name, and cells are trimmed" {
  text = "listed,surname,given,badge,site,department,nicknames,extension\r\n"
    + "yes, Ng ,Ann,77,,\"Sales, North\",,+4412\r\n"
  expect parse(text).employees == [
    Employee {
      extension: "+4412",
      given: "Ann",
      surname: "Ng",
      department: "Sales, North",
      listed: :yes,
    },
  ]
}

test "a bad row is left out with its line" {
  (row, problem) = each(
    (",Ann,Ng,,,,yes", Problem.bad_extension),
    ("1 2,Ann,Ng,,,,yes", Problem.bad_extension),
    ("12, ,,Annie,,,yes", Problem.no_name),
    ("12,\"Ann\n13\",Ng,,,,yes", Problem.unprintable),
    ("11,Bo,Li,,,,yes", Problem.repeated),
    ("11,Bo,Li,,,,YES", Problem.repeated),
  )
  roster = parse("{header}11,Bo,Li,,,,yes\n{row}\n")
  expect roster.bad_rows == [BadRow { line: 3, problem }] and roster.employees.size == 1
}

test "a quote that's left open is reported as that, even if a later row has one" {
  expect parse("{header}1,\"Al,Ng,,,,yes\n2,Bo,Li,,\"IT\",,yes").bad_rows
    == [BadRow { line: 2, problem: :not_csv(:unclosed_quote) }]
}

test "a cell may have 200 bytes" {
  expect parse("{header}12,Ann,{"g".repeat(200)},,,,yes").employees.size == 1
  expect parse("{header}12,Ann,{"g".repeat(201)},,,,yes").bad_rows
    == [BadRow { line: 2, problem: :long_cell }]
}

test "nobody is listed unless the file says yes" {
  roster = parse("{header}12,Ann,Ng,,,,{each("", "n", "maybe", "y", "true")}")
  expect roster.employees == [] and roster.bad_rows == [BadRow { line: 2, problem: :bad_listed }]
  expect parse(
    "extension,given,surname,nicknames,department,site\n12,Ann,Ng,,,"
  ) fails sheet.BadColumn { name: "listed" }
}

test "an unlisted row needs no extension" { expect parse("{header},Ann,Ng,,,,no").bad_rows == [] }

test "a row is only blank if its ignored columns are too" {
  expect parse("notes,{header},,,,,,,\nleft in May,,,,,,,").bad_rows
    == [BadRow { line: 3, problem: :bad_listed }]
}

test "nothing in an unlisted row makes it bad" {
  row = each("1 2,,,,,,no", "11,Bo,Li,,,,no", "12,\"A\nB\",{"g".repeat(201)},,,,no")
  roster = parse("{header}{row}\n11,Bo,Li,,,,yes\n{row}\n")
  expect roster.bad_rows == []
  expect roster.employees.size == if row.starts_with("11,") { 0 } else { 1 }
}

test "a row with no extension that says no doesn't hide a bad one that says yes" {
  expect parse("{header},Bo,Li,,,,yes\n,Bo,Li,,,,no").bad_rows
    == [BadRow { line: 2, problem: :bad_extension }]
}

test "a row that says no but isn't valid CSV unlists just its person, and is still reported" {
  start = "notes,surname,given,site,listed,department,extension,nicknames\n"
    + ",\"Li, Jr.\",Bo,,yes,,1,\n,,Bo,,yes,,1,\n"
  (row, kind) = each(
    (`,"Li, Jr.",Bo,,no,,1,Big "B"`, csv.ErrorKind.bare_quote),
    (`left, in May,"Li, Jr.",Bo,,no,,1,`, csv.ErrorKind.wrong_cell_count),
    (`,"Li, Jr.",Bo,,no,Sales, North,1,`, csv.ErrorKind.wrong_cell_count),
  )
  roster = parse(start + row)
  expect roster.employees == [Employee { extension: "1", given: "Bo", surname: "", listed: :yes }]
  expect roster.bad_rows == [BadRow { line: 4, problem: :not_csv(kind) }]
}

test "a row that says no counts even if stray quotes make it part of an invalid row" {
  rows = "1,Bo,Li,,,,yes\n2,\"Al,Ng,,,,yes\n1,Bo,Li,,,,no\n3,Cy,Cole,,Screens 24\",,yes"
  roster = parse(header + rows)
  expect roster.employees == []
  expect roster.bad_rows == [BadRow { line: 3, problem: :not_csv(:wrong_cell_count) }]
}

test "a file with no rows is accepted just when it has every column" {
  columns = header.trim().split(',').list()
  var kept = List<Str>()
  for column in columns {
    if each(true, false) { kept.push(column) }
  }

  is_accepted = parse(kept.join(each(",", " , "))).employees.is_empty() catch _ { false }
  expect is_accepted == (kept == columns)
}

test "the good rows of a file are read just as they would be without the bad one" {
  start = "\u{feff}notes, {header}".replace("\n", "\r\n")
  rows =
    "\"two\r\nlines\",1, Ann ,Ng,,\"Sales, North\",,yes\r\n\r\n,,Bo,Li,,,,no\n,3,Cy,Cole,,,,yes"
  bad = each("x\n", "\"x\n", ",x,Di,Day,,,,yes\n")
  expect parse("{start}{rows}").bad_rows == []
  expect parse(each("{start}{bad}{rows}", "{start}{rows}\n{bad}")).employees
    == parse("{start}{rows}").employees
}

test "a file with a bad header isn't taken for one with no good rows" {
  start = each(
    "",
    "\"{header}",
    "x\"y,{header}",
    "site,{header}",
    " site,{header}",
    header.replace(",", ";"),
  )
  expect parse("{start}1,Ann,Ng,,,,yes\n") fails _
}
