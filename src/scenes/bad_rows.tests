// Rows of the staff file that are left out: what is logged, and whom a damaged one unlists.
import server/scenarios { checkpoint, remove_file, write_file }
import /src/samples { first_row }
import ./helpers {
  Load, Page, ask, load, look_up, phone_in, send, staff_of, usual_staff, with_server,
}

with scenarios

// Each of these rows is bad, and the log's reason for it begins like this.
table Mistake    | row: Str                               | reason: Str {
  no_extension   | ",New,Hire,,,,yes"                     | "an extension is"
  no_name        | "105,,,Hire,,,yes"                     | "there is neither a given name nor a surname"
  misspelled_no  | "101,John,Smith,Jack,Sales,London,Noo" | "listed is neither yes nor no"
  blank_listed   | "105,New,Hire,,,,"                     | "listed is neither yes nor no"
  too_few_cells  | "105,New,Hire,yes"                     | "a row has a different number of cells"
  too_many_cells | "105,New,Hire,,,,yes,no"               | "a row has a different number of cells"
  bare_quote     | `105,New "Guy",Hire,,,,yes`            | "an unquoted cell contains a quote"
  unclosed_quote | `105,"New,Hire,,,,yes`                 | "a quote isn't closed"
  in_latin_1     | "105,Ren%E9,Hire,,,,yes"               | "the data isn't valid UTF-8"
}

// None of these rows is bad.
table Oddity | row: Str {
  empty_line | ""
  spaces     | " \t "
  all_blank  | ",,,,,,"
  few_blank  | `"", ,`
  many_blank | ",,,,,,,,,\r"
  upper_no   | "106,New,Hire,,,,NO"
}

type ExtraRow = bad(Mistake) | odd(Oddity) | mixed_case_yes

type OfficesEdit = unchanged | mistyped | removed
type Fate = stays | unlisted | deleted

test "a bad row is logged, and the rest of the directory stays in use" {
  with_server(() => {
    reply = send("FIND 1 20 4 0")
    since = checkpoint()
    _ = load("{usual_staff}x,A,B,,,,yes")
    expect since.was_logged("line 6: an extension is")
    expect send("FIND 1 20 4 0") == reply
  })
}

test "startup leaves out the bad rows and logs them, just as a reload does" {
  file = staff_of([
    "101,John,Smith,,Sales,Oslo,Yes",
    ",New,Hire,,,,yes",
    ",,,,,,",
    "102,Ann,Lee,,IT,Oslo,maybe",
    "103,Bo,Ng,,IT,Oslo,yes",
  ])
  with_server(() => {
    since = checkpoint()
    expect load(file, by: each(Load.all)) == [
      "--staff: 2 rows were left out",
      "--staff: line 3: an extension is 1 to 32 of the characters 0-9 * # +",
      "--staff: line 5: listed is neither yes nor no",
    ]
    expect ask("FIND 1 16 8 0").entries == ["103 Bo Ng", "101 John Smith"]
    expect not ["Hire", "Ann", "maybe"].any(cell => since.was_logged(cell))
  })
}

test "the log counts all of the bad rows, and gives the first 100" {
  with_server(() => {
    logged = load(usual_staff + ",New,Hire,,,,yes\nx\n".repeat(60))
    expect logged.size == 101 and logged[0] == "--staff: 120 rows were left out"
    for at, line in logged[1..] { expect line.starts_with("--staff: line {6 + at}: ") }
  })
}

test "an extension may have 32 characters" {
  longest = "+{"1".repeat(29)}*#"
  file = staff_of(["{longest},Al,Ng,,,,yes", "{longest}1,Bo,Li,,,,yes"])
  with_server(offices: phone_in(""), () => {
    expect load(file).has("--staff: line 3: an extension is 1 to 32 of the characters 0-9 * # +")
    expect look_up().entries == ["{longest} Al Ng"]
  })
}

test "the log gives the limit on a cell" {
  with_server(() => {
    expect load(staff_of(["12,Ann,{"g".repeat(201)},,,,yes"]))
      .has("--staff: line 2: a cell is longer than 200 bytes")
  })
}

test "100,000 people may be listed" {
  set_time_limit(120s)
  file = staff_of(List.filled_by(100_001, n => "{n},John,Smith,,,,yes"))
  with_server(offices: phone_in(""), () => {
    expect load(file).has("--staff: line 100002: more than 100,000 people are listed")
    page = ask("FIND 1 24 1 99999")
    expect page.total == 100_000 and page.entries == ["99999 John Smith x99999"]
  })
}

test "a reload and a restart serve the same good rows, and log the same bad ones" (
  extras: List<ExtraRow>,
) {
  var file: Text = usual_staff, total = 3, left_out = List<Text>()
  for at, extra in extras {
    match extra {
      :bad(mistake) => {
        file += "{mistake.row}\n"
        left_out.push("--staff: line {6 + at}: {mistake.reason}")
      }
      :odd(oddity) => file += "{oddity.row}\n"
      :mixed_case_yes => {
        file += "{200 + at},Bo,Ng,,,,yEs\n"
        total += 1
      }
    }
  }

  if extras.has(:bad(:misspelled_no)) { total -= 1 }  // That's John Smith's row.
  if not left_out.is_empty() { left_out.insert(0, "--staff: {left_out.size} row") }
  left_out.truncate(1 + 100)
  with_server(() => {
    var pages = List<Page>()
    for way in [Load.noticing, :restart] {
      since = checkpoint()
      logged = load(file, by: way)
      pages.push(look_up(columns: 20))
      expect logged.size == left_out.size
      for at, line in logged { expect line.contains(left_out[at]) }
      expect not ["New", "Hire", "Smith", "Noo", "Guy"].any(cell => since.was_logged(cell))
    }

    expect pages[0].total == total and pages[1] == pages[0]
  })
}

test "after any edit, phones are shown just the good rows that say yes" (
  fates: [Fate; 3],
  mistakes: List<(Size, Mistake)>,
  offices_edit: OfficesEdit,
) {
  var rows = List<Text>(), expected = List<Text>()
  for at, row in usual_staff.lines().filter(line => line.ends_with("yes")) {
    match fates[at] {
      :stays => {
        rows.push(row)
        expected.push(row.cut(',').0)
      }
      :unlisted => rows.push(row.replace("yes", "no"))
      :deleted => {}
    }
  }

  for (at, mistake) in mistakes { rows.insert(at % (rows.size + 1), mistake.row) }
  if mistakes.any(((_, mistake)) => mistake is :misspelled_no) {
    expected.retain(extension => extension != "101")
  }

  rows.insert(0, first_row)
  with_server(() => {
    match offices_edit {
      :unchanged => {}
      :mistyped => write_file("offices.csv", "network,site\n127.0.0.1/8,Paris\n")
      :removed => remove_file("offices.csv")
    }

    logged = load(rows.join("\n"))
    expect look_up(columns: 20).extensions().words().list().sorted().join(" ") == expected.join(" ")
    expect logged.any(line => line.contains("--staff")) == not mistakes.is_empty()
  })
}

test "a damaged row unlists its person, whatever the damage and whatever it says" {
  damaged = each(
    `101,John,Smith,"Jack,"Sales, EMEA",London,no,"left, May"`,
    "101,John,Smith,,Sales, EMEA,London,no,left, May",
    "101,JOHN,SMITH,Sales,London,no,",
    "101,John,Smith,,Sales,London,maybe,",
  )
  file = """
    {first_row},notes
    101,John,Smith,,Sales,London,yes,
    {damaged}
    105,John,Smith,,IT,London,yes,
    101,Jo,Smith,,IT,London,yes,

    """
  with_server(offices: phone_in(""), () => {
    logged = load(file, by: each(Load.all))
    expect logged.size == 2 and logged[1].starts_with("--staff: line 3: ")
    expect look_up().entries == ["101 Jo Smith", "105 John Smith"]
  })
}

test "a stray quote doesn't keep someone on the phones whose name has a comma" {
  file = staff_of([
    `101,John,"Smith, Jr.",,Sales,London,yes`,
    `101,John,"Smith, Jr.","Jack,Sales,London,no`,
    "101,Mary,Smith,,Sales,London,yes",
    "102,Bo,Ng,,IT,London,yes",
  ])
  with_server(offices: phone_in(""), () => {
    expect load(file, by: each(Load.all))
      == ["--staff: 1 row was left out", "--staff: line 3: a quote isn't closed"]
    expect look_up().entries == ["102 Bo Ng", "101 Mary Smith"]
  })
}

test "a stray quote doesn't keep someone on the phones whose address has two lines" {
  file = """
    extension,given,surname,nicknames,department,site,address,listed
    101,John,Smith,,Sales,London,,yes
    101,John,Smith,Jack",Sales,London,"1 High St
    London",no

    """
  with_server(offices: phone_in(""), () => {
    expect load(file, by: each(Load.all)).has("--staff: line 3: an unquoted cell contains a quote")
    expect look_up().entries == []
  })
}

test "two stray quotes don't lose an unlisting, and are logged" {
  file = """
    {first_row},notes
    101,John,Smith,,Sales,London,yes,
    102,Ann,Lee,,IT,London,yes,"temp
    101,John,Smith,,Sales,London,no,
    103,Bo,Ng,,IT,London,yes,monitor 24"
    104,Cy,Oh,,IT,London,yes,"Desk 4, floor 2
    Away on Fridays"

    """
  with_server(offices: phone_in(""), () => {
    logged = load(file, by: each(Load.all))
    expect look_up().entries == ["104 Cy Oh"]
    expect logged == [
      "--staff: 1 row was left out",
      "--staff: line 3: a cell seems to hold other rows, so look for a stray quote",
    ]
  })
}
