// These tests run the real main on a simulated network and clock.
import tasks
import server/scenarios {
  checkpoint, reload_config, remove_file, run_command, send_sigterm, start, wait, write_file,
}
import ./samples { first_row }
import ./scenes/helpers {
  Load, Page, arguments, ask, load, look_up, phone_in, refusal_of, send, staff_of, usual_staff,
  with_server,
}

with scenarios

test "a phone pages through the listed staff" {
  with_server(() => {
    pages = ["FIND 1 20 2 0", "FIND 2 20 2 2\r\n", "FIND 3 20 2 4"].map(request => ask(request))
    expect pages.all(page => page.total == 3)
    expect pages[0].entries == ["104 Robert Jones", "102 Ann Ng"]
    expect pages[1].entries == ["101 John Smith"]
    expect pages[2].entries == []
  })
}

test "each key narrows the matches" {
  with_server(() => {
    expect ask("FIND 1 20 4 0 56").entries == ["104 Robert Jones", "101 John Smith"]
    expect ask("FIND 2 20 4 0 564").entries == ["101 John Smith"]
    expect ask("FIND 3 20 4 0 5642").entries == []
    expect ask("FIND 4 20 4 0 26205").entries == ["104 Bob Jones"]
  })
}

test "people in the phone's own office come first" {
  with_server(offices: phone_in("London"), () => {
    expect ask("FIND 1 20 4 0 56").entries == ["101 John Smith", "104 Robert Jones"]
  })
}

test "a stranger gets no reply" {
  with_server(offices: "network,site\n10.0.0.0/8,London", () => {
    expect send("FIND 1 20 4 0") == ""
    expect send("FIND 2 bad") == ""
    expect send("SEEK 3 20 4 0 5") == ""
  })
}

test "a bad request is refused with its reason" {
  verb = each("FIND", "SEEK")
  with_server(() => {
    expect send("{verb} 1 20 2") == "ERROR 1 bad_request\n"
    expect send("{verb} 2 7 2 0") == "ERROR 2 bad_columns\n"
    expect send("{verb} 3 81 2 0") == "ERROR 3 bad_columns\n"
    expect send("{verb} 4 20 0 0") == "ERROR 4 bad_rows\n"
    expect send("{verb} 5 20 33 0") == "ERROR 5 bad_rows\n"
    expect send("{verb} 6 20 2 -1") == "ERROR 6 bad_offset\n"
    expect send("{verb} 7 20 2 99999999999999999999") == "ERROR 7 bad_offset\n"
    expect send("{verb} 8 20 2 0 56a") == "ERROR 8 bad_digits\n"
    expect send("{verb} 9 20 2 0 56 4") == "ERROR 9 bad_request\n"
  })
}

test "a datagram that isn't a request gets no reply" {
  verb = each("FIND", "SEEK")
  with_server(() => {
    for reply in ["ERROR 1 bad_request\n", "PAGE 1 0 0\n"] { expect send(reply) == "" }
    for text in ["{verb}", "{verb} x 20 2 0", "{verb.lower_ascii()} 1 20 2 0"] {
      expect send(text) == ""
    }

    expect send([0, 255]) == ""
    for padding in " *".bytes {
      expect send("{verb} 1 20 2 0 ".pad_end(1025, padding)) == ""
      expect ask("{verb} 1 20 2 0 ".pad_end(1024, padding)).total == 3
    }
  })
}

test "the server doesn't start if the staff file is missing or has a bad first row" {
  expect refusal_of(staff: none).contains("staff.csv")
  expect refusal_of(staff: each("export failed\n", "")).contains("--staff: the first row")
}

test "the server doesn't start with any mistake in the offices file" {
  mistake = each("10.0.0.1/8,Oslo", "127.0.0.0/8,Oslo", "Oslo", ",")
  expect refusal_of(usual_staff, "{phone_in("Paris")}{mistake}\n").contains("--offices: ")
}

test "startup leaves out the bad rows and logs them, just as a reload does" {
  file = staff_of([
    "101,John,Smith,,Sales,Oslo,Yes",
    ",New,Hire,,,,yes",
    ",,,,,,",
    "102,Ann,Lee,,IT,Oslo,maybe",
    "103,Bo,Ng,,IT,Oslo,yes",
  ])
  with_server(() => {
    since = checkpoint()
    expect load(file, by: each(Load.all)) == [
      "--staff: 2 rows were left out",
      "--staff: line 3: an extension is 1 to 32 of the characters 0-9 * # +",
      "--staff: line 5: listed is neither yes nor no",
    ]
    expect ask("FIND 1 16 8 0").entries == ["103 Bo Ng", "101 John Smith"]
    expect not ["Hire", "Ann", "maybe"].any(cell => since.was_logged(cell))
  })
}

test "the log counts all of the bad rows, and gives the first 100" {
  with_server(() => {
    logged = load(usual_staff + ",New,Hire,,,,yes\nx\n".repeat(60))
    expect logged.size == 101 and logged[0] == "--staff: 120 rows were left out"
    for at, line in logged[1..] { expect line.starts_with("--staff: line {6 + at}: ") }
  })
}

test "the server stops cleanly when it's told to" {
  with_server(() => {
    since = checkpoint()
    send_sigterm()
    expect since.exit_codes() == [0]
  })
}

test "someone who becomes unlisted disappears, and the edition changes" {
  with_server(() => {
    edition = ask("FIND 1 20 4 0").edition
    _ = load(usual_staff.replace("London,yes", "London,no"))
    expect ask("FIND 2 20 4 0").entries == ["104 Robert Jones", "102 Ann Ng"]
    expect ask("FIND 3 20 4 0").edition != edition
  })
}

test "a row that says no unlists the same person's other row, in any order" {
  var rows: List<Text> = ["101,John,Smith,,Sales,Oslo,yes"]
  with_server(staff_of(rows), () => {
    alone = ask("FIND 1 16 8 0")
    expect alone.entries == ["101 John Smith"]
    rows.insert(each(0..2), "102,Ann,Lee,,IT,Oslo,yes")
    rows.insert(each(0..3), "102,ANN,Lée,Annie,Legal,Paris,NO")
    expect load(staff_of(rows)) == []
    expect ask("FIND 1 16 8 0") == alone
  })
}

test "an unlisted person's namesake stays, and so does whoever shares their extension" {
  with_server(() => {
    _ = load(staff_of([
      "102,Ann,Lee,,IT,Oslo,yes",
      "102,Ann,Lee,,IT,Oslo,no",
      "105,Ann,Lee,,Sales,Oslo,yes",
      "102,Bo,Ng,,IT,Oslo,yes",
      ",Bo,Ng,,IT,Oslo,no",
    ]))
    expect ask("FIND 1 16 8 0").entries == ["105 Ann Lee", "102 Bo Ng"]
  })
}

// Spellings that have the same `group` are one name.
table Spelling    | cells: Str           | group: Int {
  ann_lee         | "Ann,Lee"            | 1
  accented        | " ANN ,Lée"          | 1
  punctuated      | "A-nn,L e\u{200b}e." | 1
  reversed        | "Lee,Ann"            | 2
  split_elsewhere | "An,Nlee"            | 3
  other_given     | "Bo,Lee"             | 4
  other_surname   | "Ann,Ng"             | 5
  given_only      | "Lee,-"              | 6
  surname_only    | ",Lee"               | 6
}

table Extension | cell: Str {
  first         | "102"
  padded        | " 102 "
  second        | "102#"
  blank         | ""
}

// Nicknames, a department and a site, and whether a listed row may have them.
table OtherCells  | cells: Str                   | are_good: Bool {
  plain           | ",IT,Oslo"                   | true
  quoted          | `Annie,"Sales, North",Paris` | true
  line_break      | ",\"Sales\nNorth\","         | false
  bare_comma      | ",Sales, North,Oslo"         | false
  bare_cr         | ",Sales\rNorth,"             | false
  in_latin_1      | `,"Sales, North",A%FF`       | false
  bare_quote      | `Big "A","Sales, North",`    | false
  stray_quote     | `"Big" A,,`                  | false
  undoubled_quote | `"Big "A", Annie",,`         | false
  unclosed_quote  | `"Annie,,`                   | false
}

table ListedCell | cell: Str {
  yes            | "yes"
  upper_yes      | "YES"
  no             | "no"
  padded_no      | " No "
  mistyped       | "maybe"
}

data StaffRow { extension: Extension, spelling: Spelling, others: OtherCells, listed: ListedCell }

fn StaffRow.text(self) -> Text {
  "{@extension.cell},{@spelling.cells},{@others.cells},{@listed.cell}"
}

fn StaffRow.person(self) -> (Str, Int) { (@extension.cell.trim(), @spelling.group) }

fn StaffRow.says(self, word: Str) -> Bool { @listed.cell.trim().lower_ascii() == word }

fn StaffRow.is_damaged(self) -> Bool {
  @listed is :mistyped or @others is not :plain | :quoted | :line_break
}

// Whether the names of one group of spellings all stand on a line with another's.
table stands_on(person: Int, line: Int) -> Bool {
  1 or 2 | 1 or 2      => true
  6      | 1 or 2 or 4 => true
  _      | _           => person == line
}

fn StaffRow.unlists(self, other: StaffRow) -> Bool {
  if not @is_damaged() { return @says("no") and @person() == other.person() }
  @person().0 == other.person().0 and stands_on(other.spelling.group, @spelling.group)
}

test "a reply is what it would be if none of an unlisted person's rows were in the file" (
  rows: List<StaffRow>,
) {
  kept = rows.filter(row => not rows.any(other => other.unlists(row)))
  shown = Set.of(
    kept
      .filter(row => row.says("yes") and row.others.are_good and row.extension is not :blank)
      .map(row => (row.extension is :second, row.spelling, row.others))
  )
  with_server(() => {
    _ = load(staff_of(rows.map(row => row.text())))
    page = look_up(columns: 16)
    expect page.total == shown.size
    _ = load(staff_of(kept.map(row => row.text())))
    expect look_up(columns: 16) == page
  })
}

test "a row that says no unlists its person, whatever its other cells hold" {
  with_server(() => {
    for others in OtherCells.all {
      _ = load(staff_of(["102,Ann,Lee,{others.cells},no", "102,Ann,Lee,,,,yes"]))
      expect look_up().total == 0
    }
  })
}

test "an unlisted namesake changes no byte of a reply, even after a restart" {
  with_server(() => {
    reply = send("FIND 1 20 4 0")
    expect load("{usual_staff}105,John,Smith,,Legal,Paris,no\n", by: :sighup) == []
    expect send("FIND 1 20 4 0") == reply

    send_sigterm()
    start([])
    expect send("FIND 1 20 4 0") == reply
  })
}

test "no reply tells that there are unlisted staff, whatever is asked" {
  // They come before and after the others, and would be look-alikes or share an extension.
  crowded = usual_staff.replace("listed\n", "listed\n100,Ann,Ng,,IT,Paris,no\n")
    + "101,Jon,Smyth,Bob,Sales,London,no\n,,,,,,no\n"
  bare = usual_staff.replace("103,Sam,Secret,,Legal,London,no\n", "")
  var requests: List<Text> = ["FIND 1 7 1 0 732738", "FIND 1 20 1 0 Secret"]
  for digits in ["", "2", "266", "5", "566", "7", "726", "732738"] {
    for screen in ["8 1 0", "8 1 1", "8 1 3", "20 32 0"] {
      requests.push("FIND 1 {screen} {digits}")
    }
  }

  for keys in ["", "264", "5*76", "76984", "7732738", "#48", "#534#566", "64#727"] {
    for screen in ["8 1 0", "8 1 1", "20 32 0"] { requests.push("SEEK 1 {screen} {keys}") }
  }

  with_server(() => {
    worlds = [bare, crowded].map(file => {
      since = checkpoint()
      expect load(file, by: :sighup) == [] and not since.was_logged("failed")
      requests.map(request => send(request))
    })

    expect not worlds[0].has("")
    expect worlds[0] == worlds[1]
  })
}

test "a phone that moves to another office sees a new edition" {
  with_server(() => {
    edition = ask("FIND 1 20 1 0").edition
    expect load(offices: phone_in("London")) == []
    page = ask("FIND 2 20 1 0")
    expect page.total == 3 and page.entries == ["101 John Smith"]
    expect page.edition != edition
  })
}

test "a bad row is logged, and the rest of the directory stays in use" {
  with_server(() => {
    reply = send("FIND 1 20 4 0")
    since = checkpoint()
    _ = load("{usual_staff}x,A,B,,,,yes")
    expect since.was_logged("line 6: an extension is")
    expect send("FIND 1 20 4 0") == reply
  })
}

// Each of these rows is bad, and the log's reason for it begins like this.
table Mistake    | row: Str                               | reason: Str {
  no_extension   | ",New,Hire,,,,yes"                     | "an extension is"
  no_name        | "105,,,Hire,,,yes"                     | "there is neither a given name nor a surname"
  misspelled_no  | "101,John,Smith,Jack,Sales,London,Noo" | "listed is neither yes nor no"
  blank_listed   | "105,New,Hire,,,,"                     | "listed is neither yes nor no"
  too_few_cells  | "105,New,Hire,yes"                     | "a row has a different number of cells"
  too_many_cells | "105,New,Hire,,,,yes,no"               | "a row has a different number of cells"
  bare_quote     | `105,New "Guy",Hire,,,,yes`            | "an unquoted cell contains a quote"
  unclosed_quote | `105,"New,Hire,,,,yes`                 | "a quote isn't closed"
  in_latin_1     | "105,Ren%E9,Hire,,,,yes"               | "the data isn't valid UTF-8"
}

// None of these rows is bad.
table Oddity | row: Str {
  empty_line | ""
  spaces     | " \t "
  all_blank  | ",,,,,,"
  few_blank  | `"", ,`
  many_blank | ",,,,,,,,,\r"
  upper_no   | "106,New,Hire,,,,NO"
}

type ExtraRow = bad(Mistake) | odd(Oddity) | mixed_case_yes

test "a reload and a restart serve the same good rows, and log the same bad ones" (
  extras: List<ExtraRow>,
) {
  var file: Text = usual_staff, total = 3, left_out = List<Text>()
  for at, extra in extras {
    match extra {
      :bad(mistake) => {
        file += "{mistake.row}\n"
        left_out.push("--staff: line {6 + at}: {mistake.reason}")
      }
      :odd(oddity) => file += "{oddity.row}\n"
      :mixed_case_yes => {
        file += "{200 + at},Bo,Ng,,,,yEs\n"
        total += 1
      }
    }
  }

  if extras.has(:bad(:misspelled_no)) { total -= 1 }  // That's John Smith's row.
  if not left_out.is_empty() { left_out.insert(0, "--staff: {left_out.size} row") }
  left_out.truncate(1 + 100)
  with_server(() => {
    var pages = List<Page>()
    for way in [Load.noticing, :restart] {
      since = checkpoint()
      logged = load(file, by: way)
      pages.push(look_up(columns: 20))
      expect logged.size == left_out.size
      for at, line in logged { expect line.contains(left_out[at]) }
      expect not ["New", "Hire", "Smith", "Noo", "Guy"].any(cell => since.was_logged(cell))
    }

    expect pages[0].total == total and pages[1] == pages[0]
  })
}

type OfficesEdit = unchanged | mistyped | removed
type Fate = stays | unlisted | deleted

test "after any edit, phones are shown just the good rows that say yes" (
  fates: [Fate; 3],
  mistakes: List<(Size, Mistake)>,
  offices_edit: OfficesEdit,
) {
  var rows = List<Text>(), expected = List<Text>()
  for at, row in usual_staff.lines().filter(line => line.ends_with("yes")) {
    match fates[at] {
      :stays => {
        rows.push(row)
        expected.push(row.cut(',').0)
      }
      :unlisted => rows.push(row.replace("yes", "no"))
      :deleted => {}
    }
  }

  for (at, mistake) in mistakes { rows.insert(at % (rows.size + 1), mistake.row) }
  if mistakes.any(((_, mistake)) => mistake is :misspelled_no) {
    expected.retain(extension => extension != "101")
  }

  rows.insert(0, first_row)
  with_server(() => {
    match offices_edit {
      :unchanged => {}
      :mistyped => write_file("offices.csv", "network,site\n127.0.0.1/8,Paris\n")
      :removed => remove_file("offices.csv")
    }

    logged = load(rows.join("\n"))
    expect look_up(columns: 20).extensions().words().list().sorted().join(" ") == expected.join(" ")
    expect logged.any(line => line.contains("--staff")) == not mistakes.is_empty()
  })
}

test "a network that's removed is shut out, however bad the staff file is" {
  with_server(() => {
    _ = load(each("", "export failed", "{usual_staff}x"), "network,site\n10.0.0.0/8,Paris\n")
    expect send("FIND 1 20 4 0") == ""
  })
}

test "a failed export isn't taken for a company with no staff" {
  with_server(() => {
    reply = send("FIND 1 20 4 0")
    since = checkpoint()
    _ = load("export failed: timeout\n")
    expect send("FIND 1 20 4 0") == reply
    expect since.was_logged("--staff: the first row doesn't name the column extension")
  })
}

test "a staff file that has lost its first row puts no name in the log" {
  with_server(() => {
    since = checkpoint()
    _ = load(usual_staff.lines()[3..].join("\n"))
    expect since.was_logged("--staff") and not since.was_logged("Secret")
  })
}

test "phones that ask during a reload each get the old page or the new one" {
  with_server(() => {
    earlier = send("FIND 1 20 4 0")
    (replies, _) = simulate(
      only: [],
      () => tasks.all(
        () => tasks.map_index(3, phone => send("FIND 1 20 4 0", "phone-{phone}")),
        () => reload_config([("staff.csv", "{usual_staff}105,Ann,Ng,,IT,Paris,yes\n")]),
      ),
    )
    wait(5s)
    later = send("FIND 1 20 4 0")
    expect later.contains("102 Ann Ng/Legal\n105 Ann Ng/IT\n")
    expect replies.all(reply => reply == earlier or reply == later)
  })
}

test "a line break after a column's name doesn't empty the phones" {
  broken = first_row.replace("site", "\"site\n\"")
  with_server(offices: phone_in(""), () => {
    expect load("{broken}\n101,John,Smith,,Sales,London,yes\n", by: each(Load.all)) == []
    expect look_up().entries == ["101 John Smith"]
  })
}

// Checks that this offices file is accepted, and puts the phone in London.
fn expect_london_office(offices: Str) {
  staff = staff_of(["101,John,Smith,,Sales,London,yes", "102,Bo,Ng,,IT,Oslo,yes"])
  with_server(offices: phone_in("Oslo"), () => {
    expect load(staff, offices, by: each(Load.all)) == []
    expect look_up().entries == ["101 John Smith", "102 Bo Ng"]
  })
}

test "a line break after a column's name doesn't get the offices file refused" {
  expect_london_office("network,\"site\n\"\n127.0.0.0/8,London\n")
}

const rows_with_two_phones =
  "101,John,Smith,,Sales,London,no,555,556\n102,Bo,Ng,,IT,London,yes,557,558\n"

test "two other columns with one name don't get the staff file refused" {
  with_server(offices: phone_in(""), () => {
    others = each(",phone,phone", ", , ")
    expect load("{first_row}{others}\n{rows_with_two_phones}", by: each(Load.all)) == []
    expect look_up().entries == ["102 Bo Ng"]
  })
}

test "a column that the server reads can't be named twice, and the log says which" {
  with_server(() => {
    reply = send("FIND 1 20 4 0")
    since = checkpoint()
    _ = load("{first_row},site,note\n{rows_with_two_phones}")
    expect send("FIND 1 20 4 0") == reply
    expect since.was_logged("the column site,") and not since.was_logged("extension")

    outcome = run_command(arguments)
    expect outcome.exit_code == 2
    expect outcome.stderr.contains("the column site,") and not outcome.stderr.contains("extension")
  })
}

test "two other columns with one name don't get the offices file refused" {
  expect_london_office("network,site,note,note\n127.0.0.0/8,London,a,b\n")
}

test "another column's name doesn't even have to be UTF-8" {
  if each(true, false) {
    expect_london_office("T%E9l%E9phone,network,site\n555,127.0.0.0/8,London\n")
  } else {
    with_server(offices: phone_in(""), () => {
      expect load("{first_row},T%E9l%E9phone,note\n{rows_with_two_phones}", by: each(Load.all))
        == []
      expect look_up().entries == ["102 Bo Ng"]
    })
  }
}

test "a stray quote doesn't keep someone on the phones whose name has a comma" {
  file = staff_of([
    `101,John,"Smith, Jr.",,Sales,London,yes`,
    `101,John,"Smith, Jr.","Jack,Sales,London,no`,
    "101,Mary,Smith,,Sales,London,yes",
    "102,Bo,Ng,,IT,London,yes",
  ])
  with_server(offices: phone_in(""), () => {
    expect load(file, by: each(Load.all))
      == ["--staff: 1 row was left out", "--staff: line 3: a quote isn't closed"]
    expect look_up().entries == ["102 Bo Ng", "101 Mary Smith"]
  })
}

test "a damaged row unlists its person, whatever the damage and whatever it says" {
  damaged = each(
    `101,John,Smith,"Jack,"Sales, EMEA",London,no,"left, May"`,
    "101,John,Smith,,Sales, EMEA,London,no,left, May",
    "101,JOHN,SMITH,Sales,London,no,",
    "101,John,Smith,,Sales,London,maybe,",
  )
  file = """
    {first_row},notes
    101,John,Smith,,Sales,London,yes,
    {damaged}
    105,John,Smith,,IT,London,yes,
    101,Jo,Smith,,IT,London,yes,

    """
  with_server(offices: phone_in(""), () => {
    logged = load(file, by: each(Load.all))
    expect logged.size == 2 and logged[1].starts_with("--staff: line 3: ")
    expect look_up().entries == ["101 Jo Smith", "105 John Smith"]
  })
}

test "a stray quote doesn't keep someone on the phones whose address has two lines" {
  file = """
    extension,given,surname,nicknames,department,site,address,listed
    101,John,Smith,,Sales,London,,yes
    101,John,Smith,Jack",Sales,London,"1 High St
    London",no

    """
  with_server(offices: phone_in(""), () => {
    expect load(file, by: each(Load.all)).has("--staff: line 3: an unquoted cell contains a quote")
    expect look_up().entries == []
  })
}

test "two stray quotes don't lose an unlisting, and are logged" {
  file = """
    {first_row},notes
    101,John,Smith,,Sales,London,yes,
    102,Ann,Lee,,IT,London,yes,"temp
    101,John,Smith,,Sales,London,no,
    103,Bo,Ng,,IT,London,yes,monitor 24"
    104,Cy,Oh,,IT,London,yes,"Desk 4, floor 2
    Away on Fridays"

    """
  with_server(offices: phone_in(""), () => {
    logged = load(file, by: each(Load.all))
    expect look_up().entries == ["104 Cy Oh"]
    expect logged == [
      "--staff: 1 row was left out",
      "--staff: line 3: a cell seems to hold other rows, so look for a stray quote",
    ]
  })
}
