// These tests run the real main on a simulated network and clock.
import tasks
import server/scenarios {
  checkpoint, run_command, send_sigterm, udp_connect_to, write_bytes, write_file, wait,
  reload_config, remove_file, start, host, TestHost,
}
import ./samples { first_row, raw_bytes }

with scenarios

const staff_file = """
  {first_row}
  101,John,Smith,Jack,Sales,London,yes
  102,Ann,Ng,,Legal,Paris,yes
  103,Sam,Secret,,Legal,London,no
  104,Robert,Jones,Bob,IT,Paris,yes

  """

const arguments = "--listen 0.0.0.0:8090 --staff staff.csv --offices offices.csv"

fn with_server(networks: Str = "127.0.0.0/8,Paris", scenario: fn()) {
  scenarios.run(
    main,
    settings: arguments.words().list(),
    files: [("staff.csv", staff_file), ("offices.csv", "network,site\n{networks}\n")],
    scenario,
  )
}

// Sends a datagram, and returns the reply, which is empty if none came.
fn send(request: [u8], phone: Str = "phone") -> Text {
  udp_connect_to(phone, 8090)
  write_bytes(phone, request, 100ms).bytes().utf8_lossy()
}

fn edition_in(reply: Str) -> Text { reply.words().get(4) else panic("a page has an edition") }

// Like `send`, but leaves out a page's edition.
fn ask(request: [u8], phone: Str = "phone") -> Text {
  reply = send(request, phone)
  if reply.starts_with("PAGE ") { reply.replace(" {edition_in(reply)}\n", "\n") } else { reply }
}

test "a phone pages through the listed staff" {
  with_server(() => {
    expect ask("FIND 1 20 2 0") == "PAGE 1 0 3\n104 Robert Jones\n102 Ann Ng\n"
    expect ask("FIND 2 20 2 2\r\n") == "PAGE 2 2 3\n101 John Smith\n"
    expect ask("FIND 3 20 2 4") == "PAGE 3 4 3\n"
  })
}

test "each key narrows the matches" {
  with_server(() => {
    expect ask("FIND 1 20 4 0 56") == "PAGE 1 0 2\n104 Robert Jones\n101 John Smith\n"
    expect ask("FIND 2 20 4 0 564") == "PAGE 2 0 1\n101 John Smith\n"
    expect ask("FIND 3 20 4 0 5642") == "PAGE 3 0 0\n"
    expect ask("FIND 4 20 4 0 26205") == "PAGE 4 0 1\n104 Bob Jones\n"
  })
}

test "people in the phone's own office come first" {
  with_server(networks: "127.0.0.0/8,London", () => {
    expect ask("FIND 1 20 4 0 56") == "PAGE 1 0 2\n101 John Smith\n104 Robert Jones\n"
  })
}

test "a stranger gets no reply" {
  with_server(networks: "10.0.0.0/8,London", () => {
    expect ask("FIND 1 20 4 0") == ""
    expect ask("FIND 2 bad") == ""
    expect ask("SEEK 3 20 4 0 5") == ""
  })
}

test "an unlisted person can't be found" {
  with_server(() => { expect ask("FIND 1 20 4 0 732738") == "PAGE 1 0 0\n" })
}

test "a bad request is refused with its reason" {
  with_server(() => {
    expect ask("FIND 1 20 2") == "ERROR 1 bad_request\n"
    expect ask("FIND 2 7 2 0") == "ERROR 2 bad_columns\n"
    expect ask("FIND 3 81 2 0") == "ERROR 3 bad_columns\n"
    expect ask("FIND 4 20 0 0") == "ERROR 4 bad_rows\n"
    expect ask("FIND 5 20 33 0") == "ERROR 5 bad_rows\n"
    expect ask("FIND 6 20 2 -1") == "ERROR 6 bad_offset\n"
    expect ask("FIND 7 20 2 99999999999999999999") == "ERROR 7 bad_offset\n"
    expect ask("FIND 8 20 2 0 56a") == "ERROR 8 bad_digits\n"
    expect ask("FIND 9 20 2 0 56 4") == "ERROR 9 bad_request\n"
  })
}

test "a datagram that isn't a request gets no reply" {
  with_server(() => {
    for text in ["ERROR 1 bad_request\n", "PAGE 1 0 0\n", "FIND", "FIND x 20 2 0"] {
      expect ask(text) == ""
    }

    expect ask([0, 255]) == ""
    expect ask("FIND 1 20 2 0".pad_end(1025)) == ""
    expect ask("FIND 1 20 2 0".pad_end(1024)).starts_with("PAGE 1 ")
  })
}

test "the server doesn't start if the staff file is missing or has a bad first row" {
  scenarios.run(main, autostart: false, () => {
    is_missing = each(false, true)
    if not is_missing { write_file("staff.csv", each("export failed\n", "")) }
    write_file("offices.csv", "network,site\n")
    outcome = run_command(arguments)
    expect outcome.exit_code == 2
    expect outcome.stderr.contains(if is_missing { "staff.csv" } else { "--staff: the first row" })
  })
}

test "the server doesn't start with any mistake in the offices file" {
  scenarios.run(main, autostart: false, () => {
    write_file("staff.csv", staff_file)
    mistake = each("10.0.0.1/8,Oslo", "127.0.0.0/8,Oslo", "Oslo", ",")
    write_file("offices.csv", "network,site\n127.0.0.0/8,Paris\n{mistake}\n")
    outcome = run_command(arguments)
    expect outcome.exit_code == 2
    expect outcome.stderr.contains("--offices: ")
  })
}

fn staff_of(rows: [Text]) -> Text { "{first_row}\n{rows.join("\n")}\n" }

test "startup leaves out the bad rows and logs them, just as a reload does" {
  file = staff_of([
    "101,John,Smith,,Sales,Oslo,Yes",
    ",New,Hire,,,,yes",
    ",,,,,,",
    "102,Ann,Lee,,IT,Oslo,maybe",
    "103,Bo,Ng,,IT,Oslo,yes",
  ])
  with_server(() => {
    since = checkpoint()
    write_file("staff.csv", file)
    if each(true, false) { start([]) } else { wait(5s) }
    expect ask("FIND 1 16 8 0") == "PAGE 1 0 2\n103 Bo Ng\n101 John Smith\n"
    expect since.log_lines().filter(line => line.contains("--staff")) == [
      "--staff: 2 rows were left out",
      "--staff: line 3: an extension is 1 to 32 of the characters 0-9 * # +",
      "--staff: line 5: listed is neither yes nor no",
    ]
    expect not ["Hire", "Ann", "maybe"].any(cell => since.was_logged(cell))
  })
}

test "the log counts all of the bad rows, and gives the first 100" {
  with_server(() => {
    since = checkpoint()
    write_file("staff.csv", staff_file + ",New,Hire,,,,yes\nx\n".repeat(60))
    wait(5s)
    logged = since.log_lines().filter(line => line.contains("--staff"))
    expect logged.size == 101 and logged[0] == "--staff: 120 rows were left out"
    for at, line in logged[1..] { expect line.starts_with("--staff: line {6 + at}: ") }
  })
}

test "the server stops cleanly when it's told to" {
  with_server(() => {
    since = checkpoint()
    send_sigterm()
    expect since.exit_codes() == [0]
  })
}

test "someone who becomes unlisted disappears, and the edition changes" {
  with_server(() => {
    edition = edition_in(send("FIND 1 20 4 0"))
    write_file("staff.csv", staff_file.replace("London,yes", "London,no"))
    wait(5s)
    expect ask("FIND 2 20 4 0") == "PAGE 2 0 2\n104 Robert Jones\n102 Ann Ng\n"
    expect edition_in(send("FIND 3 20 4 0")) != edition
  })
}

test "a row that says no unlists the same person's other row, in any order" {
  var rows: List<Text> = ["101,John,Smith,,Sales,Oslo,yes"]
  with_server(() => {
    alone = reply_for(rows)
    rows.insert(each(0..2), "102,Ann,Lee,,IT,Oslo,yes")
    rows.insert(each(0..3), "102,ANN,Lée,Annie,Legal,Paris,NO")
    expect reply_for(rows) == alone
    expect ask("FIND 1 16 8 0") == "PAGE 1 0 1\n101 John Smith\n"
  })
}

test "an unlisted person's namesake stays, and so does whoever shares their extension" {
  with_server(() => {
    _ = reply_for([
      "102,Ann,Lee,,IT,Oslo,yes",
      "102,Ann,Lee,,IT,Oslo,no",
      "105,Ann,Lee,,Sales,Oslo,yes",
      "102,Bo,Ng,,IT,Oslo,yes",
      ",Bo,Ng,,IT,Oslo,no",
    ])
    expect ask("FIND 1 16 8 0") == "PAGE 1 0 2\n105 Ann Lee\n102 Bo Ng\n"
  })
}

// Spellings that have the same `group` are one name.
table Spelling    | cells: Str           | group: Int {
  ann_lee         | "Ann,Lee"            | 1
  accented        | " ANN ,Lée"          | 1
  punctuated      | "A-nn,L e\u{200b}e." | 1
  reversed        | "Lee,Ann"            | 2
  split_elsewhere | "An,Nlee"            | 3
  other_given     | "Bo,Lee"             | 4
  other_surname   | "Ann,Ng"             | 5
  given_only      | "Lee,-"              | 6
  surname_only    | ",Lee"               | 6
}

table Extension | cell: Str {
  first         | "102"
  padded        | " 102 "
  second        | "102#"
  blank         | ""
}

// Nicknames, a department and a site, and whether a listed row may have them.
table OtherCells  | cells: Str                   | are_good: Bool {
  plain           | ",IT,Oslo"                   | true
  quoted          | `Annie,"Sales, North",Paris` | true
  line_break      | ",\"Sales\nNorth\","         | false
  bare_comma      | ",Sales, North,Oslo"         | false
  bare_cr         | ",Sales\rNorth,"             | false
  in_latin_1      | `,"Sales, North",A%FF`       | false
  bare_quote      | `Big "A","Sales, North",`    | false
  stray_quote     | `"Big" A,,`                  | false
  undoubled_quote | `"Big "A", Annie",,`         | false
  unclosed_quote  | `"Annie,,`                   | false
}

table ListedCell | cell: Str {
  yes            | "yes"
  upper_yes      | "YES"
  no             | "no"
  padded_no      | " No "
  mistyped       | "maybe"
}

data StaffRow { extension: Extension, spelling: Spelling, others: OtherCells, listed: ListedCell }

fn StaffRow.text(self) -> Text {
  "{@extension.cell},{@spelling.cells},{@others.cells},{@listed.cell}"
}

fn StaffRow.person(self) -> (Str, Int) { (@extension.cell.trim(), @spelling.group) }

fn StaffRow.says(self, word: Str) -> Bool { @listed.cell.trim().lower_ascii() == word }

fn StaffRow.is_damaged(self) -> Bool {
  @listed is :mistyped or @others is not :plain | :quoted | :line_break
}

// Whether the names of one group of spellings all stand on a line with another's.
table stands_on(person: Int, line: Int) -> Bool {
  1 or 2 | 1 or 2      => true
  6      | 1 or 2 or 4 => true
  _      | _           => person == line
}

fn StaffRow.unlists(self, other: StaffRow) -> Bool {
  if not @is_damaged() { return @says("no") and @person() == other.person() }
  @person().0 == other.person().0 and stands_on(other.spelling.group, @spelling.group)
}

test "a reply is what it would be if none of an unlisted person's rows were in the file" (
  rows: List<StaffRow>,
) {
  kept = rows.filter(row => not rows.any(other => other.unlists(row)))
  shown = Set.of(
    kept
      .filter(row => row.says("yes") and row.others.are_good and row.extension is not :blank)
      .map(row => (row.extension is :second, row.spelling, row.others))
  )
  with_server(() => {
    reply = reply_for(rows.map(row => row.text()))
    expect reply == reply_for(kept.map(row => row.text()))
    expect reply.starts_with("PAGE 1 0 {shown.size} ")
  })
}

test "a row that says no unlists its person, whatever its other cells hold" {
  with_server(() => {
    for others in OtherCells.all {
      expect reply_for(["102,Ann,Lee,{others.cells},no", "102,Ann,Lee,,,,yes"])
        .starts_with("PAGE 1 0 0 ")
    }
  })
}

// Has the server reload a staff file of these rows, and asks for everyone.
fn reply_for(rows: [Text]) -> Text {
  write_file("staff.csv", raw_bytes(staff_of(rows)))
  wait(5s)
  send("FIND 1 16 32 0")
}

test "an unlisted namesake changes no byte of a reply, even after a restart" {
  with_server(() => {
    reply = send("FIND 1 20 4 0")
    reload_config([("staff.csv", "{staff_file}105,John,Smith,,Legal,Paris,no\n")])
    wait(5s)
    expect send("FIND 1 20 4 0") == reply

    send_sigterm()
    start([])
    expect send("FIND 1 20 4 0") == reply
  })
}

test "no reply tells that there are unlisted staff, whatever is asked" {
  // They come before and after the others, and would be look-alikes or share an extension.
  crowded = staff_file.replace("listed\n", "listed\n100,Ann,Ng,,IT,Paris,no\n")
    + "101,Jon,Smyth,Bob,Sales,London,no\n,,,,,,no\n"
  bare = staff_file.replace("103,Sam,Secret,,Legal,London,no\n", "")
  var requests: List<Text> = ["FIND 1 7 1 0 732738", "FIND 1 20 1 0 Secret"]
  for digits in ["", "2", "266", "5", "566", "7", "726", "732738"] {
    for screen in ["8 1 0", "8 1 1", "8 1 3", "20 32 0"] {
      requests.push("FIND 1 {screen} {digits}")
    }
  }

  for keys in ["", "264", "5*76", "76984", "7732738", "#48", "#534#566", "64#727"] {
    for screen in ["8 1 0", "8 1 1", "20 32 0"] { requests.push("SEEK 1 {screen} {keys}") }
  }

  with_server(() => {
    worlds = [bare, crowded].map(file => {
      since = checkpoint()
      reload_config([("staff.csv", file)])
      wait(5s)
      expect not since.was_logged("failed") and not since.was_logged("--staff")
      requests.map(request => send(request))
    })

    expect not worlds[0].has("")
    expect worlds[0] == worlds[1]
  })
}

test "a phone that moves to another office sees a new edition" {
  with_server(() => {
    edition = edition_in(send("FIND 1 20 1 0"))
    write_file("offices.csv", "network,site\n127.0.0.0/8,London\n")
    wait(5s)
    expect ask("FIND 2 20 1 0") == "PAGE 2 0 3\n101 John Smith\n"
    expect edition_in(send("FIND 3 20 1 0")) != edition
  })
}

test "a bad row is logged, and the rest of the directory stays in use" {
  with_server(() => {
    reply = send("FIND 1 20 4 0")
    since = checkpoint()
    write_file("staff.csv", "{staff_file}x,A,B,,,,yes")
    wait(5s)
    expect since.was_logged("line 6: an extension is")
    expect send("FIND 1 20 4 0") == reply
  })
}

test "a restart serves the file that the running server took" {
  with_server(() => {
    write_file("staff.csv", "{staff_file},New,Hire,,,,yes\n")
    wait(5s)
    reply = send("FIND 1 20 4 0")
    start([])
    expect send("FIND 1 20 4 0") == reply
  })
}

test "the log gives every row that was left out" {
  with_server(() => {
    since = checkpoint()
    write_file("staff.csv", "{staff_file},New,Hire,,,,yes\n105,,,,,,yes\n")
    wait(5s)
    expect since.was_logged("line 6: an extension is")
    expect since.was_logged("line 7: there is neither")
  })
}

test "a mistake elsewhere in an edit doesn't keep an unlisted person on the phones" {
  with_server(() => {
    write_file("staff.csv", staff_file.replace("London,yes", "London,no") + ",New,Hire,,,,yes\n")
    wait(5s)
    expect ask("FIND 1 20 4 0") == "PAGE 1 0 2\n104 Robert Jones\n102 Ann Ng\n"
  })
}

// Each of these rows is bad, and the log's reason for it begins like this.
table Mistake    | row: Str                               | reason: Str {
  no_extension   | ",New,Hire,,,,yes"                     | "an extension is"
  no_name        | "105,,,Hire,,,yes"                     | "there is neither a given name nor a surname"
  misspelled_no  | "101,John,Smith,Jack,Sales,London,Noo" | "listed is neither yes nor no"
  blank_listed   | "105,New,Hire,,,,"                     | "listed is neither yes nor no"
  too_few_cells  | "105,New,Hire,yes"                     | "a row has a different number of cells"
  too_many_cells | "105,New,Hire,,,,yes,no"               | "a row has a different number of cells"
  bare_quote     | `105,New "Guy",Hire,,,,yes`            | "an unquoted cell contains a quote"
  unclosed_quote | `105,"New,Hire,,,,yes`                 | "a quote isn't closed"
  in_latin_1     | "105,Ren%E9,Hire,,,,yes"               | "the data isn't valid UTF-8"
}

// None of these rows is bad.
table Oddity | row: Str {
  empty_line | ""
  spaces     | " \t "
  all_blank  | ",,,,,,"
  few_blank  | `"", ,`
  many_blank | ",,,,,,,,,\r"
  upper_no   | "106,New,Hire,,,,NO"
}

type ExtraRow = bad(Mistake) | odd(Oddity) | mixed_case_yes

test "a reload and a restart serve the same good rows, and log the same bad ones" (
  extras: List<ExtraRow>,
) {
  var file: Text = staff_file, total = 3, left_out = List<Text>()
  for at, extra in extras {
    match extra {
      :bad(mistake) => {
        file += "{mistake.row}\n"
        left_out.push("--staff: line {6 + at}: {mistake.reason}")
      }
      :odd(oddity) => file += "{oddity.row}\n"
      :mixed_case_yes => {
        file += "{200 + at},Bo,Ng,,,,yEs\n"
        total += 1
      }
    }
  }

  if extras.has(:bad(:misspelled_no)) { total -= 1 }  // That's John Smith's row.
  if not left_out.is_empty() { left_out.insert(0, "--staff: {left_out.size} row") }
  left_out.truncate(1 + 100)
  with_server(() => {
    var replies = List<Text>()
    for is_restart in [false, true] {
      since = checkpoint()
      if is_restart {
        start([])
      } else {
        write_file("staff.csv", raw_bytes(file))
        wait(5s)
      }

      replies.push(send("FIND 1 20 32 0"))
      logged = since.log_lines().filter(line => line.contains("--staff"))
      expect logged.size == left_out.size
      for at, line in logged { expect line.contains(left_out[at]) }
      expect not ["New", "Hire", "Smith", "Noo", "Guy"].any(cell => since.was_logged(cell))
    }

    expect replies[0].starts_with("PAGE 1 0 {total} ") and replies[1] == replies[0]
  })
}

type OfficesEdit = unchanged | mistyped | removed
type Fate = stays | unlisted | deleted

test "after any edit, phones are shown just the good rows that say yes" (
  fates: [Fate; 3],
  mistakes: List<(Size, Mistake)>,
  offices_edit: OfficesEdit,
) {
  var rows = List<Text>(), expected = List<Text>()
  for at, row in staff_file.lines().filter(line => line.ends_with("yes")) {
    match fates[at] {
      :stays => {
        rows.push(row)
        expected.push(row.cut(',').0)
      }
      :unlisted => rows.push(row.replace("yes", "no"))
      :deleted => {}
    }
  }

  for (at, mistake) in mistakes { rows.insert(at % (rows.size + 1), mistake.row) }
  if mistakes.any(((_, mistake)) => mistake is :misspelled_no) {
    expected.retain(extension => extension != "101")
  }

  rows.insert(0, first_row)
  with_server(() => {
    match offices_edit {
      :unchanged => {}
      :mistyped => write_file("offices.csv", "network,site\n127.0.0.1/8,Paris\n")
      :removed => remove_file("offices.csv")
    }

    since = checkpoint()
    write_file("staff.csv", raw_bytes(rows.join("\n")))
    wait(5s)
    expect extensions_in(send("FIND 1 20 32 0")).sorted() == expected
    expect since.was_logged("--staff") == not mistakes.is_empty()
  })
}

test "a network that's removed is shut out, however bad the staff file is" {
  with_server(() => {
    write_file("staff.csv", each("", "export failed", "{staff_file}x"))
    write_file("offices.csv", "network,site\n10.0.0.0/8,Paris\n")
    wait(5s)
    expect send("FIND 1 20 4 0") == ""
  })
}

test "a failed export isn't taken for a company with no staff" {
  with_server(() => {
    reply = send("FIND 1 20 4 0")
    since = checkpoint()
    write_file("staff.csv", "export failed: timeout\n")
    wait(5s)
    expect send("FIND 1 20 4 0") == reply
    expect since.was_logged("--staff: the first row doesn't name the column extension")
  })
}

test "a staff file that has lost its first row puts no name in the log" {
  with_server(() => {
    since = checkpoint()
    write_file("staff.csv", staff_file.lines()[3..].join("\n"))
    wait(5s)
    expect since.was_logged("--staff") and not since.was_logged("Secret")
  })
}

test "phones that ask during a reload each get the old page or the new one" {
  with_server(() => {
    earlier = send("FIND 1 20 4 0")
    (replies, _) = simulate(
      only: [],
      () => tasks.all(
        () => tasks.map_index(3, phone => send("FIND 1 20 4 0", "phone-{phone}")),
        () => reload_config([("staff.csv", "{staff_file}105,Ann,Ng,,IT,Paris,yes\n")]),
      ),
    )
    wait(5s)
    later = send("FIND 1 20 4 0")
    expect later.contains("102 Ann Ng/Legal\n105 Ann Ng/IT\n")
    expect replies.all(reply => reply == earlier or reply == later)
  })
}

test "an address that floods the server is ignored until it slows down" {
  with_server(() => {
    replies = tasks.map_index(250, port => ask("FIND {port} 20 1 0", "port-{port}"))
    expect replies.count(reply => not reply.is_empty()) == 200
    wait(1s)
    expect ask("FIND 1 20 1 0") == "PAGE 1 0 3\n104 Robert Jones\n"
  })
}

// Asks from another machine, and so from another address. The reply is empty if none came.
fn send_from(machine: TestHost, request: Str) -> Text {
  machine.run_function(() => {
    :ok(socket) = Udp.connect("10.0.0.1", 8090) else panic("there's no socket for the phone")
    expect Udp.write(socket, request) is :sent
    var reply = List<u8>()
    _ = tasks.limit_waits(100ms, () => Udp.receive(socket, edit reply, 65_535))
    reply.utf8_lossy()
  })
}

fn extensions_in(reply: Str) -> List<Text> { reply.lines()[1..].map(line => copy line.cut(' ').0) }

// A scene's machines are 10.0.0.1 for the server, and then the next addresses as they're named.
data Phones { london: TestHost, paris: TestHost, also_paris: TestHost, stranger: TestHost }

fn with_two_offices(scenario: fn(Phones)) {
  with_server(networks: "10.0.0.2/31,Paris\n10.0.0.4/32,London", () => {
    (paris, also_paris, london) = (host("paris"), host("also-paris"), host("london"))
    scenario(Phones { london, paris, also_paris, stranger: host("stranger") })
  })
}

test "phones that ask at once each get their own office's order, and a stranger nothing" {
  with_two_offices(phones => {
    machines = [phones.london, phones.paris, phones.stranger, phones.also_paris, phones.london]
    replies =
      simulate(only: [], () => tasks.map(machines, machine => send_from(machine, "FIND 1 20 4 0")))
    expect extensions_in(replies[0]) == ["101", "104", "102"]
    expect extensions_in(replies[1]) == ["104", "102", "101"]
    expect replies[2..] == ["", replies[1], replies[0]]
    expect edition_in(replies[0]) != edition_in(replies[1])
  })
}

test "a flood from one address leaves the others answered, even on its own network" {
  with_two_offices(phones => {
    (flooder, allowance) =
      each((phones.london, 200), (phones.also_paris, 200), (phones.stranger, 0))
    replies = tasks.map_index(500, id => {
      // They go in waves, since the simulated socket drops whatever is past 256 unread datagrams.
      _ = tasks.sleep(1ms * (id / 100))
      send_from(if id % 5 == 4 { phones.paris } else { flooder }, "FIND {id} 20 1 0")
    })

    var answered = 0
    for id, reply in replies {
      if id % 5 == 4 {
        expect reply.starts_with("PAGE {id} 0 3 ") and extensions_in(reply) == ["104"]
      } else if not reply.is_empty() {
        answered += 1
      }
    }

    expect answered == allowance
  })
}

test "after its burst, an address is answered 50 times a second" {
  with_two_offices(phones => {
    _ = tasks.map_index(200, id => send_from(phones.paris, "FIND {id} 20 1 0"))
    wait(1s)
    replies = tasks.map_index(100, id => send_from(phones.paris, "FIND {id} 20 1 0"))
    expect replies.count(reply => not reply.is_empty()) == 50
  })
}

const seek_rows: List<Text> = [
  "101,John,Smith,Jack,Sales,London,yes",
  "102,John,Smith,,Engineering,London,yes",
  "103,Jane,Smith,,Finance,Paris,yes",
  "104,Lisa,Allen,,Customer Support,London,yes",
  "105,Wei,Li,,Finance,London,yes",
  "106,Ann,Li,,IT,Paris,yes",
  "107,Robert,Jones,Bob,IT,New York,yes",
  "108,Mary Ann,Baker,,Legal,London,yes",
  "109,Rita,Mitchell,,,London,yes",
  "110,Joe,Smith,,Finance,London,no",
  "111,,Reception,,,Paris,yes",
]

fn with_london_phone(rows: [Text] = seek_rows, scenario: fn()) {
  with_server(networks: "127.0.0.0/8,London", () => {
    _ = reply_for(rows)
    scenario()
  })
}

// The extensions of all the matches, in order.
fn found_by(keys: Str, verb: Str = "SEEK") -> Text {
  reply = send("{verb} 1 24 16 0 {keys}")
  extensions = extensions_in(reply)
  expect reply.starts_with("PAGE 1 0 {extensions.size} ")
  extensions.join(" ")
}

test "SEEK finds someone from an initial and a surname, and FIND doesn't" {
  with_london_phone(() => {
    for keys in ["576484", "576484*"] {
      expect ask("SEEK 1 24 16 0 {keys}")
        == "PAGE 1 0 3\n101 John Smith/Sales\n102 John Smith/Engineering\n103 Jane Smith\n"
    }

    expect found_by("256637") == "107"
    for keys in ["576484", "576484*", "256637"] { expect found_by(keys, "FIND") == "" }
  })
}

test "a * goes between the starts of two names, in either order" {
  with_london_phone(() => {
    for keys in ["56*76", "76*56", "56**076"] { expect found_by(keys) == "101 102 107" }
    expect found_by("52*76") == "101 103"
    for keys in ["6279*266*2", "6279*22"] { expect found_by(keys) == "108" }
    expect found_by("732*") == "111"
    expect found_by("732*7") == ""
    expect found_by("563*76484") == ""
  })
}

test "a # keeps those whose department or site it begins" {
  with_london_phone(() => {
    expect found_by("76484#") == "101 102 103"
    expect found_by("76484#346") == "103"
    expect found_by("76484#566") == "101 102"
    expect found_by("#346") == "105 103"
    expect found_by("#787") == "104"
    for keys in ["#639*9675", "#63909675", "#9675"] { expect found_by(keys) == "107" }
    expect found_by("648#566") == "109"
    expect found_by("648#7") == ""
  })
}

test "a match passes every filter, in any order" {
  with_london_phone(() => {
    for keys in ["#346#727", "#727#346", "#7#346##727#3"] { expect found_by(keys) == "103" }
    expect found_by("76484#346#566") == ""
    expect found_by("#3462623727") == ""  // FINANCEPAR
  })
}

test "a filter adds nothing to a label" {
  with_london_phone(() => {
    expect ask("SEEK 1 24 16 0 76484#364") == "PAGE 1 0 1\n102 John Smith\n"
  })
}

test "in each office, SEEK puts a whole name first, and an initial and a surname last" {
  with_london_phone(() => {
    expect found_by("54") == "105 104 106"
    expect found_by("54", "FIND") == "104 105 106"
    expect found_by("7648") == "101 102 109 103"
    pages = [0, 3, 6].map(offset => send("SEEK 1 24 3 {offset} 7648"))
    expect pages.map(page => extensions_in(page).join(" ")) == ["101 102 109", "103", ""]
    for at, page in pages { expect page.starts_with("PAGE 1 {3 * at} 4 ") }
  })
}

test "a numbered label gives its place in its own request's order" {
  with_london_phone(["4200,Lisa,Allen,,,,yes", "4201,Wei,Li,,,,yes", "4202,Wei,Li,,,,yes"], () => {
    expect ask("SEEK 1 8 4 0 54") == "PAGE 1 0 3\n4201 1) W. Li\n4202 2) W. Li\n4200 L. Allen\n"
    expect ask("FIND 1 8 4 0 54") == "PAGE 1 0 3\n4200 L. Allen\n4201 2) W. Li\n4202 3) W. Li\n"
  })
}

test "with nothing to look for, SEEK's whole reply is FIND's" {
  with_london_phone(() => {
    for keys in ["", "#", "*", "0*1#*#"] {
      expect send("SEEK 1 24 16 0 {keys}") == send("FIND 1 24 16 0")
    }
  })
}

test "a bad SEEK is refused as a bad FIND is" {
  with_server(() => {
    expect ask("SEEK 9 7 4 0 5") == "ERROR 9 bad_columns\n"
    expect ask("SEEK 9 16 33 0 5") == "ERROR 9 bad_rows\n"
    expect ask("SEEK 9 16 4 -1 5") == "ERROR 9 bad_offset\n"
    expect ask("SEEK 9 16 4 0 5a") == "ERROR 9 bad_digits\n"
    expect ask("SEEK 9 16 4 0 5 6") == "ERROR 9 bad_request\n"
    for text in ["SEEK", "SEEK x 16 4 0 5", "seek 9 16 4 0 5"] { expect ask(text) == "" }
    expect ask("SEEK 9 16 4 0 ".pad_end(1025, '*')) == ""
    expect ask("SEEK 9 16 4 0 ".pad_end(1024, '*')).starts_with("PAGE 9 0 3\n")
  })
}

test "an address has one burst for both requests together" {
  with_two_offices(phones => {
    (first, second) = each(("FIND", "SEEK"), ("SEEK", "FIND"))
    replies = tasks.map_index(250, id => {
      _ = tasks.sleep(1ms * (id / 200))
      send_from(phones.paris, "{if id < 200 { first } else { second }} {id} 20 1 0")
    })

    for id, reply in replies { expect reply.is_empty() == (id >= 200) }
  })
}

const nickname_rows: List<Text> = [
  "101,John,Smith,Jack,Sales,London,yes",
  "102,Robert,Jones,Bob; Bobby,IT,London,yes",
  "103,Margaret,Featherstone,Peggy;Meg,Legal,Paris,yes",
  "104,William,Cobb,Bill,Finance,London,yes",
  "105,Edward,Okafor,Big Ted,Sales,Paris,yes",
  "106,,Reception,Front Desk,,London,yes",
  "107,伟,王,Wei,Finance,Paris,yes",
]

fn shown_by(verb: Str, keys: Str, columns: Int = 24) -> List<Text> {
  send("{verb} 1 {columns} 16 0 {keys}").lines()[1..].map(line => copy line)
}

test "someone whom only a nickname finds is shown by it" {
  verb = each("FIND", "SEEK")
  with_london_phone(nickname_rows, () => {
    for keys in ["5225", "52"] { expect shown_by(verb, keys) == ["101 Jack Smith"] }
    expect shown_by(verb, "5") == ["102 Robert Jones", "101 John Smith"]
    expect shown_by(verb, "56637") == ["102 Robert Jones"]
    expect shown_by(verb, "56637262") == ["102 Bob Jones"]
    expect shown_by(verb, "") == [
      "104 William Cobb",
      "102 Robert Jones",
      "106 Reception",
      "101 John Smith",
      "103 Margaret Featherstone",
      "105 Edward Okafor",
      "107 伟 王",
    ]
  })
}

test "the first nickname that finds someone is shown, and all of it" {
  with_london_phone(nickname_rows, () => {
    expect shown_by("FIND", "262") == ["104 William Cobb", "102 Bob Jones"]
    expect shown_by("SEEK", "262") == ["102 Bob Jones", "104 William Cobb"]
    for verb in ["FIND", "SEEK"] {
      expect shown_by(verb, "2622") == ["104 William Cobb", "102 Bobby Jones"]
      expect shown_by(verb, "24") == ["104 Bill Cobb", "105 Big Ted Okafor"]
      expect shown_by(verb, "833") == ["105 Big Ted Okafor"]
    }
  })
}

test "SEEK shows a nickname that was typed as an initial, around a * or before a filter" {
  with_london_phone(nickname_rows, () => {
    for keys in ["256637", "26*56", "56*26"] { expect shown_by("SEEK", keys) == ["102 Bob Jones"] }
    expect shown_by("SEEK", "756637") == ["102 Robert Jones"]
    expect shown_by("SEEK", "576484") == ["101 John Smith"]
    expect shown_by("SEEK", "5225#725") == ["101 Jack Smith"]
    expect shown_by("SEEK", "#725") == ["101 John Smith", "105 Edward Okafor"]
  })
}

test "a nickname is shortened as a given name is" {
  verb = each("FIND", "SEEK")
  with_london_phone(nickname_rows, () => {
    expect shown_by(verb, "734", 16) == ["103 Pe. Featherstone"]
    expect shown_by(verb, "634", 16) == ["103 Meg Featherstone"]
    expect shown_by(verb, "6", 16) == ["103 Ma. Featherstone", "105 Edward Okafor"]
    expect shown_by(verb, "734", 8) == ["103 P. Feat."]
  })
}

test "a nickname doesn't replace an only name, or a given name that's not on the keypad" {
  verb = each("FIND", "SEEK")
  others: List<Text> = [
    "108,Cher,-,Queen,,,yes", "109,-,Prince,Nelson,,,yes", "110,10,Lab,Ten,,,yes",
  ]
  with_london_phone(nickname_rows + others, () => {
    expect shown_by(verb, "37668") == ["106 Reception"]
    expect shown_by(verb, "934") == ["107 伟 王"]
    expect shown_by(verb, "78336") == ["108 Cher"]
    expect shown_by(verb, "635766") == ["109 Prince"]
    expect shown_by(verb, "836") == ["110 10 Lab"]
  })
}

// Has the server take these files, at startup or by a reload. Returns what it logged about them.
fn load_files(staff: [u8], offices: [u8] = "network,site\n127.0.0.0/8,\n") -> List<Text> {
  since = checkpoint()
  write_file("staff.csv", staff)
  write_file("offices.csv", offices)
  if each(true, false) { start([]) } else { wait(5s) }
  since.log_lines().filter(line => line.contains("--staff") or line.contains("--offices"))
}

fn everyone_shown() -> List<Text> { shown_by("FIND", "") }

test "a line break after a column's name doesn't empty the phones" {
  broken = first_row.replace("site", "\"site\n\"")
  with_server(() => {
    expect load_files("{broken}\n101,John,Smith,,Sales,London,yes\n") == []
    expect everyone_shown() == ["101 John Smith"]
  })
}

// Checks that this offices file is accepted, and puts the phone in London.
fn expect_london_office(offices: [u8]) {
  staff = staff_of(["101,John,Smith,,Sales,London,yes", "102,Bo,Ng,,IT,Oslo,yes"])
  with_server(networks: "127.0.0.0/8,Oslo", () => {
    expect load_files(staff, offices) == []
    expect everyone_shown() == ["101 John Smith", "102 Bo Ng"]
  })
}

test "a line break after a column's name doesn't get the offices file refused" {
  expect_london_office("network,\"site\n\"\n127.0.0.0/8,London\n")
}

const rows_with_two_phones =
  "101,John,Smith,,Sales,London,no,555,556\n102,Bo,Ng,,IT,London,yes,557,558\n"

test "two other columns with one name don't get the staff file refused" {
  with_server(() => {
    expect load_files("{first_row}{each(",phone,phone", ", , ")}\n{rows_with_two_phones}") == []
    expect everyone_shown() == ["102 Bo Ng"]
  })
}

test "a column that the server reads can't be named twice, and the log says which" {
  with_server(() => {
    reply = send("FIND 1 20 4 0")
    since = checkpoint()
    write_file("staff.csv", "{first_row},site,note\n{rows_with_two_phones}")
    wait(5s)
    expect send("FIND 1 20 4 0") == reply
    expect since.was_logged("the column site,") and not since.was_logged("extension")

    outcome = run_command(arguments)
    expect outcome.exit_code == 2
    expect outcome.stderr.contains("the column site,") and not outcome.stderr.contains("extension")
  })
}

test "two other columns with one name don't get the offices file refused" {
  expect_london_office("network,site,note,note\n127.0.0.0/8,London,a,b\n")
}

test "another column's name doesn't even have to be UTF-8" {
  if each(true, false) {
    expect_london_office(raw_bytes("T%E9l%E9phone,network,site\n555,127.0.0.0/8,London\n"))
  } else {
    with_server(() => {
      expect load_files(raw_bytes("{first_row},T%E9l%E9phone,note\n{rows_with_two_phones}")) == []
      expect everyone_shown() == ["102 Bo Ng"]
    })
  }
}

test "a stray quote doesn't keep someone on the phones whose name has a comma" {
  file = staff_of([
    `101,John,"Smith, Jr.",,Sales,London,yes`,
    `101,John,"Smith, Jr.","Jack,Sales,London,no`,
    "101,Mary,Smith,,Sales,London,yes",
    "102,Bo,Ng,,IT,London,yes",
  ])
  with_server(() => {
    expect load_files(file)
      == ["--staff: 1 row was left out", "--staff: line 3: a quote isn't closed"]
    expect everyone_shown() == ["102 Bo Ng", "101 Mary Smith"]
  })
}

test "a damaged row unlists its person, whatever the damage and whatever it says" {
  damaged = each(
    `101,John,Smith,"Jack,"Sales, EMEA",London,no,"left, May"`,
    "101,John,Smith,,Sales, EMEA,London,no,left, May",
    "101,JOHN,SMITH,Sales,London,no,",
    "101,John,Smith,,Sales,London,maybe,",
  )
  file = """
    {first_row},notes
    101,John,Smith,,Sales,London,yes,
    {damaged}
    105,John,Smith,,IT,London,yes,
    101,Jo,Smith,,IT,London,yes,

    """
  with_server(() => {
    logged = load_files(file)
    expect logged.size == 2 and logged[1].starts_with("--staff: line 3: ")
    expect everyone_shown() == ["101 Jo Smith", "105 John Smith"]
  })
}

test "a stray quote doesn't keep someone on the phones whose address has two lines" {
  file = """
    extension,given,surname,nicknames,department,site,address,listed
    101,John,Smith,,Sales,London,,yes
    101,John,Smith,Jack",Sales,London,"1 High St
    London",no

    """
  with_server(() => {
    expect load_files(file).has("--staff: line 3: an unquoted cell contains a quote")
    expect everyone_shown() == []
  })
}

test "two stray quotes don't lose an unlisting, and are logged" {
  file = """
    {first_row},notes
    101,John,Smith,,Sales,London,yes,
    102,Ann,Lee,,IT,London,yes,"temp
    101,John,Smith,,Sales,London,no,
    103,Bo,Ng,,IT,London,yes,monitor 24"
    104,Cy,Oh,,IT,London,yes,"Desk 4, floor 2
    Away on Fridays"

    """
  with_server(() => {
    logged = load_files(file)
    expect everyone_shown() == ["104 Cy Oh"]
    expect logged == [
      "--staff: 1 row was left out",
      "--staff: line 3: a cell seems to hold other rows, so look for a stray quote",
    ]
  })
}

test "nobody loses their name just because it runs together like another match's" {
  eric = staff_of(["101,Eric,Alexander,,IT,London,yes", "102,Erica,Lexington,,IT,London,yes"])
  maria = staff_of(["101,Maria,Nelson,,IT,London,yes", "102,Marian,Elsom,,Sales,London,yes"])
  with_server(() => {
    expect load_files(eric) == []
    expect shown_by("FIND", "3742", 8) == ["101 E. Alex.", "102 E. Lexi."]
    expect load_files(maria) == []
    expect shown_by("FIND", "", 8) == ["102 M. Elsom", "101 M. Nels."]
  })
}
