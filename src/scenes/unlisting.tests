// Who is unlisted, and that no reply has a trace of them.
import server/scenarios { checkpoint, send_sigterm, start }
import ./helpers { ask, load, look_up, send, staff_of, usual_staff, with_server }

with scenarios

// Spellings that have the same `group` are one name.
table Spelling    | cells: Str           | group: Int {
  ann_lee         | "Ann,Lee"            | 1
  accented        | " ANN ,Lée"          | 1
  punctuated      | "A-nn,L e\u{200b}e." | 1
  reversed        | "Lee,Ann"            | 2
  split_elsewhere | "An,Nlee"            | 3
  other_given     | "Bo,Lee"             | 4
  other_surname   | "Ann,Ng"             | 5
  given_only      | "Lee,-"              | 6
  surname_only    | ",Lee"               | 6
}

table Extension | cell: Str {
  first         | "102"
  padded        | " 102 "
  second        | "102#"
  blank         | ""
}

// Nicknames, a department and a site, and whether a listed row may have them.
table OtherCells  | cells: Str                   | are_good: Bool {
  plain           | ",IT,Oslo"                   | true
  quoted          | `Annie,"Sales, North",Paris` | true
  line_break      | ",\"Sales\nNorth\","         | false
  bare_comma      | ",Sales, North,Oslo"         | false
  bare_cr         | ",Sales\rNorth,"             | false
  in_latin_1      | `,"Sales, North",A%FF`       | false
  bare_quote      | `Big "A","Sales, North",`    | false
  stray_quote     | `"Big" A,,`                  | false
  undoubled_quote | `"Big "A", Annie",,`         | false
  unclosed_quote  | `"Annie,,`                   | false
}

table ListedCell | cell: Str {
  yes            | "yes"
  upper_yes      | "YES"
  no             | "no"
  padded_no      | " No "
  mistyped       | "maybe"
}

data StaffRow { extension: Extension, spelling: Spelling, others: OtherCells, listed: ListedCell }

fn StaffRow.text(self) -> Text {
  "{@extension.cell},{@spelling.cells},{@others.cells},{@listed.cell}"
}

fn StaffRow.person(self) -> (Str, Int) { (@extension.cell.trim(), @spelling.group) }

fn StaffRow.says(self, word: Str) -> Bool { @listed.cell.trim().lower_ascii() == word }

fn StaffRow.is_damaged(self) -> Bool {
  @listed is :mistyped or @others is not :plain | :quoted | :line_break
}

// Whether the names of one group of spellings all stand on a line with another's.
table stands_on(person: Int, line: Int) -> Bool {
  1 or 2 | 1 or 2      => true
  6      | 1 or 2 or 4 => true
  _      | _           => person == line
}

fn StaffRow.unlists(self, other: StaffRow) -> Bool {
  if not @is_damaged() { return @says("no") and @person() == other.person() }
  @person().0 == other.person().0 and stands_on(other.spelling.group, @spelling.group)
}

test "a row that says no unlists the same person's other row, in any order" {
  var rows: List<Text> = ["101,John,Smith,,Sales,Oslo,yes"]
  with_server(staff_of(rows), () => {
    alone = ask("FIND 1 16 8 0")
    expect alone.entries == ["101 John Smith"]
    rows.insert(each(0..2), "102,Ann,Lee,,IT,Oslo,yes")
    rows.insert(each(0..3), "102,ANN,Lée,Annie,Legal,Paris,NO")
    expect load(staff_of(rows)) == []
    expect ask("FIND 1 16 8 0") == alone
  })
}

test "an unlisted person's namesake stays, and so does whoever shares their extension" {
  with_server(() => {
    _ = load(staff_of([
      "102,Ann,Lee,,IT,Oslo,yes",
      "102,Ann,Lee,,IT,Oslo,no",
      "105,Ann,Lee,,Sales,Oslo,yes",
      "102,Bo,Ng,,IT,Oslo,yes",
      ",Bo,Ng,,IT,Oslo,no",
    ]))
    expect ask("FIND 1 16 8 0").entries == ["105 Ann Lee", "102 Bo Ng"]
  })
}

test "a row that says no unlists its person, whatever its other cells hold" {
  with_server(() => {
    for others in OtherCells.all {
      _ = load(staff_of(["102,Ann,Lee,{others.cells},no", "102,Ann,Lee,,,,yes"]))
      expect look_up().total == 0
    }
  })
}

test "a reply is what it would be if none of an unlisted person's rows were in the file" (
  rows: List<StaffRow>,
) {
  kept = rows.filter(row => not rows.any(other => other.unlists(row)))
  shown = Set.of(
    kept
      .filter(row => row.says("yes") and row.others.are_good and row.extension is not :blank)
      .map(row => (row.extension is :second, row.spelling, row.others))
  )
  with_server(() => {
    _ = load(staff_of(rows.map(row => row.text())))
    page = look_up(columns: 16)
    expect page.total == shown.size
    _ = load(staff_of(kept.map(row => row.text())))
    expect look_up(columns: 16) == page
  })
}

test "an unlisted namesake changes no byte of a reply, even after a restart" {
  with_server(() => {
    reply = send("FIND 1 20 4 0")
    expect load("{usual_staff}105,John,Smith,,Legal,Paris,no\n", by: :sighup) == []
    expect send("FIND 1 20 4 0") == reply

    send_sigterm()
    start([])
    expect send("FIND 1 20 4 0") == reply
  })
}

test "no reply tells that there are unlisted staff, whatever is asked" {
  // They come before and after the others, and would be look-alikes or share an extension.
  crowded = usual_staff.replace("listed\n", "listed\n100,Ann,Ng,,IT,Paris,no\n")
    + "101,Jon,Smyth,Bob,Sales,London,no\n,,,,,,no\n"
  bare = usual_staff.replace("103,Sam,Secret,,Legal,London,no\n", "")
  var requests: List<Text> = ["FIND 1 7 1 0 732738", "FIND 1 20 1 0 Secret"]
  for digits in ["", "2", "266", "5", "566", "7", "726", "732738"] {
    for screen in ["8 1 0", "8 1 1", "8 1 3", "20 32 0"] {
      requests.push("FIND 1 {screen} {digits}")
    }
  }

  for keys in ["", "264", "5*76", "76984", "7732738", "#48", "#534#566", "64#727"] {
    for screen in ["8 1 0", "8 1 1", "20 32 0"] { requests.push("SEEK 1 {screen} {keys}") }
  }

  with_server(() => {
    worlds = [bare, crowded].map(file => {
      since = checkpoint()
      expect load(file, by: :sighup) == [] and not since.was_logged("failed")
      requests.map(request => send(request))
    })

    expect not worlds[0].has("")
    expect worlds[0] == worlds[1]
  })
}
