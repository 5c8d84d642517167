// For the tests that run the real main on a simulated network and clock. These helpers play the
// administrator and the phones.
import server/scenarios {
  checkpoint, reload_config, run_command, start, udp_connect_to, wait, write_bytes, write_file,
}
import /src/main
import /src/samples { first_row, raw_bytes }

pub const arguments = "--listen 0.0.0.0:8090 --staff staff.csv --offices offices.csv"

pub fn staff_of(rows: [Text]) -> Text { "{first_row}\n{rows.join("\n")}\n" }

pub const usual_staff = staff_of([
  "101,John,Smith,Jack,Sales,London,yes",
  "102,Ann,Ng,,Legal,Paris,yes",
  "103,Sam,Secret,,Legal,London,no",
  "104,Robert,Jones,Bob,IT,Paris,yes",
])

// An offices file that gives this site to the phone that `send` plays.
pub fn phone_in(site: Str) -> Text { "network,site\n127.0.0.0/8,{site}\n" }

pub fn with_server(staff: Str = usual_staff, offices: Str = phone_in("Paris"), scene: fn()) {
  scenarios.run(
    main.main,
    settings: arguments.words().list(),
    files: [("staff.csv", staff), ("offices.csv", offices)],
    scene,
  )
}

// Checks that the server won't start with these files, and returns what it says. With no `staff`,
// that file is missing.
pub fn refusal_of(staff: Str?, offices: Str = phone_in("Paris")) -> Text {
  var said = ""
  scenarios.run(main.main, autostart: false, () => {
    if staff is some(text) { write_file("staff.csv", text) }
    write_file("offices.csv", offices)
    outcome = run_command(arguments)
    expect outcome.exit_code == 2
    said = outcome.stderr
  })

  said
}

// The ways in which a server comes to read its files.
pub type Load = noticing | sighup | restart

// Replaces either file or both, as `raw_bytes` writes them, and has the server read them. Returns
// the lines that it logged about either file.
pub fn load(staff: Str? = none, offices: Str? = none, by: Load = :noticing) -> List<Text> {
  since = checkpoint()
  if staff is some(text) { write_file("staff.csv", raw_bytes(text)) }
  if offices is some(text) { write_file("offices.csv", raw_bytes(text)) }
  match by {
    :noticing => wait(5s)
    :sighup => reload_config([])
    :restart => start([])
  }

  since.log_lines().filter(line => line.contains("--staff") or line.contains("--offices"))
}

// Sends a datagram, and returns the reply, which is empty if none came.
pub fn send(request: [u8], phone: Str = "phone") -> Text {
  udp_connect_to(phone, 8090)
  write_bytes(phone, request, 100ms).bytes().utf8_lossy()
}

// Each entry is a whole line, such as "101 John Smith".
pub data Page { total: Int, edition: Text, entries: List<Text> }

pub fn Page.extensions(self) -> Text { @entries.map(entry => copy entry.cut(' ').0).join(" ") }

// Takes a reply apart. It has to be exactly a page with the request's id and offset, and with as
// many entries as the total and the request's rows call for.
pub fn read_page(reply: Str, request: Str) -> Page {
  (id, rows, offset) = (number_at(1, request), number_at(3, request), number_at(4, request))
  total = number_at(3, reply)
  edition = reply.words().get(4) else panic("a page has an edition")
  entries = reply.lines()[1..].map(line => copy line)
  expect reply
    == "PAGE {id} {offset} {total} {edition}\n" + entries.map(line => "{line}\n").join("")
  expect entries.size == (total - offset).clamp(0, rows)
  Page { total, edition, entries }
}

fn number_at(at: Int, text: Str) -> Int {
  text.words().get(at)?.to_int() else panic("a number is missing")
}

pub fn ask(request: Str) -> Page { read_page(send(request), request) }

// A page with room for all the matches.
pub fn look_up(verb: Str = "FIND", keys: Str = "", columns: Int = 24) -> Page {
  ask("{verb} 1 {columns} 32 0 {keys}")
}
