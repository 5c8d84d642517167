// Tries the built server on real sockets, with as many people as it allows. It runs in an empty
// folder, with the program's path in PROGRAM and a free port in PORT.
import exec
import io
import net
import settings
import tasks

const sample_staff: Str = embed "../sample/staff.csv"
const header = "{sample_staff.lines()[0]}\n"

const people = 100_000
const long_names = 200
const flood_size = 100

// The costliest labels are those of namesakes whose long departments and sites differ only at the
// end, since every abbreviation is tried and none will do. Their names are on the 9 key.
fn staff_file() -> Text {
  long = "w".repeat(197)

  // The last row unlists him, so he doesn't count toward the limit.
  var text = "{header}7,Wes,Ward,,,,yes\n"
  for n in 0..people {
    if n < long_names {
      text.add("{n},{long}www,{long}www,,{long}{n / 10},{long}{n % 10},yes\n")
    } else {
      text.add("{n},John,Smith,Jack,Team {n / 100},Site {n % 100},yes\n")
    }
  }

  text + ",Will,West,,,,no\n7,Wes,Ward,,,,no\n"
}

fn check_paging(phone: Phone) {
  var extensions = Set<Text>(), labels = Set<Text>()
  for offset in 0..long_names by 32 {
    reply = ask(phone, "FIND {offset} 80 32 {offset} 9")
    if not reply.starts_with("PAGE {offset} {offset} {long_names} ") { panic("wrong count") }
    for line in reply.lines()[1..] {
      (extension, rest) = line.cut(' ')
      label = rest else panic("a line has no label")
      if label.size > 80 { panic("a label is too wide") }
      if not extensions.add(extension) or not labels.add(label) { panic("an entry is repeated") }
    }
  }

  if extensions.size != long_names { panic("someone is missing") }
}

fn check_lookup(phone: Phone, id: Int) {
  reply = ask(phone, "FIND {id} 40 4 0 522576484")
  if not reply.starts_with("PAGE {id} 0 {people - long_names} ") { panic("wrong count") }
  if reply.lines()[1] != "207 Jack Smith/Team 2/Site 7" { panic("wrong first entry") }
}

fn john_smiths(nicknames: Str = "", workplace: fn(Int) -> Text) -> Text {
  header + List.filled_by(people, n => "{n},John,Smith,{nicknames},{workplace(n)},yes\n").join("")
}

// Everyone matches these keys. Each request's best time counts, since the machine may be busy.
fn check_seek_speed(phone: Phone, keys: Str) {
  var find = 1h, seek = 1h
  for _ in 0..7 {
    find = min(find, time_to_count_everyone(phone, "FIND 1 24 1 0"))
    seek = min(seek, time_to_count_everyone(phone, "SEEK 1 24 1 0 {keys}"))
  }

  if seek > find * 4 { panic("a SEEK is much slower than a FIND") }
}

fn time_to_count_everyone(phone: Phone, request: Str) -> Duration {
  start = Clock.monotonic()
  if not ask(phone, request).starts_with("PAGE 1 0 {people} ") { panic("wrong count") }
  Clock.monotonic() - start
}

const wordy_department = "Research Development Customer Support Europe Middle Eastern Africa"

// Spellings of that, from each of its first words on.
const wordy_filters: List<Text> = [
  "7373272433835676",
  "3383567636828786",
  "2878663778776783",
  "7877678387673643",
  "3876736433533278",
  "6433533278376237",
]

fn check_seek_speeds() {
  with_server(john_smiths(_ => "Sales,London"), port => {
    for keys in ["#7".repeat(500), "5{"*".repeat(990)}76", "#".repeat(1000), "5*6*4*6*7*6*4*8*4"] {
      check_seek_speed(new_phone("127.0.0.1", port), keys)
    }
  })

  // Only the last nickname finds anyone.
  with_server(john_smiths("Johnny;Jock;Jack", _ => "Sales,London"), port => {
    for keys in ["5*2*2*5*7*6*4*8*4", "76{"*".repeat(990)}52"] {
      check_seek_speed(new_phone("127.0.0.1", port), keys)
    }
  })

  // No two people share a department, and no filter is repeated.
  with_server(john_smiths(n => "{wordy_department} Team {n},London"), port => {
    starts = wordy_filters.flat_map(filter => List.filled_by(16, last => "#{filter[..last + 1]}"))
    check_seek_speed(new_phone("127.0.0.1", port), starts.join(""))
  })
}

// Everyone shares an extension, and as many rows again are damaged. Those unlist every other
// person.
fn check_damaged_rows() {
  var text: Text = header
  for n in 0..people {
    text.add("1,John,Smith{n},,,,yes\n1,{if n % 2 == 0 { "John" } else { "Jo" }},Smith{n},no\n")
  }

  // Two stray quotes take the last of them off too.
  between = "1,John,Smith{people - 1},,,,yes\n".repeat(people)
  text.add("2,Al,Ng,\"Big,,,yes\n{between}3,Bo,Li,B\",,,yes\n")
  with_server(text, port => {
    reply = ask(new_phone("127.0.0.1", port), "FIND 1 24 1 0")
    if not reply.starts_with("PAGE 1 0 {people / 2 - 1} ") { panic("wrong count") }
  })
}

// The flood is within the rate limit, and is seconds of work. Another phone doesn't wait for it.
fn check_flood(flooders: [Phone], other: Phone) {
  flood(flooders, flood_size, "40 4 0 5")
  check_lookup(other, 1)

  var answered = 0, replies = List<u8>()
  while Udp.receive_now(flooders[0].socket, edit replies, 65_535) is :ok(_, _) { answered += 1 }
  if answered > flood_size / 2 { panic("a flood was answered ahead of another phone") }
}

// Each address asks just once, but together that's over a minute's work. An edit doesn't wait for
// it.
fn check_unlisting_in_flood(flooders: [Phone], other: Phone) {
  flood(flooders, 1, "40 32 0 5")
  io.save("staff.csv", "{header}207,John,Smith,Jack,Team 2,Site 7,no\n")
  for _ in 0..15 {
    send(other, "FIND 1 40 4 0 5")
    _ = tasks.sleep(1s)
    var replies = List<u8>()
    while Udp.receive_now(other.socket, edit replies, 65_535) is :ok(_, _) {}
    if replies.contains("PAGE 1 0 0 ") { return }
  }

  panic("a flood held up an edit")
}

fn flood(flooders: [Phone], requests: Int, query: Str) {
  for flooder in flooders {
    for id in 0..requests {
      send(flooder, "{if id % 2 == 0 { "FIND" } else { "SEEK" }} {id} {query}")
    }

    _ = tasks.sleep(100us * requests)  // Otherwise the system may drop them before they're read.
  }
}

fn many_phones(count: Size, server_port: net.Port) -> List<Phone> {
  List.filled_by(count, n => new_phone(net.any_host("127.1.{n / 250}.{n % 250 + 1}"), server_port))
}

data Phone { socket: net.Socket, server_port: net.Port }

fn new_phone(address: net.Host, server_port: net.Port) -> Phone {
  :ok(socket) = Udp.listen(address, 0) else panic("there's no socket for the phone")
  Phone { socket, server_port }
}

fn send(phone: Phone, request: Str) {
  if Udp.send(phone.socket, "127.0.0.1", phone.server_port, request) is not :sent {
    panic("the request wasn't sent")
  }
}

fn ask(phone: Phone, request: Str) -> Text {
  send(phone, request)
  var reply = List<u8>()
  outcome = tasks.limit_waits(20s, () => Udp.receive(phone.socket, edit reply, 65_535))
  if outcome is not :ok(_, _) { panic("the server didn't reply") }
  reply.into_text() else panic("the reply isn't UTF-8")
}

// The server gets two cores, and a service's usual limit on open files, whatever this machine has.
fn with_server(staff: Str = staff_file(), check: fn(net.Port) fails io.Error) {
  program = Env.get("PROGRAM") else panic("PROGRAM isn't set")
  port = settings.port("PORT") else panic("PORT isn't set")
  io.save("staff.csv", staff)
  io.save("offices.csv", "network,site\n127.0.0.0/8,Site 7\n")
  command = exec.any_program(program, [
    "--listen",
    "127.0.0.1:{port}",
    "--staff",
    "staff.csv",
    "--offices",
    "offices.csv",
  ])
  options = exec.Start {
    output: :pipe,
    error: :inherit,
    limits: [exec.ResourceLimit { resource: :files, soft: 1024, hard: 1024 }],
    settings: [exec.EnvVar { name: "STET_CORES", value: "2" }],
  }

  :started(server) = exec.start(command, options) else panic("the server didn't start")
  if Exec.stream(server, :output)?.next() is none { panic("the server didn't start") }

  check(port)

  // Most of a flood may still be waiting.
  if exec.stop(server, :term, 10s) is not :exited(0) { panic("the server didn't stop cleanly") }
}

fn main() {
  with_server(port => {
    check_paging(new_phone("127.0.0.1", port))
    addresses: List<net.Host> = ["127.0.1.1", "127.0.1.2", "127.0.1.3", "127.0.1.4", "127.0.1.5"]
    _ = tasks.map_index(50, id => check_lookup(new_phone(addresses[id % addresses.size], port), id))
  })

  check_seek_speeds()
  check_damaged_rows()

  // The largest flood has more requests than the server will hold.
  for addresses in [1, 10, 60] {
    with_server(port => check_flood(many_phones(addresses, port), new_phone("127.0.0.3", port)))
  }

  with_server(
    port => check_unlisting_in_flood(many_phones(800, port), new_phone("127.0.0.3", port))
  )
}
