// Tries the built server on real sockets, with as many people as it allows. It runs in an empty
// folder, with the program's path in PROGRAM and a free port in PORT.
import exec
import io
import net
import settings
import tasks

const header = "extension,given,surname,nicknames,department,site,listed\n"

const people = 100_000
const long_names = 200
const flood_size = 100

// The costliest labels are those of namesakes whose long departments and sites differ only at the
// end, since every abbreviation is tried and none will do. Their names are on the 9 key.
fn staff_file() -> Text {
  long = "w".repeat(197)
  var text: Text = header
  for n in 0..people {
    if n < long_names {
      text.add("{n},{long}www,{long}www,,{long}{n / 10},{long}{n % 10},yes\n")
    } else {
      text.add("{n},John,Smith,Jack,Team {n / 100},Site {n % 100},yes\n")
    }
  }

  text + ",Will,West,,,,no\n"
}

fn check_paging(phone: Phone) {
  var extensions = Set<Text>(), labels = Set<Text>()
  for offset in 0..long_names by 32 {
    reply = ask(phone, "FIND {offset} 80 32 {offset} 9")
    if not reply.starts_with("PAGE {offset} {offset} {long_names} ") { panic("wrong count") }
    for line in reply.lines()[1..] {
      (extension, rest) = line.cut(' ')
      label = rest else panic("a line has no label")
      if label.size > 80 { panic("a label is too wide") }
      if not extensions.add(extension) or not labels.add(label) { panic("an entry is repeated") }
    }
  }

  if extensions.size != long_names { panic("someone is missing") }
}

fn check_lookup(phone: Phone, id: Int) {
  reply = ask(phone, "FIND {id} 40 4 0 522576484")
  if not reply.starts_with("PAGE {id} 0 {people - long_names} ") { panic("wrong count") }
  if reply.lines()[1] != "207 John Smith/Team 2/Site 7" { panic("wrong first entry") }
}

// The flood is within the rate limit, and is seconds of work. Another phone doesn't wait for it.
fn check_flood(flooder: Phone, other: Phone) {
  for id in 0..flood_size { send(flooder, "FIND {id} 40 4 0 5") }
  check_lookup(other, 1)

  var answered = 0, replies = List<u8>()
  while Udp.receive_now(flooder.socket, edit replies, 65_535) is :ok(_, _) { answered += 1 }
  if answered > flood_size / 2 { panic("a flood was answered ahead of another phone") }
}

data Phone { socket: net.Socket, server_port: net.Port }

fn new_phone(address: net.Host, server_port: net.Port) -> Phone {
  :ok(socket) = Udp.listen(address, 0) else panic("there's no socket for the phone")
  Phone { socket, server_port }
}

fn send(phone: Phone, request: Str) {
  if Udp.send(phone.socket, "127.0.0.1", phone.server_port, request) is not :sent {
    panic("the request wasn't sent")
  }
}

fn ask(phone: Phone, request: Str) -> Text {
  send(phone, request)
  var reply = List<u8>()
  outcome = tasks.limit_waits(20s, () => Udp.receive(phone.socket, edit reply, 65_535))
  if outcome is not :ok(_, _) { panic("the server didn't reply") }
  reply.into_text() else panic("the reply isn't UTF-8")
}

fn main() {
  program = Env.get("PROGRAM") else panic("PROGRAM isn't set")
  port = settings.port("PORT") else panic("PORT isn't set")
  io.save("staff.csv", staff_file())
  io.save("offices.csv", "network,site\n127.0.0.0/8,Site 7\n")
  command = exec.any_program(program, [
    "--listen",
    "127.0.0.1:{port}",
    "--staff",
    "staff.csv",
    "--offices",
    "offices.csv",
  ])
  :started(server) = exec.start(command, exec.Start { output: :pipe, error: :inherit })
    else panic("the server didn't start")
  if Exec.stream(server, :output)?.next() is none { panic("the server didn't start") }

  check_paging(new_phone("127.0.0.1", port))
  addresses: List<net.Host> = ["127.0.1.1", "127.0.1.2", "127.0.1.3", "127.0.1.4", "127.0.1.5"]
  _ = tasks.map_index(50, id => check_lookup(new_phone(addresses[id % addresses.size], port), id))
  check_flood(new_phone("127.0.0.2", port), new_phone("127.0.0.3", port))

  // Most of the flood is still waiting.
  if exec.stop(server, :term, 10s) is not :exited(0) { panic("the server didn't stop cleanly") }
}
