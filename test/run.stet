// Tries the built server on a real socket. It runs in an empty folder, with the program's path in
// PROGRAM and a free port in PORT.
import exec
import io
import net
import settings
import tasks

const header = "extension,given,surname,nicknames,department,site,listed\n"

fn ask(phone: net.Socket, request: Str) -> Text {
  if Udp.write(phone, request) is not :sent { panic("the request wasn't sent") }
  var reply = List<u8>()
  outcome = tasks.limit_waits(20s, () => Udp.receive(phone, edit reply, 65_535))
  if outcome is not :ok(_, _) { panic("the server didn't reply") }
  reply.into_text() else panic("the reply isn't UTF-8")
}

fn main() {
  program = Env.get("PROGRAM") else panic("PROGRAM isn't set")
  port = settings.port("PORT") else panic("PORT isn't set")
  io.save("staff.csv", "{header}101,Ann,Ng,,,,yes\n")
  io.save("offices.csv", "network,site\n127.0.0.0/8,Oslo\n")
  command = exec.any_program(program, [
    "--listen",
    "127.0.0.1:{port}",
    "--staff",
    "staff.csv",
    "--offices",
    "offices.csv",
  ])
  :started(server) = exec.start(command, exec.Start { output: :pipe, error: :inherit })
    else panic("the server didn't start")
  if Exec.stream(server, :output)?.next() is none { panic("the server didn't start") }

  :ok(phone) = Udp.connect("127.0.0.1", port) else panic("there's no socket for the phone")
  if not ask(phone, "FIND 1 16 4 0").ends_with("\n101 Ann Ng\n") { panic("wrong page") }

  if exec.stop(server, :term, 10s) is not :exited(0) { panic("the server didn't stop cleanly") }
}
