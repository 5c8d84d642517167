// A UDP directory for desk phones. README.md describes its files and its protocol.
import addr
import cli
import cores
import io
import net
import serving
import tasks
import server/rate
import ./company { Company, Current, Files, Latest }
import ./lookup
import ./protocol { Request }
import ./turns

const max_request_bytes = 1024

// Far more than fingers can press. It keeps a faulty phone from crowding out the others, and limits
// the replies that forged requests can aim at one address.
const requests_per_address = rate.Rate { name: "requests", n: 50, per: 1s, burst: 200 }

data Options is cli.Cli {
  listen: net.Address,  // where phones send their requests
  staff: cli.File,      // the CSV file of people
  offices: cli.File,    // the CSV file of the networks that phones are on
}

data Datagram { sender: net.Peer, bytes: List<u8> }

// A datagram that has been read as a request.
type Call { datagram: Datagram, address: addr.Addr, request: Request }
  claim @datagram.sender.endpoint() is some(sender) and sender.address == @address
  claim protocol.parse_request(@datagram.bytes) == @request

// Nothing is sent but by `answer`, so its claims cover all that leaves the server.
claim never uses Udp except [Udp.listen, Udp.receive, answer]

// Whether this is the reply that the company owes to the datagram. A stranger is owed none.
spec fn is_owed(reply: [u8], datagram: Datagram, company: Company) -> Bool {
  sender = datagram.sender.endpoint() else return false
  office = company.offices.site_of(sender.address) else return false
  request = protocol.parse_request(datagram.bytes) else return false
  match request {
    :query(id, query) =>
      protocol.reads_as_page(reply, id, query.offset, lookup.page(company.directory, office, query))
    :refused(id, refusal) => reply == protocol.error_reply(id, refusal)
  }
}

fn answer(socket: net.Socket, call: Call) {
  claim before Udp.reply(_, receiver, sent) {
    receiver == call.datagram.sender
      and last Current.get returned company
      and is_owed(sent, call.datagram, company)
  }

  claim Udp.reply.calls.size <= 1
  claim never uses Udp except [Udp.reply]

  // The office is looked up again, since a reload may have changed it while the call was waiting.
  current = Current.get()
  office = current.offices.site_of(call.address) else return
  reply = match call.request {
    :query(id, query) => {
      // Datagrams go on being read during a long lookup, so that a flood can't fill the socket.
      page = cores.compute(() => lookup.page(current.directory, office, query)) else return
      protocol.page_reply(id, query.offset, page)
    }
    :refused(id, refusal) => protocol.error_reply(id, refusal)
  }

  // If the reply is lost, the phone asks again.
  _ = Udp.reply(socket, call.datagram.sender, reply)
}

// Returns none for a datagram that's owed no reply, so that it uses up no allowance and no turn.
fn admit(take datagram: Datagram) -> Call? {
  claim if result is some(call) { identical(call.datagram, old datagram) }

  // A stranger gets no reply at all, so a forged address can't aim replies outside the company.
  address = (try datagram.sender.endpoint()).address
  if Current.get().offices.site_of(address) is none { return none }
  request = try protocol.parse_request(datagram.bytes)
  Call { datagram, address, request }
}

fn answer_in_turn(socket: net.Socket, take datagram: Datagram) {
  claim answer.calls.size <= 1

  call = admit(datagram) else return
  address = "{call.address}"
  if not rate.spend(requests_per_address, address, 1) { return }
  turns.run(address, () => answer(socket, call))
}

fn next_datagram(socket: net.Socket) -> tasks.Next<Datagram> {
  var bytes = List<u8>()
  match Udp.receive(socket, edit bytes, max_request_bytes) {
    :ok(_, sender) => :ok(Datagram { sender, bytes })
    :refused | :timed_out => :not_yet
    :closed | :canceled | :malformed => :done
  }
}

// Returns true if it was canceled, and false if the socket failed.
fn serve(socket: net.Socket) -> Bool {
  tasks.workers<Datagram>(
    max_tasks: turns.max_requests,
    limits: tasks.request_limits,
    () => next_datagram(socket),
    datagram => answer_in_turn(socket, datagram),
  )
  tasks.is_canceled()
}

// The exit code is 2 for a bad option or file, and 1 for any other failure.
fn main() -> u8 {
  _ = Reload.wait(-1)  // This returns at once, and from then on SIGHUP doesn't end the server.
  options = cli.read<Options>("dial-by-name") catch e { return cli.report(e) }
  files = Files { staff: options.staff.path(), offices: options.offices.path() }
  loaded = files.load() catch e { return io.report(2, "{e}") }
  _serving = serving.begin()
  address = options.listen
  socket = net.listen_udp(address.host, address.port) catch e { return io.report(1, "{e}") }
  port = net.LocalPort.of_socket(socket) else return io.report(1, "the socket has no port")
  Console.line("listening on {address.line_with_port(port)}")

  with Current = Latest { company: loaded } {
    was_stopped = tasks.cancel_when(
      () => serve(socket),
      () => tasks.cancel_when(() => files.follow(), () => { _ = Signal.wait_for_term() }),
    )
    if was_stopped { 0 } else { io.report(1, "the socket failed") }
  }
}
