// Phones that ask at the same time, and addresses that flood the server.
import tasks
import server/scenarios { TestHost, host, wait }
import ./helpers { ask, read_page, send, with_server }

with scenarios

// A scene's machines are 10.0.0.1 for the server, and then the next addresses as they're named.
data Phones { london: TestHost, paris: TestHost, also_paris: TestHost, stranger: TestHost }

fn with_two_offices(scene: fn(Phones)) {
  with_server(offices: "network,site\n10.0.0.2/31,Paris\n10.0.0.4/32,London", () => {
    (paris, also_paris, london) = (host("paris"), host("also-paris"), host("london"))
    scene(Phones { london, paris, also_paris, stranger: host("stranger") })
  })
}

// Asks from another machine, and so from another address. The reply is empty if none came.
fn send_from(machine: TestHost, request: Str) -> Text {
  machine.run_function(() => {
    :ok(socket) = Udp.connect("10.0.0.1", 8090) else panic("there's no socket for the phone")
    expect Udp.write(socket, request) is :sent
    var reply = List<u8>()
    _ = tasks.limit_waits(100ms, () => Udp.receive(socket, edit reply, 65_535))
    reply.utf8_lossy()
  })
}

test "phones that ask at once each get their own office's order, and a stranger nothing" {
  with_two_offices(phones => {
    machines = [phones.london, phones.paris, phones.stranger, phones.also_paris, phones.london]
    request = "FIND 1 20 4 0"
    replies = simulate(only: [], () => tasks.map(machines, machine => send_from(machine, request)))
    (london, paris) = (read_page(replies[0], request), read_page(replies[1], request))
    expect london.extensions() == "101 104 102"
    expect paris.extensions() == "104 102 101"
    expect replies[2..] == ["", replies[1], replies[0]]
    expect london.edition != paris.edition
  })
}

test "an address that floods the server is ignored until it slows down" {
  with_server(() => {
    replies = tasks.map_index(250, port => send("FIND {port} 20 1 0", "port-{port}"))
    expect replies.count(reply => not reply.is_empty()) == 200
    wait(1s)
    page = ask("FIND 1 20 1 0")
    expect page.total == 3 and page.entries == ["104 Robert Jones"]
  })
}

test "after its burst, an address is answered 50 times a second" {
  with_two_offices(phones => {
    _ = tasks.map_index(200, id => send_from(phones.paris, "FIND {id} 20 1 0"))
    wait(1s)
    replies = tasks.map_index(100, id => send_from(phones.paris, "FIND {id} 20 1 0"))
    expect replies.count(reply => not reply.is_empty()) == 50
  })
}

test "an address has one burst for both requests together" {
  with_two_offices(phones => {
    (first, second) = each(("FIND", "SEEK"), ("SEEK", "FIND"))
    replies = tasks.map_index(250, id => {
      _ = tasks.sleep(1ms * (id / 200))
      send_from(phones.paris, "{if id < 200 { first } else { second }} {id} 20 1 0")
    })

    for id, reply in replies { expect reply.is_empty() == (id >= 200) }
  })
}

test "a flood from one address leaves the others answered, even on its own network" {
  with_two_offices(phones => {
    (flooder, allowance) =
      each((phones.london, 200), (phones.also_paris, 200), (phones.stranger, 0))
    replies = tasks.map_index(500, id => {
      // They go in waves, since the simulated socket drops whatever is past 256 unread datagrams.
      _ = tasks.sleep(1ms * (id / 100))
      send_from(if id % 5 == 4 { phones.paris } else { flooder }, "FIND {id} 20 1 0")
    })

    var answered = 0
    for id, reply in replies {
      if id % 5 == 4 {
        page = read_page(reply, "FIND {id} 20 1 0")
        expect page.total == 3 and page.extensions() == "104"
      } else if not reply.is_empty() {
        answered += 1
      }
    }

    expect answered == allowance
  })
}

test "datagrams that aren't requests don't use up an address's burst" {
  with_two_offices(phones => {
    _ = tasks.map_index(200, _ => send_from(phones.paris, "HELLO"))
    replies = tasks.map_index(200, id => send_from(phones.paris, "FIND {id} 20 1 0"))
    expect not replies.has("")
  })
}
