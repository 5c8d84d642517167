// What phones see when a file is edited, or is refused.
import tasks
import server/scenarios { checkpoint, reload_config, wait }
import ./helpers { ask, load, phone_in, send, usual_staff, with_server }

with scenarios

test "someone who becomes unlisted disappears, and the edition changes" {
  with_server(() => {
    edition = ask("FIND 1 20 4 0").edition
    _ = load(usual_staff.replace("London,yes", "London,no"))
    expect ask("FIND 2 20 4 0").entries == ["104 Robert Jones", "102 Ann Ng"]
    expect ask("FIND 3 20 4 0").edition != edition
  })
}

test "a phone that moves to another office sees a new edition" {
  with_server(() => {
    edition = ask("FIND 1 20 1 0").edition
    expect load(offices: phone_in("London")) == []
    page = ask("FIND 2 20 1 0")
    expect page.total == 3 and page.entries == ["101 John Smith"]
    expect page.edition != edition
  })
}

test "phones that ask during a reload each get the old page or the new one" {
  with_server(() => {
    earlier = send("FIND 1 20 4 0")
    (replies, _) = simulate(
      only: [],
      () => tasks.all(
        () => tasks.map_index(3, phone => send("FIND 1 20 4 0", "phone-{phone}")),
        () => reload_config([("staff.csv", "{usual_staff}105,Ann,Ng,,IT,Paris,yes\n")]),
      ),
    )
    wait(5s)
    later = send("FIND 1 20 4 0")
    expect later.contains("102 Ann Ng/Legal\n105 Ann Ng/IT\n")
    expect replies.all(reply => reply == earlier or reply == later)
  })
}

test "a network that's removed is shut out, however bad the staff file is" {
  with_server(() => {
    _ = load(each("", "export failed", "{usual_staff}x"), "network,site\n10.0.0.0/8,Paris\n")
    expect send("FIND 1 20 4 0") == ""
  })
}

test "a failed export isn't taken for a company with no staff" {
  with_server(() => {
    reply = send("FIND 1 20 4 0")
    since = checkpoint()
    _ = load("export failed: timeout\n")
    expect send("FIND 1 20 4 0") == reply
    expect since.was_logged("--staff: the first row doesn't name the column extension")
  })
}

test "a staff file that has lost its first row puts no name in the log" {
  with_server(() => {
    since = checkpoint()
    _ = load(usual_staff.lines()[3..].join("\n"))
    expect since.was_logged("--staff") and not since.was_logged("Secret")
  })
}
