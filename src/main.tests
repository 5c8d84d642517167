// These tests run the real main on a simulated network and clock. Here are requests, starting and
// stopping, and scenes/ has a file for each other topic.
import server/scenarios { checkpoint, send_sigterm }
import ./scenes/helpers { ask, phone_in, refusal_of, send, staff_of, usual_staff, with_server }

with scenarios

const sample_staff: Str = embed "../sample/staff.csv"
const sample_offices: Str = embed "../sample/offices.csv"

test "the example in README.md gets the reply that's shown there" {
  with_server(sample_staff, sample_offices, () => {
    expect send("FIND 1 16 4 0 56\n") == """
      PAGE 1 0 6 9c833cca
      101 John Smith/Sales
      102 John Smith/Engi.
      202 Joa. Feathersto.
      203 Jon. Feathersto.

      """
  })
}

test "a phone pages through the listed staff" {
  with_server(() => {
    pages = ["FIND 1 20 2 0", "FIND 2 20 2 2\r\n", "FIND 3 20 2 4"].map(request => ask(request))
    expect pages.all(page => page.total == 3)
    expect pages[0].entries == ["104 Robert Jones", "102 Ann Ng"]
    expect pages[1].entries == ["101 John Smith"]
    expect pages[2].entries == []
  })
}

test "each key narrows the matches" {
  with_server(() => {
    expect ask("FIND 1 20 4 0 56").entries == ["104 Robert Jones", "101 John Smith"]
    expect ask("FIND 2 20 4 0 564").entries == ["101 John Smith"]
    expect ask("FIND 3 20 4 0 5642").entries == []
    expect ask("FIND 4 20 4 0 26205").entries == ["104 Bob Jones"]
  })
}

test "people in the phone's own office come first" {
  with_server(offices: phone_in("London"), () => {
    expect ask("FIND 1 20 4 0 56").entries == ["101 John Smith", "104 Robert Jones"]
  })
}

test "a bad request is refused with its reason" {
  verb = each("FIND", "SEEK")
  with_server(() => {
    expect send("{verb} 1 20 2") == "ERROR 1 bad_request\n"
    expect send("{verb} 2 7 2 0") == "ERROR 2 bad_columns\n"
    expect send("{verb} 3 81 2 0") == "ERROR 3 bad_columns\n"
    expect send("{verb} 4 20 0 0") == "ERROR 4 bad_rows\n"
    expect send("{verb} 5 20 33 0") == "ERROR 5 bad_rows\n"
    expect send("{verb} 6 20 2 -1") == "ERROR 6 bad_offset\n"
    expect send("{verb} 7 20 2 99999999999999999999") == "ERROR 7 bad_offset\n"
    expect send("{verb} 8 20 2 0 56a") == "ERROR 8 bad_digits\n"
    expect send("{verb} 9 20 2 0 56 4") == "ERROR 9 bad_request\n"
  })
}

test "a request with several mistakes gets one reason" {
  with_server(() => {
    expect send("FIND 1 7 0 x 5a") == "ERROR 1 bad_digits\n"
    expect send("FIND 1 7 0 x 5") == "ERROR 1 bad_columns\n"
    expect send("FIND 1 8 0 x 5") == "ERROR 1 bad_rows\n"
  })
}

test "an id has 32 bits, and a number may begin with zeros" {
  with_server(staff_of(["101,John,Smith,,Sales,London,yes"]), phone_in(""), () => {
    expect send("FIND 4294967295 24 32 0").starts_with("PAGE 4294967295 0 1 ")
    expect send("FIND 4294967296 24 32 0") == ""
    expect send("FIND 007 024 01 00").starts_with("PAGE 7 0 1 ")
  })
}

test "a datagram that isn't a request gets no reply" {
  verb = each("FIND", "SEEK")
  with_server(() => {
    for reply in ["ERROR 1 bad_request\n", "PAGE 1 0 0\n"] { expect send(reply) == "" }
    for text in ["{verb}", "{verb} x 20 2 0", "{verb.lower_ascii()} 1 20 2 0"] {
      expect send(text) == ""
    }

    expect send([0, 255]) == ""
    for padding in " *".bytes {
      expect send("{verb} 1 20 2 0 ".pad_end(1025, padding)) == ""
      expect ask("{verb} 1 20 2 0 ".pad_end(1024, padding)).total == 3
    }
  })
}

test "a stranger gets no reply" {
  with_server(offices: "network,site\n10.0.0.0/8,London", () => {
    expect send("FIND 1 20 4 0") == ""
    expect send("FIND 2 bad") == ""
    expect send("SEEK 3 20 4 0 5") == ""
  })
}

test "the server doesn't start if the staff file is missing or has a bad first row" {
  expect refusal_of(staff: none).contains("staff.csv")
  expect refusal_of(staff: each("export failed\n", "")).contains("--staff: the first row")
}

test "the server doesn't start with any mistake in the offices file" {
  mistake = each("10.0.0.1/8,Oslo", "127.0.0.0/8,Oslo", "Oslo", ",")
  expect refusal_of(usual_staff, "{phone_in("Paris")}{mistake}\n").contains("--offices: ")
}

test "the server stops cleanly when it's told to" {
  with_server(() => {
    since = checkpoint()
    send_sigterm()
    expect since.exit_codes() == [0]
  })
}
