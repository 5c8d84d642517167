// How the first row of either file may name its columns.
import server/scenarios { checkpoint, run_command }
import /src/samples { first_row }
import ./helpers {
  Load, arguments, load, look_up, phone_in, refusal_of, send, staff_of, with_server,
}

with scenarios

const rows_with_two_phones =
  "101,John,Smith,,Sales,London,no,555,556\n102,Bo,Ng,,IT,London,yes,557,558\n"

// Checks that this offices file is accepted, and puts the phone in London.
fn expect_london_office(offices: Str) {
  staff = staff_of(["101,John,Smith,,Sales,London,yes", "102,Bo,Ng,,IT,Oslo,yes"])
  with_server(offices: phone_in("Oslo"), () => {
    expect load(staff, offices, by: each(Load.all)) == []
    expect look_up().entries == ["101 John Smith", "102 Bo Ng"]
  })
}

test "a line break after a column's name doesn't empty the phones" {
  broken = first_row.replace("site", "\"site\n\"")
  with_server(offices: phone_in(""), () => {
    expect load("{broken}\n101,John,Smith,,Sales,London,yes\n", by: each(Load.all)) == []
    expect look_up().entries == ["101 John Smith"]
  })
}

test "a line break after a column's name doesn't get the offices file refused" {
  expect_london_office("network,\"site\n\"\n127.0.0.0/8,London\n")
}

test "two other columns with one name don't get the staff file refused" {
  with_server(offices: phone_in(""), () => {
    others = each(",phone,phone", ", , ")
    expect load("{first_row}{others}\n{rows_with_two_phones}", by: each(Load.all)) == []
    expect look_up().entries == ["102 Bo Ng"]
  })
}

test "two other columns with one name don't get the offices file refused" {
  expect_london_office("network,site,note,note\n127.0.0.0/8,London,a,b\n")
}

test "another column's name doesn't even have to be UTF-8" {
  if each(true, false) {
    expect_london_office("T%E9l%E9phone,network,site\n555,127.0.0.0/8,London\n")
  } else {
    with_server(offices: phone_in(""), () => {
      expect load("{first_row},T%E9l%E9phone,note\n{rows_with_two_phones}", by: each(Load.all))
        == []
      expect look_up().entries == ["102 Bo Ng"]
    })
  }
}

test "a column that the server reads can't be named twice, and the log says which" {
  with_server(() => {
    reply = send("FIND 1 20 4 0")
    since = checkpoint()
    _ = load("{first_row},site,note\n{rows_with_two_phones}")
    expect send("FIND 1 20 4 0") == reply
    expect since.was_logged("the column site,") and not since.was_logged("extension")

    outcome = run_command(arguments)
    expect outcome.exit_code == 2
    expect outcome.stderr.contains("the column site,") and not outcome.stderr.contains("extension")
  })
}

test "a first row with a stray quote is refused, even in another column's name" {
  row = "101,John,Smith,,Sales,London,yes,x"
  expect refusal_of("{first_row},monitor 24\"\n{row}\n")
    .contains("--staff: the first row isn't valid CSV: an unquoted cell contains a quote")
  with_server("{first_row},\"monitor 24\"\"\"\n{row}\n", phone_in(""), () => {
    expect look_up().entries == ["101 John Smith"]
  })
}
