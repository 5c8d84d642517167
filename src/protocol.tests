import ./directory { Directory }
import ./names { Name }
import ./samples { employee }

// Such a row would be left out of the directory, but the reply doesn't rely on that.
test "a line break in a name can't forge an entry" {
  line_break = each("\n", "\r\n", "\r", "\u{85}", "\u{2028}")
  directory = Directory([employee(1, "Al", "Ng{line_break}999 Help Desk")])
  page = lookup.page(directory, Name(""), Query { pressed: [], columns: 80, rows: 4, offset: 0 })
  expect page_reply(7, 0, page) == "PAGE 7 0 1 {page.edition}\n1 Al Ng 999 Help Desk\n"
}

type Key = Int where 0 <= it < 12

test "a valid request is read as it was written" (
  id: RequestId,
  columns: Columns,
  rows: Rows,
  offset: Size,
  keys: List<Key>,
) {
  pressed = keys.map(key => "0123456789*#"[key])
  (word, verb) = each(("FIND", Verb.find), ("SEEK", Verb.seek))
  expect parse_request(concat(["{word} {id} {columns} {rows} {offset} ", pressed]))
    == Request.query(id, Query { verb, pressed, columns, rows, offset })
}
