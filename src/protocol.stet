// The datagrams that phones send and receive. README.md describes them.
import ./keypad
import ./labels { Columns }
import ./lookup { Page, Query, Rows }

// The phone chooses this and the reply repeats it, so that a late reply can be told from the
// latest.
pub type RequestId = u32

pub type Refusal = bad_request | bad_columns | bad_rows | bad_offset | bad_digits
pub type Request = find(RequestId, Query) | refused(RequestId, Refusal)

fn parse_query(words: [[u8]]) -> Query fails Refusal {
  [columns, rows, offset, ..] = words else fail :bad_request
  if words.size > 4 { fail :bad_request }
  pressed = words.get(3) else []
  if not pressed.all(keypad.is_key) { fail :bad_digits }
  Query {
    pressed,
    columns: Columns.of(columns.parse_digits(10) else fail :bad_columns) else fail :bad_columns,
    rows: Rows.of(rows.parse_digits(10) else fail :bad_rows) else fail :bad_rows,
    offset: Size.of(offset.parse_digits(10) else fail :bad_offset) else fail :bad_offset,
  }
}

// Returns none for a datagram that isn't a request at all. That gets no reply, since two servers
// that answered each other's errors would never stop.
pub fn parse_request(datagram: [u8]) -> Request? {
  words = datagram.words().list()
  if words.size < 2 or words[0] != "FIND" { return none }
  id = try RequestId.of(try words[1].parse_digits(10))
  query = parse_query(words[2..]) catch refusal { return :refused(id, refusal) }
  :find(id, query)
}

pub fn page_reply(id: RequestId, offset: Size, page: Page) -> Text {
  var reply = "PAGE {id} {offset} {page.total} {page.edition}\n"
  for entry in page.entries { reply.add("{entry.extension} {entry.label}\n") }
  reply
}

pub fn error_reply(id: RequestId, refusal: Refusal) -> Text { "ERROR {id} {refusal.name}\n" }
