// The datagrams that phones send and receive. README.md describes them.
import ./keypad
import ./labels { Columns }
import ./lookup { Entry, Page, Query, Rows, is_one_word }
import ./names { is_one_line }
import ./verbs { Verb }

// The phone chooses this and the reply repeats it, so that a late reply can be told from the
// latest.
pub type RequestId = u32

pub type Refusal = bad_request | bad_columns | bad_rows | bad_offset | bad_digits
pub type Request = query(RequestId, Query) | refused(RequestId, Refusal)

fn parse_verb(word: [u8]) -> Verb? {
  if word == "FIND" { :find } else if word == "SEEK" { :seek } else { none }
}

fn parse_query(verb: Verb, words: [[u8]]) -> Query fails Refusal {
  [columns, rows, offset, ..] = words else fail :bad_request
  if words.size > 4 { fail :bad_request }
  pressed = words.get(3) else []
  if not pressed.all(keypad.is_key) { fail :bad_digits }
  Query {
    verb,
    pressed,
    columns: Columns.of(columns.parse_digits(10) else fail :bad_columns) else fail :bad_columns,
    rows: Rows.of(rows.parse_digits(10) else fail :bad_rows) else fail :bad_rows,
    offset: Size.of(offset.parse_digits(10) else fail :bad_offset) else fail :bad_offset,
  }
}

// Returns none for a datagram that isn't a request at all. That gets no reply, since two servers
// that answered each other's errors would never stop.
pub fn parse_request(datagram: [u8]) -> Request? {
  words = datagram.words().list()
  if words.size < 2 { return none }
  verb = try parse_verb(words[0])
  id = try RequestId.of(try words[1].parse_digits(10))
  query = parse_query(verb, words[2..]) catch refusal { return :refused(id, refusal) }
  :query(id, query)
}

// Whether a phone that splits the reply at its line feeds gets just this page: a heading, a line
// for each entry, and nothing more.
pub spec fn reads_as_page(reply: [u8], id: Int, offset: Int, page: Page) -> Bool {
  lines = reply.parts('\n')
  lines.size == 1 + page.entries.size + 1
    and reads_as_heading(lines[0], id, offset, page)
    and (every row, entry in page.entries { reads_as_entry(lines[1 + row], entry) })
    and lines[lines.size - 1].is_empty()
    and not reply.has('\r')
}

spec fn reads_as_heading(line: [u8], id: Int, offset: Int, page: Page) -> Bool {
  fields = line.parts(' ')
  fields.size == 5
    and fields[0] == "PAGE"
    and parsed_int(fields[1]) == id
    and parsed_int(fields[2]) == offset
    and parsed_int(fields[3]) == page.total
    and fields[4] == page.edition
}

spec fn reads_as_entry(line: [u8], entry: Entry) -> Bool {
  (extension, rest) = line.cut(' ')
  extension == entry.extension and rest is some(label) and label == entry.label
}

fn heading(id: RequestId, offset: Size, page: Page) -> Text {
  proved require is_one_word(page.edition)
  claim reads_as_heading(result, id, offset, page) and is_one_line(result)

  spec first = "PAGE" + [' '] + signed_decimal(id)
  spec second = first + [' '] + signed_decimal(offset)
  spec third = second + [' '] + signed_decimal(page.total)
  proof parts_join("PAGE", ' ', signed_decimal(id))
  proof parts_join(first, ' ', signed_decimal(offset))
  proof parts_join(second, ' ', signed_decimal(page.total))
  proof parts_join(third, ' ', page.edition)
  "PAGE {id} {offset} {page.total} {page.edition}"
}

fn entry_line(entry: Entry) -> Text {
  proved require is_one_word(entry.extension) and is_one_line(entry.label)
  claim reads_as_entry(result, entry) and is_one_line(result)

  "{entry.extension} {entry.label}"
}

pub fn page_reply(id: RequestId, offset: Size, page: Page) -> Text {
  proved require page.is_printable()
  claim reads_as_page(result, id, offset, page)

  var reply = heading(id, offset, page)
  for done, entry in page.entries {
    invariant reply.parts('\n').size == 1 + done and not reply.has('\r')

    // Adding a line leaves the earlier ones as they were.
    invariant reads_as_heading(reply.parts('\n')[0], id, offset, page) and every row in 0..done {
      reads_as_entry(reply.parts('\n')[1 + row], page.entries[row])
    }

    reply.add("\n{entry_line(entry)}")
  }

  reply + "\n"
}

pub fn error_reply(id: RequestId, refusal: Refusal) -> Text { "ERROR {id} {refusal.name}\n" }
