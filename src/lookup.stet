// Answers a phone's query with one page of the directory.
import ./directory { Directory }
import ./names { Name }

pub type Columns = Int where 8 <= it <= 80
pub type Rows = Int where 1 <= it <= 32

// `offset` is how many matches come before the page.
pub data Query { pressed: List<u8>, columns: Columns, rows: Rows, offset: Size }

pub data Entry { extension: Text, label: Text }
pub data Page { total: Size, entries: List<Entry> }

fn window(matches: [Size], offset: Size, rows: Rows) -> [Size] {
  if offset >= matches.size { [] } else { matches[offset..].first_items(rows) }
}

pub fn page(directory: Directory, office: Name, query: Query) -> Page {
  matches = directory.search(query.pressed, office)
  entries = window(matches, query.offset, query.rows).map(at => {
    person = directory.people[at]
    Entry { extension: person.extension, label: "{person.given.text} {person.surname.text}" }
  })

  Page { total: matches.size, entries }
}
