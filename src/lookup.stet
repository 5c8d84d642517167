// Answers a phone's query with one page of the directory.
import ./directory { Directory }
import ./find
import ./labels { Columns }
import ./matches { Match }
import ./names { Name }
import ./nicknames
import ./seek
import ./verbs { NameTest, Verb }
import ./wording

pub type Rows = Int where 1 <= it <= 32

// `offset` is how many matches come before the page.
pub data Query { verb: Verb = :find, pressed: List<u8>, columns: Columns, rows: Rows, offset: Size }

pub data Entry { extension: Text, label: Text }
pub data Page { edition: Text, total: Size, entries: List<Entry> }

// Whether each field can be written into a reply without running into the next.
pub spec fn Page.is_printable(self) -> Bool {
  is_one_word(@edition) and every entry in @entries {
    is_one_word(entry.extension) and names.is_one_line(entry.label)
  }
}

pub spec fn is_one_word(text: [u8]) -> Bool { names.is_one_line(text) and not text.has(' ') }

fn matches_of(directory: Directory, office: Name, verb: Verb, pressed: [u8]) -> List<Size> {
  match verb {
    :find => find.matches(directory, pressed, office)
    :seek => seek.matches(directory, pressed, office)
  }
}

// Gives each of those who were found the name that this request shows them by.
fn as_shown(directory: Directory, found: [Size], verb: Verb, pressed: [u8]) -> List<Match> {
  from directory
  claim result.size == found.size
  claim every place, at in found {
    result[place].person == directory.people[at]
      and result[place].given == nicknames.name_for(
        NameTest(verb, pressed),
        directory.people[at],
        directory.nicknames.of(at),
      )
  }

  wanted = NameTest(verb, pressed)
  found.map(at => Match(directory, at, wanted))
}

// The matches that belong on the page at `offset`.
spec fn share(matches: [Size], offset: Int, rows: Rows) -> [Size] {
  if 0 <= offset < matches.size { matches[offset..min(offset + rows, matches.size)] } else { [] }
}

fn window(matches: [Match], offset: Size, rows: Rows) -> [Match] {
  if offset >= matches.size { [] } else { matches[offset..].first_items(rows) }
}

pub fn page(directory: Directory, office: Name, query: Query) -> Page {
  spec found = matches_of(directory, office, query.verb, query.pressed)
  spec shown = share(found, query.offset, query.rows)
  spec named = as_shown(directory, found, query.verb, query.pressed)

  // The page is its share of the matches, each with that person's own extension.
  claim result.total == found.size
  claim result.entries.size == shown.size <= query.rows
  claim every row, at in shown {
    result.entries[row].extension == directory.people[at].extension
  }

  // Each label fits the screen, and describes the person whose extension is beside it.
  claim every row, entry in result.entries {
    wording.describes(entry.label, named[query.offset + row].card(), query.offset + row + 1)
  }

  claim every row, entry in result.entries {
    wording.fits(entry.label, query.offset + row + 1, query.columns)
  }

  // It could mean no other match, on any page, unless it begins with its own number.
  claim every row, entry in result.entries {
    labels.means_no_other(entry.label, named, query.offset + row)
      or labels.begins_with_number(entry.label, query.offset + row + 1)
  }

  // No two labels on a page are identical.
  claim result.entries.all_distinct(entry => entry.label)

  claim result.edition == directory.edition(office) and result.is_printable()

  positions = matches_of(directory, office, query.verb, query.pressed)
  matches = as_shown(directory, positions, query.verb, query.pressed)
  on_page = window(matches, query.offset, query.rows)
  texts = labels.for_page(matches, on_page, query.offset, query.columns)
  prove every row, label in texts { names.is_one_line(label) } by {
    wording.a_label_is_one_line(label, on_page[row].card(), query.offset + row + 1)
  }

  // Each label describes its own match, so one that means no other match can't be repeated.
  prove every row, label in texts {
    query.offset + row < matches.size
      and wording.describes(label, matches[query.offset + row].card(), query.offset + row + 1)
  }

  // Two numbered labels begin differently.
  prove texts.all_distinct(label => label) by { labels.a_label_begins_with_one_number() }

  entries = List.filled_by(on_page.size, row => {
    Entry { extension: on_page[row].person.extension, label: texts[row] }
  })

  Page { edition: directory.edition(office), total: matches.size, entries }
}

// Two matches never get the same label, even on different pages.
pub proof fn labels_differ_across_pages(
  directory: Directory,
  office: Name,
  one: Query,
  other: Query,
) {
  require one.verb == other.verb, one.pressed == other.pressed

  claim if page(directory, office, one) returns first
      and page(directory, office, other) returns second {
    every row, entry in first.entries {
      every other_row, other_entry in second.entries {
        if entry.label == other_entry.label { one.offset + row == other.offset + other_row }
      }
    }
  }

  labels.a_label_begins_with_one_number()
}

// What a phone sees if it starts at `offset`, and moves past each page until one is empty.
spec fn paged_from(matches: [Size], offset: Int, rows: Rows) -> [Size] {
  decreases matches.size - offset

  shown = share(matches, offset, rows)
  if shown.is_empty() { [] } else { shown + paged_from(matches, offset + shown.size, rows) }
}

// Paging shows every match exactly once, and nobody else.
pub proof fn paging_shows_each_match_once(
  directory: Directory,
  office: Name,
  verb: Verb,
  pressed: [u8],
  rows: Rows,
) {
  spec seen = paged_from(matches_of(directory, office, verb, pressed), 0, rows)
  claim seen == matches_of(directory, office, verb, pressed)
  claim seen.all_distinct(at => at)

  paging_shows_the_rest(matches_of(directory, office, verb, pressed), 0, rows)
}

proof fn paging_shows_the_rest(matches: [Size], offset: Int, rows: Rows) {
  require 0 <= offset <= matches.size
  decreases matches.size - offset
  claim paged_from(matches, offset, rows) == matches[offset..]

  if offset < matches.size {
    paging_shows_the_rest(matches, min(offset + rows, matches.size), rows)
  }
}
