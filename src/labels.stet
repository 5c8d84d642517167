// Shortens the people on a page to labels that fit the screen and differ from each other.
import ./directory { Directory, Person }
import ./names { Form }

// The narrowest screen has room for the number of any match.
pub type Columns = Int where 8 <= it <= 80

fn join(first: Str, second: Str) -> Text {
  if first.is_empty() { second } else { "{first} {second}" }
}

fn joined_width(given: Form, surname: Form) -> Int {
  if given.text.is_empty() { surname.width } else { given.width + 1 + surname.width }
}

// The given name gives way first, down to its initial, and then the surname.
fn fit(person: Person, columns: Int) -> Text? {
  givens = person.given.forms()
  for surname in person.surname.forms() {
    given = givens.first_where(given => joined_width(given, surname) <= columns) else continue
    return join(given.text, surname.text)
  }

  none
}

spec fn ends_in_number(label: [u8], number: Int) -> Bool {
  tag = ['#'] + signed_decimal(number)
  label.size >= tag.size and label[label.size - tag.size..] == tag
}

// The last resort is as much of the name as fits, and the person's place among the matches.
fn numbered_label(person: Person, number: Int, columns: Columns) -> Text {
  claim ends_in_number(result, number)

  tag = "#{number}"
  join(fit(person, columns - tag.size - 1) else "", tag)
}

proof fn a_label_has_one_number(label: [u8], a: Int, b: Int) {
  claim if ends_in_number(label, a) and ends_in_number(label, b) { a == b }
}

// Uses each proposal, unless there is none or another row could have the same text.
fn settle(proposals: [Text?], fallbacks: [Text]) -> List<Text> {
  require proposals.size == fallbacks.size
  claim result.size == proposals.size
  claim if fallbacks.all_distinct(label => label) { result.all_distinct(label => label) }

  var labels = List<Text>()
  for row, proposal in proposals {
    if proposal is some(label) and not labels.has(label) and not fallbacks.has(label) {
      labels.push(label)
    } else {
      labels.push(fallbacks[row])
    }
  }

  labels
}

// Returns a label for each of `shown`, which is the part of the matches that begins at `offset`.
pub fn for_page(directory: Directory, shown: [Size], offset: Size, columns: Columns) -> List<Text> {
  claim result.size == shown.size
  claim result.all_distinct(label => label)

  proposals = shown.map(at => fit(directory.people[at], columns))
  var fallbacks = List<Text>()
  for row, at in shown {
    invariant fallbacks.size == row
    invariant every done, label in fallbacks { ends_in_number(label, offset + done + 1) }

    fallbacks.push(numbered_label(directory.people[at], offset + row + 1, columns))
  }

  prove every a in 0..shown.size {
    every b in 0..a { fallbacks[a] != fallbacks[b] }
  } by {
    a_label_has_one_number(fallbacks[a], offset + a + 1, offset + b + 1)
  }

  settle(proposals, fallbacks)
}
