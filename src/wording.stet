// What a label says: whom someone who reads it could take it to mean.
import unicode
import ./names { is_form }
import ./people { Card }
import ./staff_rows

// `number` is the person's place among the matches, counting from 1.
pub spec fn tag(number: Int) -> [u8] { signed_decimal(number) + [')'] }

// A label is a person's name and perhaps an addition, or else it's numbered.
pub spec fn describes(label: [u8], person: Card, number: Int) -> Bool {
  is_name_onward(label, person) or is_numbered(label, person, number)
}

// Their number, and perhaps their name or just their surname.
pub spec fn is_numbered(label: [u8], person: Card, number: Int) -> Bool {
  if not label.starts_with(tag(number)) { return false }
  rest = label[tag(number).size..]
  rest.is_empty() or (rest[0] == ' ' and is_name_or_surname(rest[1..], person))
}

pub spec fn is_name_or_surname(text: [u8], person: Card) -> Bool {
  is_form(text, person.surname.text) or any end in 0..text.size {
    is_form(text[..end], person.given.text)
      and text[end] == ' '
      and is_form(text[end + 1..], person.surname.text)
  }
}

pub spec fn is_name_onward(text: [u8], person: Card) -> Bool {
  if person.given.text.is_empty() { return is_surname_onward(text, person) }
  any end in 0..text.size {
    is_form(text[..end], person.given.text)
      and text[end] == ' '
      and is_surname_onward(text[end + 1..], person)
  }
}

pub spec fn is_surname_onward(text: [u8], person: Card) -> Bool {
  any end in 0..=text.size {
    is_form(text[..end], person.surname.text) and is_addition(text[end..], person)
  }
}

pub spec fn is_addition(text: [u8], person: Card) -> Bool {
  text.is_empty()
    or text == " x" + person.extension
    or (text[0] == '/' and is_place(text[1..], person))
}

// A department, a site, or both.
pub spec fn is_place(text: [u8], person: Card) -> Bool {
  is_form(text, person.department.text)
    or is_form(text, person.site.text)
    or any end in 0..text.size {
      is_form(text[..end], person.department.text)
        and text[end] == '/'
        and is_form(text[end + 1..], person.site.text)
    }
}

// No name can put a line break in a label.
pub proof fn a_label_is_one_line(label: [u8], person: Card, number: Int) {
  require describes(label, person, number), staff_rows.is_extension(person.extension)

  claim names.is_one_line(label)
}

// Whether the text begins with a form of the name, and what follows that is accepted.
pub inline fn after_form(text: [u8], name: [u8], accepts: fn([u8]) -> Bool) -> Bool {
  for at, byte in name {
    invariant at <= text.size and text[..at] == name[..at]

    if text.get(at) != byte { return false }
    if text.get(at + 1) == '.' and accepts(text[at + 2..]) { return true }
  }

  accepts(text[name.size..])
}

fn reads_as_form(text: [u8], name: [u8]) -> Bool {
  claim result == is_form(text, name)

  after_form(text, name, rest => rest.is_empty())
}

fn reads_as_place(text: [u8], person: Card) -> Bool {
  claim result == is_place(text, person)

  reads_as_form(text, person.site.text) or after_form(text, person.department.text, rest => {
    rest.is_empty() or (rest[0] == '/' and reads_as_form(rest[1..], person.site.text))
  })
}

fn reads_as_addition(text: [u8], person: Card) -> Bool {
  claim result == is_addition(text, person)

  if text.is_empty() { return true }
  if text[0] == '/' { return reads_as_place(text[1..], person) }
  text.starts_with(" x") and text[2..] == person.extension
}

fn reads_from_surname(text: [u8], person: Card) -> Bool {
  claim result == is_surname_onward(text, person)

  after_form(text, person.surname.text, rest => reads_as_addition(rest, person))
}

fn reads_as_name_or_surname(text: [u8], person: Card) -> Bool {
  claim result == is_name_or_surname(text, person)

  reads_as_form(text, person.surname.text) or after_form(text, person.given.text, rest => {
    rest.starts_with(" ") and reads_as_form(rest[1..], person.surname.text)
  })
}

pub fn reads_as_numbered(label: [u8], person: Card, number: Size) -> Bool {
  claim result == is_numbered(label, person, number)

  if label.is_empty() or not label[0].is_digit() { return false }  // This saves building the tag.
  rest = label.strip_prefix("{number})") else return false
  rest.is_empty() or (rest[0] == ' ' and reads_as_name_or_surname(rest[1..], person))
}

pub fn could_mean(label: [u8], person: Card, number: Size) -> Bool {
  claim result == describes(label, person, number)

  if reads_as_numbered(label, person, number) { return true }
  if person.given.text.is_empty() { return reads_from_surname(label, person) }
  after_form(label, person.given.text, rest => {
    rest.starts_with(" ") and reads_from_surname(rest[1..], person)
  })
}

// A number by itself is ASCII, which takes a column for each byte.
pub spec fn fits(label: Str, number: Int, columns: Int) -> Bool {
  unicode.display_width(label) <= columns or (label == tag(number) and label.size <= columns)
}
