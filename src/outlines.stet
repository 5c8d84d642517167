// Quick tests, which rule out most of the matches from a few bytes of each, without reading their
// names. Each part of an outline serves one test, which is beside it here.
import ./people { Card }

pub data Outline { opening: Opening, shown: ShownBytes, plain: PlainBytes }

pub fn Outline.new(person: Card) -> Outline {
  Outline { opening: Opening(person), shown: ShownBytes(person), plain: PlainBytes(person) }
}

// Rules someone out before look_alikes.stet compares them with another match. A 0 stands for a
// letter that a name doesn't have.
pub data Opening {
  initials: (u32, u32),
  bytes: u32,      // the first four of both names' keys, run together, lowest first
  given_size: u8,  // how many of those are from the given name
}

pub fn Opening.new(person: Card) -> Opening {
  Opening {
    initials: (person.given.initial(), person.surname.initial()),
    bytes: first_four_bytes(person.given.key, person.surname.key),
    given_size: u8(min(person.given.key.size, 4)),
  }
}

fn first_four_bytes(given: [u8], surname: [u8]) -> u32 {
  var bytes: u32 = 0
  for at in reverse 0..4 {
    byte = given.get(at) else surname.get(at - given.size) else 0
    bytes = (bytes << 8) | u32(byte)
  }

  bytes
}

// How many bytes agree before the first that differs. XOR leaves a zero wherever two bits agree,
// and the first byte is the lowest, so each byte that agrees adds eight trailing zeros.
fn common_bytes(one: u32, other: u32) -> Int { (one ^ other).trailing_zeros() / 8 }

// No label shows less than the initials, and names that run together agree past both given names.
// If all four bytes agree, the names may go on agreeing.
pub fn Opening.could_look_alike(self, other: Opening) -> Bool {
  common = common_bytes(@bytes, other.bytes)
  @initials == other.initials or common == 4 or common > max(@given_size, other.given_size)
}

// Rules someone out before wording.stet reads a label letter for letter. It has the first byte of
// each name as it's shown, or 0 if that's blank.
pub data ShownBytes { given: u8, surname: u8 }

pub fn ShownBytes.new(person: Card) -> ShownBytes {
  ShownBytes { given: person.given.text.get(0) else 0, surname: person.surname.text.get(0) else 0 }
}

// A label begins with the given name and has the surname, unless it's numbered.
pub inline fn ShownBytes.could_be_in(self, label: [u8], first_byte: u8) -> Bool {
  (first_byte == @given or @given == 0 or first_byte.is_digit())
    and (label.has(@surname) or @surname == 0 or label.has(')'))
}

// Rules someone out before glance.stet reads a label. It has the first plain byte of the whole name
// and of the surname.
pub data PlainBytes { name: u8, surname: u8, has_marks: Bool }

pub fn PlainBytes.new(person: Card) -> PlainBytes {
  surname = person.surname.plain.get(0) else 0
  PlainBytes {
    name: person.given.plain.get(0) else surname,
    surname,
    has_marks: person.has_marks(),
  }
}

// If neither this person nor the label's has marks, comparing them part by part was enough.
pub inline fn PlainBytes.could_be_in(self, plain_label: [u8], label_has_marks: Bool) -> Bool {
  (label_has_marks or @has_marks) and plain_label.get(0) == @name and plain_label.has(@surname)
}
