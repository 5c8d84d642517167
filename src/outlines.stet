// A few bytes of each person, which a scan of the matches reads in place of their names.
import ./people { Card }

// How someone's names begin, which is enough to rule out most people as look-alikes. A 0 stands
// for a letter that the name doesn't have.
pub data Outline {
  initials: (u32, u32),
  opening: u32,    // the first four bytes of both names' keys, run together, lowest first
  given_size: u8,  // how many of those are from the given name
  given_byte: u8,  // the first byte of each name, as it's shown
  surname_byte: u8,
  plain_bytes: (u8, u8),  // the first byte of the whole name and of the surname, when they're plain
  has_marks: Bool,
}

fn opening_of(given: [u8], surname: [u8]) -> u32 {
  var opening: u32 = 0
  for at in reverse 0..4 {
    byte = given.get(at) else surname.get(at - given.size) else 0
    opening = (opening << 8) | u32(byte)
  }

  opening
}

pub fn Outline.new(card: Card) -> Outline {
  plain_surname_byte = card.surname.plain.get(0) else 0
  Outline {
    initials: (card.given.initial(), card.surname.initial()),
    opening: opening_of(card.given.key, card.surname.key),
    given_size: u8(min(card.given.key.size, 4)),
    given_byte: card.given.text.get(0) else 0,
    surname_byte: card.surname.text.get(0) else 0,
    plain_bytes: (card.given.plain.get(0) else plain_surname_byte, plain_surname_byte),
    has_marks: card.has_marks(),
  }
}
