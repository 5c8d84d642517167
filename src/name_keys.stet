// The keys of a SEEK that come before its first #, and whose names they fit.
import ./keypad { Digits, Spellings, begins_any }

// How well the keys fit someone. SEEK lists its matches in this order.
pub type Group = whole_name | part_of_name | initial_and_surname

// `cuts` are the places in `digits` where a * was pressed, in order. A run of them counts once.
pub type NameKeys { digits: Digits, cuts: List<Size> }

pub fn NameKeys.new(pressed: [u8]) -> NameKeys {
  var digits = Digits(), cuts = List<Size>()
  for key in pressed.cut('#').0 {
    if keypad.is_letter_key(key) { digits.push(key) }
    if key == '*' and cuts.last() != digits.size { cuts.push(digits.size) }
  }

  NameKeys { digits, cuts }
}

// The most digits that begin one of the spellings, or none if there are no spellings.
fn longest_start(digits: [u8], spellings: [Digits]) -> Size? {
  var longest: Size? = none
  for spelling in spellings {
    longest = max(longest else 0, digits.common_prefix(spelling).size)
  }

  longest
}

// Whether the digits before some cut begin one of `firsts`, and the rest begin one of `seconds`.
fn NameKeys.can_be_cut_to(self, firsts: [Digits], seconds: [Digits]) -> Bool {
  if @cuts.is_empty() { return false }
  last_cut = longest_start(@digits, firsts) else return false
  for cut in @cuts {
    // So the length of a name limits how many are tried.
    if cut > last_cut { return false }
    if begins_any(@digits[cut..], seconds) { return true }
  }

  false
}

// Returns none if the keys don't fit this person.
pub fn NameKeys.group_of(self, person: Spellings) -> Group? {
  if person.matches(@digits) {
    is_whole = person.given.has(@digits) or person.surname.has(@digits)
    return if is_whole { :whole_name } else { :part_of_name }
  }

  if @can_be_cut_to(person.given, person.surname) or @can_be_cut_to(person.surname, person.given) {
    return :part_of_name
  }

  if begins_any(@digits[..1], person.given) and begins_any(@digits[1..], person.surname) {
    return :initial_and_surname
  }

  none
}
