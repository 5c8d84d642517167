// The keys of a SEEK that come before its first #, and whose names they fit.
import ./keypad { Digits, Spellings, begins_any, letter_keys }

// How well the keys fit someone. SEEK lists its matches in this order.
pub type Group = whole_name | part_of_name | initial_and_surname

claim Int(Group.whole_name) < Int(Group.part_of_name) < Int(Group.initial_and_surname)

spec fn begins_one(digits: [u8], spellings: [Digits]) -> Bool {
  any spelling in spellings { spelling.starts_with(digits) }
}

spec fn begin_both(given: [u8], surname: [u8], person: Spellings) -> Bool {
  begins_one(given, person.given_or_nickname) and begins_one(surname, person.surname)
}

// Whether the key at `star` is a *, and the keys on each side of it begin the person's two names.
spec fn fits_around(star: Int, keys: [u8], person: Spellings) -> Bool {
  if not (0 <= star < keys.size and keys[star] == '*') { return false }
  (left, right) = (letter_keys(keys[..star]), letter_keys(keys[star + 1..]))
  begin_both(left, right, person) or begin_both(right, left, person)
}

// The rule, on the keys as they were pressed. It's none for someone whom they don't fit.
pub spec fn group_for(pressed: [u8], person: Spellings) -> Group? {
  opaque

  keys = pressed.cut('#').0
  digits = letter_keys(keys)
  if person.given_or_nickname.has(digits) or person.surname.has(digits) { return :whole_name }
  if person.matches(digits) or any star in 0..keys.size { fits_around(star, keys, person) } {
    return :part_of_name
  }

  if digits.size > 0 and begin_both(digits[..1], digits[1..], person) {
    return :initial_and_surname
  }

  none
}

// `cuts` are the places in `digits` where a * was pressed, in order. A run of them counts once.
pub type NameKeys { pub readonly digits: Digits, cuts: List<Size> }
  claim @cuts.is_sorted() and every cut in @cuts { cut <= @digits.size }

spec fn are_cuts_of(cuts: [Size], keys: [u8], done: Int) -> Bool {
  (every star in 0..done {
    if keys[star] == '*' { cuts.has(letter_keys(keys[..star]).size) }
  })
    and every cut in cuts {
      any star in 0..done { keys[star] == '*' and cut == letter_keys(keys[..star]).size }
    }
}

pub fn NameKeys.new(pressed: [u8]) -> NameKeys {
  spec typed = pressed.cut('#').0
  claim result.digits == letter_keys(typed) and are_cuts_of(result.cuts, typed, typed.size)

  keys = pressed.cut('#').0
  var digits = Digits(), cuts = List<Size>()
  for done, key in keys {
    invariant digits == letter_keys(keys[..done]) and are_cuts_of(cuts, keys, done)

    if keypad.is_letter_key(key) { digits.push(key) }
    if key == '*' and cuts.last() != digits.size { cuts.push(digits.size) }
  }

  NameKeys { digits, cuts }
}

// Digits with no * among them, as a FIND's are.
pub fn NameKeys.uncut(take digits: Digits) -> NameKeys { NameKeys { digits, cuts: [] } }

// The most digits that begin one of the spellings, or none if there are no spellings.
fn longest_start(digits: [u8], spellings: [Digits]) -> Size? {
  claim every size in 0..=digits.size {
    begins_one(digits[..size], spellings) == (result is some(most) and size <= most)
  }

  var longest: Size? = none
  for spelling in spellings {
    longest = max(longest else 0, digits.common_prefix(spelling).size)
  }

  longest
}

// Whether the digits before some cut begin one of `firsts`, and the rest begin one of `seconds`.
fn NameKeys.can_be_cut_to(self, firsts: [Digits], seconds: [Digits]) -> Bool {
  claim result == any cut in @cuts {
    begins_one(@digits[..cut], firsts) and begins_one(@digits[cut..], seconds)
  }

  if @cuts.is_empty() { return false }
  last_cut = longest_start(@digits, firsts) else return false
  for cut in @cuts {
    // So the length of a name limits how many are tried.
    if cut > last_cut { return false }
    if begins_any(@digits[cut..], seconds) { return true }
  }

  false
}

// Returns none if the keys don't fit someone with these spellings.
pub fn NameKeys.group_of(self, given: [Digits], surname: [Digits]) -> Group? {
  if keypad.begin_names(@digits, given, surname) {
    is_whole = given.has(@digits) or surname.has(@digits)
    return if is_whole { :whole_name } else { :part_of_name }
  }

  if @can_be_cut_to(given, surname) or @can_be_cut_to(surname, given) { return :part_of_name }

  if begins_any(@digits[..1], given) and begins_any(@digits[1..], surname) {
    return :initial_and_surname
  }

  none
}

pub proof fn groups_follow_the_rule(pressed: [u8], person: Spellings) {
  claim NameKeys(pressed).group_of(person.given_or_nickname, person.surname)
      == group_for(pressed, person) by {
    unfold group_for(pressed, person)
  }
}

// Whoever fits after more keys are pressed also fitted before.
pub proof fn more_keys_only_narrow(person: Spellings, earlier: [u8], later: [u8]) {
  require later.starts_with(earlier)

  claim if group_for(later, person) is not none { group_for(earlier, person) is not none } by {
    unfold group_for(earlier, person)
  }
}
