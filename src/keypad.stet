// Spelling names on the number keys.
import unicode
import ./names

// The keys that spell something, each of which is '2' to '9'.
pub type Digits = List<u8>

// The standard layout (ITU-T E.161). A digit in a name is on its own key.
table key_for(letter: u8) -> u8? {
  '2' or 'a'..='c' => '2'
  '3' or 'd'..='f' => '3'
  '4' or 'g'..='i' => '4'
  '5' or 'j'..='l' => '5'
  '6' or 'm'..='o' => '6'
  '7' or 'p'..='s' => '7'
  '8' or 't'..='v' => '8'
  '9' or 'w'..='z' => '9'
  else             => none
}

pub fn is_key(c: u8) -> Bool { c is '0'..='9' | '*' | '#' }

pub fn is_letter_key(key: u8) -> Bool { '2' <= key <= '9' }

// Skips 0, 1, * and #, which people press for the spaces and punctuation that spellings leave out.
pub fn letter_keys(pressed: [u8]) -> Digits { pressed.filter(key => is_letter_key(key)) }

fn spell(word: Str) -> Digits {
  names.key_of(word).bytes.filter_map(letter => key_for(letter))
}

// Leaves out any word that has no letter on the keypad.
pub fn spell_words(name: Str) -> List<Digits> {
  var words = unicode.split_where(name, names.is_word_break).map(word => spell(word))
  words.retain(word => not word.is_empty())
  words
}

// A name of several words can be spelled by any one of them, or from any one to the end. So "van
// der Berg" is also "Berg", and "García Márquez" is also "García".
pub fn ways_to_spell(name: Str) -> List<Digits> {
  var ways = List<Digits>(), to_the_end = Digits()
  for word in reverse spell_words(name) {
    to_the_end = word + to_the_end
    ways.push_unique(word)
    ways.push_unique(to_the_end)
  }

  ways
}

// All the ways to spell one person. A nickname matches just as a given name does, so they share a
// list, in which the given name's `given_count` ways come first.
pub type Spellings {
  pub readonly given_or_nickname: List<Digits>,
  pub readonly surname: List<Digits>,
  given_count: Size,
}

pub fn Spellings.new(given: Str, nicknames: [Str], surname: Str) -> Spellings {
  claim result.given() == ways_to_spell(given) and result.surname == ways_to_spell(surname)
  claim every written in nicknames {
    every way in ways_to_spell(written) { result.given_or_nickname.has(way) }
  }

  claim every way in result.given_or_nickname {
    result.given().has(way) or any written in nicknames { ways_to_spell(written).has(way) }
  }

  own = ways_to_spell(given)
  Spellings {
    given_count: own.size,
    given_or_nickname: own + nicknames.flat_map(nickname => ways_to_spell(nickname)),
    surname: ways_to_spell(surname),
  }
}

pub fn Spellings.given(self) -> [Digits] { @given_or_nickname.first_items(@given_count) }

pub fn begins_any(digits: [u8], spellings: [Digits]) -> Bool {
  spellings.any(spelling => spelling.starts_with(digits))
}

// Whether the digits begin `first`, or spell all of it and then begin one of `seconds`.
fn begin(digits: [u8], first: [u8], seconds: [Digits]) -> Bool {
  first.starts_with(digits)
    or (digits.starts_with(first) and begins_any(digits[first.size..], seconds))
}

// The digits begin one name, or a given name and a surname run together in either order.
spec fn begin_one_or_both(digits: [u8], givens: [Digits], surnames: [Digits]) -> Bool {
  digits.is_empty()
    or (any name in givens { name.starts_with(digits) })
    or (any name in surnames { name.starts_with(digits) })
    or any given in givens {
      any surname in surnames {
        (given + surname).starts_with(digits) or (surname + given).starts_with(digits)
      }
    }
}

pub fn begin_names(digits: [u8], given: [Digits], surname: [Digits]) -> Bool {
  claim result == begin_one_or_both(digits, given, surname)

  digits.is_empty()
    or given.any(first => begin(digits, first, surname))
    or surname.any(first => begin(digits, first, given))
}

pub fn Spellings.matches(self, digits: [u8]) -> Bool {
  claim result == begin_one_or_both(digits, @given_or_nickname, @surname)

  begin_names(digits, @given_or_nickname, @surname)
}

// Whoever matches after more keys are pressed also matched before.
pub proof fn more_keys_only_narrow(spellings: Spellings, earlier: [u8], later: [u8]) {
  require later.starts_with(earlier)

  claim if spellings.matches(letter_keys(later)) { spellings.matches(letter_keys(earlier)) }
}
