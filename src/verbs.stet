// The two kinds of request, and what each asks of a name.
import ./keypad { Digits, Spellings }
import ./name_keys { NameKeys }

// They differ only in who matches, and in what order.
pub type Verb = find | seek

// Whether a request's keys fit someone's names. A SEEK's filters are no part of it.
pub type NameTest { verb: Verb, keys: NameKeys }

pub fn NameTest.new(verb: Verb, pressed: [u8]) -> NameTest {
  keys = match verb {
    :find => NameKeys.uncut(keypad.letter_keys(pressed))
    :seek => NameKeys(pressed)
  }

  NameTest { verb, keys }
}

// With no digits, everyone passes.
pub fn NameTest.is_empty(self) -> Bool { @keys.digits.is_empty() }

pub fn NameTest.passes(self, given: [Digits], surname: [Digits]) -> Bool {
  match @verb {
    :find => keypad.begin_names(@keys.digits, given, surname)
    :seek => @keys.group_of(given, surname) is not none
  }
}

// This test, which chooses a nickname, is the one that decides whose names the request matches.
pub proof fn names_pass_as_they_match(pressed: [u8], person: Spellings) {
  claim NameTest(:find, pressed).passes(person.given_or_nickname, person.surname)
    == person.matches(keypad.letter_keys(pressed))
  claim NameTest(:seek, pressed).passes(person.given_or_nickname, person.surname)
    == (name_keys.group_for(pressed, person) is not none)

  name_keys.groups_follow_the_rule(pressed, person)
}
