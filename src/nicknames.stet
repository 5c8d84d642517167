// Which name a request shows a match by: their given name, or a nickname if only that finds them.
import ./directory { Person }
import ./keypad { Digits }
import ./name_keys { NameKeys }
import ./names { Name }

// What a request asks of a name. A SEEK's filters are left out, since no nickname affects them.
pub type Keys = find(Digits) | seek(NameKeys)

fn Keys.is_empty(self) -> Bool {
  match self {
    :find(digits) => digits.is_empty()
    :seek(typed) => typed.is_empty()
  }
}

fn Keys.fit(self, given: [Digits], surname: [Digits]) -> Bool {
  match self {
    :find(digits) => keypad.begin_names(digits, given, surname)
    :seek(typed) => typed.group_of(given, surname) is not none
  }
}

pub data Nickname { name: Name, spellings: List<Digits> }

pub fn Nickname.new(written: Str) -> Nickname {
  Nickname { name: Name(written), spellings: keypad.ways_to_spell(written) }
}

// Many people share a nickname, so each is kept just once.
pub type Nicknames { distinct: List<Nickname>, of_person: List<List<Size>> }

pub fn Nicknames.new(people: [Person]) -> Nicknames {
  var distinct = List<Nickname>(), of_person = List<List<Size>>(), seen = Map<Str, Size>()
  for person in people {
    var indexes = List<Size>()
    for written in split(person.nicknames) {
      index = seen.get_or_insert(written, distinct.size)
      if index == distinct.size { distinct.push(Nickname(written)) }
      indexes.push(index)
    }

    of_person.push(indexes)
  }

  Nicknames { distinct, of_person }
}

pub fn split(cell: Str) -> List<Str> {
  if cell.is_empty() { [] } else { cell.split(';').list() }
}

// Returns the nickname that stands in place of the given name of `person`, who is at `at`.
pub fn Nicknames.shown_for(self, at: Size, person: Person, keys: Keys) -> read Name? {
  from self

  // This saves reading the names of everyone in the directory.
  if keys.is_empty() or @of_person[at].is_empty() { return none }
  (own, surname) = (person.spellings.own(), person.spellings.surname[..])
  if keys.fit(own, surname) or own.is_empty() or person.given.text.is_empty() { return none }

  // Each way of matching uses just one given name, so their own can add nothing to a nickname.
  for index in @of_person[at] {
    nickname = @distinct[index]
    if keys.fit(nickname.spellings, surname) { return nickname.name }
  }

  none
}
