// Which name a request shows a match by: their given name, or a nickname if only that finds them.
import ./keypad { Digits, Spellings }
import ./names { Name }
import ./people { Person, nicknames_in }
import ./verbs { NameTest }

pub data Nickname { name: Name, spellings: List<Digits> }

pub spec fn Nickname.is_written_as(self, written: Str) -> Bool {
  @name == Name(written) and @spellings == keypad.ways_to_spell(written)
}

pub fn Nickname.new(written: Str) -> Nickname {
  claim result.is_written_as(written)

  Nickname { name: Name(written), spellings: keypad.ways_to_spell(written) }
}

// Many people share a nickname, so each is kept just once.
pub type Nicknames { distinct: List<Nickname>, of_person: List<List<Size>> }
  claim every indexes in @of_person {
    every index in indexes { index < @distinct.size }
  }

pub spec fn Nicknames.of(self, at: Int) -> [Nickname] {
  indexes = @of_person.get(at) else return []
  indexes.map(index => @distinct[index])
}

pub fn Nicknames.new(people: [Person]) -> Nicknames {
  claim every at, person in people { result.of(at).size == nicknames_in(person.nicknames).size }
  claim every at, person in people {
    every place, written in nicknames_in(person.nicknames) {
      result.of(at)[place].is_written_as(written)
    }
  }

  var distinct = List<Nickname>(), of_person = List<List<Size>>(), seen = Map<Str, Size>()
  for done, person in people {
    invariant of_person.size == done and every at, indexes in of_person {
      indexes.size == nicknames_in(people[at].nicknames).size and every place, index in indexes {
        index < distinct.size
          and distinct[index].is_written_as(nicknames_in(people[at].nicknames)[place])
      }
    }

    invariant every written, index in seen {
      index < distinct.size and distinct[index].is_written_as(written)
    }

    var indexes = List<Size>()
    for place, written in nicknames_in(person.nicknames) {
      invariant indexes.size == place and every earlier, index in indexes {
        index < distinct.size
          and distinct[index].is_written_as(nicknames_in(person.nicknames)[earlier])
      }

      index = seen.get_or_insert(written, distinct.size)
      if index == distinct.size { distinct.push(Nickname(written)) }
      indexes.push(index)
    }

    of_person.push(indexes)
  }

  Nicknames { distinct, of_person }
}

// The rule, for someone who matches. A nickname never replaces someone's only name, or a given name
// that has nothing on the keypad.
pub spec fn name_for(wanted: NameTest, person: Person, nicknames: [Nickname]) -> Name {
  (own, surname) = (person.spellings.given(), person.spellings.surname)
  if person.given.text.is_empty() or own.is_empty() or wanted.passes(own, surname) {
    return person.given
  }

  first = nicknames.find_where(nickname => wanted.passes(nickname.spellings, surname))
    else return person.given
  nicknames[first].name
}

// Returns the nickname that stands in place of the given name of `person`, who is at `at`.
pub fn Nicknames.shown_for(self, at: Size, person: Person, wanted: NameTest) -> read Name? {
  from self
  claim (result else person.given) == name_for(wanted, person, @of(at))

  // This saves reading the names of everyone in the directory.
  if wanted.is_empty() or @of_person[at].is_empty() { return none }
  (own, surname) = (person.spellings.given(), person.spellings.surname[..])
  if wanted.passes(own, surname) or own.is_empty() or person.given.text.is_empty() { return none }

  // Each way of matching uses just one given name, so their own can add nothing to a nickname.
  for index in @of_person[at] {
    nickname = @distinct[index]
    if wanted.passes(nickname.spellings, surname) { return nickname.name }
  }

  none
}

// Keys fit someone just if they'd fit with no nicknames, or with some one of them alone. So there's
// always a nickname to show for someone whom only their nicknames find.
pub proof fn one_name_is_enough(wanted: NameTest, given: Str, nicknames: [Str], surname: Str) {
  spec person = Spellings(given, nicknames, surname)
  claim wanted.passes(person.given_or_nickname, person.surname)
    == (wanted.passes(person.given(), person.surname)
      or any written in nicknames { wanted.passes(keypad.ways_to_spell(written), person.surname) })

  // Each side of the claim comes down to whether the keys fit with some one spelling.
  one_spelling_is_enough(wanted, person.given_or_nickname, person.surname)
  prove every written in nicknames {
    wanted.passes(keypad.ways_to_spell(written), person.surname)
      == (wanted.passes([], person.surname)
        or any way in keypad.ways_to_spell(written) { wanted.passes([way], person.surname) })
  } by {
    one_spelling_is_enough(wanted, keypad.ways_to_spell(written), person.surname)
  }
}

proof fn one_spelling_is_enough(wanted: NameTest, given: [Digits], surname: [Digits]) {
  claim wanted.passes(given, surname)
    == (wanted.passes([], surname) or any way in given { wanted.passes([way], surname) })
}
