// Those whom a request found, each under the name that it shows them by.
import ./directory { Directory }
import ./names { Name }
import ./nicknames
import ./outlines { Outline }
import ./people { Card, Person }
import ./verbs { NameTest }

pub type Match {
  pub readonly person: read Person,
  pub readonly given: read Name,  // their given name, or the nickname that stands in its place
  pub readonly outline: Outline,  // A scan of these is far faster than one of cards.
}
  claim @outline == Outline(@card())

pub fn Match.card(self) -> Card {
  claim result.extension == @person.extension
  claim result.given == @given and result.surname == @person.surname
  claim result.department == @person.department and result.site == @person.site

  Card { ..@person.card(), given: @given }
}

pub fn Match.new(directory: Directory, at: Size, wanted: NameTest) -> Match {
  from directory
  claim result.person == directory.people[at]
  claim result.given == nicknames.name_for(wanted, directory.people[at], directory.nicknames.of(at))

  // A nickname in a label is that person's own, and the keys find them by it.
  claim result.given == directory.people[at].given or any nickname in directory.nicknames.of(at) {
    result.given == nickname.name
      and wanted.passes(nickname.spellings, directory.people[at].spellings.surname)
  }

  person = directory.people[at]
  given = directory.nicknames.shown_for(at, person, wanted)
    else return Match { person, given: person.given, outline: directory.outlines[at] }
  Match { person, given, outline: Outline(Card { ..person.card(), given }) }
}
