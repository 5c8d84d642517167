import ./outlines { Opening }
import ./people { Person }
import ./samples { employee }

// Every way to split these into a given name, which may be blank, and a surname.
fn people_named(full_names: [Str]) -> List<Person> {
  full_names.flat_map(name => {
    List.filled_by(name.size, at => Person(employee(1, name[..at], name[at..])))
  })
}

test "outlines only rule out people whom the shortest label tells apart" {
  people = people_named(["a", "ab", "abc", "abcd", "abcde", "abcdef", "abcdf", "abd", "acb", "ba"])
  shortest = Detail { given: Reach.bytes(1), surname: Reach.bytes(1) }
  cards = people.map(person => person.card())
  for person in cards {
    for other in cards {
      expect Opening(person).could_look_alike(Opening(other))
        or shortest.exceeds(in_common(person, other))
    }
  }
}
