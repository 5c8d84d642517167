// The people whom a phone may find. Unlisted staff are left out before it's built, so no later step
// can show them, count them or be influenced by them.
import codec
import sha256
import ./filters { Workplace }
import ./names { Name }
import ./nicknames { Nicknames }
import ./outlines { Outline }
import ./people { Person, nicknames_in }
import ./roster { Roster }
import ./staff_rows { Employee, Identity, Row }
import ./workplaces { Workplaces }

// `people` is in order of surname, then of given name, and then as in the staff file.
pub type Directory {
  pub readonly people: List<Person>,
  pub readonly outlines: List<Outline>,
  pub readonly workplaces: Workplaces,
  pub readonly nicknames: Nicknames,
  digest: [u8; 32],
}
  claim @outlines == @people.map(person => Outline(person.card()))
  claim every at, person in @people {
    @workplaces.of(at) == Workplace(person.department.text, person.site.text)
  }
  // Each person's nicknames are just those in their own cell, in order.
  claim every at, person in @people {
    @nicknames.of(at).size == nicknames_in(person.nicknames).size
      and every place, written in nicknames_in(person.nicknames) {
        @nicknames.of(at)[place].is_written_as(written)
      }
  }
  claim @people.size <= staff_rows.max_listed
  claim every person in @people { staff_rows.is_extension(person.extension) }

pub fn Directory.new(listed: [Employee]) -> Directory {
  proved require roster.is_publishable(listed)

  // It has each listed employee once, and nobody else.
  claim is_permutation(result.people, listed.map(employee => Person(employee)))

  var people = listed.map(employee => Person(employee))
  people.sort_by(person => (person.surname.key[..], person.given.key[..]))
  Directory {
    outlines: people.map(person => Outline(person.card())),
    workplaces: Workplaces(people),
    nicknames: Nicknames(people),
    people,
    digest: digest_of(listed),
  }
}

fn digest_of(listed: [Employee]) -> [u8; 32] {
  var hash = sha256.Sha256.new()
  for employee in listed { hash.add("{employee}\n") }
  hash.digest()
}

// Changes whenever this office's pages may have, so that a phone knows to start paging again.
pub fn Directory.edition(self, office: Name) -> Text {
  codec.hex(sha256.sha256(concat([@digest, office.key]))[..4])
}

// The directory is just what it would be if none of an unlisted person's rows were in the file.
pub proof fn unlisted_staff_leave_no_trace(rows: List<Row>, person: Identity) {
  require roster.is_unlisted(person, rows)

  spec others = rows.filter(row => row.identity() != person)
  claim identical(Directory(Roster(rows).employees), Directory(Roster(others).employees))

  roster.listed_rows_stay_the_same(rows, person)
}
