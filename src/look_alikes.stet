// Works out whether a label could be taken for another of the matches.
import ./directory { Directory, Person }

// An amount of each part of an entry, measured as `names.Form.reveals` is. It says either how much
// a label shows, or how much two people have in common.
pub data Detail {
  given: Int = 0,
  surname: Int = 0,
  department: Int = 0,
  site: Int = 0,
  extension: Bool = false,
}

fn Detail.exceeds(self, common: Detail) -> Bool {
  @given > common.given
    or @surname > common.surname
    or @department > common.department
    or @site > common.site
    or (@extension and not common.extension)
}

// Returns none if their initials already tell them apart, since no label shows less than those.
fn in_common(person: Person, other: Person) -> Detail? {
  // "Mary Ann" Lee reads just as Mary "Ann Lee" does.
  is_namesake = person.full_key == other.full_key
  if not is_namesake and person.initials != other.initials { return none }
  Detail {
    given: person.given.overlap(if is_namesake { person.given } else { other.given }),
    surname: person.surname.overlap(if is_namesake { person.surname } else { other.surname }),
    department: person.department.overlap(other.department),
    site: person.site.overlap(other.site),
    extension: person.extension == other.extension,
  }
}

// What one person has in common with the others. Thousands of them come down to a few amounts.
pub type LookAlikes { overlaps: Set<Detail> = Set() }

pub fn LookAlikes.nobody() -> LookAlikes { LookAlikes {} }

pub fn LookAlikes.are_ruled_out_by(self, shown: Detail) -> Bool {
  @overlaps.all(common => shown.exceeds(common))
}

// Compares each person on the page with all the other matches, including those on other pages.
pub fn for_page(directory: Directory, matches: [Size], shown: [Size]) -> List<LookAlikes> {
  var rows = List.filled(shown.size, LookAlikes.nobody())
  for other_at in matches {
    other = directory.people[other_at]
    for row, at in shown {
      if at != other_at and in_common(directory.people[at], other) is some(common) {
        rows[row].overlaps.add(common)
      }
    }
  }

  rows
}
