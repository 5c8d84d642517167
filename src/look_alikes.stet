// Works out whether a label could be taken for another of the matches.
import ./glance { Glance }
import ./matches { Match }
import ./names { Reach }
import ./people { Card }
import ./wording

// How much of each part of an entry a label shows.
pub data Detail {
  given: Reach = Reach.nothing(),
  surname: Reach = Reach.nothing(),
  department: Reach = Reach.nothing(),
  site: Reach = Reach.nothing(),
  extension: Bool = false,
}

// The most of each part that a label can show and still be taken for one other person.
data Overlap {
  given: Reach,
  surname: Reach,
  run_together: RunTogether?,
  department: Reach,
  site: Reach,
  department_with_site: Reach,  // this person's department, against the other's site
  site_with_department: Reach,
  extension: Bool,
}

// The labels that could be taken for the other person if the break between the names is overlooked.
// They show at least `min_given`, and more than `past_surname` but at most `max_surname`.
data RunTogether {
  min_given: Reach = Reach.nothing(),
  past_surname: Reach = Reach.nothing(),
  max_surname: Reach,
}

fn RunTogether.includes(self, shown: Detail) -> Bool {
  shown.given >= @min_given and @past_surname < shown.surname <= @max_surname
}

fn Detail.exceeds(self, common: Overlap) -> Bool {
  @name_exceeds(common) or @place_exceeds(common) or (@extension and not common.extension)
}

fn Detail.name_exceeds(self, common: Overlap) -> Bool {
  if common.run_together is some(labels) and labels.includes(self) { return false }
  @given > common.given or @surname > common.surname
}

// A label that adds a department or a site doesn't say which, so it has to differ from both.
fn Detail.place_exceeds(self, common: Overlap) -> Bool {
  if @site == Reach.nothing() {
    return @department > common.department and @department > common.department_with_site
  }

  if @department == Reach.nothing() {
    return @site > common.site and @site > common.site_with_department
  }

  @department > common.department or @site > common.site
}

// Returns none if comparing the two people's names part by part is enough.
fn run_together(person: Card, other: Card) -> RunTogether? {
  (own_given, other_given) = (person.given.key[..], other.given.key[..])
  if own_given.size == other_given.size { return none }
  max_surname =
    try names.joined_overlap(own_given, person.surname.key, other_given, other.surname.key)

  // Jo "Ann Lewis" begins word for word as "Jo Ann" Lee does, so even "J. Ann Le." could be either.
  if has_taken_words(person, other) or has_taken_words(other, person) {
    return RunTogether { max_surname }
  }

  // "Eric Alex." has the letters of "Erica Lex.", but only because it has all of his given name,
  // and goes on past the end of hers.
  RunTogether {
    min_given: Reach.end_of(own_given),
    past_surname: Reach.bytes(max(other_given.size - own_given.size, 0)),
    max_surname,
  }
}

// Of two names that run together alike, whether whole words that end one's given name begin the
// other's surname.
fn has_taken_words(one: Card, other: Card) -> Bool {
  one.given.has_word_at(other.given.key.size)
    and other.surname.has_word_at(one.given.key.size - other.given.key.size)
}

fn in_common(person: Card, other: Card) -> Overlap {
  Overlap {
    given: person.given.overlap(other.given),
    surname: person.surname.overlap(other.surname),
    run_together: run_together(person, other),
    department: person.department.overlap(other.department),
    site: person.site.overlap(other.site),
    department_with_site: person.department.overlap(other.site),
    site_with_department: person.site.overlap(other.department),
    extension: person.extension == other.extension,
  }
}

pub type LookAlikes {
  // What one person has in common with the others. Thousands of them come down to a few amounts.
  overlaps: Set<Overlap> = Set(),
  // Those whom a label turned out to fit although its parts don't, each with their number.
  rivals: List<(Card, Size)> = [],
}

pub fn LookAlikes.nobody() -> LookAlikes { LookAlikes {} }

pub fn LookAlikes.are_ruled_out_by(self, shown: Detail) -> Bool {
  @overlaps.all(common => shown.exceeds(common))
}

pub fn LookAlikes.add_rival(edit self, person: Card, number: Size) {
  from person

  @rivals.push((person, number))
}

pub fn LookAlikes.has_rival_for(self, label: Str) -> Bool {
  @rivals.any(((person, number)) => {
    Glance(label).could_be(person) or wording.reads_as_numbered(label, person, number)
  })
}

// Compares each of `shown`, which is the part of `matches` that begins at `offset`, with all the
// other matches, including those on other pages.
pub fn for_page(matches: [Match], shown: [Match], offset: Size) -> List<LookAlikes> {
  var rows = List.filled(shown.size, LookAlikes.nobody())
  for place, other in matches {
    // Most matches look like nobody on the page, and their names are never read.
    opening = other.outline.opening
    first = shown.find_where(own => own.outline.opening.could_look_alike(opening)) else continue
    card = other.card()
    for row in first..shown.size {
      own = shown[row]
      if row != first and not own.outline.opening.could_look_alike(opening) { continue }
      if offset + row != place { rows[row].overlaps.add(in_common(own.card(), card)) }
    }
  }

  rows
}
