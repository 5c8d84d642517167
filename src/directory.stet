// The people whom a phone may find. Unlisted staff are left out before it's built, so no later step
// can show them, count them or be influenced by them.
import codec
import sha256
import ./filters { Filters, Workplace }
import ./keypad
import ./name_keys { Group, NameKeys }
import ./names { Name }
import ./nicknames { Keys, Nicknames }
import ./outlines { Outline }
import ./people { Card, Person, nicknames_in }
import ./roster { Roster }
import ./staff_rows { Employee, Identity, Row }
import ./workplaces { Workplaces }

// `people` is in order of surname, then of given name, and then as in the staff file.
pub type Directory {
  pub readonly people: List<Person>,
  outlines: List<Outline>,
  workplaces: Workplaces,
  pub readonly nicknames: Nicknames,
  digest: [u8; 32],
}
  claim @outlines == @people.map(person => Outline(person.card()))
  claim every at, person in @people {
    @workplaces.of(at) == Workplace(person.department.text, person.site.text)
  }
  // Each person's nicknames are just those in their own cell, in order.
  claim every at, person in @people {
    @nicknames.of(at).size == nicknames_in(person.nicknames).size
      and every place, written in nicknames_in(person.nicknames) {
        @nicknames.of(at)[place].is_written_as(written)
      }
  }
  claim @people.size <= staff_rows.max_listed
  claim every person in @people { staff_rows.is_extension(person.extension) }

pub fn Directory.new(listed: [Employee]) -> Directory {
  proved require roster.is_publishable(listed)

  // It has each listed employee once, and nobody else.
  claim is_permutation(result.people, listed.map(employee => Person(employee)))

  var people = listed.map(employee => Person(employee))
  people.sort_by(person => (person.surname.key[..], person.given.key[..]))
  Directory {
    outlines: people.map(person => Outline(person.card())),
    workplaces: Workplaces(people),
    nicknames: Nicknames(people),
    people,
    digest: digest_of(listed),
  }
}

// Someone whom a request found, as its labels show them.
pub type Match {
  pub readonly person: read Person,
  pub readonly given: read Name,  // their given name, or the nickname that stands in its place
  pub readonly outline: Outline,  // A scan of these is far faster than one of cards.
}
  claim @outline == Outline(@card())

pub fn Match.card(self) -> Card {
  claim result.extension == @person.extension
  claim result.given == @given and result.surname == @person.surname
  claim result.department == @person.department and result.site == @person.site

  Card { ..@person.card(), given: @given }
}

pub fn Directory.match_at(self, at: Size, keys: Keys) -> Match {
  from self
  claim result.person == @people[at]
  claim result.given == keys.name_for(@people[at], @nicknames.of(at))

  // A nickname in a label is that person's own, and the keys find them by it.
  claim result.given == @people[at].given or any nickname in @nicknames.of(at) {
    result.given == nickname.name and keys.fit(nickname.spellings, @people[at].spellings.surname)
  }

  person = @people[at]
  given = @nicknames.shown_for(at, person, keys)
    else return Match { person, given: person.given, outline: @outlines[at] }
  Match { person, given, outline: Outline(Card { ..person.card(), given }) }
}

fn digest_of(listed: [Employee]) -> [u8; 32] {
  var hash = sha256.Sha256.new()
  for employee in listed { hash.add("{employee}\n") }
  hash.digest()
}

// Changes whenever this office's pages may have, so that a phone knows to start paging again.
pub fn Directory.edition(self, office: Name) -> Text {
  codec.hex(sha256.sha256(concat([@digest, office.key]))[..4])
}

// Returns the positions in `people` of those who match a FIND's keys.
pub fn Directory.search(self, pressed: [u8], office: Name) -> List<Size> {
  // The result has everyone who matches, once each, and nobody else.
  claim every at in result { at < @people.size }
  claim result.all_distinct(at => at) and result.size <= @people.size
  claim every at, person in @people {
    result.has(at) == person.spellings.matches(keypad.letter_keys(pressed))
  }

  // Nobody from elsewhere comes before someone in the caller's office.
  claim every later in 0..result.size {
    every earlier in 0..later {
      if @people[result[later]].works_at(office) { @people[result[earlier]].works_at(office) }
    }
  }

  digits = keypad.letter_keys(pressed)
  var nearby = List<Size>(), elsewhere = List<Size>()
  for at, person in @people {
    // Each match so far is in just one of the lists, once.
    invariant nearby.all_distinct(found => found)
      and elsewhere.all_distinct(found => found)
      and (every found in nearby { found < at and @people[found].works_at(office) })
      and (every found in elsewhere { found < at and not @people[found].works_at(office) })

    if not person.spellings.matches(digits) { continue }
    if person.works_at(office) { nearby.push(at) } else { elsewhere.push(at) }
  }

  nearby + elsewhere
}

// Typing another digit never adds a person to the matches.
pub proof fn typing_never_adds_a_match(
  directory: Directory,
  office: Name,
  earlier: [u8],
  later: [u8],
) {
  require later.starts_with(earlier)

  claim every at in directory.search(later, office) { directory.search(earlier, office).has(at) }

  // It holds for the directory because it holds for each person.
  prove every person in directory.people {
    if person.spellings.matches(keypad.letter_keys(later)) {
      person.spellings.matches(keypad.letter_keys(earlier))
    }
  } by {
    // This lemma says so of one person's spellings.
    keypad.more_keys_only_narrow(person.spellings, earlier, later)
  }
}

// Whether the name keys fit the person at `at`, and they pass every filter.
spec fn Directory.is_sought(self, at: Int, pressed: [u8]) -> Bool {
  person = @people.get(at) else return false
  workplace = @workplaces.of(at) else return false
  name_keys.group_for(pressed, person.spellings) is not none
    and filters.passes_all(pressed, workplace)
}

// Whether a SEEK lists the person at `one` before the person at `other`, if both match.
spec fn Directory.comes_before(self, one: Size, other: Size, pressed: [u8], office: Name) -> Bool {
  first = @people.get(one) else return false
  second = @people.get(other) else return false
  if first.works_at(office) != second.works_at(office) { return first.works_at(office) }
  first_group = name_keys.group_for(pressed, first.spellings) else return false
  second_group = name_keys.group_for(pressed, second.spellings) else return false
  if first_group != second_group { Int(first_group) < Int(second_group) } else { one < other }
}

// Returns the positions in `people` of those who match a SEEK's keys.
pub fn Directory.seek(self, pressed: [u8], office: Name) -> List<Size> {
  // The result has everyone who matches, once each, and nobody else.
  claim every at in result { at < @people.size }
  claim result.all_distinct(at => at) and result.size <= @people.size
  claim every at in 0..@people.size { result.has(at) == @is_sought(at, pressed) }

  claim every later in 0..result.size {
    every earlier in 0..later {
      @comes_before(result[earlier], result[later], pressed, office)
    }
  }

  in_order_of_rank(@ranks(pressed, office))
}

// Returns each person's rank, which is none if they don't match.
fn Directory.ranks(self, pressed: [u8], office: Name) -> List<Rank?> {
  claim result.size == @people.size
  claim every at, rank in result { (rank is not none) == @is_sought(at, pressed) }
  claim every at, person in @people {
    if result[at] is some(rank) {
      name_keys.group_for(pressed, person.spellings) is some(group)
        and rank == rank_of(person.works_at(office), group)
    }
  }

  typed = NameKeys(pressed)
  wanted = Filters(pressed)
  passing = @workplaces.distinct.map(workplace => wanted.pass(workplace))
  prove every index, workplace in @workplaces.distinct {
    passing[index] == filters.passes_all(pressed, workplace)
  } by {
    // This lemma says that the filters that were kept do the work of all that were typed.
    filters.filters_follow_the_rule(pressed, workplace)
  }

  List.filled_by(@people.size, at => {
    if not passing[@workplaces.of_person[at]] { return none }
    person = @people[at]
    proof name_keys.groups_follow_the_rule(pressed, person.spellings)
    group = try typed.group_of(person.spellings.given, person.spellings.surname)
    some(rank_of(person.works_at(office), group))
  })
}

// The three groups of the caller's office, and then the three of everyone else.
type Rank = Int where 0 <= it < 6

fn rank_of(is_nearby: Bool, group: Group) -> Rank {
  if is_nearby { Int(group) } else { 3 + Int(group) }
}

spec fn is_ranked_before(one: Int, other: Int, ranks: [Rank?]) -> Bool {
  if not (0 <= one < ranks.size and 0 <= other < ranks.size) { return false }
  first = ranks[one] else return false
  second = ranks[other] else return false
  first < second or (first == second and one < other)
}

// Returns the positions that have a rank. Those with the same one stay in order.
fn in_order_of_rank(ranks: [Rank?]) -> List<Size> {
  claim every at in result { at < ranks.size }
  claim result.all_distinct(at => at) and result.size <= ranks.size
  claim every at, rank in ranks { result.has(at) == (rank is not none) }
  claim every later in 0..result.size {
    every earlier in 0..later { is_ranked_before(result[earlier], result[later], ranks) }
  }

  var found = List<Size>()
  for wanted in 0..6 {
    // What has been found so far is in order.
    invariant every later in 0..found.size {
      every earlier in 0..later { is_ranked_before(found[earlier], found[later], ranks) }
    }

    for done, next in ranks {
      invariant every at in found { at < ranks.size }
      invariant every at, rank in ranks {
        found.has(at) == (rank is some(own) and (own < wanted or (own == wanted and at < done)))
      }

      if next is some(own) and own == wanted { found.push(done) }
    }
  }

  proof pigeonhole_in_range(found, at => at, 0, ranks.size)
  found
}

// Pressing another key, * and # included, never adds a person to a SEEK's matches.
pub proof fn pressing_never_adds_a_match(
  directory: Directory,
  office: Name,
  earlier: [u8],
  later: [u8],
) {
  require later.starts_with(earlier)

  claim every at in directory.seek(later, office) { directory.seek(earlier, office).has(at) }

  prove every at, person in directory.people {
    if directory.is_sought(at, later) { directory.is_sought(at, earlier) }
  } by {
    name_keys.more_keys_only_narrow(person.spellings, earlier, later)
    if directory.workplaces.of(at) is some(workplace) {
      filters.more_keys_only_narrow(workplace, earlier, later)
    }
  }
}

// Without a #, SEEK finds everyone whom FIND does.
pub proof fn seek_finds_all_that_find_does(directory: Directory, office: Name, pressed: [u8]) {
  require not pressed.has('#')

  claim every at in directory.search(pressed, office) { directory.seek(pressed, office).has(at) }

  prove every at, person in directory.people {
    if person.spellings.matches(keypad.letter_keys(pressed)) { directory.is_sought(at, pressed) }
  }
}

// The directory is just what it would be if none of an unlisted person's rows were in the file.
pub proof fn unlisted_staff_leave_no_trace(rows: List<Row>, person: Identity) {
  require roster.is_unlisted(person, rows)

  spec others = rows.filter(row => row.identity() != person)
  claim identical(Directory(Roster(rows).employees), Directory(Roster(others).employees))

  roster.listed_rows_stay_the_same(rows, person)
}
