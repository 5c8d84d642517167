// Who matches a SEEK, and in what order.
import ./directory { Directory }
import ./filters { Filters }
import ./find
import ./keypad
import ./name_keys { Group, NameKeys }
import ./names { Name }

// Whether the name keys fit the person at `at`, and they pass every filter.
spec fn is_sought(directory: Directory, at: Int, pressed: [u8]) -> Bool {
  person = directory.people.get(at) else return false
  workplace = directory.workplaces.of(at) else return false
  name_keys.group_for(pressed, person.spellings) is not none
    and filters.passes_all(pressed, workplace)
}

// Whether a SEEK lists the person at `one` before the person at `other`, if both match.
spec fn comes_before(
  directory: Directory,
  one: Size,
  other: Size,
  pressed: [u8],
  office: Name,
) -> Bool {
  first = directory.people.get(one) else return false
  second = directory.people.get(other) else return false
  if first.works_at(office) != second.works_at(office) { return first.works_at(office) }
  first_group = name_keys.group_for(pressed, first.spellings) else return false
  second_group = name_keys.group_for(pressed, second.spellings) else return false
  if first_group != second_group { Int(first_group) < Int(second_group) } else { one < other }
}

// Returns the positions in `directory.people` of those who match a SEEK's keys.
pub fn matches(directory: Directory, pressed: [u8], office: Name) -> List<Size> {
  // The result has everyone who matches, once each, and nobody else.
  claim every at in result { at < directory.people.size }
  claim result.all_distinct(at => at) and result.size <= directory.people.size
  claim every at in 0..directory.people.size { result.has(at) == is_sought(directory, at, pressed) }

  claim every later in 0..result.size {
    every earlier in 0..later {
      comes_before(directory, result[earlier], result[later], pressed, office)
    }
  }

  in_order_of_rank(ranks_of(directory, pressed, office))
}

// Returns each person's rank, which is none if they don't match.
fn ranks_of(directory: Directory, pressed: [u8], office: Name) -> List<Rank?> {
  claim result.size == directory.people.size
  claim every at, rank in result { (rank is not none) == is_sought(directory, at, pressed) }
  claim every at, person in directory.people {
    if result[at] is some(rank) {
      name_keys.group_for(pressed, person.spellings) is some(group)
        and rank == rank_of(person.works_at(office), group)
    }
  }

  typed = NameKeys(pressed)
  wanted = Filters(pressed)
  passing = directory.workplaces.distinct.map(workplace => wanted.pass(workplace))
  prove every index, workplace in directory.workplaces.distinct {
    passing[index] == filters.passes_all(pressed, workplace)
  } by {
    // This lemma says that the filters that were kept do the work of all that were typed.
    filters.filters_follow_the_rule(pressed, workplace)
  }

  List.filled_by(directory.people.size, at => {
    if not passing[directory.workplaces.of_person[at]] { return none }
    person = directory.people[at]
    proof name_keys.groups_follow_the_rule(pressed, person.spellings)
    group = try typed.group_of(person.spellings.given_or_nickname, person.spellings.surname)
    some(rank_of(person.works_at(office), group))
  })
}

// The three groups of the caller's office, and then the three of everyone else.
type Rank = Int where 0 <= it < 6

fn rank_of(is_nearby: Bool, group: Group) -> Rank {
  if is_nearby { Int(group) } else { 3 + Int(group) }
}

spec fn is_ranked_before(one: Int, other: Int, ranks: [Rank?]) -> Bool {
  if not (0 <= one < ranks.size and 0 <= other < ranks.size) { return false }
  first = ranks[one] else return false
  second = ranks[other] else return false
  first < second or (first == second and one < other)
}

// Returns the positions that have a rank. Those with the same one stay in order.
fn in_order_of_rank(ranks: [Rank?]) -> List<Size> {
  claim every at in result { at < ranks.size }
  claim result.all_distinct(at => at) and result.size <= ranks.size
  claim every at, rank in ranks { result.has(at) == (rank is not none) }
  claim every later in 0..result.size {
    every earlier in 0..later { is_ranked_before(result[earlier], result[later], ranks) }
  }

  var found = List<Size>()
  for wanted in 0..6 {
    // What has been found so far is in order.
    invariant every later in 0..found.size {
      every earlier in 0..later { is_ranked_before(found[earlier], found[later], ranks) }
    }

    for done, next in ranks {
      invariant every at in found { at < ranks.size }
      invariant every at, rank in ranks {
        found.has(at) == (rank is some(own) and (own < wanted or (own == wanted and at < done)))
      }

      if next is some(own) and own == wanted { found.push(done) }
    }
  }

  proof pigeonhole_in_range(found, at => at, 0, ranks.size)
  found
}

// Pressing another key, * and # included, never adds a person to a SEEK's matches.
pub proof fn more_keys_never_add_a_seek_match(
  directory: Directory,
  office: Name,
  earlier: [u8],
  later: [u8],
) {
  require later.starts_with(earlier)

  claim every at in matches(directory, later, office) {
    matches(directory, earlier, office).has(at)
  }

  prove every at, person in directory.people {
    if is_sought(directory, at, later) { is_sought(directory, at, earlier) }
  } by {
    name_keys.more_keys_only_narrow(person.spellings, earlier, later)
    if directory.workplaces.of(at) is some(workplace) {
      filters.more_keys_only_narrow(workplace, earlier, later)
    }
  }
}

// Without a #, SEEK finds everyone whom FIND does.
pub proof fn seek_finds_all_that_find_does(directory: Directory, office: Name, pressed: [u8]) {
  require not pressed.has('#')

  claim every at in find.matches(directory, pressed, office) {
    matches(directory, pressed, office).has(at)
  }

  prove every at, person in directory.people {
    if person.spellings.matches(keypad.letter_keys(pressed)) { is_sought(directory, at, pressed) }
  }
}
