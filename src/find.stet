// Who matches a FIND, and in what order.
import ./directory { Directory }
import ./keypad
import ./names { Name }

// Returns the positions in `directory.people` of those who match a FIND's keys.
pub fn matches(directory: Directory, pressed: [u8], office: Name) -> List<Size> {
  // The result has everyone who matches, once each, and nobody else.
  claim every at in result { at < directory.people.size }
  claim result.all_distinct(at => at) and result.size <= directory.people.size
  claim every at, person in directory.people {
    result.has(at) == person.spellings.matches(keypad.letter_keys(pressed))
  }

  // Nobody from elsewhere comes before someone in the caller's office.
  claim every later in 0..result.size {
    every earlier in 0..later {
      if directory.people[result[later]].works_at(office) {
        directory.people[result[earlier]].works_at(office)
      }
    }
  }

  digits = keypad.letter_keys(pressed)
  var nearby = List<Size>(), elsewhere = List<Size>()
  for at, person in directory.people {
    // Each match so far is in just one of the lists, once.
    invariant nearby.all_distinct(found => found)
      and elsewhere.all_distinct(found => found)
      and (every found in nearby { found < at and directory.people[found].works_at(office) })
      and (every found in elsewhere { found < at and not directory.people[found].works_at(office) })

    if not person.spellings.matches(digits) { continue }
    if person.works_at(office) { nearby.push(at) } else { elsewhere.push(at) }
  }

  nearby + elsewhere
}

// Pressing another key never adds a person to a FIND's matches.
pub proof fn more_keys_never_add_a_find_match(
  directory: Directory,
  office: Name,
  earlier: [u8],
  later: [u8],
) {
  require later.starts_with(earlier)

  claim every at in matches(directory, later, office) {
    matches(directory, earlier, office).has(at)
  }

  // It holds for the directory because it holds for each person.
  prove every person in directory.people {
    if person.spellings.matches(keypad.letter_keys(later)) {
      person.spellings.matches(keypad.letter_keys(earlier))
    }
  } by {
    // This lemma says so of one person's spellings.
    keypad.more_keys_only_narrow(person.spellings, earlier, later)
  }
}
