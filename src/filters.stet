// The keys of a SEEK that come after a #, and whose department or site they pass.
import ./keypad { Digits }

// `keys` spells a department, and then a site after a # that no filter can run past. A filter may
// begin wherever a word does. `starts` has those places, in order of the keys that follow them.
pub type Workplace { keys: List<u8>, starts: List<Size> }

pub fn Workplace.new(department: Str, site: Str) -> Workplace {
  var keys = List<u8>(), starts = List<Size>()
  for name in [department, site] {
    for word in keypad.spell_words(name) {
      starts.push(keys.size)
      keys.extend(word)
    }

    keys.push('#')
  }

  starts.sort_by(start => keys[start..])
  Workplace { keys, starts }
}

// They're in order, and none begins another, so a spelling can pass at most one.
pub type Filters { needed: List<Digits> }

// Leaves out each filter that's empty, repeated or the start of a longer one.
pub fn Filters.new(pressed: [u8]) -> Filters {
  var needed = List<Digits>()
  for keys in pressed.split('#').list()[1..] {
    filter = keypad.letter_keys(keys)
    if filter.is_empty() or keypad.begins_any(filter, needed) { continue }
    needed.retain(earlier => not filter.starts_with(earlier))
    needed.push(filter)
  }

  needed.sort()
  Filters { needed }
}

// Both are in order, so this reads each spelling once, however many filters there are.
pub fn Filters.pass(self, workplace: Workplace) -> Bool {
  var passed = 0
  for start in workplace.starts {
    filter = @needed.get(passed) else return true
    if workplace.keys[start..].starts_with(filter) { passed += 1 }
  }

  passed == @needed.size
}
