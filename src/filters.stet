// The keys of a SEEK that come after a #, and whose department or site they pass.
import ./keypad { Digits, begins_any }

// All the ways to spell a department and a site.
pub type Workplace { spellings: List<Digits> }

pub fn Workplace.new(department: Str, site: Str) -> Workplace {
  Workplace { spellings: keypad.ways_to_spell(department) + keypad.ways_to_spell(site) }
}

pub type Filters { starts: List<Digits> }

pub fn Filters.new(pressed: [u8]) -> Filters {
  starts = pressed.split('#').list()[1..].map(keys => keypad.letter_keys(keys))
  Filters { starts: starts.filter(start => not start.is_empty()) }
}

pub fn Filters.pass(self, workplace: Workplace) -> Bool {
  @starts.all(start => begins_any(start, workplace.spellings))
}
