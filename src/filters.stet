// The keys of a SEEK that come after a #, and whose department or site they pass.
import ./keypad { Digits, letter_keys }

// `keys` spells a department, and then a site after a # that no filter can run past. A filter may
// begin wherever a word does. `starts` has those places, in order of the keys that follow them.
pub type Workplace { keys: List<u8>, starts: List<Size> }
  claim every start in @starts { start <= @keys.size }
  claim every later in 0..@starts.size {
    every earlier in 0..later { @keys[@starts[earlier]..] <= @keys[@starts[later]..] }
  }

spec fn Workplace.spelling(self, at: Int) -> [u8] {
  start = @starts.get(at) else return []
  @keys[start..]
}

pub spec fn Workplace.passes(self, filter: [u8]) -> Bool {
  filter.is_empty() or any start in @starts { @keys[start..].starts_with(filter) }
}

// The rule, on the keys as they were pressed.
pub spec fn passes_all(pressed: [u8], workplace: Workplace) -> Bool {
  opaque

  every keys in pressed.parts('#')[1..] { workplace.passes(letter_keys(keys)) }
}

pub fn Workplace.new(department: Str, site: Str) -> Workplace {
  var keys = List<u8>(), starts = List<Size>()
  for name in [department, site] {
    for word in keypad.spell_words(name) {
      starts.push(keys.size)
      keys.extend(word)
    }

    keys.push('#')
  }

  starts.sort_by(start => keys[start..])
  Workplace { keys, starts }
}

// They're in order, and none begins another, so a spelling can pass at most one.
pub type Filters { needed: List<Digits> }
  claim every filter in @needed { not filter.is_empty() }
  claim every later in 0..@needed.size {
    every earlier in 0..later {
      @needed[earlier] < @needed[later] and not @needed[later].starts_with(@needed[earlier])
    }
  }

// Whether each of `needed` was typed, and each filter that was typed begins one of them.
spec fn stand_for(needed: [Digits], sections: [[u8]]) -> Bool {
  are_typed = every filter in needed {
    any keys in sections { filter == letter_keys(keys) }
  }

  are_typed and every keys in sections {
    letter_keys(keys).is_empty() or any filter in needed { filter.starts_with(letter_keys(keys)) }
  }
}

// Leaves out each filter that's empty, repeated or the start of a longer one.
pub fn Filters.new(pressed: [u8]) -> Filters {
  claim stand_for(result.needed, pressed.parts('#')[1..])

  sections = pressed.split('#').list()[1..]
  var needed = List<Digits>()
  for done, keys in sections {
    invariant stand_for(needed, sections[..done]) and needed.all_distinct(kept => kept)
    invariant every one in needed {
      every other in needed {
        if one.starts_with(other) { one == other }
      }
    }

    filter = letter_keys(keys)
    if filter.is_empty() or keypad.begins_any(filter, needed) { continue }
    needed.retain(earlier => not filter.starts_with(earlier))
    needed.push(filter)
  }

  needed.sort()
  Filters { needed }
}

// Both are in order, so this reads each spelling once, however many filters there are.
pub fn Filters.pass(self, workplace: Workplace) -> Bool {
  claim result == every filter in @needed { workplace.passes(filter) }

  var passed = 0
  for done, start in workplace.starts {
    // The filters before `passed` have passed, and no spelling so far passes the next.
    invariant passed <= @needed.size and every at, filter in @needed {
      if at < passed { workplace.passes(filter) }
    }

    invariant passed == @needed.size
      or every earlier in 0..done { not workplace.spelling(earlier).starts_with(@needed[passed]) }

    filter = @needed.get(passed) else return true
    if not workplace.keys[start..].starts_with(filter) { continue }
    passed += 1
    prove passed == @needed.size or every earlier in 0..=done {
      not workplace.spelling(earlier).starts_with(@needed[passed])
    } by {
      if passed < @needed.size {
        later_filters_need_later_spellings(filter, @needed[passed], workplace.spelling(done))
      }
    }
  }

  passed == @needed.size
}

proof fn later_filters_need_later_spellings(filter: [u8], next: [u8], spelling: [u8]) {
  require filter < next, not next.starts_with(filter), spelling.starts_with(filter)

  claim every other: List<u8> {
    if other.starts_with(next) { spelling < other }
  }
}

pub proof fn filters_follow_the_rule(pressed: [u8], workplace: Workplace) {
  claim Filters(pressed).pass(workplace) == passes_all(pressed, workplace)
}

// Whoever passes after more keys are pressed also passed before.
pub proof fn more_keys_only_narrow(workplace: Workplace, earlier: [u8], later: [u8]) {
  require later.starts_with(earlier)

  claim if passes_all(later, workplace) { passes_all(earlier, workplace) } by {
    unfold passes_all(later, workplace)
    unfold passes_all(earlier, workplace)
  }
}
