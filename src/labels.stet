// Shortens the people on a page to labels that fit the screen and can't be taken for another
// match.
import unicode
import ./glance { Glance }
import ./look_alikes { Detail, LookAlikes }
import ./matches { Match }
import ./names { Form, Name }
import ./people { Card }
import ./staff_rows
import ./wording { describes, fits, is_addition }

// The narrowest screen has room for the number of any match.
pub type Columns = Int where 8 <= it <= 80

// A form this wide, such as "Smi.", can still be recognized.
const legible_width = 4

// Each proposal for a label costs a pass over the matches. Few people need more than two.
const max_proposals = 8

// What a label may add to a name.
type Addition = nothing | department | site | department_and_site | extension

// One way to show an addition.
data Suffix { text: Text = "", width: Int = 0, legibility: Int = 0, detail: Detail = Detail {} }

fn legibility(form: Form) -> Int { min(form.width, legible_width) }

fn Suffix.followed_by(self, form: Form, detail: Detail) -> Suffix {
  Suffix {
    text: "{@text}/{form.text}",
    width: @width + 1 + form.width,
    legibility: @legibility + legibility(form),
    detail,
  }
}

// The forms of a name that there's room for after this suffix. A blank name has none.
fn Suffix.next_forms(self, name: Name, columns: Int) -> List<Form> {
  if name.key.is_empty() { return [] }
  name.forms(columns - @width - 1)
}

fn Suffix.with_department(self, person: Card, columns: Int) -> List<Suffix> {
  @next_forms(person.department, columns)
    .map(form => @followed_by(form, Detail { ..@detail, department: form.reveals }))
}

fn Suffix.with_site(self, person: Card, columns: Int) -> List<Suffix> {
  @next_forms(person.site, columns)
    .map(form => @followed_by(form, Detail { ..@detail, site: form.reveals }))
}

fn suffixes(person: Card, addition: Addition, columns: Int) -> List<Suffix> {
  claim every suffix in result { is_addition(suffix.text, person) }
  claim if addition is :nothing {
    every suffix in result { suffix.text.is_empty() }
  }

  empty = Suffix {}
  match addition {
    :nothing => [empty]
    :department => empty.with_department(person, columns)
    :site => empty.with_site(person, columns)
    :department_and_site => {
      empty.with_department(person, columns).flat_map(start => start.with_site(person, columns))
    }
    :extension => {
      text = " x{person.extension}"
      [Suffix { width: text.size, text, detail: Detail { extension: true } }]
    }
  }
}

fn compose(given: Form, surname: Form, suffix: Suffix) -> Text {
  if given.text.is_empty() {
    "{surname.text}{suffix.text}"
  } else {
    "{given.text} {surname.text}{suffix.text}"
  }
}

fn joined_width(given: Form, surname: Form) -> Int {
  if given.text.is_empty() { surname.width } else { given.width + 1 + surname.width }
}

type Verdict = usable(Text) | ambiguous | too_wide

// What comes of putting these parts together. The cheapest test is first.
fn try_label(
  given: Form,
  surname: Form,
  suffix: Suffix,
  others: LookAlikes,
  columns: Int,
) -> Verdict {
  claim if result is :usable(label) {
    label == compose(given, surname, suffix) and unicode.display_width(label) <= columns
  }

  detail = Detail { ..suffix.detail, given: given.reveals, surname: surname.reveals }
  if not others.are_ruled_out_by(detail) { return :ambiguous }
  label = compose(given, surname, suffix)

  // Characters can combine, so the parts' widths are no guarantee of the label's.
  if unicode.display_width(label) > columns { return :too_wide }
  if others.has_rival_for(label) { :ambiguous } else { :usable(label) }
}

data Fitted { label: Text, surname_legibility: Int }

// Returns the fullest label with this addition that fits, and can't be taken for a look-alike. The
// addition gives way first, as far as it stays legible, then the given name, and then the surname.
fn fit(person: Card, addition: Addition, others: LookAlikes, columns: Int) -> Fitted? {
  claim if result is some(fitted) {
    wording.is_name_onward(fitted.label, person) and unicode.display_width(fitted.label) <= columns
  }

  claim if addition is :nothing and result is some(fitted) {
    wording.is_name_or_surname(fitted.label, person)
  }

  givens = person.given.forms(columns)
  surnames = person.surname.forms(columns)
  var best: Fitted? = none, best_rank = (0, 0, 0, 0)
  for suffix in suffixes(person, addition, columns) {
    room = columns - suffix.width

    // The place in `givens` of a form that was ambiguous beside a longer surname.
    var ambiguous_given: Size? = none
    for surname in surnames {
      if surname.width > room { continue }

      // The forms go from longest to shortest.
      first_that_fits = givens.partition_point(given => joined_width(given, surname) > room)
      given = givens.get(first_that_fits) else continue

      // Just showing less, as "J." does of "J. Smith", wouldn't help anyone to tell them apart.
      if ambiguous_given == first_that_fits { continue }
      rank = (legibility(surname) + suffix.legibility, surname.width, given.width, suffix.width)
      if best is not none and rank <= best_rank { continue }
      match try_label(given, surname, suffix, others, columns) {
        :usable(label) => {
          best = Fitted { label, surname_legibility: legibility(surname) }
          best_rank = rank
        }
        :ambiguous => ambiguous_given = first_that_fits
        :too_wide => {}
      }
    }
  }

  best
}

// Uses the first addition that works, unless a later one leaves the surname more legible. Callers
// seldom know an extension, so that's only used if nothing else works.
fn propose(person: Card, others: LookAlikes, columns: Columns) -> Text? {
  claim if result is some(label) {
    wording.is_name_onward(label, person) and unicode.display_width(label) <= columns
  }

  fully_legible = min(unicode.display_width(person.surname.text), legible_width)
  var best: Fitted? = none
  for addition in [Addition.nothing, :department, :site, :department_and_site] {
    fitted = fit(person, addition, others, columns) else continue
    if fitted.surname_legibility == fully_legible { return fitted.label }
    if best is some(earlier) and earlier.surname_legibility >= fitted.surname_legibility {
      continue
    }

    best = fitted
  }

  chosen = try (best else fit(person, :extension, others, columns))
  chosen.label
}

pub spec fn begins_with_number(label: [u8], number: Int) -> Bool {
  label.starts_with(wording.tag(number))
}

pub proof fn a_label_begins_with_one_number() {
  claim every label: List<u8>, one: Int, other: Int {
    if begins_with_number(label, one) and begins_with_number(label, other) { one == other }
  }
}

// The last resort is the person's place among the matches, and as much of the name as fits, or else
// of the surname. The number comes first, where it can't be read as the end of "Room #1".
fn numbered_label(person: Card, number: Int, columns: Columns) -> Text {
  claim wording.is_numbered(result, person, number)
  claim if 1 <= number <= staff_rows.max_listed { fits(result, number, columns) }

  tag = "{number})"
  room = columns - tag.size - 1
  var choices = person.surname.forms(room).map(form => copy form.text)
  if fit(person, :nothing, LookAlikes.nobody(), room) is some(name) {
    choices.insert(0, name.label)
  }

  for name in choices {
    label = "{tag} {name}"
    if unicode.display_width(label) <= columns { return label }
  }

  tag
}

// Proposes labels until one could mean no other match. `look_alikes` compares names part by part,
// so at first it misses one that reads like several parts, as "Sales/Marketing" does.
fn unambiguous_label(
  person: Card,
  take others: LookAlikes,
  matches: [Match],
  own_place: Int,
  columns: Columns,
) -> Text? {
  claim if result is some(label) {
    describes(label, person, own_place + 1)
      and fits(label, own_place + 1, columns)
      and means_no_other(label, matches, own_place)
  }

  for _ in 0..max_proposals {
    label = try propose(person, others, columns)
    place = other_meaning(label, person, matches, own_place) else return label
    others.add_rival(matches[place].card(), place + 1)
  }

  none
}

// Returns the place of another match whom the label could mean, letter for letter or at a glance.
fn other_meaning(label: Str, person: Card, matches: [Match], own_place: Int) -> Size? {
  claim if result is none { means_no_other(label, matches, own_place) }

  first_byte = label.get(0) else 0
  glimpsed = Glance(label)
  has_marks = person.has_marks()
  for place, other in matches {
    if place == own_place { continue }
    if other.outline.plain.could_be_in(glimpsed.plain, has_marks)
        and glimpsed.could_be(other.card()) {
      return place
    }

    if other.outline.shown.could_be_in(label, first_byte)
        and wording.could_mean(label, other.card(), place + 1) {
      return place
    }
  }

  none
}

// Whether the label describes none of the matches, apart from the one at `own_place`.
pub spec fn means_no_other(label: [u8], matches: [Match], own_place: Int) -> Bool {
  every place, other in matches {
    if place != own_place { not describes(label, other.card(), place + 1) }
  }
}

// Returns a label for each of `shown`, which is the part of `matches` that begins at `offset`.
pub fn for_page(matches: [Match], shown: [Match], offset: Size, columns: Columns) -> List<Text> {
  claim result.size == shown.size
  claim every row, own in shown { describes(result[row], own.card(), offset + row + 1) }

  claim every row, label in result {
    means_no_other(label, matches, offset + row) or begins_with_number(label, offset + row + 1)
  }

  claim if offset + shown.size <= staff_rows.max_listed {
    every row, label in result { fits(label, offset + row + 1, columns) }
  }

  others = look_alikes.for_page(matches, shown, offset)
  List.filled_by(shown.size, row => {
    person = shown[row].card()
    unambiguous_label(person, others[row], matches, offset + row, columns)
      else numbered_label(person, offset + row + 1, columns)
  })
}
