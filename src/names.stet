// The name of a person, a department or a site: how it's shown, and how it's compared.
import text_search
import unicode

pub spec fn is_one_line(text: [u8]) -> Bool { not text.has('\n') and not text.has('\r') }

// Two names with the same key look alike at a glance, as O'Brien and Obrien do.
pub type Name {
  pub readonly text: Text,
  pub readonly key: Text,
  pub readonly plain: Text,
  word_starts: List<Int>,  // in the key, of each word but the first
}
  claim is_one_line(@text)

pub fn Name.new(written: Str) -> Name {
  spaced = unicode.split_where(written, c => c.is_space()).join(" ")
  text = unicode.nfc(spaced).words().list().join(" ")
  Name { key: key_of(text), plain: plain_of(text), word_starts: word_starts_of(text), text }
}

pub fn is_word_break(c: Char) -> Bool {
  c.is_space() or c is '.' | '/' or unicode.category(c) is :dash_punctuation
}

fn word_starts_of(text: Str) -> List<Int> {
  var starts = List<Int>(), words = unicode.split_where(text, is_word_break)
  _ = words.pop()
  for word in words { starts.push((starts.last() else 0) + key_of(word).size) }
  starts
}

// Whether a word begins after so many bytes of the key.
pub fn Name.has_word_at(self, at: Int) -> Bool { at == 0 or @word_starts.has(at) }

// Leaves out case, accents, spaces, punctuation and whatever is invisible.
pub fn key_of(text: Str) -> Text { fold(text, is_significant) }

// The same, but keeps the marks that mean something in a label.
pub fn plain_of(text: Str) -> Text {
  fold(text, c => c is '.' | '/' | '#' | '*' | '+' or is_significant(c))
}

fn fold(text: Str, keeps: fn(Char) -> Bool) -> Text {
  var key = ""
  for c in text_search.fold(unicode.nfkc(text)).chars {
    if c == 'þ' {
      key.add("th")  // The library spells out ß, æ and the like, but not this.
    } else if keeps(c) {
      key.push_char(c)
    }
  }

  key
}

fn is_significant(c: Char) -> Bool {
  not (c.is_space() or unicode.is_punctuation_or_symbol(c) or unicode.is_default_ignorable(c))
}

// How far into a name something goes. A name counts as each byte of its key and then its end, since
// "Jo" tells a reader more than "Jo." does: that the name isn't John.
pub type Reach { steps: Int }

Reach is Ordered

pub fn Reach.nothing() -> Reach { Reach { steps: 0 } }

// So many bytes of a key, and not its end.
pub fn Reach.bytes(count: Int) -> Reach { Reach { steps: count } }

pub fn Reach.end_of(key: [u8]) -> Reach { Reach { steps: key.size + 1 } }

// The same place in a key that has `count` more bytes at its start.
fn Reach.after(self, count: Int) -> Reach { Reach { steps: count + @steps } }

// One way to show a name.
pub data Form {
  text: Text,
  width: Int,  // in columns
  reveals: Reach,
}

fn Form.new(take text: Text, reveals: Reach) -> Form {
  Form { width: unicode.display_width(text), text, reveals }
}

// The most that a form can reveal of one key and still be taken for the other.
pub fn key_overlap(key: [u8], other: [u8]) -> Reach {
  size = key.common_prefix(other).size
  if size == key.size and size == other.size { Reach.end_of(key) } else { Reach.bytes(size) }
}

// The same for `surname`, when each person's given name and surname are run together. It's none
// unless they agree past both given names.
pub fn joined_overlap(
  given: [u8],
  surname: [u8],
  other_given: [u8],
  other_surname: [u8],
) -> Reach? {
  same = given.common_prefix(other_given).size
  if same < min(given.size, other_given.size) { return none }

  // The start of one surname has to make up for the shorter given name.
  made_up = other_given[same..]
  rest = try surname.strip_prefix(made_up)
  other_rest = try other_surname.strip_prefix(given[same..])
  common = key_overlap(rest, other_rest)
  if common == Reach.nothing() { none } else { common.after(made_up.size) }
}

pub fn Name.overlap(self, other: Name) -> Reach { key_overlap(@key, other.key) }

// The code of the key's first character, or 0 if it's blank.
pub fn Name.initial(self) -> u32 { @key.decode_char(0).map(((c, _)) => u32(Int(c))) else 0 }

// Whether the text is the whole name, or else some of its start and then a period.
pub spec fn is_form(text: [u8], name: [u8]) -> Bool {
  text == name
    or (text.size >= 2 and text[text.size - 1] == '.' and name.starts_with(text[..text.size - 1]))
}

// Returns the forms that fit in `columns`, from longest to shortest: the whole name, and then each
// abbreviation that saves room. An abbreviation ends with a letter and a period.
pub fn Name.forms(self, columns: Int) -> List<Form> {
  claim every form in result { is_form(form.text, @text) }

  // A name that ends with a period, as "J." does, reads as the start of a longer one.
  whole =
    Form(@text, if @text.ends_with(".") { Reach.bytes(@key.size) } else { Reach.end_of(@key) })
  var forms = List<Form>(), end = 0
  for grapheme in unicode.graphemes(@text) {
    end += grapheme.size
    if key_of(grapheme).is_empty() { continue }
    start = @text[..end]
    form = Form("{start}.", Reach.bytes(key_of(start).size))
    if form.width > columns or form.width >= whole.width { break }
    forms.push(form)
  }

  if whole.width <= columns { forms.push(whole) }
  forms.reverse()
  forms
}
