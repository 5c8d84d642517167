// The name of a person, a department or a site: how it's shown, and how it's compared.
import text_search
import unicode

// Two names with the same key look alike at a glance, as O'Brien and Obrien do.
pub type Name { pub readonly text: Text, pub readonly key: Text }

pub fn Name.new(written: Str) -> Name {
  text = unicode.nfc(unicode.words(written).join(" "))
  Name { key: key_of(text), text }
}

// Leaves out case, accents, spaces, punctuation and whatever is invisible.
pub fn key_of(text: Str) -> Text {
  var key = ""
  for c in text_search.fold(unicode.nfkc(text)).chars {
    if c == 'þ' {
      key.add("th")  // The library spells out ß, æ and the like, but not this.
    } else if is_significant(c) {
      key.push_char(c)
    }
  }

  key
}

fn is_significant(c: Char) -> Bool {
  not (c.is_space() or unicode.is_punctuation_or_symbol(c) or unicode.is_default_ignorable(c))
}

// One way to show a name, and the number of columns that it takes.
pub data Form { text: Text, width: Int }

fn Form.new(take text: Text) -> Form { Form { width: unicode.display_width(text), text } }

// Returns the whole name, and then each abbreviation that saves room, from longest to shortest. An
// abbreviation ends with a letter and a period.
pub fn Name.forms(self) -> List<Form> {
  whole = Form(@text)
  var forms = List<Form>(), start = ""
  for grapheme in unicode.graphemes(@text) {
    start.add(grapheme)
    if key_of(grapheme).is_empty() { continue }
    form = Form("{start}.")
    if form.width < whole.width { forms.push(form) }
  }

  forms.push(whole)
  forms.reverse()
  forms
}
