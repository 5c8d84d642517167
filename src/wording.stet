// What a label says: whom someone who reads it could take it to mean.
import unicode
import ./directory { Person }
import ./names { is_form }

// `number` is the person's place among the matches, counting from 1.
pub spec fn tag(number: Int) -> [u8] { ['#'] + signed_decimal(number) }

// A label is a person's name and perhaps an addition, or else just their number.
pub spec fn describes(label: [u8], person: Person, number: Int) -> Bool {
  label == tag(number) or is_name_onward(label, person, number)
}

pub spec fn is_name_onward(text: [u8], person: Person, number: Int) -> Bool {
  if person.given.text.is_empty() { return is_surname_onward(text, person, number) }
  any end in 0..text.size {
    is_form(text[..end], person.given.text)
      and text[end] == ' '
      and is_surname_onward(text[end + 1..], person, number)
  }
}

pub spec fn is_surname_onward(text: [u8], person: Person, number: Int) -> Bool {
  any end in 0..=text.size {
    is_form(text[..end], person.surname.text) and is_addition(text[end..], person, number)
  }
}

pub spec fn is_addition(text: [u8], person: Person, number: Int) -> Bool {
  text.is_empty()
    or text == " x" + person.extension
    or text == " " + tag(number)
    or (text[0] == '/' and is_place(text[1..], person))
}

// A department, a site, or both.
pub spec fn is_place(text: [u8], person: Person) -> Bool {
  is_form(text, person.department.text)
    or is_form(text, person.site.text)
    or any end in 0..text.size {
      is_form(text[..end], person.department.text)
        and text[end] == '/'
        and is_form(text[end + 1..], person.site.text)
    }
}

// A number by itself is ASCII, which takes a column for each byte.
pub spec fn fits(label: Str, number: Int, columns: Int) -> Bool {
  unicode.display_width(label) <= columns or (label == tag(number) and label.size <= columns)
}
