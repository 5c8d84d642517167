// Whom a label could be taken for at a glance, by someone who overlooks case, accents and spacing,
// and doesn't know where one part of it ends and the next begins.
import ./names
import ./people { Card }
import ./wording

pub type Glance { pub readonly plain: Text }

pub fn Glance.new(label: Str) -> Glance { Glance { plain: names.plain_of(label) } }

pub fn Glance.could_be(self, person: Card) -> Bool {
  after_name(@plain, person.given.plain, rest => {
    after_name(rest, person.surname.plain, addition => could_be_addition(addition, person))
  })
}

fn could_be_addition(text: [u8], person: Card) -> Bool {
  match text.first() else return true {
    '/' => could_be_site(text, person) or after_name(text[1..], person.department.plain, rest => {
      rest.is_empty() or could_be_site(rest, person)
    })
    'x' => text[1..] == person.extension
    else => false
  }
}

fn could_be_site(text: [u8], person: Card) -> Bool {
  text.starts_with("/") and after_name(text[1..], person.site.plain, rest => rest.is_empty())
}

// Like `wording.after_form`, but each piece of a name with slashes may be shortened. So "sal./ma."
// could be Sales/Marketing, just as it could be Sales in Madrid.
fn after_name(text: [u8], name: [u8], accepts: fn([u8]) -> Bool) -> Bool {
  var unread = text, unmatched = name
  while not wording.after_form(unread, unmatched, accepts) {
    common = unread.common_prefix(unmatched).size
    slash = if unread.get(common) == '.' { common + 1 } else { common }
    if unread.get(slash) != '/' or unread.get(slash - 1) != '.' { return false }
    unmatched = unmatched[common..].cut('/').1 else return false
    unread = unread[slash + 1..]
  }

  true
}
