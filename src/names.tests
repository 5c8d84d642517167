expect Name(" Mary \u{a0} Ann ").text == "Mary Ann"
expect Name("Jose\u{301}").text == "José"
expect key_of("O’Brien-Müller") == "obrienmuller"
expect key_of("Þór Łęcki Strauß") == "thorleckistrauss"
expect key_of("Ｊo\u{200b}hn 3") == "john3"
expect key_of("王") == "王"

fn forms_of(name: Str) -> List<Text> { Name(name).forms(80).map(form => form.text) }

expect forms_of("Jo-Anne") == ["Jo-Anne", "Jo-An.", "Jo-A.", "Jo.", "J."]
expect forms_of("Al") == ["Al"]
expect forms_of("Q\u{301}uy") == ["Q\u{301}uy", "Q\u{301}."]

expect ["", "Éa", "王伟"].map(name => Name(name).initial()) == [0, 0x65, 0x738b]

test "two names overlap just as they would if each were joined up first" {
  keys: List<Text> = ["", "a", "b", "aa", "ab", "aab", "aba"]
  pairs = keys.flat_map(given => keys.map(surname => (copy given, copy surname)))
  for (given, surname) in pairs {
    for (other_given, other_surname) in pairs {
      common = key_overlap(given + surname, other_given + other_surname)
      is_past_both = common > Reach.bytes(max(given.size, other_given.size))
      in_surname = joined_overlap(given, surname, other_given, other_surname)
      expect in_surname.map(reach => reach.after(given.size))
        == if is_past_both { some(common) } else { none }
    }
  }
}
