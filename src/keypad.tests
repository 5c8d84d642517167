expect spell("abcdefghijklmnopqrstuvwxyz") == "22233344455566677778889999"
expect spell("O'Brién") == "627436"
expect spell("Lab 102") == letter_keys("5220102")
expect letter_keys("5061*4#6") == "5646"

test "a given name or a nickname goes before or after the surname" {
  robert = Spellings("Robert", ["Bob", "Bert"], "Jones")
  digits = spell(each("RobertJones", "JonesRobert", "BobJones", "JonesBert"))
  for size in 0..=digits.size { expect robert.matches(digits[..size]) }
  for other in ["obert", "RobJones", "BobRobert", "JonesJones", "BobJonesB"] {
    expect not robert.matches(spell(other))
  }
}

test "a name of several words is found by any of them" {
  anne = Spellings("Anne-Marie", [], "van der Berg")
  for typed in ["AnneMarieVanDerBerg", "AnneBerg", "MarieVanDer", "BergAnneM", "DerBergMarie"] {
    expect anne.matches(spell(typed))
  }
}

test "a name with no letters on the keypad is found by a nickname" {
  expect Spellings("伟", ["Wei"], "王").matches("934")
  expect not Spellings("伟", [], "王").matches("9")
  expect Spellings("伟", [], "王").matches("")
}
