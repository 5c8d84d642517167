expect Filters("5#7#72#*#0#3*4#7#72#3").needed == [copy "34".bytes, copy "72".bytes]

test "filters may begin any words of a department and a site, in any order" {
  workplace = Workplace("Sales Support / Services", "San José 2")
  starts = ["7", "725377", "787", "737", "726", "56732", "2", "#"]
  third = each(starts)
  for one in starts {
    for other in starts { expect Filters("#{one}#{other}#{third}").pass(workplace) }

    // The middle of a word, a word that's left out, and a department that runs into a site.
    for wrong in ["253", "725377378", "737842377"] {
      expect not Filters("#{one}#{wrong}").pass(workplace)
    }
  }
}
