// Whom a request's keys find, in what order, and by which name.
import server/scenarios
import ./helpers { Load, ask, load, look_up, phone_in, send, staff_of, with_server }

with scenarios

const seek_staff = staff_of([
  "101,John,Smith,Jack,Sales,London,yes",
  "102,John,Smith,,Engineering,London,yes",
  "103,Jane,Smith,,Finance,Paris,yes",
  "104,Lisa,Allen,,Customer Support,London,yes",
  "105,Wei,Li,,Finance,London,yes",
  "106,Ann,Li,,IT,Paris,yes",
  "107,Robert,Jones,Bob,IT,New York,yes",
  "108,Mary Ann,Baker,,Legal,London,yes",
  "109,Rita,Mitchell,,,London,yes",
  "110,Joe,Smith,,Finance,London,no",
  "111,,Reception,,,Paris,yes",
])

const nickname_staff = staff_of([
  "101,John,Smith,Jack,Sales,London,yes",
  "102,Robert,Jones,Bob; Bobby,IT,London,yes",
  "103,Margaret,Featherstone,Peggy;Meg,Legal,Paris,yes",
  "104,William,Cobb,Bill,Finance,London,yes",
  "105,Edward,Okafor,Big Ted,Sales,Paris,yes",
  "106,,Reception,Front Desk,,London,yes",
  "107,伟,王,Wei,Finance,Paris,yes",
])

test "a period, a slash or a dash begins a word, and other punctuation doesn't" {
  staff = staff_of([
    "101,Ann,St.John,,R/D,Oslo,yes",
    "102,Bo,Lee–Park,,Sales&Marketing,Oslo,yes",
    "103,Cy,O'Brien,,IT,Oslo,yes",
  ])
  with_server(staff, phone_in(""), () => {
    expect look_up("FIND", "5646").entries == ["101 Ann St.John"]
    expect look_up("SEEK", "#3").entries == ["101 Ann St.John"]
    expect look_up("FIND", "7275").entries == ["102 Bo Lee–Park"]
    expect look_up("FIND", "27436").entries == []  // BRIEN
    expect look_up("SEEK", "#627").entries == []   // MAR
  })
}

test "an only name can follow a nickname just if it's in the surname column" {
  with_server(
    staff_of(["101,Cher,,Queen,,,yes", "102,,Reception,Desk,,,yes"]),
    phone_in(""),
    () => {
      expect look_up("FIND", "3375732").entries == ["102 Reception"]  // DESKREC
      expect look_up("FIND", "783362437").entries == []               // QUEENCHER
    },
  )
}

test "SEEK finds someone from an initial and a surname, and FIND doesn't" {
  with_server(seek_staff, phone_in("London"), () => {
    for keys in ["576484", "576484*"] {
      expect ask("SEEK 1 24 16 0 {keys}").entries
        == ["101 John Smith/Sales", "102 John Smith/Engineering", "103 Jane Smith"]
    }

    expect look_up("SEEK", "256637").extensions() == "107"
    for keys in ["576484", "576484*", "256637"] { expect look_up("FIND", keys).extensions() == "" }
  })
}

test "a * goes between the starts of two names, in either order" {
  with_server(seek_staff, phone_in("London"), () => {
    for keys in ["56*76", "76*56", "56**076"] {
      expect look_up("SEEK", keys).extensions() == "101 102 107"
    }

    expect look_up("SEEK", "52*76").extensions() == "101 103"
    for keys in ["6279*266*2", "6279*22"] { expect look_up("SEEK", keys).extensions() == "108" }
    expect look_up("SEEK", "732*").extensions() == "111"
    expect look_up("SEEK", "732*7").extensions() == ""
    expect look_up("SEEK", "563*76484").extensions() == ""
  })
}

test "a # keeps those whose department or site it begins" {
  with_server(seek_staff, phone_in("London"), () => {
    expect look_up("SEEK", "76484#").extensions() == "101 102 103"
    expect look_up("SEEK", "76484#346").extensions() == "103"
    expect look_up("SEEK", "76484#566").extensions() == "101 102"
    expect look_up("SEEK", "#346").extensions() == "105 103"
    expect look_up("SEEK", "#787").extensions() == "104"
    for keys in ["#639*9675", "#63909675", "#9675"] {
      expect look_up("SEEK", keys).extensions() == "107"
    }

    expect look_up("SEEK", "648#566").extensions() == "109"
    expect look_up("SEEK", "648#7").extensions() == ""
  })
}

test "a match passes every filter, in any order" {
  with_server(seek_staff, phone_in("London"), () => {
    for keys in ["#346#727", "#727#346", "#7#346##727#3"] {
      expect look_up("SEEK", keys).extensions() == "103"
    }

    expect look_up("SEEK", "76484#346#566").extensions() == ""
    expect look_up("SEEK", "#3462623727").extensions() == ""  // FINANCEPAR
  })
}

test "a filter adds nothing to a label" {
  with_server(seek_staff, phone_in("London"), () => {
    expect ask("SEEK 1 24 16 0 76484#364").entries == ["102 John Smith"]
  })
}

test "in each office, SEEK puts a whole name first, and an initial and a surname last" {
  with_server(seek_staff, phone_in("London"), () => {
    expect look_up("SEEK", "54").extensions() == "105 104 106"
    expect look_up("FIND", "54").extensions() == "104 105 106"
    expect look_up("SEEK", "7648").extensions() == "101 102 109 103"
    pages = [0, 3, 6].map(offset => ask("SEEK 1 24 3 {offset} 7648"))
    expect pages.map(page => page.extensions()) == ["101 102 109", "103", ""]
    expect pages.all(page => page.total == 4)
  })
}

test "a numbered label gives its place in its own request's order" {
  staff = staff_of(["4200,Lisa,Allen,,,,yes", "4201,Wei,Li,,,,yes", "4202,Wei,Li,,,,yes"])
  with_server(staff, () => {
    expect ask("SEEK 1 8 4 0 54").entries == ["4201 1) W. Li", "4202 2) W. Li", "4200 L. Allen"]
    expect ask("FIND 1 8 4 0 54").entries == ["4200 L. Allen", "4201 2) W. Li", "4202 3) W. Li"]
  })
}

test "with nothing to look for, SEEK's whole reply is FIND's" {
  with_server(seek_staff, phone_in("London"), () => {
    for keys in ["", "#", "*", "0*1#*#"] {
      expect send("SEEK 1 24 16 0 {keys}") == send("FIND 1 24 16 0")
    }
  })
}

test "someone whom only a nickname finds is shown by it" {
  verb = each("FIND", "SEEK")
  with_server(nickname_staff, phone_in("London"), () => {
    for keys in ["5225", "52"] { expect look_up(verb, keys).entries == ["101 Jack Smith"] }
    expect look_up(verb, "5").entries == ["102 Robert Jones", "101 John Smith"]
    expect look_up(verb, "56637").entries == ["102 Robert Jones"]
    expect look_up(verb, "56637262").entries == ["102 Bob Jones"]
    expect look_up(verb, "").entries == [
      "104 William Cobb",
      "102 Robert Jones",
      "106 Reception",
      "101 John Smith",
      "103 Margaret Featherstone",
      "105 Edward Okafor",
      "107 伟 王",
    ]
  })
}

test "the first nickname that finds someone is shown, and all of it" {
  with_server(nickname_staff, phone_in("London"), () => {
    expect look_up("FIND", "262").entries == ["104 William Cobb", "102 Bob Jones"]
    expect look_up("SEEK", "262").entries == ["102 Bob Jones", "104 William Cobb"]
    for verb in ["FIND", "SEEK"] {
      expect look_up(verb, "2622").entries == ["104 William Cobb", "102 Bobby Jones"]
      expect look_up(verb, "24").entries == ["104 Bill Cobb", "105 Big Ted Okafor"]
      expect look_up(verb, "833").entries == ["105 Big Ted Okafor"]
    }
  })
}

test "SEEK shows a nickname that was typed as an initial, around a * or before a filter" {
  with_server(nickname_staff, phone_in("London"), () => {
    for keys in ["256637", "26*56", "56*26"] {
      expect look_up("SEEK", keys).entries == ["102 Bob Jones"]
    }

    expect look_up("SEEK", "756637").entries == ["102 Robert Jones"]
    expect look_up("SEEK", "576484").entries == ["101 John Smith"]
    expect look_up("SEEK", "5225#725").entries == ["101 Jack Smith"]
    expect look_up("SEEK", "#725").entries == ["101 John Smith", "105 Edward Okafor"]
  })
}

test "a nickname is shortened as a given name is" {
  verb = each("FIND", "SEEK")
  with_server(nickname_staff, phone_in("London"), () => {
    expect look_up(verb, "734", 16).entries == ["103 Pe. Featherstone"]
    expect look_up(verb, "634", 16).entries == ["103 Meg Featherstone"]
    expect look_up(verb, "6", 16).entries == ["103 Ma. Featherstone", "105 Edward Okafor"]
    expect look_up(verb, "734", 8).entries == ["103 P. Feat."]
  })
}

test "a nickname doesn't replace an only name, or a given name that's not on the keypad" {
  verb = each("FIND", "SEEK")
  others = "108,Cher,-,Queen,,,yes\n109,-,Prince,Nelson,,,yes\n110,10,Lab,Ten,,,yes\n"
  with_server(nickname_staff + others, phone_in("London"), () => {
    expect look_up(verb, "37668").entries == ["106 Reception"]
    expect look_up(verb, "934").entries == ["107 伟 王"]
    expect look_up(verb, "78336").entries == ["108 Cher"]
    expect look_up(verb, "635766").entries == ["109 Prince"]
    expect look_up(verb, "836").entries == ["110 10 Lab"]
  })
}

test "matches are told apart by the names that they're shown by" {
  staff = staff_of(["101,Robert,Jones,Bob,IT,Oslo,yes", "102,Ruth Ann,Jones,,Sales,Oslo,yes"])
  with_server(staff, phone_in(""), () => {
    expect look_up("FIND", "26", 8).entries == ["101 B. Jones", "102 R. Jones"]
  })
}

test "nobody loses their name just because it runs together like another match's" {
  eric = staff_of(["101,Eric,Alexander,,IT,London,yes", "102,Erica,Lexington,,IT,London,yes"])
  maria = staff_of(["101,Maria,Nelson,,IT,London,yes", "102,Marian,Elsom,,Sales,London,yes"])
  with_server(offices: phone_in(""), () => {
    expect load(eric, by: each(Load.all)) == []
    expect look_up("FIND", "3742", 8).entries == ["101 E. Alex.", "102 E. Lexi."]
    expect load(maria, by: each(Load.all)) == []
    expect look_up("FIND", "", 8).entries == ["102 M. Elsom", "101 M. Nels."]
  })
}
