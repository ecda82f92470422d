import unicode

fn characters_that_are(property: Str) -> List<Char> {
  var found = List<Char>()
  for range in (unicode.property_ranges(property) else never).chunks(2) {
    for code in range[0]..=range[1] { found.push(Char.of(code) else never) }
  }

  found
}

test "every kind of space parts words, in a search and in a name" {
  for space in characters_that_are("White_Space") {
    expect matches("Shark tooth", "{space}tooth{space}{space}shark{space}")
    expect matches("Shark{space}tooth", "tooth shark")
    expect not matches("Shark{space}tooth", "sharktooth")
    expect not matches("Shark tooth", "shark{space}fin")
  }
}

test "no invisible character counts, in a search or in a name" {
  for unseen in characters_that_are("Default_Ignorable_Code_Point") {
    expect matches("Shark tooth", "{unseen}sha{unseen}rk {unseen} tooth{unseen}")
    expect matches("Sha{unseen}rk tooth", "shark")
    expect not matches("Shark tooth", "shark{unseen}tooth")
  }
}

test "capitals and accents still don't count, and an empty search finds everything" {
  expect matches("Échinide Craie", each("ECHIN", "e\u{ad}\u{301}chin", "", "\u{a0}\u{200b}"))
}
