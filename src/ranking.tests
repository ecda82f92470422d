import ../share/fossils { Grade, Millimeters, Name }

fn measured(size: Millimeters, completeness: Grade, detail: Grade) -> Measures {
  Measures { size, completeness, detail }
}

fn tray(kind: Name, bed: Name) -> TrayKey {
  tray_of(Fossil { kind, bed, measures: measured(9, 1, 1) })
}

test "being better in any one measure is enough" {
  better = each(measured(41, 3, 3), measured(40, 4, 3), measured(40, 3, 4))
  expect outdoes(better, measured(40, 3, 3))
}

test "a tie outdoes nothing, and nor does a fossil that's worse in any one measure" {
  rival = each(measured(40, 3, 3), measured(39, 5, 5), measured(900, 2, 5), measured(900, 5, 2))
  expect not outdoes(rival, measured(40, 3, 3))
}

test "the rival that's shown is a keeper, and the earliest of equals" {
  rivals = [measured(45, 3, 3), measured(90, 1, 1), measured(50, 4, 4), measured(50, 4, 4)]
  expect best_rival(measured(40, 3, 3), rivals) == some(2)
  expect best_rival(measured(50, 4, 4), rivals) is none
  expect best_rival(measured(40, 3, 3), []) is none
}

test "capitals and spacing don't make a new tray, but another kind or bed does" {
  expect tray(" shark  TOOTH", "london clay ") == tray("Shark tooth", "London Clay")
  expect tray("Échinide", "Craie") == tray("échinide", "craie")
  expect tray("Ammonite", "Gault") != tray("Ammonite", "Chalk")
  expect tray("Ammonite", "Gault") != tray("Belemnite", "Gault")
  expect tray("Sea urchin", "Chalk") != tray("Sea", "urchin Chalk")
}

test "a space that isn't ASCII doesn't make a new tray" {
  space = each("\u{a0}", "\u{2009}", "\u{202f}", "\u{3000}", " \u{a0}\t")
  kind = Name.of("Shark{space}tooth") else never
  expect tray(kind, "London Clay") == tray("Shark tooth", "London Clay")
}

// Names that look alike have to match, wherever the character is. Unicode lists the invisible ones.
test "no invisible character makes a new tray" {
  (start, end) = each(
    ("", "Shark tooth"),
    ("Sha", "rk tooth"),
    ("Shark ", " tooth"),
    ("Shark tooth ", ""),
    ("E", "\u{301}chinide"),
  )

  for range in (unicode.property_ranges("Default_Ignorable_Code_Point") else never).chunks(2) {
    for code in range[0]..=range[1] {
      expect name_key("{start}{Char.of(code) else never}{end}") == name_key("{start}{end}")
    }
  }
}

// The opposite mistake is worse, since it would give away the only specimen of its kind.
test "every letter, digit and sign in a name counts" (extra: Char) {
  if extra.is_space() or unicode.is_default_ignorable(extra) { return }
  expect name_key("Bed 1{extra}") != name_key("Bed 1")
}
