// Which fossils outdo which. Nothing here is saved, so a verdict can't go out of date.
import unicode
import ../share/fossils { Fossil, Measures }
import ../share/names

// Fossils are compared only within a tray, which holds those of one kind from one bed.
pub type TrayKey = (Text, Text)

pub fn tray_of(fossil: Fossil) -> TrayKey {
  // The claims and the code both call this, so only this claim would notice a mistake in it.
  claim result.0 == name_key(fossil.kind) and result.1 == name_key(fossil.bed)

  (name_key(fossil.kind), name_key(fossil.bed))
}

// Names match whatever their capitals, their spacing and any invisible characters in them.
pub fn name_key(name: Str) -> Text { unicode.name_key(names.tidy(name)) }

pub fn outdoes(a: Measures, b: Measures) -> Bool {
  // This is the spec's wording: at least equal on all three measures, and better on one.
  claim result
    == (a.size >= b.size
      and a.completeness >= b.completeness
      and a.detail >= b.detail
      and (a.size > b.size or a.completeness > b.completeness or a.detail > b.detail))

  a != b and a.size >= b.size and a.completeness >= b.completeness and a.detail >= b.detail
}

// Returns the position of the rival to show beside a fossil, or none if no rival outdoes it.
pub fn best_rival(own: Measures, rivals: [Measures]) -> Size? {
  claim (result is none) == (every rival in rivals { not outdoes(rival, own) })
  claim if result is some(best) { best < rivals.size and outdoes(rivals[best], own) }

  // Nobody is told to give a fossil away for the sake of one that's a spare itself.
  claim if result is some(best) {
    every rival in rivals { not outdoes(rival, rivals[best]) }
  }

  var best: Size? = none, best_total = 0
  for position, rival in rivals {
    invariant if best is none { best_total == 0 }

    if outdoes(rival, own) and total(rival) > best_total {
      best = position
      best_total = total(rival)
    }
  }

  best
}

// Whatever outdoes a fossil has a larger total, so nothing outdoes the rival with the largest.
fn total(measures: Measures) -> Int { Int(measures.size) + measures.completeness + measures.detail }

// Two fossils can't make each other spares, and nor can a longer ring of them, so a tray is never
// given away whole.
pub proof fn outdoing_goes_one_way(a: Measures, b: Measures, c: Measures) {
  claim not outdoes(a, a)
  claim if outdoes(a, b) { not outdoes(b, a) }
  claim if outdoes(a, b) and outdoes(b, c) { outdoes(a, c) }
}
