// The outlines and markings of the fossils that are drawn, as SVG paths in a square of 100.
import text_search
import ../../../share/names

pub table Shape | words: Str {
  ammonite      | "ammon nautil goniat ceras ceratit hoplit"
  belemnite     | "belemn"
  tooth         | "tooth teeth"
  crinoid       | "crinoid lily pentacrin starfish brittle"
  urchin        | "urchin echin micraster"
  trilobite     | "trilobit"
  snail         | "gastropod snail turritella whelk"
  shell         | "shell bivalve brachiopod oyster gryphaea toenail clam scallop"
  bone          | "bone vertebra saur"
  fern          | "fern leaf plant wood"
  pebble        | ""
}

// Picks a drawing by the words in a kind's name. A kind that has none of them is drawn as a pebble.
pub fn shape_for(kind: Str) -> Shape {
  folded = text_search.fold(names.tidy(kind))
  Shape.all.first_where(shape => shape.words.words().any(word => folded.contains(word)))
    else :pebble
}

expect shape_for("Ichthyosaur TOOTH") is :tooth and shape_for("Ichthyosaur rib") is :bone
expect shape_for("Coprolite") is :pebble
expect shape_for("Am\u{200b}monite") is :ammonite

pub fn Shape.outline(self) -> Text {
  match self {
    :ammonite => "M{spiral(0.0, 1.0)}Z"
    :belemnite => "M12 89Q24 62 72 12Q84 14 89 28Q42 76 12 89Z"
    :tooth => "M12 16Q30 6 50 18Q70 6 88 16Q92 30 76 38Q68 72 50 95Q32 72 24 38Q8 30 12 16Z"
    :crinoid => "M50 7Q59 12 64 33Q86 31 93 39Q91 49 72 61Q81 81 77 90Q67 91 50 77Q33 91 23 90Q19 81 28 61Q9 49 7 39Q14 31 36 33Q41 12 50 7Z"
    :urchin => "M50 13C72 2 93 22 92 46C91 72 68 93 50 93C32 93 9 72 8 46C7 22 28 2 50 13Z"
    :trilobite => "M50 6Q79 7 83 46L75 35Q78 88 50 95Q22 88 25 35L17 46Q21 7 50 6Z"
    :snail => "M50 4Q58 12 56 20Q65 28 62 38Q73 48 68 60Q84 78 64 93Q26 100 30 66Q26 52 37 43Q34 31 43 24Q42 12 50 4Z"
    :shell => "M34 90L36 78Q8 62 6 42Q20 10 50 10Q80 10 94 42Q92 62 64 78L66 90Z"
    :bone => "M50 12C78 12 92 28 92 52C92 76 72 90 50 90C28 90 8 76 8 52C8 28 22 12 50 12Z"
    :fern => "M14 88Q2 24 90 8Q88 92 14 88Z"
    :pebble => "M12 56Q12 26 44 18Q80 12 90 44Q96 76 58 84Q16 90 12 56Z"
  }
}

pub fn Shape.markings(self) -> Text {
  match self {
    :ammonite => "M{spiral(1.0, 3.2)}{ribs()}"
    :belemnite => "M72 12Q74 26 89 28M24 77L72 28M62 24Q66 35 77 39M52 36Q55 44 64 49"
    :tooth => "M24 38Q50 22 76 38M27 45Q50 30 73 45M50 42V80M41 45L46 70M59 45L54 70"
    :crinoid => "{petals(6.0, 36.0)}M47 52a3 3 0 1 0 6 0a3 3 0 1 0-6 0"
    :urchin => petals(4.0, 32.0)
    :trilobite => "M25 35Q50 28 75 35M42 16Q50 8 58 16Q60 60 50 88Q40 60 42 16M25 44Q50 37 75 44M26 53Q50 46 74 53M27 62Q50 55 73 62M29 71Q50 64 71 71M33 80Q50 73 67 80M33 22l3 3M67 22l-3 3"
    :snail =>
      "M43 24L56 20M37 43L62 38M30 66L68 60M34 55L66 49M40 33L61 29M60 70Q44 80 56 92Q76 84 60 70"
    :shell =>
      "M36 78H64M50 78V10M47 78L35 13M53 78L65 13M44 78L21 22M56 78L79 22M40 78L10 36M60 78L90 36"
    :bone => "M20 52a30 27 0 1 0 60 0a30 27 0 1 0-60 0M33 52a17 15 0 1 0 34 0a17 15 0 1 0-34 0M47 52a3 3 0 1 0 6 0a3 3 0 1 0-6 0"
    :fern => "M14 88L82 16M26 75L21 52M26 75L49 80M38 63L33 36M38 63L64 68M50 50L47 26M50 50L75 53M62 37L61 19M62 37L81 38"
    :pebble => "M20 48Q48 34 82 42M18 62Q50 48 86 56M28 74Q54 63 78 70"
  }
}

const turn = 6.283185

fn point(center: (F64, F64), angle: F64, radius: F64) -> Text {
  x = center.0 + radius * angle.cos()
  y = center.1 + radius * angle.sin()
  "{x.to_fixed(1)} {y.to_fixed(1)}"
}

// A point on an ammonite's seam, this many whorls in from its mouth. Each whorl is about half as
// wide as the one outside it.
fn on_whorl(whorls: F64) -> Text {
  point((45.0, 46.0), 1.1 - whorls * turn, 54.0 * (-0.62 * whorls).exp())
}

fn spiral(from: F64, to: F64) -> Text {
  var points = List<Text>()
  for step in 0..=60 { points.push(on_whorl(from + (to - from) * F64(step) / 60.0)) }
  points.join("L")
}

fn ribs() -> Text {
  var path = ""
  for rib in 1..46 {
    whorls = F64(rib) / 22.0
    path.add("M{on_whorl(whorls + 0.015)}L{on_whorl(whorls + 1.0)}")
  }

  path
}

// The five petals that an urchin or a crinoid's stem has.
fn petals(inner: F64, outer: F64) -> Text {
  center = (50.0, 52.0)
  var path = ""
  for petal in 0..5 {
    angle = turn * (F64(petal) / 5.0 - 0.25)
    (base, tip) = (point(center, angle, inner), point(center, angle, outer))
    (left, right) = (point(center, angle - 0.45, 22.0), point(center, angle + 0.45, 22.0))
    path.add("M{base}Q{left} {tip}Q{right} {base}")
  }

  path
}
