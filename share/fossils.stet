// How a fossil is described. A form shows the message that follows each `where`.

// The name of a kind of fossil, or of a rock bed. An old one may be invisible, so a new one has to
// pass `state.check_names` too.
pub type Name = Text
  where not it.is_blank() and it.char_count() <= 80, "Enter a name of up to 80 characters."

// For refusing a name elsewhere, in the same words. A `where` can't take its own from a constant.
pub const name_wanted = "a name of up to 80 characters"

pub type Millimeters = Int where 1 <= it <= 10_000, "Enter whole millimeters, from 1 to 10,000."
pub type Grade = Int where 1 <= it <= 5, "Choose a grade from 1 to 5."

// More is better in each of the three.
pub data Measures { size: Millimeters, completeness: Grade, detail: Grade }

// All that decides how a fossil ranks, and all that a friend is told about a spare.
pub data Fossil { kind: Name, bed: Name, measures: Measures }

pub type ShortNote = Text where it.char_count() <= 80, "Keep this to 80 characters."
pub type LongNote = Text where it.char_count() <= 1_000, "Keep this to 1,000 characters."

// What only the family may read. The story may well say where the good finds are.
pub data Notes { finder: ShortNote = "", place: ShortNote = "", story: LongNote = "" }

// All that the family writes about a specimen.
pub data Label { fossil: Fossil, notes: Notes = Notes {} }
