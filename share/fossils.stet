// How a fossil is described. A form shows the message that follows each `where`.

pub type Kind = Text
  where not it.is_blank() and it.char_count() <= 80, "Name the kind, in up to 80 characters."

pub type Bed = Text
  where not it.is_blank() and it.char_count() <= 80, "Name the rock bed, in up to 80 characters."

pub type Millimeters = Int where 1 <= it <= 10_000, "Enter whole millimeters, from 1 to 10,000."
pub type Grade = Int where 1 <= it <= 5, "Choose a grade from 1 to 5."

// More is better in each of the three.
pub data Measures { size: Millimeters, completeness: Grade, detail: Grade }

// All that decides how a fossil ranks, and all that a friend is told about a spare.
pub data Fossil { kind: Kind, bed: Bed, measures: Measures }
