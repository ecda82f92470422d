// Where a specimen stands, as the family is told it. A pinned one is a keeper too, whether or not
// it's outdone. Catalog's download writes `word`, and an import knows a fresh download by it.
pub table Status | word: Str {
  keeper         | "Keeper"
  pinned         | "Pinned"
  spare          | "Spare"
  given          | "Given"
}
