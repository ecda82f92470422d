// Why someone can't be promised or handed a spare. Each reason follows the word "since".
pub table Absence | reason: Str {
  disabled        | "their account is disabled"
  not_a_friend    | "they're no longer a club friend"
}
