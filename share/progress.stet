// What has become of a friend's request, as they're told it.

// `unavailable` covers a specimen that's pinned, one that's no longer outdone and one that's been
// removed, so that a friend can't tell them apart.
pub table Progress | badge: Str     | tone: Literal | explanation: Str                               | button: Str? {
  waiting          | "Asked"        | "warning"     | "The collector hasn't chosen anyone yet."      | "Withdraw"
  unavailable      | "Not on offer" | ""            | "If it comes back, your request still stands." | "Withdraw"
}
