// What has become of a friend's request, as they're told it.

// `unavailable` covers a specimen that's pinned, one that's no longer outdone and one that's been
// removed, so that a friend can't tell them apart.
pub table Progress | badge: Str     | tone: Literal | explanation: Str                                   | button: Str? {
  waiting          | "Asked"        | "warning"     | "The collector hasn't chosen anyone yet."          | "Withdraw"
  promised         | "Promised"     | "success"     | "It's being kept for you, until it's handed over." | "Withdraw"
  on_hold          | "On hold"      | "warning"     | "It was promised to you, but the family is taking another look." | "Withdraw"
  received         | "Yours"        | "primary"     | "It has been handed over. Enjoy it!"               | none
  taken            | "Taken"        | ""            | "Someone else was chosen."                         | "Clear"
  declined         | "Declined"     | ""            | "Not this time."                                   | "Clear"
  unavailable      | "Not on offer" | ""            | "If it comes back, your request still stands."     | "Withdraw"
}
