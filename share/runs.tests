expect read("4", "6") == Run { first: 4, last: 6 }
expect read(" 005", "5\u{a0}") == Run { first: 5, last: 5 }
expect read("9", "10") == Run { first: 9, last: 10 }
expect read("3", "1,000,000,000") == Run { first: 3, last: 1_000_000_000 }
expect read("3", "9".repeat(30)) == Run { first: 3, last: Int.max_value() }

test "what isn't a whole number from 1 up is refused, in either box" {
  typed = each(
    "",
    " ",
    "0",
    "000",
    "-1",
    "4.5",
    "4,5",
    "1,00",
    ",100",
    "1,",
    "1000,000",
    "1e3",
    "4 5",
    "four",
  )
  reason = "Enter a whole number, from 1 up."
  expect read(typed, "5000") fails e and e.message == reason and e.field == "first"
  expect read("1", typed) fails e and e.message == reason and e.field == "last"
}

test "two numbers are a run exactly when they start at 1 or later, and are in order" (
  first: Int,
  last: Int,
) {
  if 1 <= first <= last {
    expect read(first.with_commas(), "{last}") == Run { first, last }
  } else {
    expect read(first.with_commas(), "{last}") fails e and e.kind is :invalid
  }
}

expect read("9".repeat(30), "8".repeat(30)) fails e
  and e.message == "The first number can't be greater than the last."
