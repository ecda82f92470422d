// A run of catalog numbers, to remove.
import calls
import unicode

// The code of a confirmation's refusal, if the list would now read differently.
pub const out_of_date = "list_out_of_date"

// It includes both ends. Its numbers needn't be in use.
pub data Run { first: Int, last: Int }
  where 1 <= first <= last, "A run starts at 1 or later, and doesn't end before it starts."

pub fn Run.has(self, number: Int) -> Bool { @first <= number <= @last }

// Reads what was typed in the two boxes, or fails with the reason for one of them.
pub fn read(first: Str, last: Str) -> Run {
  (from, to) = (digits_in(first, "first"), digits_in(last, "last"))
  if (from.size, from[..]) > (to.size, to[..]) {
    fail calls.invalid("The first number can't be greater than the last.", field: "first")
  }

  // A number that's too large for an Int is beyond the catalog's end, just as the largest Int is.
  Run { first: from.to_int() else Int.max_value(), last: to.to_int() else Int.max_value() }
}

// Returns a number's digits, without any commas between its thousands or zeros at its start.
fn digits_in(typed: Str, field: Str) -> Text {
  groups = unicode.trim(typed).split(',').list()
  is_grouped =
    groups.size == 1 or (1 <= groups[0].size <= 3 and groups[1..].all(it => it.size == 3))
  digits = groups.join("")
  if is_grouped
      and digits.bytes.all(it => it.is_digit())
      and digits.bytes.find_where(it => it != '0') is some(start) {
    return digits[start..]
  }

  fail calls.invalid("Enter a whole number, from 1 up.", field: field)
}
