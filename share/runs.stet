// A run of catalog numbers, to remove.

// The code of a confirmation's refusal, if the list would now read differently.
pub const out_of_date = "list_out_of_date"

// It includes both ends. Its numbers needn't be in use.
pub data Run { first: Int, last: Int }
  where 1 <= first <= last, "A run starts at 1 or later, and doesn't end before it starts."

pub spec fn Run.has(self, number: Int) -> Bool { @first <= number <= @last }
