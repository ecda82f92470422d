// What a spreadsheet that's brought in may have.

pub const max_bytes = 5_000_000
pub const max_rows = 5_000  // The headings and blank rows don't count.

// The columns of Catalog's download, in order. An import finds them by these headings.
pub table Column | heading: Str   | is_required: Bool {
  number         | "No."          | false
  kind           | "Kind"         | true
  bed            | "Rock bed"     | true
  size           | "Size, mm"     | true
  completeness   | "Completeness" | true
  detail         | "Detail"       | true
  status         | "Status"       | false
  friend         | "Goes to"      | false
  finder         | "Found by"     | false
  place          | "Kept in"      | false
  story          | "Story"        | false
}
