import fields

data Named { name: Name }

Named is fields.Fields

test "a name is refused in the same words by its type as elsewhere" {
  typed = Map.of(["name"], key => (Text(key), "x".repeat(81)))
  problems = fields.inspect<Named>(typed).filter_map(field => field.problem)
  expect problems.map(problem => "{problem}") == ["Enter {name_wanted}."]
}
