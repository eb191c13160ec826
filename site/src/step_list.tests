test "a step's own number is left to the list" {
  step = each("12. Knead.", "12) Knead.", "12.Knead.", "12.\tKnead.", "12)\u{a0} Knead.")
  expect without_number(step, 12) == "Knead."
  expect without_number("1. 1.5 cups of milk.", 1) == "1.5 cups of milk."
  expect without_number("1.", 1) == ""
}

test "any other number is part of the step" {
  step = each("3.5 hours later, boil.", "3 eggs.", "3", "30. No more.", "2. Rest.", "Add 3. Stir.")
  expect without_number(step, 3) == step
}
