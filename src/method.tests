test "blank steps are dropped, and the rest keep their order" {
  expect steps_in("Knead.\n\n \u{a0}\t\r\n  Boil. \r\nKnead.\n") == ["Knead.", "Boil.", "Knead."]
  expect steps_in(each("", "\n", " ", " \u{ad} \u{2060}", "\u{200b}".repeat(501))).is_empty()
}

test "there can be 20 steps of 500 characters, whatever blanks are among them" {
  longest = "é".repeat(500)
  expect steps_in(" {longest} \n\n".repeat(20)).map(it => Text(it)) == List.filled(20, longest)
  expect steps_in("Stir.\n".repeat(21)) fails e and e.message == "Keep the method to 20 steps."
  expect steps_in("Stir.\n\n{longest}é") fails e and e.message == "Keep step 2 to 500 characters."
}

// Otherwise a form would change a method just by being saved.
test "a saved method reads back as the same steps" (lines: List<Text>) {
  steps = steps_in(lines.join("\n")) catch _ { return }
  expect steps_in(text_of(steps)) == steps
}
