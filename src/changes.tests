import ./center { mix }

fn changes(teacher: Amounts, student: Amounts) -> List<Text> {
  found = between(teacher, student, ["flour", "water", "salt"], "flour", 500)
  found.map(change => "{change.ingredient} {change.kind.name} {change.grams}")
}

test "a larger batch of the same recipe isn't a change" {
  expect changes(mix(300, 100, 1), mix(900, 300, 3)) == []
}

test "each kind of change is found, in scaled grams" {
  expect changes(mix(1000, 400), mix(250, 125, 2)) == ["water more 50.0", "salt added 4.0"]
  expect changes(mix(250, 125, 2), mix(1000, 400)) == ["water less 50.0", "salt dropped 4.0"]
}

test "a change that's too small to weigh is still marked" {
  expect changes(mix(1000, 0, 1), mix(1001, 0, 1)) == ["salt less 0.0"]
}

test "the same amount is a change if it's in a different batch" {
  expect changes(mix(500, 200), mix(1000, 200)) == ["water less 100.0"]
}

test "half a tenth of a gram is rounded up, whichever way the change goes" {
  expect changes(mix(1000, 0.1), mix(1000, 0.2)) == ["water more 0.1"]
  expect changes(mix(1000, 0.2), mix(1000, 0.1)) == ["water less 0.1"]
}
