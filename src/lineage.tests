// Builds a Lineage from pairs of a student and their teacher.
pub fn lineage_of(lessons: [(Str, Str)]) -> Lineage {
  var lineage = Lineage()
  for (student, teacher) in lessons {
    lineage = lineage.with_teacher(student, teacher) else panic("these lessons have a loop")
  }

  lineage
}

test "nobody can learn from themselves, their student or their student's student" {
  lineage = lineage_of([("ann", "oma"), ("bo", "ann"), ("cy", "bo")])
  expect lineage.with_teacher("ann", each("ann", "bo", "cy")) is none
  expect lineage.with_teacher("cy", "ann") is not none
}

test "someone who changes teachers takes their students along" {
  lineage = lineage_of([("cy", "bo"), ("ann", "oma"), ("bo", "ann")])
  expect lineage.generation_of("cy") == 3

  alone = lineage.with_teacher("bo", none) else never
  expect alone.generation_of("cy") == 1 and not alone.descends_from("cy", "oma")
}

test "a saved loop isn't a Lineage" {
  var links = Map<Text, Link>()
  links["ann"] = Link { teacher: "bo", generation: each(0..3) }
  links["bo"] = Link { teacher: "ann", generation: each(0..3) }
  expect not has_right_generations(links)
}

type Cook = Int where 0 <= it < 6

// The model makes each change, and takes it back if the student can then walk up to themselves.
test "it refuses just the changes that would make a loop" (lessons: List<(Cook, Cook?)>) {
  var lineage = Lineage(), model = List<Cook?>.filled(6, none)
  for (student, teacher) in lessons {
    previous = replace(edit model[student], teacher)
    var above = copy teacher, has_loop = false
    for _ in 0..6 {
      elder = above else break
      has_loop = has_loop or elder == student
      above = model[elder]
    }

    teacher_id = teacher.map(cook => "{cook}")
    changed = lineage.with_teacher("{student}", teacher_id)
    expect (changed is none) == has_loop
    if changed is some(next) { lineage = next } else { model[student] = previous }
    for cook in 0..6 {
      expect lineage.teacher_of("{cook}") == model[cook].map(it => "{it}")
    }
  }
}
