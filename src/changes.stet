// What a student does differently from their teacher, once both versions are scaled.
import ../share/grams
import ../share/grams { Amounts, Batch, Grams, tenths }
import ../share/survey { Change, ChangeKind }

// ## The brief's rule

// How much more of an ingredient the student uses, once each version is multiplied by the other's
// amount of the main one. Both then have the same amount of that, and nothing is rounded.
spec fn increase(teacher: Amounts, student: Amounts, ingredient: Str, main: Str) -> Int {
  tenths(student, ingredient) * tenths(teacher, main)
    - tenths(teacher, ingredient) * tenths(student, main)
}

spec fn is_right(
  change: Change,
  teacher: Amounts,
  student: Amounts,
  main: Str,
  batch: Batch,
) -> Bool {
  (was, now) = (tenths(teacher, change.ingredient), tenths(student, change.ingredient))
  more = increase(teacher, student, change.ingredient, main)
  has_right_kind = match change.kind {
    :added => was == 0 and now > 0
    :dropped => was > 0 and now == 0
    :more => was > 0 and more > 0
    :less => now > 0 and more < 0
  }

  common = tenths(teacher, main) * tenths(student, main)
  has_right_kind and grams.is_nearest(change.grams, more.abs() * batch.units, common)
}

// Whether `changes` has just the ingredients that differ, in order, each with its kind and size.
pub spec fn marks_each_change(
  changes: [Change],
  teacher: Amounts,
  student: Amounts,
  ingredients: [Text],
  main: Str,
  batch: Batch,
) -> Bool {
  changes.map(change => change.ingredient)
      == ingredients.filter(name => increase(teacher, student, name, main) != 0)
    and every change in changes { is_right(change, teacher, student, main, batch) }
}

// ## Working it out

pub fn between(
  teacher: Amounts,
  student: Amounts,
  ingredients: [Text],
  main: Str,
  batch: Batch,
) -> List<Change> {
  proved require tenths(teacher, main) > 0 and tenths(student, main) > 0
  claim marks_each_change(result, teacher, student, ingredients, main, batch)

  (teacher_main, student_main) = (tenths(teacher, main), tenths(student, main))
  ingredients.filter_map(name => {
    (was, now) = (tenths(teacher, name), tenths(student, name))
    size = grams.scaled_difference([(was, now)], (teacher_main, student_main), batch)
    Change {
      ingredient: name,
      kind: try kind_of(was, teacher_main, now, student_main),
      grams: size,
    }
  })
}

// The two shares, was / was_main and now / now_main, are compared with no division, so that a
// doubled batch is never a change, and a change is never rounded away.
fn kind_of(was: Int, was_main: Int, now: Int, now_main: Int) -> ChangeKind? {
  if was * now_main == now * was_main { return none }
  if was == 0 { return :added }
  if now == 0 { return :dropped }
  if now * was_main > was * now_main { :more } else { :less }
}

// ## What would be unfair

// A student who cooks the same recipe in another quantity is never said to have changed it.
pub proof fn another_quantity_is_no_change(
  teacher: Amounts,
  student: Amounts,
  ingredients: [Text],
  main: Str,
  batch: Batch,
  ratio: (Int, Int),
) {
  require tenths(teacher, main) > 0 and tenths(student, main) > 0 and ratio.0 > 0
  require every name: Text {
    tenths(student, name) * ratio.0 == tenths(teacher, name) * ratio.1
  }

  claim between(teacher, student, ingredients, main, batch).is_empty()
}
