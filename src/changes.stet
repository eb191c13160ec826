// What a student does differently from their teacher, once both versions are scaled.
import ../share/grams
import ../share/grams { Amounts, Batch, Grams, tenths }

pub type ChangeKind = added | dropped | more | less

// `grams` is the size of the change. It's rounded, so a very small change has 0.
pub data Change { key ingredient: Text, kind: ChangeKind, grams: Grams }

pub fn between(
  teacher: Amounts,
  student: Amounts,
  ingredients: [Text],
  main: Str,
  batch: Batch,
) -> List<Change> {
  (teacher_main, student_main) = (tenths(teacher, main), tenths(student, main))
  ingredients.filter_map(name => {
    (was, now) = (tenths(teacher, name), tenths(student, name))
    size = grams.scaled_difference([(was, now)], (teacher_main, student_main), batch)
    Change {
      ingredient: name,
      kind: try kind_of(was, teacher_main, now, student_main),
      grams: size,
    }
  })
}

// The two shares, was / was_main and now / now_main, are compared with no division, so that a
// doubled batch is never a change, and a change is never rounded away.
fn kind_of(was: Int, was_main: Int, now: Int, now_main: Int) -> ChangeKind? {
  if was * now_main == now * was_main { return none }
  if was == 0 { return :added }
  if now == 0 { return :dropped }
  if now * was_main > was * now_main { :more } else { :less }
}
