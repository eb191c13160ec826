// The forms that add someone to the tree and correct them.
import editing { Draft }
import locale
import widgets/dialog
import ../../share/direction { isolated }
import ../../share/people { grandma_id }
import ../../src/family { Entry, Family, Relative }
import ./layout { Field }

// `on.add` is given the new person's id.
pub view AddRelativeDialog(id: Text, family: Family, on.add: Text, on.close) {
  var draft = Draft<Entry>.blank()

  <dialog.Dialog aria-label="Add someone to the tree" on.close={on.close()}>
    <form
      edits={edit @draft}
      key={id}
      on.submit={
        person_id = await Server.family.add(id, form)
        on.add(person_id)
        on.close()
      }
    >
      <h2>"Add someone to the tree"</h2>
      <p class="muted">
        "This is for a relative who has passed away, or who hasn't joined. If they join later, they can take this place."
      </p>
      <EntryFields
        family={family}
        entry={edit @draft}
        save_label="Add to the tree"
        on.cancel={on.close()}
      />
    </form>
  </dialog.Dialog>
}

pub view CorrectRelativeDialog(id: Text, family: Family, relative: Relative, on.close) {
  var draft = Draft.of(relative.entry)

  <dialog.Dialog aria-label="Edit {relative.entry.name}" on.close={on.close()}>
    <form
      edits={edit @draft}
      key={relative.id}
      on.submit={
        await Server.family.correct(id, relative.id, form)
        on.close()
      }
    >
      <h2>"Edit {isolated(relative.entry.name)}"</h2>
      <EntryFields
        family={family}
        student_id={relative.id}
        entry={edit @draft}
        save_label="Save"
        on.cancel={on.close()}
      />
    </form>
  </dialog.Dialog>
}

// What both forms ask. `student_id` is empty for someone who isn't in the tree yet.
view EntryFields(
  family: Family,
  student_id: Str = "",
  edit entry: Draft<Entry>,
  save_label: Str,
  on.cancel,
) {
  <Field label="Name" dir="auto" value={edit @entry.name} required autofocus autocomplete="off"/>
  <TeacherField
    label="Learned from"
    family={family}
    student_id={student_id}
    teacher_id={edit @entry.teacher_id}
  />
  <footer>
    <button type="button" on.click={on.cancel()}>"Cancel"</button>
    <button class="primary">{save_label}</button>
  </footer>
}

// The student's own students are listed but can't be picked, so that nobody hunts for their names.
pub view TeacherField(
  label: Str,
  family: Family,
  student_id: Str = "",
  edit teacher_id: Draft<Text?>,
) {
  live others = by_name(family.relatives.filter(relative => relative.id != student_id))

  <div>
    <label>
      {label}
      <select value={edit @teacher_id}>
        <option value="">"Not known, or self-taught"</option>
        <option value={grandma_id}>"{isolated(family.grandma)} herself"</option>
        for other in @others {
          is_student = learned_from(family, other, student_id)
          <option value={other.id} disabled={is_student}>
            if is_student {
              "{isolated(other.entry.name)} (a student)"
            } else {
              {isolated(other.entry.name)}
            }
          </option>
        }
      </select>
    </label>
  </div>
}

fn by_name(take relatives: List<Relative>) -> List<Relative> {
  locale.sort_by(edit relatives, relative => relative.entry.name)
  relatives
}

fn learned_from(family: Family, student: Relative, elder_id: Str) -> Bool {
  teacher_id = student.entry.teacher_id else return false
  teacher = family.relatives.first_where(relative => relative.id == teacher_id) else return false
  teacher.id == elder_id or learned_from(family, teacher, elder_id)
}
