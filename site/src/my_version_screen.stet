// Where a cook reports their version, and changes it, withdraws it or puts it back.
import calls
import drafts
import editing { Draft }
import router
import widgets/dialog
import widgets/toasts
import ../../share/direction { isolated }
import ../../share/grams
import ../../share/grams { Amount, Grams }
import ../../share/limits { max_step_length, max_steps }
import ../../src/family { Family }
import ../../src/requests { Request }
import ../../src/versions { Line, MyVersion }
import ./grams_input { AmountInput }
import ./ingredient_requests { AskDialog, WaitingNote }
import ./layout { Field }
import ./recipe_layout { RecipeLayout }
import ./relative_forms { AddRelativeDialog, TeacherField }
import ./weights { some_weight, weight }

view MyVersionScreen(id: Text) at "/recipes/{id}/mine" in RecipeLayout {
  live mine = await Server.versions.mine(id)
  live family = await Server.family.list(id)
  live waiting = await Server.requests.list(id)

  <VersionForm id={id} mine={@mine} family={@family} waiting={@waiting}/>
}

view VersionForm(id: Text, mine: MyVersion, family: Family, waiting: List<Request>) {
  var draft = Draft.of(mine.report)
  var is_adding_teacher = false
  var is_asking = false
  live decision = calls.deciding_on(mine.report)

  <form
    class="card version-form"
    edits={edit @draft}
    key={id}
    on.submit={
      await Server.versions.save(id, form)
      toasts.show("Your version is in the tree.", kind: :success)
      router.push("/recipes/{id}")
    }
  >
    <hgroup>
      <h2>"How do you make it?"</h2>
      <p>"Give the amounts for your usual batch, in grams. Leave blank whatever you don't use."</p>
    </hgroup>
    if mine.is_closed {
      <p class="alert warning">
        "Reporting is closed for the party, so this can't be saved unless an organizer reopens it."
      </p>
    }
    if mine.withdrawal_id is some(withdrawal_id) {
      <div class="alert withdrawn">
        <p>"The version that you withdrew is kept for you. Saving a new one deletes it."</p>
        <button
          type="button"
          disabled={mine.is_closed}
          on.click={
            await Server.versions.put_back(id, withdrawal_id)
            form.reset()
            toasts.show("Your version is back in the tree.", kind: :success)
            router.push("/recipes/{id}")
          }
        >
          "Put back my version"
        </button>
      </div>
    }
    <div class="with-link">
      <TeacherField
        label="Who taught you?"
        family={family}
        student_id={mine.person_id}
        teacher_id={edit @draft.teacher_id}
      />
      <button type="button" class="link" on.click={@is_adding_teacher = true}>
        "My teacher isn't listed"
      </button>
    </div>
    <div class="with-link">
      <AmountFields mine={mine} lines={edit @draft.amounts}/>
      <button type="button" class="link" on.click={@is_asking = true}>
        "An ingredient is missing"
      </button>
      <WaitingNote waiting={waiting}/>
    </div>
    <Field
      label="How many people does your batch serve? (optional)"
      hint="The party's card is scaled for its guests by this."
      inputmode="numeric"
      autocomplete="off"
      value={edit @draft.servings}
    />
    <div>
      <label>
        "The method (optional)"
        <textarea value={edit @draft.method} rows="4"></textarea>
      </label>
      <small class="hint">
        "Put each step on its own line, and they'll be numbered for you. There's room for {max_steps} steps of {max_step_length} characters."
      </small>
    </div>
    <label>
      "The story behind it (optional)"
      <textarea
        value={edit @draft.story}
        rows="3"
        placeholder="When did you learn it? What did you change, and why?"
      ></textarea>
    </label>
    <drafts.Autosave name="version"/>
    <footer>
      if mine.is_reported and not mine.is_closed {
        <button
          type="button"
          class="ghost"
          on.click={
            if await confirm_withdrawal() {
              await Server.versions.withdraw(id, @decision.seen)
              form.reset()
              router.push("/recipes/{id}")
            }
          }
        >
          "Withdraw my version"
        </button>
      }
      <button class="primary" disabled={mine.is_closed}>"Save my version"</button>
    </footer>
  </form>
  if @is_asking {
    <AskDialog id={id} is_organizer={mine.is_organizer} on.close={@is_asking = false}/>
  }
  if @is_adding_teacher {
    <AddRelativeDialog
      id={id}
      family={family}
      on.add={@draft.teacher_id.set(value)}
      on.close={@is_adding_teacher = false}
    />
  }
}

view AmountFields(mine: MyVersion, edit lines: Draft<List<Line>>) {
  live main_grams = @lines.first_where(line => line.ingredient.text() == mine.main)?.grams.value()

  <div class="amounts">
    <div class="amount column-names" aria-hidden="true">
      <span>"Ingredient"</span>
      <span>"Your batch"</span>
      <span>"Per {weight(mine.batch)} {isolated(mine.main)}"</span>
    </div>
    for i, line in @lines {
      name = line.ingredient.text()
      <div class="amount">
        <span>
          <label for="amount-{i}">{isolated(name)}</label>
          if name == mine.main { <span class="badge primary">"Main"</span> }
        </span>
        <div>
          <span class="input">
            <AmountInput id="amount-{i}" autocomplete="off" amount={edit @lines[i].grams}/>
            <span aria-hidden="true">"g"</span>
          </span>
        </div>
        <span class="scaled">{preview(line.grams, @main_grams else 0, mine.batch)}</span>
      </div>
    }
  </div>
}

fn preview(entry: Draft<Amount?>, main: Grams, batch: Grams) -> Text {
  if entry.value() is none and not entry.text().is_blank() { return "Check this" }
  if main == 0 { return "" }
  amount = entry.value() else 0
  if amount == 0 { "Left out" } else { some_weight(grams.scale(amount, main, batch)) }
}

fn confirm_withdrawal() -> Bool {
  await dialog.confirm(
    "Withdraw your version?",
    "The family will no longer see it. It's kept for you to put back, until you save a new version or leave. Your name stays in the tree.",
    accept: "Withdraw",
    is_destructive: true,
  )
}
