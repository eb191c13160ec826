// What only an organizer can change. For anyone else, the list of ingredients is refused.
import drafts
import editing { Draft }
import router
import widgets/dialog
import widgets/toasts
import ../../share/direction { isolated }
import ../../src/ingredients
import ../../src/recipes { Summary }
import ../../src/requests
import ./grams_input { BatchInput }
import ./ingredient_editor { IngredientEditor }
import ./ingredient_requests { RequestList }
import ./layout { Field }
import ./recipe_layout { RecipeLayout }

view SettingsScreen(id: Text) at "/recipes/{id}/settings" in RecipeLayout {
  live listed = await Server.ingredients.list(id)
  live summary = await Server.recipes.summary(id)
  live waiting = await Server.requests.list(id)
  live main = @listed.first_where(ingredient => ingredient.is_main)?.name else ""

  <RequestList id={id} waiting={@waiting}/>
  <div class="settings">
    <IngredientEditor id={id} ingredients={@listed}/>
    <div class="stack">
      <DetailsForm key={id} summary={@summary} main={@main}/>
      if @summary.may_delete { <DeleteButton summary={@summary}/> }
    </div>
  </div>
}

view DetailsForm(summary: Summary, main: Text) {
  var draft = Draft.of(summary.details)

  <form
    class="card"
    edits={edit @draft}
    key={summary.id}
    on.submit={
      await Server.recipes.change_details(summary.id, form)
      toasts.show("The details are saved.", kind: :success)
    }
  >
    <h2>"Details"</h2>
    <Field label="The dish" dir="auto" value={edit @draft.dish} required/>
    <Field label="Whose recipe was it?" dir="auto" value={edit @draft.grandma} required/>
    <Field label="Date of the party (optional)" type="date" value={edit @draft.party_on}/>
    <div>
      <label>
        "Grams of {isolated(main)} to scale every version to"
        <BatchInput batch={edit @draft.batch} required/>
      </label>
      <small class="hint">"This changes the figures, but never which version is chosen."</small>
    </div>
    <drafts.Autosave name="details"/>
    <footer><button>"Save the details"</button></footer>
  </form>
}

view DeleteButton(summary: Summary) {
  action delete() {
    skip if running

    question = "Delete {isolated(summary.details.dish)}?"
    if await dialog.confirm(
      question,
      "This can't be undone.",
      accept: "Delete",
      is_destructive: true,
    ) {
      await Server.recipes.delete(summary.id)
      router.replace("/")
    }
  }

  <div class="row">
    <button class="ghost danger end" on.click={delete()}>"Delete this recipe"</button>
  </div>
}
