// Where an organizer starts a recipe.
import drafts
import editing { Draft }
import router
import widgets/combobox
import ../../share/direction { isolated }
import ../../share/names { IngredientName, looks_blank }
import ../../src/account
import ../../src/recipes { NewRecipe }
import ./layout { Field, Layout }

view StartScreen() at "/start" in Layout {
  live name = await Server.account.my_name()
  var draft = Draft<NewRecipe>.blank()

  <title>"Start a recipe"</title>
  <hgroup>
    <h1>"Start a recipe"</h1>
    <p>
      "You'll be its organizer"
      if not looks_blank(@name) { ", {isolated(@name)}" }
      ". You list what goes in, and your relatives say how much."
    </p>
  </hgroup>
  <form
    class="card short-form"
    edits={edit @draft}
    key={1}
    on.submit={
      id = await Server.recipes.start(form)
      router.push("/recipes/{id}")
    }
  >
    <Field
      label="The dish"
      dir="auto"
      value={edit @draft.details.dish}
      placeholder="Plum dumplings"
      required
      autofocus
    />
    <Field
      label="Whose recipe was it?"
      hint="The name that the family knows her by."
      dir="auto"
      value={edit @draft.details.grandma}
      placeholder="Oma Resi"
      required
    />
    <IngredientsField names={edit @draft.ingredients} main={edit @draft.main}/>
    <div>
      <label>
        "Main ingredient"
        <select value={edit @draft.main} required>
          <option value="">"Choose…"</option>
          for ingredient in @draft.ingredients key ingredient.text() {
            <option value={ingredient.text()}>{isolated(ingredient.text())}</option>
          }
        </select>
      </label>
      <small class="hint">
        "Pick one that everybody uses. Each version is scaled to the same amount of it."
      </small>
    </div>
    if looks_blank(@name) {
      <Field label="Your name in the tree" dir="auto" value={edit @draft.name} required/>
    }
    <Field label="Date of the party (optional)" value={edit @draft.details.party_on} type="date"/>
    <drafts.Autosave name="new recipe"/>
    <footer><button class="primary">"Start the recipe"</button></footer>
  </form>
}

view IngredientsField(edit names: Draft<List<IngredientName>>, edit main: Draft<Text>) {
  fn replace_names(chosen: [combobox.Option]) {
    @names.set([])
    for option in chosen { editing.enter(edit @names.add(), option.value) }
    if not chosen.any(option => option.value == @main.text()) { @main.set("") }
  }

  <div>
    <label for="ingredients">"Ingredients"</label>
    <combobox.MultiSelect
      id="ingredients"
      dir="auto"
      form-part={edit @names}
      allows_custom={true}
      options={[]}
      no_options=""
      chosen={@names.map(name => combobox.Option {
        value: name.text(),
        label: isolated(name.text()),
      })}
      on.change={replace_names(value)}
    />
    <small class="hint">
      "Put a comma after each. List anything that someone might use. You can add more later."
    </small>
  </div>
}
