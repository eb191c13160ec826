// Where an organizer starts a recipe.
import router
import widgets/combobox
import ../../src/account
import ../../src/recipes
import ./layout { Field, Layout }

view StartScreen() at "/start" in Layout {
  live name = await Server.account.my_name()
  var ingredients = List<combobox.Option>()

  <title>"Start a recipe"</title>
  <hgroup>
    <h1>"Start a recipe"</h1>
    <p>
      "You'll be its organizer, {@name}. You list what goes in, and your relatives say how much."
    </p>
  </hgroup>

  // allow(unchecked-edit): The form makes a new recipe, so it replaces nothing.
  <form
    class="card short-form"
    on.submit={
      id = await Server.recipes.start(form)
      router.push("/recipes/{id}")
    }
  >
    <Field label="The dish" name="dish" placeholder="Plum dumplings" required autofocus/>
    <Field
      label="Whose recipe was it?"
      hint="The name that the family knows her by."
      name="grandma"
      placeholder="Oma Resi"
      required
    />
    <div>
      <label for="ingredients">"Ingredients"</label>
      <combobox.MultiSelect
        id="ingredients"
        name="ingredients"
        allows_custom={true}
        options={[]}
        no_options=""
        chosen={@ingredients}
        on.change={@ingredients = value}
      />
      <small class="hint">
        "Put a comma after each. List anything that someone might use. You can add more later."
      </small>
    </div>
    <div>
      <label>
        "Main ingredient"
        <select name="main" required>
          <option value="">"Choose…"</option>
          for option in @ingredients key option.value {
            <option value={option.value}>{option.label}</option>
          }
        </select>
      </label>
      <small class="hint">
        "Pick one that everybody uses. Each version is scaled to the same amount of it."
      </small>
    </div>
    <Field label="Date of the party (optional)" name="party_on" type="date"/>
    <footer><button class="primary">"Start the recipe"</button></footer>
  </form>
}
