// Where an organizer changes the list of ingredients.
import icons { Icon }
import extra/sortable { Sortable }
import ../../share/direction { isolated }
import ../../src/ingredients { Ingredient }

pub view IngredientEditor(id: Text, ingredients: List<Ingredient>) {
  // A row stays where it was dropped while its move is being saved.
  live shown = with_moves(
    ingredients,
    Server.ingredients.move.pending.map(it => (copy it.args.name, copy it.args.before)),
  )

  <section class="card stack">
    <hgroup>
      <h2>"Ingredients"</h2>
      <p>
        "Drag them into order. One that's in a version has to stay, and the main one has to be in every version."
      </p>
    </hgroup>
    <Sortable
      items={@shown}
      id={ingredient => ingredient.name}
      name={ingredient => ingredient.name}
      label="Ingredients"
      on.move={Server.ingredients.move(id, value.id, value.before)}
    >
      view row(ingredient) { <IngredientRow id={id} ingredient={ingredient}/> }
    </Sortable>
    <form
      class="row"
      on.submit={
        await Server.ingredients.add(id, form)
        form.reset()
      }
    >
      <div>
        <input
          name="name"
          dir="auto"
          aria-label="Another ingredient"
          placeholder="Another ingredient"
          required
        />
      </div>
      <button>"Add"</button>
    </form>
  </section>
}

// Each move has an ingredient's name, and the name of the one that it goes before.
fn with_moves(take rows: List<Ingredient>, moves: [(Text, Text?)]) -> List<Ingredient> {
  for (name, before) in moves {
    from = rows.find_where(it => it.name == name) else continue
    moved = rows.remove(from)
    rows.insert(rows.find_where(it => it.name == before) else rows.size, moved)
  }

  rows
}

view IngredientRow(id: Text, ingredient: Ingredient) {
  live name = ingredient.name

  <div class="ingredient">
    <div>
      <strong>{isolated(@name)}</strong>
      <small class="muted">
        if ingredient.users == 0 {
          "In no version"
        } else {
          "In {ingredient.users.with_noun("version", "versions")}"
        }
      </small>
    </div>
    if ingredient.is_main { <span class="badge primary">"Main"</span> }
    if ingredient.may_be_main {
      <button
        class="small"
        aria-label="Make {@name} the main ingredient"
        on.click={await Server.ingredients.make_main(id, @name)}
      >
        "Make main"
      </button>
    }
    if ingredient.may_remove {
      <button
        class="ghost icon"
        aria-label="Remove {@name}"
        on.click={await Server.ingredients.remove(id, @name)}
      >
        <Icon name={icons.trash}/>
      </button>
    }
  </div>
}
