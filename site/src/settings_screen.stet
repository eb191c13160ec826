// What only an organizer can change. For anyone else, the list of ingredients is refused.
import ../../src/ingredients
import ./ingredient_editor { IngredientEditor }
import ./recipe_layout { RecipeLayout }

view SettingsScreen(id: Text) at "/recipes/{id}/settings" in RecipeLayout {
  live ingredients = await Server.ingredients.list(id)

  <div class="settings">
    <IngredientEditor id={id} ingredients={@ingredients}/>
  </div>
}
