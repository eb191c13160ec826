// Every version side by side, and the ingredients that the family disagrees about.
import ../../src/drift
import ./ranking { Ranking }
import ./recipe_layout { RecipeLayout }
import ./spreads { Spreads }

view CompareScreen(id: Text) at "/recipes/{id}/compare" in RecipeLayout {
  live drift = await Server.drift.of_recipe(id)

  if @drift.chosen_id is none {
    <p class="empty">"There's nothing to compare until someone reports a version."</p>
  } else {
    <Ranking drift={@drift}/>
    <Spreads drift={@drift}/>
  }
}
