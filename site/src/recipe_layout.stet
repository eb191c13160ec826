// The heading and the links that go above each of a recipe's screens.
import icons { Icon }
import router
import ../../src/recipes
import ./layout { Shell }

pub view RecipeLayout(id: Text, children: view()) at "/recipes/{id}" in Shell {
  live summary = await Server.recipes.summary(id)

  <title>{@summary.details.dish}</title>
  <header class="recipe-heading">
    <hgroup>
      <h1>{@summary.details.dish}</h1>
      <p>"As {@summary.details.grandma} made it"</p>
    </hgroup>
  </header>
  <nav class="recipe-nav" aria-label="This recipe">
    <a href="/recipes/{id}/family" aria-current={current_if("family")}>
      <Icon name={icons.users}/>"Family"
    </a>
  </nav>
  children()
}

fn current_if(screen: Str) -> Literal? {
  if (router.segments().get(2) else "") == screen { "page" } else { none }
}
