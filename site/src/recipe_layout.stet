// The heading and the links that go above each of a recipe's screens.
import icons { Icon }
import router
import ../../share/direction { isolated }
import ../../src/recipes
import ../../src/requests
import ./layout { Layout }
import ./party_date { PartyDate }

pub view RecipeLayout(id: Text, children: view()) at "/recipes/{id}" in Layout {
  live summary = await Server.recipes.summary(id)
  live waiting = await Server.requests.list(id)

  <title>{isolated(@summary.details.dish)}</title>
  <header class="recipe-heading">
    <hgroup>
      <h1>{isolated(@summary.details.dish)}</h1>
      <p class="subtitle">
        <span>"As {isolated(@summary.details.grandma)} made it"</span>
        <PartyDate day={@summary.details.party_on}/>
      </p>
    </hgroup>
    if @summary.is_closed {
      <span class="badge"><Icon name={icons.lock}/>"Reporting is closed"</span>
    } else if not is_at("mine") {
      <a class="button" class.primary={not @summary.has_my_version} href="/recipes/{id}/mine">
        <Icon name={icons.pencil}/>
        if @summary.has_my_version { "Edit my version" } else { "Report my version" }
      </a>
    }
  </header>
  <nav class="recipe-nav" aria-label="This recipe">
    <a href="/recipes/{id}" aria-current={current_if("")}><Icon name={icons.network}/>"Tree"</a>
    <a href="/recipes/{id}/compare" aria-current={current_if("compare")}>
      <Icon name={icons.scale}/>"Compare"
    </a>
    <a href="/recipes/{id}/party" aria-current={current_if("party")}>
      <Icon name={icons.cake}/>"Party"
    </a>
    <a href="/recipes/{id}/family" aria-current={current_if("family")}>
      <Icon name={icons.users}/>"Family"
    </a>
    if @summary.is_organizer {
      <a href="/recipes/{id}/settings" aria-current={current_if("settings")}>
        <Icon name={icons.settings}/>"Settings"
        if not @waiting.is_empty() {
          <span class="badge warning" data-tip="Ingredients that cooks have asked for">
            "{@waiting.size}"
          </span>
        }
      </a>
    }
  </nav>
  children()
}

fn is_at(screen: Str) -> Bool { (router.segments().get(2) else "") == screen }

fn current_if(screen: Str) -> Literal? {
  if is_at(screen) { "page" } else { none }
}
