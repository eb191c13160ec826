// The recipes that someone belongs to.
import icons { Icon }
import ../../share/direction { isolated }
import ../../src/recipes { Summary }
import ./layout { Layout }
import ./party_date { PartyDate }
import ./plate { Plate }

view HomeScreen() at "/" in Layout {
  live summaries = await Server.recipes.mine()

  <title>"Your family's recipes"</title>
  <header>
    <h1>"Your family's recipes"</h1>
    <a class="button primary" href="/start"><Icon name={icons.plus}/>"Start a recipe"</a>
  </header>
  if @summaries.is_empty() {
    <div class="empty">
      <Plate/>
      <h2>"Nothing on the stove yet"</h2>
      <p>"Start with the dish that nobody wrote down. If a relative sent you a link, open that."</p>
      <a href="/example">"See an example family"</a>
    </div>
  }
  <ul class="recipe-cards">
    for summary in @summaries { <RecipeCard summary={summary}/> }
  </ul>
}

view RecipeCard(summary: Summary) {
  <li>
    <a class="card recipe-card" href="/recipes/{summary.id}">
      <h2>{isolated(summary.details.dish)}</h2>
      <p class="muted">
        "As {isolated(summary.details.grandma)} made it · {summary.version_count.with_noun("version", "versions")}"
      </p>
      <PartyDate day={summary.details.party_on}/>
      <p class="row">
        if summary.is_organizer { <span class="badge">"You organize this"</span> }
        if summary.is_closed {
          <span class="badge success">"Recipe chosen"</span>
        } else if not summary.has_my_version {
          <span class="badge warning">"Waiting for your version"</span>
        }
      </p>
    </a>
  </li>
}
