// The chosen recipe as a card to print and cook from.
import calls
import icons { Icon }
import locale
import ../../share/grams
import ../../share/grams { Batch }
import ../../src/drift { Cook, Drift, ScaledVersion }
import ../../src/party { Choice }
import ../../src/recipes
import ./cooks
import ./recipe_layout { RecipeLayout }
import ./weights { some_weight }

view PartyScreen(id: Text, edit batch: Batch? = none) at "/recipes/{id}/party" in RecipeLayout {
  live drift = await Server.drift.of_recipe(id)
  live summary = await Server.recipes.summary(id)
  live usual_batch = @drift.details.batch

  if cooks.with_id(@drift, @drift.chosen_id) is some(cook) and cook.version is some(version) {
    <div class="party">
      <IndexCard drift={@drift} cook={cook} version={version} batch={@batch else @usual_batch}/>
      <aside class="stack">
        <div class="card stack">
          <label>
            "{@drift.main} for the party, in grams"
            <input
              inputmode="decimal"
              placeholder={locale.number(@usual_batch)}
              value={edit @batch}
            />
          </label>
          <button on.click={Window.print()}><Icon name={icons.printer}/>"Print the card"</button>
        </div>
        <Reporting
          summary={@summary}
          choice={Choice { cook_id: cook.id, portions: version.portions }}
        />
      </aside>
    </div>
  } else {
    <p class="empty">"The party's recipe will be here once someone reports a version."</p>
  }
}

view IndexCard(drift: Drift, cook: Cook, version: ScaledVersion, batch: Batch) {
  live main = cooks.portion_of(version, drift.main).reported

  <article class="index-card">
    <p class="eyebrow">"How {drift.details.grandma} really made it"</p>
    <h2>{drift.details.dish}</h2>
    <p class="byline">"in {cook.name}'s version"</p>
    <dl>
      for portion in version.portions if portion.reported > 0 {
        <div>
          <dt>{portion.ingredient}</dt>
          <dd>{some_weight(grams.scale(portion.reported, @main, batch))}</dd>
        </div>
      }
    </dl>
    if not version.story.is_blank() { <blockquote class="story">{version.story}</blockquote> }
    if cook.teacher_id is not none {
      <p class="handed-down">
        <small>"Handed down"</small><span>{cooks.line_text(drift, cook.id)}</span>
      </p>
    }
  </article>
}

view Reporting(summary: recipes.Summary, choice: Choice) {
  live decision = calls.deciding_on(choice)

  <div class="card stack">
    if summary.is_closed {
      <h3><Icon name={icons.lock}/>"This is the one"</h3>
      <p class="muted">"Reporting is closed, so the recipe won't change. Time to go shopping."</p>
      if summary.is_organizer {
        <button on.click={await Server.party.reopen(summary.id)}>"Reopen reporting"</button>
      }
    } else {
      <h3><Icon name={icons.lock_open}/>"This may still change"</h3>
      <p class="muted">
        "Each new report can move the center, until an organizer closes the reporting."
      </p>
      if summary.is_organizer {
        <button on.click={await Server.party.close(summary.id, @decision.seen)}>
          "Close reporting"
        </button>
      }
    }
  </div>
}
