// The chosen recipe as a card to print and cook from.
import calls
import editing { Draft }
import icons { Icon }
import locale
import ../../share/grams
import ../../share/grams { Batch, Grams }
import ../../src/drift { Cook, Drift, ScaledVersion }
import ../../src/party { Choice }
import ../../src/recipes
import ./cooks
import ./grams_input { BatchInput }
import ./recipe_layout { RecipeLayout }
import ./weights { some_weight }

view PartyScreen(id: Text, edit batch: Batch? = none) at "/recipes/{id}/party" in RecipeLayout {
  live drift = await Server.drift.of_recipe(id)
  live summary = await Server.recipes.summary(id)
  live usual_batch = @drift.details.batch

  if cooks.with_id(@drift, @drift.chosen_id) is some(cook) and cook.version is some(version) {
    <div class="party">
      <IndexCard drift={@drift} cook={cook} version={version} batch={@batch else @usual_batch}/>
      <aside class="stack">
        <div class="card stack">
          <BatchField main={@drift.main} usual={@usual_batch} batch={edit @batch}/>
          <button on.click={Window.print()}><Icon name={icons.printer}/>"Print the card"</button>
        </div>
        <Reporting
          summary={@summary}
          choice={Choice { cook_id: cook.id, portions: version.portions }}
        />
      </aside>
    </div>
  } else {
    <p class="empty">"The party's recipe will be here once someone reports a version."</p>
  }
}

// This has a draft, since a field that's tied to `batch` would drop an entry that doesn't fit.
view BatchField(main: Str, usual: Grams, edit batch: Batch?) {
  var entry = draft_of(@batch)
  live is_wrong = @entry.value() is none and not @entry.text().is_blank()

  task follow_address {
    restart on @batch

    if @batch != @entry.value() { @entry = draft_of(@batch) }
  }

  <div>
    <label>
      "{main} for the party, in grams"
      <BatchInput
        batch={edit @entry}
        placeholder={locale.number(usual)}
        aria-invalid={@is_wrong}
        aria-describedby={if @is_wrong { "batch-problem" }}
        on.input={@batch = @entry.value()}
      />
    </label>
    if @is_wrong {
      <small id="batch-problem" class="field-error" role="alert">
        "Enter just a number, from 1 to 100,000 grams, with at most one decimal place."
      </small>
    }
  </div>
}

fn draft_of(batch: Batch?) -> Draft<Batch> {
  if batch is some(amount) { Draft.of(amount) } else { Draft<Batch>.blank() }
}

view IndexCard(drift: Drift, cook: Cook, version: ScaledVersion, batch: Batch) {
  live main = cooks.portion_of(version, drift.main).reported

  <article class="index-card">
    <p class="eyebrow">"How {drift.details.grandma} really made it"</p>
    <h2>{drift.details.dish}</h2>
    <p class="byline">"in {cook.name}'s version"</p>
    <dl>
      for portion in version.portions if portion.reported > 0 {
        <div>
          <dt>{portion.ingredient}</dt>
          <dd>{some_weight(grams.scale(portion.reported, @main, batch))}</dd>
        </div>
      }
    </dl>
    if not version.story.is_blank() { <blockquote class="story">{version.story}</blockquote> }
    if cook.teacher_id is not none {
      <p class="handed-down">
        <small>"Handed down"</small><span>{cooks.line_text(drift, cook.id)}</span>
      </p>
    }
  </article>
}

view Reporting(summary: recipes.Summary, choice: Choice) {
  live decision = calls.deciding_on(choice)

  <div class="card stack">
    if summary.is_closed {
      <h3><Icon name={icons.lock}/>"This is the one"</h3>
      <p class="muted">"Reporting is closed, so the recipe won't change. Time to go shopping."</p>
      if summary.is_organizer {
        <button on.click={await Server.party.reopen(summary.id)}>"Reopen reporting"</button>
      }
    } else {
      <h3><Icon name={icons.lock_open}/>"This may still change"</h3>
      <p class="muted">
        "Each new report can move the center, until an organizer closes the reporting."
      </p>
      if summary.is_organizer {
        <button on.click={await Server.party.close(summary.id, @decision.seen)}>
          "Close reporting"
        </button>
      }
    }
  </div>
}
