// The card to cook from, and who cooks for how many of the guests.
import calls
import editing { Draft }
import icons { Icon }
import locale
import widgets/tabs
import ../../share/grams { Batch, Grams }
import ../../share/names { isolated }
import ../../src/cooking
import ../../src/drift
import ../../src/party { Choice }
import ../../src/recipes
import ./cooks
import ./grams_input { BatchInput }
import ./index_card { CardSize, IndexCard }
import ./recipe_layout { RecipeLayout }
import ./who_cooks { WhoCooks }

view PartyScreen(id: Text, edit batch: Batch? = none) at "/recipes/{id}/party" in RecipeLayout {
  live drift = await Server.drift.of_recipe(id)
  live summary = await Server.recipes.summary(id)
  live party = await Server.cooking.of_party(id)
  live chosen = cooks.with_id(@drift, @drift.chosen_id)
  live helping = @drift.helping
  live planned: CardSize = if @party.guests is some(guests) and @helping is some(each_guest) {
    :guests(guests, each_guest)
  } else {
    :batch(@drift.details.batch)
  }

  live size: CardSize = if @batch is some(typed) { :batch(typed) } else { @planned }
  live my_offer = @party.offers.first_where(it => it.is_mine)
  var shown = Card.whole_party

  <div class="party">
    if @chosen is some(cook) and cook.version is some(version) {
      if @my_offer is some(offer) and @helping is some(each_guest) {
        <CardTabs shown={edit @shown}>
          <IndexCard
            drift={@drift}
            cook={cook}
            version={version}
            size={if @shown == :own { :guests(offer.guests, each_guest) } else { @size }}
            cooked_by={if @shown == :own { some(offer.name) } else { none }}
            is_closed={@summary.is_closed}
          />
        </CardTabs>
      } else {
        <IndexCard
          drift={@drift}
          cook={cook}
          version={version}
          size={@size}
          is_closed={@summary.is_closed}
        />
      }
    } else {
      <p class="empty">"The party's recipe will be here once someone reports a version."</p>
    }
    <aside class="stack">
      if @chosen?.version is some(version) {
        main = cooks.portion_of(version, @drift.main).reported
        <div class="card stack">
          <WhatsMissing has_guests={@party.guests is not none} has_servings={@helping is not none}/>
          <BatchField
            main={@drift.main}
            planned={@planned.scale(main, main)}
            batch={edit @batch}
            on.input={@shown = :whole_party}
          />
          <button on.click={Window.print()}><Icon name={icons.printer}/>"Print the card"</button>
        </div>
      }
      <WhoCooks id={id} party={@party} has_servings={@helping is not none}/>
      if @chosen is some(cook) and cook.version is some(version) {
        choice = Choice {
          cook_id: cook.id,
          main: @drift.main,
          portions: version.portions,
          story: version.story,
          steps: version.steps,
          servings: version.servings,
          helping: @helping?.basis.in_lowest_terms(),
        }
        <Reporting summary={@summary} choice={choice}/>
      }
    </aside>
  </div>
}

table Card    | label: Str {
  whole_party | "The whole party's card"
  own         | "My card"
}

// One card is drawn at a time, so that's all that prints, however the printing is started.
view CardTabs(edit shown: Card, children: view()) {
  <div class="stack">
    <tabs.Tabs
      id="cards"
      class="card-tabs"
      aria-label="Cards"
      items={Card.all}
      selected={@shown}
      on.select={@shown = value}
    >
      view label(card) { {card.label} }
    </tabs.Tabs>
    <tabs.Panel id="cards">children()</tabs.Panel>
  </div>
}

view WhatsMissing(has_guests: Bool, has_servings: Bool) {
  if has_guests and has_servings { return }
  <p class="alert missing">
    "The card can't be scaled for the guests yet, since "
    if not has_guests { "no guests are set" }
    if not has_guests and not has_servings { " and " }
    if not has_servings { "no version gives servings" }
    "."
  </p>
}

// This has a draft, since a field that's tied to `batch` would drop an entry that doesn't fit.
view BatchField(main: Str, planned: Grams, edit batch: Batch?, on.input) {
  var entry = draft_of(@batch)
  live is_wrong = @entry.value() is none and not @entry.text().is_blank()

  task follow_address {
    restart on @batch

    if @batch != @entry.value() { @entry = draft_of(@batch) }
  }

  <div>
    <label>
      "{isolated(main)} for the party, in grams"
      <BatchInput
        batch={edit @entry}
        placeholder={locale.number(planned)}
        aria-invalid={@is_wrong}
        aria-describedby={if @is_wrong { "batch-problem" }}
        on.input={
          @batch = @entry.value()
          on.input()
        }
      />
    </label>
    if @is_wrong {
      <small id="batch-problem" class="field-error" role="alert">
        "Enter just a number, from 1 to 100,000 grams, with at most one decimal place."
      </small>
    }
  </div>
}

fn draft_of(batch: Batch?) -> Draft<Batch> {
  if batch is some(amount) { Draft.of(amount) } else { Draft<Batch>.blank() }
}

view Reporting(summary: recipes.Summary, choice: Choice) {
  live decision = calls.deciding_on(choice)

  <div class="card stack">
    if summary.is_closed {
      <h3><Icon name={icons.lock}/>"This is the one"</h3>
      <p class="muted">"Reporting is closed, so the recipe won't change. Time to go shopping."</p>
      if summary.is_organizer {
        <button on.click={await Server.party.reopen(summary.id)}>"Reopen reporting"</button>
      }
    } else {
      <h3><Icon name={icons.lock_open}/>"This may still change"</h3>
      <p class="muted">
        "Each new report can move the center, until an organizer closes the reporting."
      </p>
      if summary.is_organizer {
        <button on.click={await Server.party.close(summary.id, @decision.seen)}>
          "Close reporting"
        </button>
      }
    }
  </div>
}
