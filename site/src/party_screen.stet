// The card to cook from, and who cooks for how many of the guests.
import calls
import editing { Draft }
import icons { Icon }
import locale
import widgets/tabs
import ../../share/choice { Choice, choice_in }
import ../../share/direction { isolated }
import ../../share/grams { Batch, Grams }
import ../../share/survey { Drift }
import ../../src/cooking { Cooking }
import ../../src/drift
import ../../src/party
import ../../src/recipes
import ./grams_input { BatchInput }
import ./index_card { Card, CardSize, IndexCard }
import ./recipe_layout { RecipeLayout }
import ./who_cooks { WhoCooks }

view PartyScreen(id: Text, edit batch: Batch? = none) at "/recipes/{id}/party" in RecipeLayout {
  live drift = await Server.drift.of_recipe(id)
  live summary = await Server.recipes.summary(id)
  live party = await Server.cooking.of_party(id)
  live choice = choice_in(@drift)
  live planned = planned_size(@drift, @party)
  var tab = CardTab.whole_party

  // An amount that's typed in `batch` resizes the party's card, and never the viewer's own.
  live party_card = Card { size: if @batch is some(typed) { :batch(typed) } else { @planned } }
  live own_card = own_card_for(@drift, @party)
  live card = if @tab == :own and @own_card is some(own) { own } else { @party_card }

  <div class="party">
    if @choice is some(chosen) {
      <CardTabs has_own_card={@own_card is not none} tab={edit @tab}>
        <IndexCard drift={@drift} choice={chosen} card={@card} is_closed={@summary.is_closed}/>
      </CardTabs>
    } else {
      <p class="empty">"The party's recipe will be here once someone reports a version."</p>
    }
    <aside class="stack">
      if @choice is not none {
        <div class="card stack">
          <WhatsMissing
            has_guests={@party.guests is not none}
            has_servings={@drift.helping is not none}
          />
          <BatchField
            main={@drift.main}
            planned={@planned.main_grams()}
            batch={edit @batch}
            on.input={@tab = :whole_party}
          />
          <button on.click={Window.print()}><Icon name={icons.printer}/>"Print the card"</button>
        </div>
      }
      <WhoCooks id={id} party={@party} has_servings={@drift.helping is not none}/>
      if @choice is some(chosen) { <Reporting summary={@summary} choice={chosen}/> }
    </aside>
  </div>
}

// For all the guests, or else the usual batch.
fn planned_size(drift: Drift, party: Cooking) -> CardSize {
  if party.guests is some(guests) and drift.helping is some(helping) {
    :guests(guests, helping)
  } else {
    :batch(drift.details.batch)
  }
}

// Returns none if the viewer has no offer, or if no version gives servings.
fn own_card_for(drift: Drift, party: Cooking) -> Card? {
  offer = try party.offers.first_where(it => it.is_mine)
  Card { size: :guests(offer.guests, try drift.helping), cooked_by: offer.name }
}

table CardTab | label: Str {
  whole_party | "The whole party's card"
  own         | "My card"
}

// One card is drawn at a time, so that's all that prints, however the printing is started.
view CardTabs(has_own_card: Bool, edit tab: CardTab, children: view()) {
  if has_own_card {
    <div class="stack">
      <tabs.Tabs
        id="cards"
        class="card-tabs"
        aria-label="Cards"
        items={CardTab.all}
        selected={@tab}
        on.select={@tab = value}
      >
        view label(item) { {item.label} }
      </tabs.Tabs>
      <tabs.Panel id="cards">children()</tabs.Panel>
    </div>
  } else {
    children()
  }
}

view WhatsMissing(has_guests: Bool, has_servings: Bool) {
  if has_guests and has_servings { return }
  <p class="alert missing">
    "The card can't be scaled for the guests yet, since "
    if not has_guests { "no guests are set" }
    if not has_guests and not has_servings { " and " }
    if not has_servings { "no version gives servings" }
    "."
  </p>
}

// This has a draft, since a field that's tied to `batch` would drop an entry that doesn't fit.
view BatchField(main: Str, planned: Grams, edit batch: Batch?, on.input) {
  var entry = draft_of(@batch)
  live is_wrong = @entry.value() is none and not @entry.text().is_blank()

  task follow_address {
    restart on @batch

    if @batch != @entry.value() { @entry = draft_of(@batch) }
  }

  <div>
    <label>
      "{isolated(main)} for the party, in grams"
      <BatchInput
        batch={edit @entry}
        placeholder={locale.number(planned)}
        aria-invalid={@is_wrong}
        aria-describedby={if @is_wrong { "batch-problem" }}
        on.input={
          @batch = @entry.value()
          on.input()
        }
      />
    </label>
    if @is_wrong {
      <small id="batch-problem" class="field-error" role="alert">
        "Enter just a number, from 1 to 100,000 grams, with at most one decimal place."
      </small>
    }
  </div>
}

fn draft_of(batch: Batch?) -> Draft<Batch> {
  if batch is some(amount) { Draft.of(amount) } else { Draft<Batch>.blank() }
}

view Reporting(summary: recipes.Summary, choice: Choice) {
  live decision = calls.deciding_on(choice)

  <div class="card stack">
    if summary.is_closed {
      <h3><Icon name={icons.lock}/>"This is the one"</h3>
      <p class="muted">"Reporting is closed, so the recipe won't change. Time to go shopping."</p>
      if summary.is_organizer {
        <button on.click={await Server.party.reopen(summary.id)}>"Reopen reporting"</button>
      }
    } else {
      <h3><Icon name={icons.lock_open}/>"This may still change"</h3>
      <p class="muted">
        "Each new report can move the center, until an organizer closes the reporting."
      </p>
      if summary.is_organizer {
        <button on.click={await Server.party.close(summary.id, @decision.seen)}>
          "Close reporting"
        </button>
      }
    }
  </div>
}
