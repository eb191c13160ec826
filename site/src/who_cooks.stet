// The party's guests, and the offers to cook for them.
import calls
import drafts
import editing { Draft }
import icons { Icon }
import widgets/toasts
import ../../share/direction { isolated }
import ../../share/servings { Headcount, left_text }
import ../../src/cooking { Cooking, Offer, OfferSize }
import ./cooks { guests_text }
import ./layout { Field }

pub view WhoCooks(id: Text, party: Cooking, has_servings: Bool) {
  live mine = party.offers.first_where(it => it.is_mine)

  <div class="card stack">
    <h3><Icon name={icons.chef_hat}/>"Who cooks"</h3>
    if party.may_set_guests { <GuestsForm id={id} guests={party.guests}/> }
    if party.guests is some(guests) {
      <p class="tally" role="status">
        "The party has {guests_text(guests)}. {left_text(party.left)}"
      </p>
      if party.offers.is_empty() {
        <p class="muted">"Nobody has offered to cook yet."</p>
      } else {
        <ul class="list offers" tabindex="-1" aria-label="Offers to cook">
          for offer in party.offers { <OfferRow id={id} offer={offer}/> }
        </ul>
      }
      <OfferForm id={id} guests={@mine?.guests}/>
      if @mine is not none and not has_servings {
        <p class="alert no-own-card">
          "You'll have your own card once a version gives servings. None does yet."
        </p>
      }
    } else {
      <p class="muted">
        "No guests are set. Once an organizer sets them, anyone can offer to cook."
      </p>
    }
  </div>
}

view GuestsForm(id: Text, guests: Headcount?) {
  var draft = Draft.of(guests)

  <form
    edits={edit @draft}
    key={id}
    on.submit={
      await Server.cooking.set_guests(id, form)
      toasts.show("The guests are saved.", kind: :success)
    }
  >
    <Field
      label="Number of guests"
      hint="Leave it blank to clear it."
      inputmode="numeric"
      autocomplete="off"
      value={edit @draft}
    />
    <drafts.Autosave name="guests"/>
    <button>"Save the guests"</button>
  </form>
}

view OfferForm(id: Text, guests: OfferSize?) {
  var draft = Draft.of(guests)

  <form edits={edit @draft} key={id} on.submit={await Server.cooking.offer(id, form)}>
    <Field
      label="How many guests can you cook for?"
      inputmode="numeric"
      autocomplete="off"
      value={edit @draft}
      required
    />
    <drafts.Autosave name="offer"/>
    <button>
      if guests is none { "Offer to cook" } else { "Change my offer" }
    </button>
  </form>
}

view OfferRow(id: Text, offer: Offer) {
  live holder_decision = calls.deciding_on(offer.holder)
  live decision = calls.deciding_on(offer.guests)

  <li>
    <div>{isolated(offer.name)}<small>{guests_text(offer.guests)}</small></div>
    if offer.may_cancel {
      <button
        class="ghost small"
        aria-label={
          if offer.is_mine { "Take back my offer" } else { "Cancel {offer.name}'s offer" }
        }
        on.click={await Server.cooking.cancel_offer(id, @holder_decision.seen, @decision.seen)}
      >
        if offer.is_mine { "Take back" } else { "Cancel" }
      </button>
    }
  </li>
}
