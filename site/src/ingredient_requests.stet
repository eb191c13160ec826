// Asking for an ingredient that isn't on the list, and answering those who have asked.
import locale
import widgets/dialog
import ../../share/direction { isolated }
import ../../src/ingredients
import ../../src/requests { Request }
import ./layout { Field }

// An organizer has nobody to ask, so theirs goes straight onto the list.
pub view AskDialog(id: Text, is_organizer: Bool, on.close) {
  <dialog.Dialog aria-label="A missing ingredient" on.close={on.close()}>
    <form
      on.submit={
        if is_organizer {
          await Server.ingredients.add(id, form)
        } else {
          await Server.requests.ask(id, form)
        }
        on.close()
      }
    >
      <h2>"What's missing?"</h2>
      if not is_organizer {
        <p class="muted">
          "An organizer keeps the list. You can save your version now, and fill this in once they've added it."
        </p>
      }
      <Field label="Ingredient" name="name" dir="auto" required autofocus autocomplete="off"/>
      <footer>
        <button type="button" on.click={on.close()}>"Cancel"</button>
        <button class="primary">
          if is_organizer { "Add it to the list" } else { "Ask for it" }
        </button>
      </footer>
    </form>
  </dialog.Dialog>
}

pub view WaitingNote(waiting: List<Request>) {
  if waiting.is_empty() { return }
  <small class="muted waiting">
    "Waiting for an organizer: {locale.list(waiting.map(request => isolated(request.ingredient)))}"
  </small>
}

pub view RequestList(id: Text, waiting: List<Request>) {
  if waiting.is_empty() { return }
  <ul class="card list requests">
    for request in waiting {
      name = request.ingredient
      <li>
        <p>"{isolated(request.asked_by)} asks for " <strong>{isolated(name)}</strong></p>
        <button
          class="ghost"
          aria-label="Decline {name}"
          on.click={await Server.requests.decline(id, name)}
        >
          "Decline"
        </button>
        <button aria-label="Add {name}" on.click={await Server.ingredients.add(id, name)}>
          "Add"
        </button>
      </li>
    }
  </ul>
}
