// The link that an organizer sends to the family.
import browser { window }
import icons { Icon }
import widgets/dialog
import widgets/toasts
import ../../src/invitations

pub view InvitationCard(id: Text, code: Text) {
  var origin = ""
  live link = "{@origin}/join/{id}/{code}"

  task read_origin { @origin = window.location.origin }

  action copy_link() {
    skip if running

    if await Clipboard.write(@link) {
      toasts.show("Copied. Paste it into the family chat.", kind: :success)
    } else {
      toasts.show("The link couldn't be copied. Select it, and copy it by hand.", kind: :error)
    }
  }

  action replace_link() {
    skip if running

    detail = "The old link will stop working. Everyone who has joined stays."
    if await dialog.confirm("Replace the link?", detail, accept: "Replace") {
      await Server.invitations.replace_code(id)
    }
  }

  <section class="card stack invitation">
    <h2>"Invite the family"</h2>
    <p class="muted">"Anyone who has this link can join, see every version and add their own."</p>
    <div class="row">
      <input aria-label="Invitation link" readonly value={@link} data-never-store=""/>
      <button class="primary" on.click={copy_link()}><Icon name={icons.link}/>"Copy link"</button>
      <button class="ghost" on.click={replace_link()}>"Replace link"</button>
    </div>
  </section>
}
