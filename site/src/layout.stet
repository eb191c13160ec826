// What the screens share.
import avatar { Avatar }
import drafts
import icons { Icon }
import widgets/dialog
import widgets/menus
import widgets/toasts
import widgets/tooltips
import ../../share/direction { isolated }
import ../../src/account
import ./sign_in { SignInAgain }

// Goes around every screen.
pub view Layout(children: view()) {
  live name = await Server.account.name_if_signed_in()

  // Shows what the rest of the family has done meanwhile.
  task live { await Server.follow_changes() }

  <title>"How Grandma Really Made It"</title>
  if Server.session_ended { <SignInAgain/> }

  // An invisible screen keeps its typing and its scroll position.
  <div class="shell" class.signed-out={Server.session_ended}>
    <header>
      <a class="brand" href="/"><Icon name={icons.cooking_pot}/>"How Grandma Really Made It"</a>
      <div class="row">
        if @name is some(name) { <AccountMenu name={name}/> }
      </div>
    </header>
    <main class="flow">
      children()
      <drafts.UnsavedDrafts/>
    </main>
  </div>
  <dialog.ConfirmDialog/>
  <toasts.ToastList/>
  <tooltips.Tooltips/>

  // The last title wins, and the screen's may be private.
  if Server.session_ended { <title>"Sign in again"</title> }
}

view AccountMenu(name: Text) {
  <menus.Menu class="ghost account-menu" aria-label="Menu for {name}">
    view label() {
      <Avatar name={name}/>
      <span class="wide-only">{isolated(name)}</span>
    }
    <menus.MenuLink href="/">"Your recipes"</menus.MenuLink>
    <menus.MenuLink href="/account">"Change your password"</menus.MenuLink>
    <menus.MenuItem on.click={Server.sign_out("/")}>"Sign out"</menus.MenuItem>
  </menus.Menu>
}

// An input, its label and a hint. If what's typed is refused, Stet puts the reason after the label,
// inside the div.
pub view Field(label: Str, hint: Str = "", ...input) {
  <div>
    <label>{label} <input .../></label>
    if not hint.is_empty() { <small class="hint">{hint}</small> }
  </div>
}
