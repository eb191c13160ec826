// What can be done to one row of the family's list.
import calls { Seen }
import icons { Icon }
import router
import widgets/dialog
import widgets/menus { Menu, MenuItem }
import ../../share/direction { isolated }
import ../../src/access { Holder }
import ../../src/family { Relative }
import ../../src/membership { Role }

// The row as it was when an item was chosen. Each action is given this, so that a yes is about what
// the question showed, even if the row changes behind it. An action sends only the parts that it
// depends on, and is refused if one of those has changed.
data Shown { name: Seen<Text>, holder: Seen<Holder>, role: Seen<Role?> }

pub view RelativeMenu(id: Text, relative: Relative, on.edit) {
  live name: Text = relative.entry.name
  live name_decision = calls.deciding_on(@name)
  live holder_decision = calls.deciding_on(relative.holder)
  live role_decision = calls.deciding_on(relative.role)
  live shown = Shown {
    name: @name_decision.seen,
    holder: @holder_decision.seen,
    role: @role_decision.seen,
  }

  // Someone who has no account is known only by their name.
  action erase(row: Shown) {
    skip if running

    if not await confirm_erasing(row.name.value) { return }
    await Server.family.erase(id, relative.id, row.name)
  }

  // This leaves out the name, since someone who renames themselves is still the same person.
  action give(row: Shown, role: Role) {
    skip if running

    if role == :removed and not await confirm_removal(row.name.value) { return }
    await Server.membership.set_role(id, row.holder, row.role, role)
  }

  // This leaves out the role, since the server says why if they've been let back in. A name is
  // often freed because someone changed it, so only a change since the question was asked stops
  // this.
  action free_name(row: Shown) {
    skip if running

    if not await confirm_freeing(row.name.value) { return }

    // allow(unchecked-edit): Unlike `row.name`, this isn't stopped by a renaming that they watched.
    await Server.membership.free_name(id, row.holder, Seen.of(row.name.value))
  }

  action leave() {
    skip if running

    detail = "Your name stays in the tree. You'll need an invitation link to come back."
    if await dialog.confirm("Leave this recipe?", detail, accept: "Leave", is_destructive: true) {
      await Server.membership.leave(id)
      router.replace("/")
    }
  }

  if not relative.may_correct and not relative.may_set_role { return }
  <Menu class="ghost icon" aria-label="Change {@name}">
    view label() { <Icon name={icons.ellipsis}/> }
    if relative.may_correct {
      <MenuItem on.click={on.edit()}>"Edit name or teacher"</MenuItem>
      if relative.role is none {
        <MenuItem on.click={erase(@shown)}>"Erase from the tree"</MenuItem>
      }
      if relative.role == :relative {
        <MenuItem on.click={leave()}>"Leave this recipe"</MenuItem>
      }
    }
    if relative.may_set_role and relative.role is some(role) {
      match role {
        :organizer => <MenuItem on.click={give(@shown, :relative)}>"Make a relative"</MenuItem>
        :relative => <MenuItem on.click={give(@shown, :organizer)}>"Make an organizer"</MenuItem>
        :removed => <MenuItem on.click={give(@shown, :relative)}>"Let back in"</MenuItem>
      }
      // This is offered even if they have a version, since the refusal says what to do about that.
      if role == :removed {
        <MenuItem on.click={free_name(@shown)}>"Free this name"</MenuItem>
      } else {
        <MenuItem on.click={give(@shown, :removed)}>"Remove from the recipe"</MenuItem>
      }
    }
  </Menu>
}

fn confirm_erasing(name: Str) -> Bool {
  await dialog.confirm(
    "Erase {isolated(name)} from the tree?",
    accept: "Erase",
    is_destructive: true,
  )
}

fn confirm_removal(name: Str) -> Bool {
  await dialog.confirm(
    "Remove {isolated(name)}?",
    "They'll no longer see this recipe, and the invitation link will be replaced. If they reported a version, it stays and still counts.",
    accept: "Remove",
    is_destructive: true,
  )
}

fn confirm_freeing(name: Str) -> Bool {
  await dialog.confirm(
    "Free the name {isolated(name)}?",
    "It stays in the tree with no account, so you can correct it and someone who joins can take it. The person who was removed could then join again if they had the current link.",
    accept: "Free the name",
    is_destructive: true,
  )
}
