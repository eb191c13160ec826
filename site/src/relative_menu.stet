// What can be done to one row of the family's list.
import calls
import icons { Icon }
import router
import widgets/dialog
import widgets/menus { Menu, MenuItem }
import ../../share/direction { isolated }
import ../../src/family { Relative }
import ../../src/membership { Role }

pub view RelativeMenu(id: Text, relative: Relative, on.edit) {
  live name: Text = relative.entry.name
  live name_decision = calls.deciding_on(@name)
  live holder_decision = calls.deciding_on(relative.holder)
  live role_decision = calls.deciding_on(relative.role)

  action erase() {
    skip if running

    if await dialog.confirm(
      "Erase {isolated(@name)} from the tree?",
      accept: "Erase",
      is_destructive: true,
    ) {
      await Server.family.erase(id, relative.id, @name_decision.seen)
    }
  }

  action give(role: Role) {
    skip if running

    holder = @holder_decision.seen  // The name may pass to someone else while the question is open.
    if role == :removed and not await confirm_removal(@name) { return }
    await Server.membership.set_role(id, holder, @role_decision.seen, role)
  }

  action free_name() {
    skip if running

    (holder, asked_about) = (@holder_decision.seen, copy @name)
    if await confirm_freeing(asked_about) {
      // allow(unchecked-edit): The question showed this name, so an earlier renaming needn't stop them.
      await Server.membership.free_name(id, holder, calls.Seen.of(asked_about))
    }
  }

  action leave() {
    skip if running

    detail = "Your name stays in the tree. You'll need an invitation link to come back."
    if await dialog.confirm("Leave this recipe?", detail, accept: "Leave", is_destructive: true) {
      await Server.membership.leave(id)
      router.replace("/")
    }
  }

  if not relative.may_correct and not relative.may_set_role { return }
  <Menu class="ghost icon" aria-label="Change {@name}">
    view label() { <Icon name={icons.ellipsis}/> }
    if relative.may_correct {
      <MenuItem on.click={on.edit()}>"Edit name or teacher"</MenuItem>
      if relative.role is none {
        <MenuItem on.click={erase()}>"Erase from the tree"</MenuItem>
      }
      if relative.role == :relative {
        <MenuItem on.click={leave()}>"Leave this recipe"</MenuItem>
      }
    }
    if relative.may_set_role and relative.role is some(role) {
      match role {
        :organizer => <MenuItem on.click={give(:relative)}>"Make a relative"</MenuItem>
        :relative => <MenuItem on.click={give(:organizer)}>"Make an organizer"</MenuItem>
        :removed => <MenuItem on.click={give(:relative)}>"Let back in"</MenuItem>
      }
      // This is offered even if they have a version, since the refusal says what to do about that.
      if role == :removed {
        <MenuItem on.click={free_name()}>"Free this name"</MenuItem>
      } else {
        <MenuItem on.click={give(:removed)}>"Remove from the recipe"</MenuItem>
      }
    }
  </Menu>
}

fn confirm_removal(name: Str) -> Bool {
  await dialog.confirm(
    "Remove {isolated(name)}?",
    "They'll no longer see this recipe, and the invitation link will be replaced. If they reported a version, it stays and still counts.",
    accept: "Remove",
    is_destructive: true,
  )
}

fn confirm_freeing(name: Str) -> Bool {
  await dialog.confirm(
    "Free the name {isolated(name)}?",
    "It stays in the tree with no account, so you can correct it and someone who joins can take it. The person who was removed could then join again if they had the current link.",
    accept: "Free the name",
    is_destructive: true,
  )
}
