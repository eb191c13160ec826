// A recipe's first screen, with the chosen version and the tree.
import ../../src/drift
import ../../src/invitations
import ./cooks
import ./invitation_card { InvitationCard }
import ./recipe_layout { RecipeLayout }
import ./tree { Tree }
import ./verdict { Verdict }

view TreeScreen(id: Text, edit follow: Text = "") at "/recipes/{id}" in RecipeLayout {
  live drift = await Server.drift.of_recipe(id)
  live code = await Server.invitations.code(id)

  <Verdict drift={@drift}>
    <a class="button" href="/recipes/{id}/party">"See the party recipe"</a>
  </Verdict>

  // The link moves to the Family screen once there's something to compare.
  if cooks.version_count(@drift) < 2 and @code is some(code) {
    <InvitationCard id={id} code={code}/>
  }
  <Tree drift={@drift} following={edit @follow}/>
}
