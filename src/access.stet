// Who may see and do what. Queries and mutations get their rows from these functions, and don't
// test the user themselves.
import calls
import server/backend { User }
import server/private_rows { Reader }
import ./state { Recipe, Role, State }

// A member of one recipe's family. Only this module can make one, so an export can't skip the
// check.
pub check Viewer { reader: Reader, pub readonly account_id: Text, pub readonly role: Role }

pub fn viewer(db: State, user: User, recipe_id: Str) -> Viewer {
  claim succeeds == (db.members.row((recipe_id, user.id)) is some(row) and row.role != :removed)
  claim if succeeds {
    result.reader.owner == recipe_id and result.account_id == user.id
  }

  member = db.members.get((recipe_id, user.id)) else fail no_such_recipe()
  if member.role == :removed { fail no_such_recipe() }
  Viewer { reader: private_rows.read_as(recipe_id), account_id: user.id, role: member.role }
}

// A stranger gets the same answer whether or not the recipe exists.
fn no_such_recipe() -> calls.CallError {
  calls.not_found("That recipe isn't one of yours. Ask its organizer for an invitation link.")
}

// A Viewer for each recipe that the user belongs to, with the oldest recipe first.
pub fn viewers(db: State, user: User) -> List<Viewer> {
  var found = List<Viewer>()
  for row in db.members.all_with_key(it => it.account, user.id) {
    if row.value().role != :removed { found.push(viewer(db, user, row.key().0)) }
  }

  found
}

pub fn Viewer.recipe_id(self) -> Str { @reader.owner }

pub fn Viewer.recipe(self, db: State) -> Recipe {
  stored = db.recipes.get(@recipe_id()) else fail no_such_recipe()
  stored.read(@reader) else fail no_such_recipe()
}
