// What the server saves. rows.stet reads and writes it, rules.stet has the rules that every change
// follows, and access.stet says who may see and do what.
part guards
part invariants
part namesakes
part rows
part rules

import server/backend { User }
import server/members
import server/private_rows
import server/private_rows { Private, Reader }
import server/saved_state
import server/store
import ../share/details { Details }
import ../share/grams { Amounts, tenths }
import ../share/limits { max_ingredients, max_recipes, max_relatives }
import ../share/names { IngredientName, PersonName, is_same_name, looks_blank, repeats }
import ../share/people { grandma_id }
import ../share/servings { Headcount }
import ../share/steps { Steps }
import ./lineage { Lineage }
import ./plan { Plan }

pub data Recipe {
  details: Details,
  ingredients: List<IngredientName>,
  main: IngredientName,
  invitation_code: Text,
  is_closed: Bool = false,
} where 2 <= ingredients.size <= max_ingredients and ingredients.has(main)

// An ingredient that was listed twice would count double.
pub spec fn Recipe.lists_each_once(self) -> Bool { @ingredients.all_distinct(name => name) }

// Whether a version can have these amounts.
pub fn Recipe.allows(self, amounts: Amounts) -> Bool {
  tenths(amounts, @main) > 0
    and amounts.all((name, _) => @ingredients.any(listed => listed == name))
}

pub type Story = Text where it.char_count() <= 2_000, "Keep the story to 2,000 characters."

// Ids sort in the order that the versions were first reported, which settles a tie. The cook's
// teacher is in the recipe's Lineage. `servings` is how many people these amounts feed.
pub data Version {
  id: Text,
  amounts: Amounts,
  story: Story,
  steps: Steps = [],
  servings: Headcount? = none,
}

// The last version that a cook withdrew. `id` is new each time, so that a screen can say which
// withdrawal it offers to undo.
pub data Withdrawal { id: Text, version: Version }

// An ingredient that a cook would like on the list.
pub data Request { ingredient: IngredientName, person_id: Text }

pub type Role = organizer | relative | removed

// Someone in a recipe's tree. `added_by` is the account that put them there.
pub data Person { name: PersonName, account_id: Text?, added_by: Text }

// An account's part in one recipe.
pub data Member { role: Role, person_id: Text }

pub data MemberIndexes { account: store.Index<Text> }

pub MemberIndexes is store.Indexes<(Text, Text), Member> {
  fn add_keys(edit self, key: (Text, Text), _member: Member) { @account.add(key.1) }
}

// A family's tables are private to this module. The owner of each private row is its recipe.
pub type State {
  pub names: store.Table<Text, PersonName> = store.Table(),  // by account
  recipes: store.Table<Text, Private<Recipe>> = store.Table(),

  // By recipe and account.
  members: store.Table<(Text, Text), Member, store.InMemory, MemberIndexes> = store.Table(),
  versions: store.Table<(Text, Text), Private<Version>> = store.Table(),
  withdrawals: store.Table<(Text, Text), Private<Withdrawal>> = store.Table(),

  people: store.Table<(Text, Text), Person> = store.Table(),     // by recipe and person
  requests: store.Table<(Text, Text), Request> = store.Table(),  // by recipe and ingredient
  lineages: store.Table<Text, Lineage> = store.Table(),          // by recipe
  plans: store.Table<Text, Plan> = store.Table(),                // by recipe
}

pub State is store.Tables

pub const database = saved_state.Database<State>.new()

// Users sign in with an email address that they've shown is theirs. Their session is in a cookie.
pub const store_options: saved_state.Options = saved_state.Options {
  members: members.Options { token_transport: :cookie, names: :confirmed_emails },
}
