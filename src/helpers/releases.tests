// The shapes that earlier releases saved their data in, for upgrades.tests to start the server on.
// When a saved type changes, add its old shape here.
import server/members
import server/private_rows { Private }
import server/rules
import server/saved_state
import server/scenarios { checkpoint, main_host, send_sigterm, start }
import server/store { Table }
import ../../share/grams { Amounts }
import ../../share/names { PersonName }
import ../lineage { Lineage }
import ../plan { Plan }
import ../state { Member, MemberIndexes, Person, Recipe, Request, Story, Version, Withdrawal }

// Each is named for what it didn't have yet. The last has today's tables.
pub type Release = before_planning | before_withdrawals | before_blank_rule

// What a release has saved, by the same keys as in State. It leaves out whatever it had no place
// for.
pub data Rows {
  names: Map<Text, PersonName> = Map(),
  recipes: Map<Text, Recipe> = Map(),
  members: Map<Key, Member> = Map(),
  versions: Map<Key, Version> = Map(),
  withdrawals: Map<Key, Withdrawal> = Map(),
  people: Map<Key, Person> = Map(),
  requests: Map<Key, Request> = Map(),
  lineages: Map<Text, Lineage> = Map(),
  plans: Map<Text, Plan> = Map(),
}

type Key = (Text, Text)
type MemberTable = Table<Key, Member, store.InMemory, MemberIndexes>

// Stops the server, and saves these accounts and rows as `release` would have. `rows_for` is given
// the accounts' ids. No rule runs, so the rows may be ones that today's server would refuse.
pub fn save_as(release: Release, accounts: [Str], rows_for: fn([Text]) -> Rows) {
  send_sigterm()
  match release {
    :before_planning => save<BeforePlanning>(accounts, (db, ids) => db.fill(rows_for(ids)))
    :before_withdrawals => save<BeforeWithdrawals>(accounts, (db, ids) => db.fill(rows_for(ids)))
    :before_blank_rule => save<BeforeBlankRule>(accounts, (db, ids) => db.fill(rows_for(ids)))
  }
}

// Starts today's server on what `save_as` saved, and returns what it logged about names.
pub fn start_on_saved() -> List<Text> {
  since = checkpoint()
  start(["DATA={folder}"])
  since.log_lines().filter(line => line.contains("the same name"))
}

const folder = "upgraded"

fn save<S: saved_state.Stored>(accounts: [Str], fill: fn(edit S, [Text])) {
  main_host().run_function(() => {
    earlier = saved_state.Database<S>.new()
    with saved_state.Store = earlier.open_in(folder, state.store_options) {
      password = members.hash_password("a-password", earlier)
      earlier.change(rules.no_caller(), (db, tx) => {
        var ids = List<Text>()
        for name in accounts {
          ids.push(
            members.add_account(edit tx, "{name}@example.com", password, earlier).to_member().id
          )
        }

        fill(edit db, ids)
      })

      earlier.close()
    }
  })
}

// These tables are the same in every release.
fn Rows.copy_to(
  self,
  edit names: Table<Text, PersonName>,
  edit recipes: Table<Text, Private<Recipe>>,
  edit members: MemberTable,
  edit people: Table<Key, Person>,
  edit requests: Table<Key, Request>,
  edit lineages: Table<Text, Lineage>,
) {
  for id, name in @names { names.put(id, name) }
  for id, recipe in @recipes { recipes.put(id, Private(id, recipe)) }
  for key, member in @members { members.put(key, member) }
  for key, person in @people { people.put(key, person) }
  for key, request in @requests { requests.put(key, request) }
  for id, lineage in @lineages { lineages.put(id, lineage) }
}

// ## Before there were methods, servings or guests

data BareVersion { id: Text, amounts: Amounts, story: Story }

type BeforePlanning {
  names: Table<Text, PersonName> = Table(),
  recipes: Table<Text, Private<Recipe>> = Table(),
  members: MemberTable = Table(),
  versions: Table<Key, Private<BareVersion>> = Table(),
  people: Table<Key, Person> = Table(),
  requests: Table<Key, Request> = Table(),
  lineages: Table<Text, Lineage> = Table(),
}

BeforePlanning is store.Tables

BeforePlanning is saved_state.Stored {
  keeps_members = true
  keeps_jobs = true

  fn rules(_before: BeforePlanning, _after: BeforePlanning, edit _tx: saved_state.Tx) {}
}

fn BeforePlanning.fill(edit self, rows: Rows) {
  rows.copy_to(
    edit @names,
    edit @recipes,
    edit @members,
    edit @people,
    edit @requests,
    edit @lineages,
  )
  for key, version in rows.versions {
    Version { id, amounts, story, .. } = version
    @versions.put(key, Private(key.0, BareVersion { id, amounts, story }))
  }
}

// ## Before a withdrawn version was kept

type BeforeWithdrawals {
  names: Table<Text, PersonName> = Table(),
  recipes: Table<Text, Private<Recipe>> = Table(),
  members: MemberTable = Table(),
  versions: Table<Key, Private<Version>> = Table(),
  people: Table<Key, Person> = Table(),
  requests: Table<Key, Request> = Table(),
  lineages: Table<Text, Lineage> = Table(),
  plans: Table<Text, Plan> = Table(),
}

BeforeWithdrawals is store.Tables

BeforeWithdrawals is saved_state.Stored {
  keeps_members = true
  keeps_jobs = true

  fn rules(_before: BeforeWithdrawals, _after: BeforeWithdrawals, edit _tx: saved_state.Tx) {}
}

fn BeforeWithdrawals.fill(edit self, rows: Rows) {
  rows.copy_to(
    edit @names,
    edit @recipes,
    edit @members,
    edit @people,
    edit @requests,
    edit @lineages,
  )
  for key, version in rows.versions { @versions.put(key, Private(key.0, version)) }
  for id, plan in rows.plans { @plans.put(id, plan) }
}

// ## Before blank names and steps were refused

type BeforeBlankRule {
  names: Table<Text, PersonName> = Table(),
  recipes: Table<Text, Private<Recipe>> = Table(),
  members: MemberTable = Table(),
  versions: Table<Key, Private<Version>> = Table(),
  withdrawals: Table<Key, Private<Withdrawal>> = Table(),
  people: Table<Key, Person> = Table(),
  requests: Table<Key, Request> = Table(),
  lineages: Table<Text, Lineage> = Table(),
  plans: Table<Text, Plan> = Table(),
}

BeforeBlankRule is store.Tables

BeforeBlankRule is saved_state.Stored {
  keeps_members = true
  keeps_jobs = true

  fn rules(_before: BeforeBlankRule, _after: BeforeBlankRule, edit _tx: saved_state.Tx) {}
}

fn BeforeBlankRule.fill(edit self, rows: Rows) {
  rows.copy_to(
    edit @names,
    edit @recipes,
    edit @members,
    edit @people,
    edit @requests,
    edit @lineages,
  )
  for key, version in rows.versions { @versions.put(key, Private(key.0, version)) }
  for key, kept in rows.withdrawals { @withdrawals.put(key, Private(key.0, kept)) }
  for id, plan in rows.plans { @plans.put(id, plan) }
}
