// Everyone in a recipe's tree.
import avatar { Avatar }
import fields
import icons { Icon }
import extra/data_table
import ../../share/direction { isolated }
import ../../share/limits { max_relatives }
import ../../share/people { grandma_id }
import ../../src/family { Family, Relative }
import ../../src/invitations
import ./invitation_card { InvitationCard }
import ./recipe_layout { RecipeLayout }
import ./relative_forms { AddRelativeDialog, CorrectRelativeDialog }
import ./relative_menu { RelativeMenu }

data Row { id: Text, name: Text, teacher: Text, standing: Text, version: Text }

Row is fields.Fields

view FamilyScreen(id: Text) at "/recipes/{id}/family" in RecipeLayout {
  live family = await Server.family.list(id)
  live code = await Server.invitations.code(id)
  live rows = @family.relatives.map(relative => row_for(@family, relative))
  live columns = [
    data_table.column("name", "Relative"),
    data_table.column("teacher", "Teacher", cell_class: "teacher"),
    data_table.column("version", "Version", cell_class: "version"),
    data_table.column("standing", "Role", cell_class: "standing"),
    data_table.actions_column("Changes"),
  ]

  var query = data_table.Query { page_size: max_relatives }
  live table = data_table.table(
    @rows,
    row => row.id,
    @columns,
    @query,
    default_sort: "name",
    on.query: @query = value,
  )
  var is_adding = false
  var editing_id: Text? = none

  if @code is some(code) { <InvitationCard id={id} code={code}/> }
  <section class="card stack">
    <div class="row">
      <h2>"In the tree"</h2>
      <button class="end" on.click={@is_adding = true}>
        <Icon name={icons.user_plus}/>"Add someone"
      </button>
    </div>
    <data_table.Table table={@table} label="Everyone in the tree">
      view cell(row, field) {
        relative = @family.relatives.first_where(it => it.id == row.id) else return
        match field {
          "name" => <NameCell relative={relative}/>
          "teacher" => "{isolated(row.teacher)}"
          "actions" => <RelativeMenu id={id} relative={relative} on.edit={@editing_id = row.id}/>
          else => "{@table.cell_text(row, field)}"
        }
      }
    </data_table.Table>
  </section>
  if @is_adding {
    <AddRelativeDialog id={id} family={@family} on.add={} on.close={@is_adding = false}/>
  }
  if @family.relatives.first_where(it => it.id == @editing_id) is some(relative) {
    <CorrectRelativeDialog
      key={relative.id}
      id={id}
      family={@family}
      relative={relative}
      on.close={@editing_id = none}
    />
  }
}

fn row_for(family: Family, relative: Relative) -> Row {
  standing = match relative.role {
    some(:organizer) => "Organizer"
    some(:relative) => "Relative"
    some(:removed) => "Removed"
    none => "No account"
  }

  version = if relative.has_version {
    "Reported"
  } else if relative.role is none {
    "None"
  } else {
    "Not yet"
  }

  teacher = teacher_name(family, relative.entry.teacher_id)
  Row { id: relative.id, name: relative.entry.name, teacher, standing, version }
}

fn teacher_name(family: Family, teacher_id: Text?) -> Text {
  if teacher_id == grandma_id { return family.grandma }
  family.relatives.first_where(it => it.id == teacher_id)?.entry.name else "Not known"
}

view NameCell(relative: Relative) {
  <span class="person">
    <Avatar name={relative.entry.name}/>
    <span class="person-name">{isolated(relative.entry.name)}</span>
    if relative.is_me { <span class="badge">"You"</span> }
  </span>
}
