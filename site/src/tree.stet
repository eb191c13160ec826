// The tree of who taught whom. It's nested lists, whose branches tree.css draws.
import avatar { Avatar }
import icons { Icon }
import ../../share/direction { isolated }
import ../../share/people { grandma_id }
import ../../share/survey { Cook, Drift, ScaledVersion }
import ./cooks
import ./marks { Bar, CenterBadge, ChangeList }
import ./version_sheet { VersionSheet }

// A longer line goes on in a section of its own. That keeps the tree within the window, and keeps a
// very long line from nesting more views than a browser's stack can hold.
const max_columns = 5

// `following` is the one ingredient to show, or "" for every change.
pub view Tree(drift: Drift, edit following: Text) {
  live followed = drift.ingredients.first_where(name => name == @following and name != drift.main)
  live sections = sections_of(drift)
  live deepest = drift.cooks.map(cook => cooks.line_of(drift, cook.id).size).max() else 1
  var open_id: Text? = none

  <header class="tree-heading">
    <hgroup>
      <h2>"Who taught whom"</h2>
      <p>"Every version is scaled to {cooks.basis(drift)}. Pick a name to see it in full."</p>
    </hgroup>
    <select aria-label="What to show" value={@followed else ""} on.change={@following = value}>
      <option value="">"Show every change"</option>
      for name in drift.ingredients if name != drift.main {
        <option value={name}>"Follow {isolated(name)}"</option>
      }
    </select>
  </header>
  <div
    class="tree"
    role="group"
    aria-label="Who taught whom"
    tabindex="0"
    style.--generations={min(@deepest, max_columns)}
  >
    for teacher_id in @sections key teacher_id else "" {
      <Root drift={drift} teacher_id={teacher_id}/>
      <Branches
        drift={drift}
        teacher_id={teacher_id}
        column={1}
        followed={@followed}
        on.open={@open_id = value}
      />
    }
  </div>
  if cooks.with_id(drift, @open_id) is some(cook) and cook.version is some(version) {
    <VersionSheet drift={drift} cook={cook} version={version} on.close={@open_id = none}/>
  }
}

// The teacher that each part of the drawing hangs from, with older generations first. None stands
// for those who aren't known.
fn sections_of(drift: Drift) -> List<Text?> {
  var teachers: List<Text?> = [some(grandma_id), none]
  generations = drift.cooks.map(cook => (cooks.line_of(drift, cook.id).size, copy cook.id))
  for (generation, id) in generations.sorted_by(it => it.0) {
    if generation % max_columns == 0 { teachers.push(id) }
  }

  teachers.filter(id => id == grandma_id or not cooks.students_of(drift, id).is_empty())
}

view Root(drift: Drift, teacher_id: Text?) {
  if teacher_id == grandma_id {
    <div class="root grandma">
      <Icon name={icons.cooking_pot}/>
      <div>
        <strong>{isolated(drift.details.grandma)}</strong><small>"Never wrote it down"</small>
      </div>
    </div>
  } else if cooks.with_id(drift, teacher_id) is some(teacher) {
    <div class="root continued">
      <Icon name={icons.corner_down_right}/>"Taught by {isolated(teacher.name)}"
    </div>
  } else {
    <div class="root unknown"><Icon name={icons.sprout}/>"Teacher not known, or self-taught"</div>
  }
}

view Branches(drift: Drift, teacher_id: Text?, column: Int, followed: Text?, on.open: Text) {
  live students = cooks.students_of(drift, teacher_id)
  live chosen_line = cooks.line_of(drift, drift.chosen_id)

  if @students.is_empty() { return }
  <ul class="branches">
    for cook in @students {
      <li class="branch" class.to-center={@chosen_line.any(it => it.id == cook.id)}>
        <CookCard drift={drift} cook={cook} followed={followed} on.open={on.open(cook.id)}>
          if column == max_columns and not cooks.students_of(drift, cook.id).is_empty() {
            <small class="note">"Their students are further down"</small>
          }
        </CookCard>
        if column < max_columns {
          <Branches
            drift={drift}
            teacher_id={cook.id}
            column={column + 1}
            followed={followed}
            on.open={on.open(value)}
          />
        }
      </li>
    }
  </ul>
}

view CookCard(drift: Drift, cook: Cook, followed: Text?, children: view(), on.open) {
  <div class="cook" class.chosen={cook.id == drift.chosen_id} class.silent={cook.version is none}>
    <div class="who">
      <Avatar name={cook.name}/>
      if cook.version is none {
        <span class="name">{isolated(cook.name)}</span>
      } else {
        <button class="plain name" aria-label="{cook.name}'s version" on.click={on.open()}>
          {isolated(cook.name)}
        </button>
      }
      if cook.is_me { <span class="badge">"You"</span> }
      if cook.id == drift.chosen_id { <CenterBadge/> }
    </div>
    match (cook.version, followed) {
      (none, _) => <small class="note">"No version reported"</small>
      (some(version), none) => <EveryChange version={version} main={drift.main}/>
      (some(version), some(name)) => <OneIngredient
        drift={drift}
        version={version}
        ingredient={name}
      />
    }
    children()
  </div>
}

view EveryChange(version: ScaledVersion, main: Text) {
  match version.inheritance {
    none => {
      <small class="note">"The oldest version in this line"</small>
      <p class="baseline">
        for portion in version.portions if portion.reported > 0 and portion.ingredient != main {
          <span>
            "{isolated(portion.ingredient)} " <strong>{cooks.portion_text(portion)}</strong>
          </span>
        }
      </p>
    }
    some(it) if it.changes.is_empty() => <small class="note">
      "Just as {isolated(it.since)} makes it"
    </small>
    some(it) => {
      <small class="note">"Compared with {isolated(it.since)}"</small>
      <ChangeList changes={it.changes}/>
    }
  }
}

view OneIngredient(drift: Drift, version: ScaledVersion, ingredient: Text) {
  live portion = cooks.portion_of(version, ingredient)
  live changes = version.inheritance?.changes.filter(it => it.ingredient == ingredient) else []

  <div class="followed">
    <Bar grams={@portion.scaled} most={cooks.most_of(drift, ingredient)}/>
    <strong>{cooks.portion_text(@portion)}</strong>
  </div>
  if not @changes.is_empty() { <ChangeList changes={@changes}/> }
}
