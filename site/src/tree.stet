// The tree of who taught whom. It's nested lists, whose branches tree.css draws.
import avatar { Avatar }
import icons { Icon }
import ../../share/people { grandma_id }
import ../../src/drift { Cook, Drift, ScaledVersion }
import ./cooks
import ./marks { Bar, CenterBadge, ChangeList }
import ./version_sheet { VersionSheet }

// `following` is the one ingredient to show, or "" for every change.
pub view Tree(drift: Drift, edit following: Text) {
  live followed = drift.ingredients.first_where(name => name == @following and name != drift.main)
  live self_taught = cooks.students_of(drift, none)
  live generations = drift.cooks.map(cook => cooks.line_of(drift, cook.id).size).max() else 1
  var open_id: Text? = none

  <header class="tree-heading">
    <hgroup>
      <h2>"Who taught whom"</h2>
      <p>"Every version is scaled to {cooks.basis(drift)}. Pick a name to see it in full."</p>
    </hgroup>
    <select aria-label="What to show" value={@followed else ""} on.change={@following = value}>
      <option value="">"Show every change"</option>
      for name in drift.ingredients if name != drift.main {
        <option value={name}>"Follow {name}"</option>
      }
    </select>
  </header>
  <div
    class="tree"
    role="group"
    aria-label="Who taught whom"
    tabindex="0"
    style.--generations={@generations}
  >
    <div class="root grandma">
      <Icon name={icons.cooking_pot}/>
      <div><strong>{drift.details.grandma}</strong><small>"Never wrote it down"</small></div>
    </div>
    <Branches
      drift={drift}
      teacher_id={grandma_id}
      followed={@followed}
      on.open={@open_id = value}
    />
    if not @self_taught.is_empty() {
      <div class="root unknown"><Icon name={icons.sprout}/>"Teacher not known, or self-taught"</div>
      <Branches drift={drift} teacher_id={none} followed={@followed} on.open={@open_id = value}/>
    }
  </div>
  if cooks.with_id(drift, @open_id) is some(cook) and cook.version is some(version) {
    <VersionSheet drift={drift} cook={cook} version={version} on.close={@open_id = none}/>
  }
}

view Branches(drift: Drift, teacher_id: Text?, followed: Text?, on.open: Text) {
  live students = cooks.students_of(drift, teacher_id)
  live chosen_line = cooks.line_of(drift, drift.chosen_id)

  if @students.is_empty() { return }
  <ul class="branches">
    for cook in @students {
      <li class="branch" class.to-center={@chosen_line.any(it => it.id == cook.id)}>
        <CookCard drift={drift} cook={cook} followed={followed} on.open={on.open(cook.id)}/>
        <Branches drift={drift} teacher_id={cook.id} followed={followed} on.open={on.open(value)}/>
      </li>
    }
  </ul>
}

view CookCard(drift: Drift, cook: Cook, followed: Text?, on.open) {
  <div class="cook" class.chosen={cook.id == drift.chosen_id} class.silent={cook.version is none}>
    <div class="who">
      <Avatar name={cook.name}/>
      if cook.version is none {
        <span class="name">{cook.name}</span>
      } else {
        <button class="plain name" aria-label="{cook.name}'s version" on.click={on.open()}>
          {cook.name}
        </button>
      }
      if cook.is_me { <span class="badge">"You"</span> }
      if cook.id == drift.chosen_id { <CenterBadge/> }
    </div>
    match (cook.version, followed) {
      (none, _) => <small class="note">"No version reported"</small>
      (some(version), none) => <EveryChange version={version} main={drift.main}/>
      (some(version), some(name)) => <OneIngredient
        drift={drift}
        version={version}
        ingredient={name}
      />
    }
  </div>
}

view EveryChange(version: ScaledVersion, main: Text) {
  match version.inheritance {
    none => {
      <small class="note">"The oldest version in this line"</small>
      <p class="baseline">
        for portion in version.portions if portion.reported > 0 and portion.ingredient != main {
          <span>"{portion.ingredient} " <strong>{cooks.portion_text(portion)}</strong></span>
        }
      </p>
    }
    some(it) if it.changes.is_empty() => <small class="note">"Just as {it.since} makes it"</small>
    some(it) => {
      <small class="note">"Compared with {it.since}"</small>
      <ChangeList changes={it.changes}/>
    }
  }
}

view OneIngredient(drift: Drift, version: ScaledVersion, ingredient: Text) {
  live portion = cooks.portion_of(version, ingredient)
  live changes = version.inheritance?.changes.filter(it => it.ingredient == ingredient) else []

  <div class="followed">
    <Bar grams={@portion.scaled} most={cooks.most_of(drift, ingredient)}/>
    <strong>{cooks.portion_text(@portion)}</strong>
  </div>
  if not @changes.is_empty() { <ChangeList changes={@changes}/> }
}
