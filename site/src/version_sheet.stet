// One cook's version in full, in a sheet at the side of the window.
import fields
import icons { Icon }
import locale
import extra/data_table
import widgets/dialog
import ../../share/direction { isolated }
import ../../share/grams { Grams }
import ../../share/limits { max_ingredients }
import ../../share/survey { Cook, Drift, Portion, ScaledVersion }
import ./cooks
import ./marks { Bar, CenterBadge, ChangeList }
import ./step_list { StepList }
import ./weights { weight }

pub view VersionSheet(drift: Drift, cook: Cook, version: ScaledVersion, on.close) {
  <dialog.Sheet
    side={:right}
    class="version-sheet"
    aria-label="{cook.name}'s recipe"
    on.close={on.close()}
  >
    <div class="stack">
      <header>
        <hgroup>
          <h2>"{isolated(cook.name)}'s version"</h2>
          <p>{cooks.line_text(drift, cook.id)}</p>
        </hgroup>
        if cook.id == drift.chosen_id { <CenterBadge/> }
        <button class="ghost icon" aria-label="Close" on.click={on.close()}>
          <Icon name={icons.x}/>
        </button>
      </header>
      if not version.story.is_blank() { <blockquote class="story">{version.story}</blockquote> }
      <PortionTable version={version}/>
      if version.servings is some(servings) {
        <p class="servings">"As reported, it serves {locale.number(servings)}."</p>
      }
      if not version.steps.is_empty() {
        <h3>"Method"</h3>
        <StepList steps={version.steps}/>
      }
      if version.inheritance is some(it) and not it.changes.is_empty() {
        <h3>"Compared with {isolated(it.since)}"</h3>
        <ChangeList changes={it.changes}/>
      }
      <Differences drift={drift} cook={cook} version={version}/>
    </div>
  </dialog.Sheet>
}

data PortionRow { ingredient: Text, reported: Text, scaled: Text }

PortionRow is fields.Fields

fn row_for(portion: Portion) -> PortionRow {
  reported = if portion.reported == 0 { "None" } else { weight(portion.reported) }
  PortionRow {
    ingredient: isolated(portion.ingredient),
    reported,
    scaled: cooks.portion_text(portion),
  }
}

view PortionTable(version: ScaledVersion) {
  live columns = [
    data_table.column("ingredient", "Ingredient", sortable: false, cell_class: "wrap"),
    data_table.column("reported", "As reported", sortable: false, numeric: true),
    data_table.column("scaled", "Scaled", sortable: false, numeric: true),
  ]

  live rows = version.portions.map(row_for)
  live one_page = data_table.Query { page_size: max_ingredients }
  live table = data_table.table(@rows, row => row.ingredient, @columns, @one_page)

  <data_table.Table table={@table} label="Amounts" cards={false}/>
}

data Gap { key id: Text, name: Text, grams: Grams }

// These are what the version's total is made of, with the most alike first.
view Differences(drift: Drift, cook: Cook, version: ScaledVersion) {
  live gaps = drift.cooks
    .filter(other => other.id != cook.id)
    .filter_map(other => Gap {
      id: other.id,
      name: other.name,
      grams: cooks.difference(drift, version, try other.version),
    })
    .sorted_by(gap => gap.grams)

  widest = @gaps.last() else return

  <h3>"How far it is from each of the others"</h3>
  <ul class="gaps">
    for gap in @gaps {
      <li>
        <span>{isolated(gap.name)}</span>
        <Bar grams={gap.grams} most={widest.grams}/>
        <span>{weight(gap.grams)}</span>
      </li>
    }
    <li class="sum"><span>"Total difference"</span><span>{weight(version.total)}</span></li>
  </ul>
}
