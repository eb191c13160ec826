// A table of the scaled versions, from the family's center outward.
import fields
import extra/data_table
import ../../share/direction { isolated }
import ../../share/grams { Grams }
import ../../share/limits { max_relatives }
import ../../share/survey { Drift }
import ./cooks
import ./marks { Bar, CenterBadge }
import ./version_sheet { VersionSheet }
import ./weights { weight }

data Row { id: Text, name: Text, rank: Int, total: Grams }

Row is fields.Fields

pub view Ranking(drift: Drift) {
  var query = data_table.Query { page_size: max_relatives }
  var open_id: Text? = none
  live rows = ranked_rows(drift)
  live columns = columns_for(drift)
  live table = data_table.table(@rows, row => row.id, @columns, @query, on.query: @query = value)
  live largest = @rows.last()?.total else 0

  <section class="card stack">
    <hgroup>
      <h2>"From the center outward"</h2>
      <p>
        "Each version is scaled to {cooks.basis(drift)}. Its total adds up how far it is from every other version, gram by gram, and an ingredient that's left out counts as zero. The smallest total is chosen."
      </p>
    </hgroup>
    <data_table.Table table={@table} label="Every version, scaled" cards={false} class="pin-first">
      view cell(row, field) {
        match field {
          "name" => <span class="person">
            <span class="rank">"{row.rank}"</span>
            <button class="link" on.click={@open_id = row.id}>{isolated(row.name)}</button>
            if row.id == drift.chosen_id { <CenterBadge/> }
          </span>
          "total" => <span class="total" class.chosen={row.id == drift.chosen_id}>
            <Bar grams={row.total} most={@largest}/>
            {weight(row.total)}
          </span>
          else => <AmountCell drift={drift} cook_id={row.id} field={field}/>
        }
      }
    </data_table.Table>
    <small class="muted">
      <span class="narrow-only">"Swipe the table sideways for more ingredients. "</span>
      "Figures are rounded to a tenth of a gram, but the order is worked out exactly."
    </small>
  </section>
  if cooks.with_id(drift, @open_id) is some(cook) and cook.version is some(version) {
    <VersionSheet drift={drift} cook={cook} version={version} on.close={@open_id = none}/>
  }
}

// The chosen version comes before any that tie with it.
fn ranked_rows(drift: Drift) -> List<Row> {
  drift.cooks
    .filter_map(cook => Row {
      id: cook.id,
      name: cook.name,
      rank: try cook.version?.rank,
      total: try cook.version?.total,
    })
    .sorted_by(row => (row.rank, row.id != drift.chosen_id))
}

// An ingredient's column goes by its position, since its name could be "total".
fn columns_for(drift: Drift) -> List<data_table.Column> {
  var columns: List<data_table.Column> = [
    data_table.column("name", "Cook", sortable: false),
    data_table.column("total", "Total difference", sortable: false),
  ]

  for position, name in drift.ingredients {
    if name == drift.main { continue }
    columns.push(data_table.column("{position}", isolated(name), numeric: true, has_data: false))
  }

  columns
}

view AmountCell(drift: Drift, cook_id: Text, field: Text) {
  position = field.to_int() else return
  portion = cooks.with_id(drift, cook_id)?.version?.portions.get(position) else return

  <span class="amount" class.muted={portion.reported == 0}>{cooks.portion_text(portion)}</span>
}
