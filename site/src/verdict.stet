// Says whose version is at the family's center, and why.
import icons { Icon }
import ../../src/drift { Drift }
import ./cooks
import ./weights { weight }

// `children` is for a button.
pub view Verdict(drift: Drift, children: view()) {
  chosen = cooks.with_id(drift, drift.chosen_id) else return

  <div class="verdict">
    <Icon name={icons.star}/>
    <div>
      <p class="eyebrow">"At the family's center"</p>
      <h2>"{chosen.name}'s version"</h2>
      <p class="why">
        {reason(cooks.version_count(drift), weight(chosen.version?.total else 0))}
        if cooks.tie_text(drift) is some(tie) { " {tie}" }
      </p>
    </div>
    children()
  </div>
}

fn reason(count: Int, total: Str) -> Text {
  if count == 1 {
    return "It's the only one so far. That may change as more relatives report."
  }

  "Of {count} versions, it's the closest to all the others, with a total difference of {total}."
}
