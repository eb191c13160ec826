// Says whose version is at the family's center, and why.
import icons { Icon }
import ../../share/direction { isolated }
import ../../share/survey { Drift }
import ./cooks
import ./weights { weight }

// `children` is for a button, which is only drawn once there's a version.
pub view Verdict(drift: Drift, children: view()) {
  <div class="verdict" class.undecided={drift.chosen_id is none}>
    <Icon name={icons.star}/>
    if cooks.with_id(drift, drift.chosen_id) is some(chosen) and chosen.version is some(version) {
      <div>
        <p class="eyebrow">"At the family's center"</p>
        <h2>"{isolated(chosen.name)}'s version"</h2>
        <p class="why">
          {reason(cooks.version_count(drift), weight(version.total))}
          if cooks.tie_text(drift) is some(tie) { " {tie}" }
        </p>
      </div>
      children()
    } else {
      <div>
        <h2>"Nobody has reported a version yet."</h2>
        <p>"As they come in, the one that's closest to all the others will be named here."</p>
      </div>
    }
  </div>
}

fn reason(count: Int, total: Str) -> Text {
  if count == 1 {
    return "It's the only one so far. That may change as more relatives report."
  }

  "Of {count} versions, it's the closest to all the others, with a total difference of {total}."
}
