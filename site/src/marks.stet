// The small marks that the tree, the comparison and a version's sheet share.
import icons { Icon }
import ../../share/direction { isolated }
import ../../share/grams { Grams }
import ../../share/survey { Change }
import ./weights { some_weight, weight }

pub view ChangeList(changes: List<Change>) {
  <ul class="changes">
    for change in changes {
      <li class="change {change.kind.name}">{change_text(change)}</li>
    }
  </ul>
}

fn change_text(change: Change) -> Text {
  (name, size) = (isolated(change.ingredient), change.grams)
  match change.kind {
    :added => "Adds {name}, {some_weight(size)}"
    :dropped => "Drops {name}"
    :more if size == 0 => "{name}, a touch more"
    :less if size == 0 => "{name}, a touch less"
    :more => "{name} +{weight(size)}"
    :less => "{name} −{weight(size)}"
  }
}

// A bar that's full when `grams` is `most`. The figure is always written beside it.
pub view Bar(grams: Grams, most: Grams) {
  <span class="bar" aria-hidden="true"><span style.width="{percent(grams, most)}%"></span></span>
}

pub fn percent(part: Grams, whole: Grams) -> Int {
  if whole == 0 {
    0
  } else {
    (F64(part) / F64(whole) * 100.0).round().to_int_clamped(0, 100)
  }
}

pub view CenterBadge() {
  <span class="badge center-badge"><Icon name={icons.star}/>"Center"</span>
}
