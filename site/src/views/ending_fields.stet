// The fields that say how an edge ended.
import locale
import time
import ../rules/logbook { Edge, Outcome }

// Nothing is chosen at first, so that a collision can't be filed as wear by default.
pub data Ending { outcome: Outcome? = none, day: time.Date?, note: Text = "" }

pub fn Ending.today() -> Ending { Ending { day: locale.local_date(Clock.now()) } }

pub fn Ending.of(edge: Edge) -> Ending {
  Ending { outcome: edge.outcome, day: edge.day, note: edge.note }
}

table meaning(outcome: Outcome) -> Str {
  :worn       => "You looked, and it was spent. That's one whole life."
  :broke      => "It chipped or snapped by itself. That's a whole life, unless it broke before half of one, and a worn or good edge cut as much of that material."
  :collision  => "It was hit or crashed. This never counts as wear."
  :still_good => "It shows only that an edge lasts at least this long."
}

pub view EndingFields(edit ending: Ending) {
  <fieldset class="outcomes">
    <legend>"How did it end?"</legend>
    for outcome in Outcome.all {
      <label>
        <input
          type="radio"
          name="outcome"
          required
          aria-label={outcome.label}
          checked={@ending.outcome == outcome}
          on.change={@ending.outcome = outcome}
        />
        <span><strong>{outcome.label}</strong><small>{meaning(outcome)}</small></span>
      </label>
    }
  </fieldset>
  <div class="fields">
    <label>"Date" <input type="date" required value={edit @ending.day}/></label>
    <label>"Note" <input placeholder="Optional" value={edit @ending.note}/></label>
  </div>
}
