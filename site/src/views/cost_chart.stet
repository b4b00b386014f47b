// What a part costs across the logged speeds, and the cheapest of them.
import ../rules/axis { Axis }
import ../rules/logbook { Job, as_float }
import ../rules/study { Study }
import ./plot { Frame, Plot, samples, speed_axis }
import ./words

// Costs climb so steeply with speed that the dearest would flatten the rest.
const most_times_cheapest = 5.0

pub view CostChart(study: Study, probe: Int, on.probe: Int, on.use: Job) {
  <figure class="cost">
    <figcaption>
      <h3>"Cheapest at {words.speed(study.cheapest, study.setup)}"</h3>
      if study.part.speed != study.cheapest and study.part.at_speed(study.cheapest) is some(part) {
        <button class="small" on.click={on.use(part)}>"Use for next part"</button>
      }
      <p>{explain(study)}</p>
    </figcaption>
    if study.range.is_one_speed() {
      <p class="placeholder">
        "The cost curve appears once finished edges have run at two speeds."
      </p>
    } else {
      <CostCurve study={study} probe={probe} on.probe={on.probe(value)}/>
    }
  </figure>
}

view CostCurve(study: Study, probe: Int, on.probe: Int) {
  live least = study.cost(study.cheapest).total()
  live speeds = (samples(study.range.slowest, study.range.fastest) + [Int(study.cheapest)])
    .filter(speed => study.cost(speed).total() <= most_times_cheapest * @least)
    .sorted()
  live chart = Plot {
    speeds: speed_axis(study.range),
    values: Axis.from_zero(@speeds.map(speed => study.cost(speed).total()).max() else 0.0),
  }

  <Frame
    plot={@chart}
    range={study.range}
    probe={probe}
    label="Cost of a part against speed"
    value_title="Cost of a part that takes {words.minutes(as_float(study.part.minutes))} at {words.speed(study.part.speed, study.setup)}"
    speed_title="Speed, {study.setup.unit.label}"
    on.probe={on.probe(value)}
  >
    <polygon class="machine" points={@chart.band(@speeds, _ => 0.0, it => study.cost(it).machine)}/>
    <polygon
      class="edges"
      points={@chart.band(@speeds, it => study.cost(it).machine, it => study.cost(it).total())}
    />
    <polyline class="curve" points={@chart.line(@speeds, it => study.cost(it).total())}/>
    <circle class="cheapest" cx={@chart.x(study.cheapest)} cy={@chart.y(@least)} r="6"/>
  </Frame>
  <ul class="legend">
    <li><i class="key-machine"></i>"Machine time"</li>
    <li><i class="key-edges"></i>"Edges, and changing them"</li>
    <li><i class="key-dot gold"></i>"Cheapest"</li>
    <li><i class="key-untried"></i>"Not logged"</li>
  </ul>
}

fn explain(study: Study) -> Text {
  [saving(study), range_note(study), length_note(study)].filter_map(it => it).join(" ")
}

fn saving(study: Study) -> Text? {
  least = study.cost(study.cheapest).total()
  price = "{words.money(least, study.setup)} a part"
  own = study.cost(study.part.speed).total()
  if not study.range.has(study.part.speed) or own <= least { return "{price}." }
  "{price}, which saves {words.percent(1.0 - least / own)} on {words.speed(study.part.speed, study.setup)}."
}

fn range_note(study: Study) -> Text? {
  if study.range.is_one_speed() {
    "It's the only speed so far, so there's nothing to compare."
  } else if study.cheapest == study.range.fastest {
    "That's the fastest in the log, and advice stops there."
  } else if study.cheapest == study.range.slowest {
    "That's the slowest in the log, and advice stops there."
  } else {
    none
  }
}

fn length_note(study: Study) -> Text? {
  part = try study.part.at_speed(study.cheapest)
  if as_float(part.minutes) <= study.life(study.cheapest).usable() { return none }
  "At that speed, this part takes more than one edge."
}
