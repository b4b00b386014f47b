// What a part costs across the logged speeds, and the cheapest round one.
import ../rules/axis { Axis }
import ../rules/logbook { Job, Speed, as_float }
import ../rules/study { Study }
import ./plot { Frame, Plot, samples, speed_axis }
import ./words

// Costs climb so steeply with speed that the dearest would flatten the rest.
const most_times_cheapest = 5.0

pub view CostChart(study: Study, probe: Int, on.probe: Int, on.use: Job) {
  <figure class="cost">
    <figcaption>
      if study.cheapest is some(cheapest) {
        <h3>"Cheapest at {words.speed(cheapest, study.setup)}{words.in_steps(study.setup)}"</h3>
        if study.part.speed != cheapest and study.part.at_speed(cheapest) is some(part) {
          <button class="small" on.click={on.use(part)}>"Use for next part"</button>
        }
        <p>{explain(study, cheapest)}</p>
      } else {
        <h3>"No speed to recommend{words.in_steps(study.setup)}"</h3>
        <p>
          "Advice stays within the logged {words.speeds(study.range, study.setup)}, where there's "
          "no round speed. Try a smaller step in Settings."
        </p>
      }
    </figcaption>
    if study.range.is_one_speed() {
      <p class="placeholder">
        "The cost curve appears once finished edges have run at two speeds."
      </p>
    } else {
      <CostCurve study={study} probe={probe} on.probe={on.probe(value)}/>
    }
  </figure>
}

view CostCurve(study: Study, probe: Int, on.probe: Int) {
  live sampled = samples(study.range.slowest, study.range.fastest)

  // The curve is drawn around the speed that's marked, or else around its own lowest point.
  live center = study.cheapest.map(speed => Int(speed))
    else @sampled.min_by(speed => study.cost(speed).total())
    else panic("a range has speeds")
  live least = study.cost(@center).total()
  live speeds = (@sampled + [@center])
    .filter(speed => study.cost(speed).total() <= most_times_cheapest * @least)
    .sorted()
  live chart = Plot {
    speeds: speed_axis(study.range),
    values: Axis.from_zero(@speeds.map(speed => study.cost(speed).total()).max() else 0.0),
  }

  <Frame
    plot={@chart}
    range={study.range}
    probe={probe}
    label="Cost of a part against speed"
    value_title="Cost of a part that takes {words.minutes(as_float(study.part.minutes))} at {words.speed(study.part.speed, study.setup)}"
    speed_title="Speed, {study.setup.unit.label}"
    on.probe={on.probe(value)}
  >
    <polygon class="machine" points={@chart.band(@speeds, _ => 0.0, it => study.cost(it).machine)}/>
    <polygon
      class="edges"
      points={@chart.band(@speeds, it => study.cost(it).machine, it => study.cost(it).total())}
    />
    <polyline class="curve" points={@chart.line(@speeds, it => study.cost(it).total())}/>
    if study.cheapest is some(cheapest) {
      <circle class="cheapest" cx={@chart.x(cheapest)} cy={@chart.y(@least)} r="6"/>
    }
  </Frame>
  <ul class="legend">
    <li><i class="key-machine"></i>"Machine time"</li>
    <li><i class="key-edges"></i>"Edges, and changing them"</li>
    if study.cheapest is not none { <li><i class="key-dot gold"></i>"Cheapest"</li> }
    <li><i class="key-untried"></i>"Not logged"</li>
  </ul>
}

fn explain(study: Study, cheapest: Speed) -> Text {
  notes = [saving(study, cheapest), range_note(study, cheapest), length_note(study, cheapest)]
  notes.filter_map(it => it).join(" ")
}

fn saving(study: Study, cheapest: Speed) -> Text? {
  least = study.cost(cheapest).total()
  price = "{words.money(least, study.setup)} a part"
  own = study.cost(study.part.speed).total()
  if not study.range.has(study.part.speed) or own <= least { return "{price}." }
  "{price}, which saves {words.percent(1.0 - least / own)} on {words.speed(study.part.speed, study.setup)}."
}

fn range_note(study: Study, cheapest: Speed) -> Text? {
  step = study.setup.speed_step
  (has_slower, has_faster) = (study.range.has(cheapest - step), study.range.has(cheapest + step))
  among = if step == 1 { "in the log" } else { "round speed within the log" }
  if study.range.is_one_speed() {
    "It's the only speed so far, so there's nothing to compare."
  } else if not has_slower and not has_faster {
    "It's the only {among}."
  } else if not has_faster {
    "That's the fastest {among}, and advice stops there."
  } else if not has_slower {
    "That's the slowest {among}, and advice stops there."
  } else {
    none
  }
}

fn length_note(study: Study, cheapest: Speed) -> Text? {
  part = try study.part.at_speed(cheapest)
  if as_float(part.minutes) <= study.life(cheapest).usable() { return none }
  "At that speed, this part takes more than one edge."
}
