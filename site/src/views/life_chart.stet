// Life against speed in one material, with the edges that it was learned from.
import ../rules/axis { Axis }
import ../rules/sightings { Sighting, sightings }
import ../rules/study { Study }
import ./plot { Frame, Plot, samples, speed_axis, speeds_shown }
import ./words

pub view LifeChart(study: Study, probe: Int, on.probe: Int) {
  live seen = sightings(study.model, study.part.material)
  live shown = samples(speeds_shown(study.range).0, speeds_shown(study.range).1)
  live logged = samples(study.range.slowest, study.range.fastest)
  live chart = Plot { speeds: speed_axis(study.range), values: life_axis(study, @shown, @seen) }

  <figure class="life">
    <figcaption>
      <h3>"10% faster costs {words.percent(study.loss_at_tenth_faster())} of the life"</h3>
      <p>
        "Taylor's n is {study.exponent().to_fixed(2)}"
        if has_one_worn_speed(@seen) {
          ", which is mostly the handbook's until edges wear out at two speeds."
        } else {
          "."
        }
      </p>
    </figcaption>
    <Frame
      plot={@chart}
      range={study.range}
      probe={probe}
      label="Life against speed"
      value_title="Life, minutes"
      speed_title="Speed, {study.setup.unit.label}"
      on.probe={on.probe(value)}
    >
      <polygon
        class="band"
        points={@chart.band(@shown, it => study.life(it).usable(), it => study.life(it).lucky())}
      />
      <polyline class="guess" points={@chart.line(@shown, it => study.life(it).typical)}/>
      <polyline class="curve" points={@chart.line(@logged, it => study.life(it).typical)}/>
      for i, sighting in @seen key i { <Mark chart={@chart} sighting={sighting}/> }
    </Frame>
    <ul class="legend">
      <li><i class="key-dot"></i>"Whole life"</li>
      <li><i class="key-dot small"></i>"Shared with other jobs"</li>
      <li><i class="key-arrow"></i>"Lasted at least"</li>
      <li><i class="key-band"></i>"{100 - 2 * study.setup.caution.percent}% of edges"</li>
    </ul>
  </figure>
}

view Mark(chart: Plot, sighting: Sighting) {
  (x, y) = (chart.x(sighting.speed), chart.y(sighting.minutes))

  match sighting.lesson {
    :whole_life => <circle
      class="worn"
      cx={x}
      cy={y}
      r={(2.0 + 3.5 * sighting.weight).round_to(1)}
    />
    :at_least => <path class="at-least" d="M{x} {y}m-4 0h8m-4 0v-14m-4 5l4-5l4 5"/>
  }
}

fn has_one_worn_speed(seen: [Sighting]) -> Bool {
  Set.of(seen.filter(it => it.lesson == :whole_life).map(it => it.speed)).size == 1
}

// An edge that was pulled very early would squash the curve, so the axis reaches only so far down.
fn life_axis(study: Study, speeds: [Int], seen: [Sighting]) -> Axis {
  var low = F64.infinity(), high = 0.0
  for speed in speeds {
    life = study.life(speed)
    (low, high) = (min(low, life.usable()), max(high, life.lucky()))
  }

  floor = low / 5.0
  for sighting in seen {
    (low, high) = (min(low, max(sighting.minutes, floor)), max(high, sighting.minutes))
  }

  Axis.logarithmic(low.clamp(1e-100, 1e99) / 1.15, high.clamp(1e-99, 1e100) * 1.15)
}
