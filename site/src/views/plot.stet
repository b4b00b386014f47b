// The frame that both charts share: speed along the bottom, and a figure up the side.
import locale
import ../rules/axis { Axis }
import ../rules/evidence { SpeedRange }

const width = 480.0
const height = 290.0
const left = 46.0
const right = 470.0
const top = 26.0
const bottom = 250.0
const most_samples = 48

pub data Plot { speeds: Axis, values: Axis }

pub fn Plot.x(self, speed: Int) -> F64 {
  (left + (right - left) * @speeds.fraction(F64(speed))).round_to(1)
}

pub fn Plot.y(self, value: F64) -> F64 {
  (bottom - (bottom - top) * @values.fraction(value)).round_to(1)
}

// The points of an SVG polyline.
pub fn Plot.line(self, speeds: [Int], value_at: fn(Int) -> F64) -> Text {
  speeds.map(speed => "{@x(speed)},{@y(value_at(speed))}").join(" ")
}

// The points of the polygon between two lines.
pub fn Plot.band(self, speeds: [Int], lower: fn(Int) -> F64, upper: fn(Int) -> F64) -> Text {
  "{@line(speeds, upper)} {@line(speeds.reversed(), lower)}"
}

// The logged speeds, with a margin on each side.
pub fn speeds_shown(range: SpeedRange) -> (Int, Int) {
  margin = max((range.fastest - range.slowest) / 10, range.fastest / 25) + 1
  (max(range.slowest - margin, 1), range.fastest + margin)
}

pub fn speed_axis(range: SpeedRange) -> Axis {
  (from, to) = speeds_shown(range)
  Axis.linear(F64(from), F64(to))
}

// Enough speeds for a smooth line, with both ends among them.
pub fn samples(from: Int, to: Int) -> List<Int> {
  steps = (to - from).clamp(1, most_samples)
  List.filled_by(steps + 1, step => from + (to - from) * step / steps)
}

// Speeds outside `range` are grayed. `probe` is the speed that's being read off.
pub view Frame(
  plot: Plot,
  range: SpeedRange,
  probe: Int,
  label: Str,
  value_title: Str,
  speed_title: Str,
  on.probe: Int,
  children: view(),
) {
  fn point_at(event: PointerEvent) {
    along = (event.x * width / event.width - left) / (right - left)
    speed = plot.speeds.low + along * (plot.speeds.high - plot.speeds.low)
    on.probe(speed.round().to_int_clamped(range.slowest, range.fastest))
  }

  <svg
    class="plot"
    viewBox="0 0 {width} {height}"
    role="img"
    aria-label={label}
    on.pointermove={point_at(event)}
  >
    <rect
      class="untried"
      x={left}
      y={top}
      width={plot.x(range.slowest) - left}
      height={bottom - top}
    />
    <rect
      class="untried"
      x={plot.x(range.fastest)}
      y={top}
      width={right - plot.x(range.fastest)}
      height={bottom - top}
    />
    for i, tick in plot.values.ticks key i {
      <line class="grid" x1={left} x2={right} y1={plot.y(tick)} y2={plot.y(tick)}/>
      <text class="value-tick" x={left - 6.0} y={plot.y(tick) + 4.0}>{tick_text(tick)}</text>
    }
    for i, tick in plot.speeds.ticks key i {
      if tick != tick.round() { continue }
      speed = tick.to_int_clamped()
      <line class="grid" x1={plot.x(speed)} x2={plot.x(speed)} y1={top} y2={bottom}/>
      <text class="speed-tick" x={plot.x(speed)} y={bottom + 17.0}>{locale.number(speed)}</text>
    }
    <text x="0" y="12">{value_title}</text>
    <text x={right} y={height - 4.0} text-anchor="end">{speed_title}</text>
    children()
    <line class="probe" x1={plot.x(probe)} x2={plot.x(probe)} y1={top} y2={bottom}/>
  </svg>
}

fn tick_text(tick: F64) -> Text {
  if tick >= 1e4 { locale.compact(tick) } else { locale.number(tick, max_decimals: 4) }
}
