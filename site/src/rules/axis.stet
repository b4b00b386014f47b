// A chart's axis, with round numbers for its ticks.

pub type Axis {
  pub readonly low: F64,
  pub readonly high: F64,
  pub readonly ticks: List<F64>,
  is_log: Bool,
}

// The least of 1, 2, 5, 10, 20 and so on that isn't below a positive number.
fn round_up(number: F64) -> F64 {
  decade = F64(10).pow(number.log10().floor())
  [1.0, 2.0, 5.0].map(it => it * decade).first_where(it => it >= number * 0.999_999)
    else (10.0 * decade)
}

pub fn Axis.linear(low: F64, high: F64) -> Axis {
  require low < high

  step = round_up((high - low) / 7.0)
  first = (low / step).ceil()
  ticks = List.filled_by(8, i => (first + F64(i)) * step).filter(tick => tick <= high)
  Axis { low, high, ticks, is_log: false }
}

// Starts at zero, and ends at the first tick that's above `most`.
pub fn Axis.from_zero(most: F64) -> Axis {
  if not (most > 0.0) { return Axis.linear(0.0, 1.0) }
  step = round_up(most / 6.0)
  Axis.linear(0.0, ((most / step).floor() + 1.0001) * step)
}

pub fn Axis.logarithmic(low: F64, high: F64) -> Axis {
  require 0.0 < low < high

  // A short axis might hold none of 1, 2 and 5.
  if high < 6.0 * low { return Axis { ..Axis.linear(low, high), is_log: true } }

  var ticks = List<F64>()
  var tick = round_up(low)

  // Over many decades, some ticks are skipped to leave room for the labels.
  least_gap = max(1.5, (high / low).pow(1.0 / 8.0))
  while tick <= high {
    ticks.push(tick)
    tick = round_up(tick * least_gap)
  }

  Axis { low, high, ticks, is_log: true }
}

// How far along the axis a value lies, from 0 to 1. One that's beyond it stays at the end.
pub fn Axis.fraction(self, value: F64) -> F64 {
  along = if @is_log {
    (value / @low).ln() / (@high / @low).ln()
  } else {
    (value - @low) / (@high - @low)
  }

  along.clamp(0.0, 1.0)
}

expect Axis.linear(157.0, 313.0).ticks == [200.0, 250.0, 300.0]
expect Axis.linear(157.0, 313.0).fraction(196.0) == 0.25
expect Axis.from_zero(4.3).ticks == [0.0, 1.0, 2.0, 3.0, 4.0, 5.0]
expect Axis.from_zero(0.0).high == 1.0
expect Axis.logarithmic(4.0, 64.0).ticks == [5.0, 10.0, 20.0, 50.0]
expect Axis.logarithmic(4.0, 64.0).fraction(8.0).is_near(0.25, 1e-12)
expect Axis.logarithmic(21.0, 49.0).ticks == [25.0, 30.0, 35.0, 40.0, 45.0]
expect Axis.logarithmic(1e-80, 1e80).ticks.size <= 9
