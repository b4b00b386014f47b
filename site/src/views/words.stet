// How figures are written on the page.
import locale
import ../rules/evidence { SpeedRange }
import ../rules/logbook { Job, Setup, as_float }

pub fn money(amount: F64, setup: Setup) -> Text {
  // A small part can cost less than a cent.
  "{setup.currency}{locale.number(amount, decimals: if 0.0 < amount < 0.1 { 3 } else { 2 })}"
}

pub fn speed(value: Int, setup: Setup) -> Text { "{locale.number(value)} {setup.unit.label}" }

pub fn speeds(range: SpeedRange, setup: Setup) -> Text {
  if range.is_one_speed() { return speed(range.fastest, setup) }
  "{locale.number(range.slowest)}–{speed(range.fastest, setup)}"
}

// What follows a recommendation, to say that it keeps to round speeds.
pub fn in_steps(setup: Setup) -> Text {
  if setup.speed_step == 1 { "" } else { ", in steps of {setup.speed_step}" }
}

// A time that an edge has cut, to the hundredth that it's logged in.
pub fn minutes(time: F64) -> Text { "{locale.number(time, max_decimals: 2)} min" }

pub fn cut(job: Job, setup: Setup) -> Text {
  count = if job.parts > 1 { "{locale.number(job.parts)} × " } else { "" }
  "{count}{minutes(as_float(job.minutes))} at {speed(job.speed, setup)}"
}

// An estimate, without more digits than it deserves.
pub fn rough(number: F64) -> Text {
  if number >= 1e6 { return "over {locale.number(1_000_000)}" }
  locale.number(number, max_decimals: if number < 1.0 { 2 } else if number < 10.0 { 1 } else { 0 })
}

pub fn percent(share: F64) -> Text {
  if 0.0 < share < 0.005 { return "<1%" }
  if share >= 9.995 { return ">999%" }
  "{(share * 100.0).to_fixed(0)}%"
}

// If some of an edge's jobs have no known share, the sum of the rest is only a least value.
pub fn share_used(share: F64, is_complete: Bool) -> Text {
  if is_complete { return percent(share) }
  if share < 0.005 { "?" } else { "≥{percent(min(share, 9.99))}" }
}
