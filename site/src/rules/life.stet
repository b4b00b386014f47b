// How long an edge lasts at one speed in one material, in minutes.
import ./logbook { Caution }
import ./wear { Wear }

// Half of all edges outlast `typical`.
pub type Life { pub readonly typical: F64, minute: Wear, caution: Caution }

// `minute` is what one minute of that work does to an edge.
pub fn Life.new(minute: Wear, caution: Caution) -> Life {
  Life { typical: 1.0 / minute.share, minute, caution }
}

// When the page says to change an edge.
pub fn Life.usable(self) -> F64 { @typical * @minute.limit(@caution) }

// As few edges pass this as fall short of the usable life.
pub fn Life.lucky(self) -> F64 { @typical * @minute.share_at(@caution.deviations) }
