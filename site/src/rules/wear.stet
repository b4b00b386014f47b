// How much of an edge's life some work takes, and the chance that it wears the edge out.
//
// Every set of curves gives each job a share above zero, and which sets there are doesn't depend on
// the work. So more work can only raise the chance, which is all that the verdict goes by.
import ./logbook { Caution }
import ./matrix
import ./normal

const max_steps = 100

// In scatters. Newton's method is then within about the square of this.
const last_step = 0.003

// `share` is by the best curves, and `rivals` has the share by each of the others. `scatter` is the
// standard deviation of the logarithm of life between edges.
pub data Wear { share: F64, rivals: List<F64>, scatter: F64 }

pub fn Wear.plus(self, other: Wear, times: F64 = 1.0) -> Wear {
  var rivals = @rivals
  matrix.add_scaled(edit rivals, other.rivals, times)
  Wear { share: @share + times * other.share, rivals, scatter: @scatter }
}

// How many edges, as a fraction, would be worn out by this work. Short of a typical life, doubt
// about the curves never makes that fewer than if the best were known to be right.
pub fn Wear.chance_worn(self) -> F64 {
  by_rivals = mean(@rivals, share => normal.below(share.ln() / @scatter))
  max(by_rivals, normal.below(min(@share, 1.0).ln() / @scatter))
}

pub fn Wear.is_tolerable(self, caution: Caution) -> Bool {
  @chance_worn() <= normal.below(-caution.deviations)
}

// The share at which this mix of work stops being tolerable.
pub fn Wear.limit(self, caution: Caution) -> F64 {
  min(@share_at(-caution.deviations), (-caution.deviations * @scatter).exp())
}

// Scales the work until the rivals' chance is `normal.below(z)`, and returns its share by the best
// curves. This is Newton's method, which halves the range whenever a step would leave it.
pub fn Wear.share_at(self, z: F64) -> F64 {
  offsets = @offsets()
  var low = z - (offsets.max() else 0.0), high = z - (offsets.min() else 0.0)
  var at = (z * widening(offsets) - mean(offsets, it => it)).clamp(low, high)
  for _ in 0..max_steps {
    excess = mean(offsets, offset => normal.below(at + offset)) - normal.below(z)
    if excess > 0.0 { high = at } else { low = at }
    step = excess / mean(offsets, offset => normal.density(at + offset))
    if step.abs() < last_step { return ((at - step) * @scatter).exp() }
    at = if low < at - step < high { at - step } else { (low + high) / 2.0 }
  }

  (at * @scatter).exp()
}

// How thickly edges that do this mix of work wear out at each of these shares.
pub fn Wear.densities(self, shares: [F64]) -> List<F64> {
  offsets = @offsets()
  shares.map(share => {
    at = share.ln() / @scatter
    mean(offsets, offset => normal.density(at + offset)) / (share * @scatter)
  })
}

// The standard deviation of the logarithm of an edge's life, for this mix of work. It covers both
// how edges differ, and how little the log may say about the mix.
pub fn Wear.spread(self) -> F64 { @scatter * widening(@offsets()) }

// How many scatters each rival's share lies above the best. They all agree about no work.
fn Wear.offsets(self) -> List<F64> {
  if @share == 0.0 { return [0.0] }
  @rivals.map(share => (share / @share).ln() / @scatter)
}

fn widening(offsets: [F64]) -> F64 {
  middle = mean(offsets, it => it)
  (1.0 + mean(offsets, offset => (offset - middle).powi(2))).sqrt()
}

fn mean(numbers: [F64], value: fn(F64) -> F64) -> F64 { numbers.sum(value) / F64(numbers.size) }

test "hopeful rivals don't make an edge look safer than the best curves do" {
  // By the best curves, this is one scatter short of a typical life.
  hopeful = Wear { share: F64(-0.2).exp(), rivals: [0.1, 0.2], scatter: 0.2 }
  expect hopeful.chance_worn().is_near(0.1587, 1e-4) and not hopeful.is_tolerable(:general)
  expect hopeful.limit(:general).is_near(0.7739, 1e-4)
}
