// Finds the curves that best explain how a tool's edges ended.
//
// An edge wears out when its shares add up to about 1, and the logarithm of that sum scatters
// normally from edge to edge. So a worn edge pulls its sum toward 1. One that was still good only
// objects if its sum is large, which statisticians call censoring. Loose starting beliefs fill in
// whatever a short log can't tell.
//
// An edge is also likelier to wear out in a given minute if that minute takes more of its life. So
// curves that call its fatal job gentle are surprised, however well they make the sums agree.
import ./curve_numbers { Role, life_position, power_position, role_at }
import ./evidence { Lesson }
import ./layout { Layout, SolvingOrder }
import ./matrix { Factored, Symmetric }
import ./normal
import ./taylor { Cut, tangent_of }

// A starting belief about a logarithm, with its standard deviation.
data Belief { usual: F64, doubt: F64 }

const scatter_belief = Belief { usual: F64(0.2).ln(), doubt: 0.4 }
const usual_life = 30.0

table doubt_of(role: Role) -> F64 {
  :life  => 2.0
  :power => 0.4
}

// A power whose logarithm is within this of the one that's believed hardly disputes it.
const slight_dispute = 0.25

const least_scatter = 0.03
const most_scatter = 3.0
const max_steps = 60

// Up to this many materials, it's quick to solve for them in any order.
const few_materials = 30

// The search stops within about a hundredth of a standard deviation. This is the square of that.
const close_enough = 1e-4

// `fatal` is the job that the edge wore out in, if it had others to get through first. `count` is
// how many edges the sample stands for.
pub data Sample { cuts: List<Cut>, lesson: Lesson, fatal: Cut? = none, count: Int = 1 }

// `scatter` is the standard deviation of the logarithm of life between edges, and `precision` says
// how firmly the log pins down the curves.
pub data Fit { curves: List<F64>, scatter: F64, precision: Factored }

data Problem { samples: [Sample], beliefs: List<Belief>, layout: Frozen<Layout> }

fn Problem.new(samples: [Sample], believed: [F64]) -> Problem {
  Problem { samples, beliefs: beliefs_in(believed), layout: quick_layout(believed.size, samples) }
}

// The layout for fitting that many of the curves' numbers to samples that cut these materials.
pub fn quick_layout(size: Size, samples: [Sample]) -> Frozen<Layout> {
  is_small = size <= curve_numbers.count_for(few_materials)
  layout_of(size, samples, if is_small { :as_given } else { :least_linked_first })
}

// A sample links the numbers of all the materials that it cut.
fn layout_of(size: Size, samples: [Sample], order: SolvingOrder) -> Frozen<Layout> {
  groups = samples.map(sample => {
    Set.of(sample.cuts.map(cut => cut.material))
      .keys()
      .flat_map(it => [life_position(it), power_position(it)])
  })

  Frozen.of(Layout(size, groups, order))
}

// The curves that are believed before any edge is seen.
pub fn usual_curves(material_count: Size, usual_exponent: F64) -> List<F64> {
  List.filled_by(curve_numbers.count_for(material_count), i => match role_at(i) {
    :life => usual_life.ln()
    :power => -usual_exponent.ln()
  })
}

// Moves the usual powers just far enough that they hardly dispute those that some samples show.
pub fn with_powers_of(samples: [Sample], usual: [F64]) -> List<F64> {
  shown = Problem(samples, usual).fit_at_best_scatter(usual).curves
  List.filled_by(usual.size, i => match role_at(i) {
    :life => usual[i]
    :power => min(max(usual[i], shown[i] - slight_dispute), shown[i] + slight_dispute)
  })
}

// Starts from the `usual` curves, which are also what it believes where the samples are silent.
pub fn fit_curves_and_scatter(samples: [Sample], usual: [F64]) -> Fit {
  Problem(samples, usual).fit_at_best_scatter(usual).resting_on(samples)
}

fn Problem.fit_at_best_scatter(self, start: [F64]) -> Fit {
  // Each fit starts from the last, which is usually close.
  var latest = @fit_at(1.0, start)
  ln_scatter = lowest_point(least_scatter.ln(), most_scatter.ln(), tried => {
    latest = @fit_at(tried.exp(), latest.curves)
    @surprise_of(latest)
  })

  @fit_at(ln_scatter.exp(), latest.curves)
}

// Takes the scatter as given, and fits as if the starting beliefs had been the `start` curves.
pub fn fit_curves_only(samples: [Sample], start: [F64], scatter: F64) -> List<F64> {
  fit_curves_only_in(quick_layout(start.size, samples), samples, start, scatter)
}

// The same, for many fits whose samples cut the same materials, and so can share a layout.
pub fn fit_curves_only_in(
  layout: Frozen<Layout>,
  samples: [Sample],
  start: [F64],
  scatter: F64,
) -> List<F64> {
  Problem { samples, beliefs: beliefs_in(start), layout }.fit_at(scatter, start).curves
}

// The same curves, pinned down by these samples alone. The rivals are drawn from this factoring, so
// it keeps the materials' own order, or which are drawn would depend on what's quickest.
pub fn Fit.resting_on(self, samples: [Sample]) -> Fit {
  layout = layout_of(@curves.size, samples, :as_given)
  problem = Problem { samples, beliefs: beliefs_in(@curves), layout }
  Fit { ..self, precision: problem.slopes(@curves, @scatter).1 }
}

// How firmly the starting beliefs alone pin down the curves' numbers.
pub fn starting_precision(layout: Frozen<Layout>) -> Symmetric {
  Symmetric.diagonal(layout, List.filled_by(layout.size, i => 1.0 / doubt_of(role_at(i)).powi(2)))
}

fn beliefs_in(curves: [F64]) -> List<Belief> {
  List.filled_by(curves.size, i => Belief { usual: curves[i], doubt: doubt_of(role_at(i)) })
}

// A surprise is minus the logarithm of a probability, so the best answer has the least.
fn Belief.surprise(self, value: F64) -> F64 { ((value - @usual) / @doubt).powi(2) / 2.0 }

fn Problem.surprise(self, curves: [F64], scatter: F64) -> F64 {
  var total = 0.0
  for i, belief in @beliefs { total += belief.surprise(curves[i]) }
  for sample in @samples {
    total += F64(sample.count) * sample.surprise(curves, scatter)
  }

  total
}

fn Sample.surprise(self, curves: [F64], scatter: F64) -> F64 {
  share = taylor.share_of(curves, @cuts)
  z = share.ln() / scatter
  fatal_part = if @fatal is some(cut) { taylor.share_of(curves, [cut]) / share } else { 1.0 }
  match @lesson {
    :whole_life => z * z / 2.0 + scatter.ln() - fatal_part.ln()
    :at_least => -normal.ln_above(z)
  }
}

// The determinant allows for all the curves near the best (Laplace's approximation). Without it, a
// line through two edges would fit perfectly, and pass for proof that edges never differ.
fn Problem.surprise_of(self, found: Fit) -> F64 {
  @surprise(found.curves, found.scatter)
    + found.precision.ln_determinant() / 2.0
    + scatter_belief.surprise(found.scatter.ln())
}

// Finds the best curves for one scatter, by the Gauss-Newton method.
fn Problem.fit_at(self, scatter: F64, start: [F64]) -> Fit {
  var curves: List<F64> = start
  for _ in 0..max_steps {
    (gradient, precision) = @slopes(curves, scatter)
    if precision.variance_along(gradient) < close_enough {
      return Fit { curves, scatter, precision }
    }

    curves = @step_down(curves, precision.solve(gradient), scatter) else break
  }

  Fit { curves, scatter, precision: @slopes(curves, scatter).1 }
}

// Takes as much of a step as lessens the surprise. Returns none at the bottom.
fn Problem.step_down(self, curves: [F64], uphill: [F64], scatter: F64) -> List<F64>? {
  before = @surprise(curves, scatter)
  longest = uphill.map(change => change.abs()).max() else 0.0

  // The slopes only describe the ground nearby, so no number moves by more than 1 at a time.
  var fraction = 1.0 / max(longest, 1.0)
  while fraction * longest > 1e-6 {
    var next: List<F64> = curves
    matrix.add_scaled(edit next, uphill, -fraction)
    if @surprise(next, scatter) < before { return next }
    fraction /= 2.0
  }

  none
}

// Returns the surprise's first derivatives, and Gauss and Newton's estimate of its second.
fn Problem.slopes(self, curves: [F64], scatter: F64) -> (List<F64>, Factored) {
  firmness = @beliefs.map(belief => 1.0 / belief.doubt.powi(2))
  var gradient = List.filled_by(curves.size, i => (curves[i] - @beliefs[i].usual) * firmness[i])
  var precision = Symmetric.diagonal(@layout, firmness)
  for sample in @samples {
    (tangent, count) = (tangent_of(curves, sample.cuts), F64(sample.count))
    (pull, weight) = influence(sample.lesson, tangent.share.ln() / scatter)

    // This turns the share's gradient into z's.
    scale = 1.0 / (tangent.share * scatter)
    tangent.gradient.add_to(edit gradient, count * pull * scale)
    precision.add_outer(tangent.gradient, count * weight * scale * scale)

    // This is how the logarithm of the fatal job's part of the sum changes.
    var rise = tangent_of(curves, [sample.fatal else continue]).ln_gradient()
    rise.add_scaled(tangent.gradient, -1.0 / tangent.share)
    rise.add_to(edit gradient, -count)
    precision.add_outer(rise, count)
  }

  (gradient, precision.factor())
}

// The first and second derivatives of one edge's surprise, z deviations past a typical life.
fn influence(lesson: Lesson, z: F64) -> (F64, F64) {
  if lesson == :whole_life { return (z, 1.0) }
  hazard = normal.hazard(z)
  (hazard, hazard * (hazard - z))
}

// A golden-section search, for a function that has one valley between `from` and `to`.
fn lowest_point(from: F64, to: F64, height: fn(F64) -> F64) -> F64 {
  golden = 0.381966011250105
  var near = from, far = to
  var best = near + golden * (far - near)
  var lowest = height(best)
  while (far - near).abs() > 0.005 {
    tried = best + golden * (far - best)
    found = height(tried)
    if found < lowest {
      (near, best, lowest) = (best, tried, found)
    } else {
      (near, far) = (tried, near)
    }
  }

  best
}

expect lowest_point(-3.0, 1.0, x => (x + 2.5).powi(2)).is_near(-2.5, 0.005)
expect lowest_point(-3.0, 1.0, x => (x - 0.7).abs()).is_near(0.7, 0.005)
