// Other curves that the log would allow, besides the best. They're spread as widely as the log is
// unsure, so the chance that an edge is worn out can be averaged over them.
//
// Each starts as a random step from the best fit. That alone would do if shares were straight lines
// in the curves' numbers. But if every edge cut the same two metals, a long step can give one of
// them more wear than the edges had in all. So each rival is then fitted back to the edges.
import random
import ./career { Reading }
import ./fitting { Fit, Sample }
import ./layout { Layout }
import ./matrix { Factored, Sparse, Symmetric }
import ./taylor { Cut, Tangent, tangent_of }

const least_pairs = 64

// A good edge that came out this many scatters short of a typical life could hardly have worn out.
const far_short = 4.0

// An edge that the rivals have to answer to, and its share by the best fit, which may have pinned
// that down.
data Witness { sample: Sample, best: Tangent, is_pinned: Bool }

fn Witness.of(sample: Sample, fit: Fit) -> Witness {
  best = tangent_of(fit.curves, sample.cuts)
  Witness { sample, best, is_pinned: is_pinned_by(fit.precision, best, fit) }
}

pub fn rivals_of(reading: Reading) -> List<List<F64>> {
  best = reading.fit

  // Where the split is in doubt, a rival must still let the edges get through their batches.
  in_doubt = reading.batches.map(batch => Witness.of(batch, best)).filter(it => not it.is_pinned)
  witnesses = witnesses_among(best, reading.samples) + in_doubt
  layout = fitting.quick_layout(best.curves.size, witnesses.map(it => it.sample))
  draws(best.curves.size).map(draw => {
    step = best.precision.solve_upper(draw)
    var start = best.curves
    matrix.add_scaled(edit start, step, 1.0)
    fitting.fit_curves_only_in(
      layout,
      witnesses.map(witness => witness.after(step)),
      start,
      best.scatter,
    )
  })
}

// Standard normal vectors, which are the same each time. They come in opposite pairs and are evened
// out, so that their mean and covariance are exact, and few are needed.
fn draws(size: Size) -> List<List<F64>> {
  count = max(least_pairs, 2 * size)
  var vectors = List.filled(count, List<F64>()), rng = random.new(1)
  for _ in 0..size {
    for edit vector in vectors { vector.push(rng.normal()) }
  }

  full = Frozen.of(Layout(size, [List.filled_by(size, i => Size(i))], :as_given))
  var covariance = Symmetric.diagonal(full, List.filled(size, 0.0))
  for vector in vectors { covariance.add_outer(Sparse.of(vector), 1.0 / F64(count)) }
  factored = covariance.factor()
  evened = vectors.map(vector => factored.solve_lower(vector))
  evened + evened.map(vector => vector.map(number => -number))
}

// Keeps only an edge whose share those before it leave in doubt, so a long log costs no more than a
// short one. Whole lives come first, and then the good edges that lasted longest.
fn witnesses_among(best: Fit, samples: [Sample]) -> List<Witness> {
  var all = samples.map(sample => Witness.of(sample, best))
  all.sort_by(it => (it.sample.lesson == :at_least, (-it.best.share).ordered_bits()))

  var precision = fitting.starting_precision(fitting.quick_layout(best.curves.size, samples))
  var kept = List<Witness>(), factored = precision.factor()
  for witness in all {
    if witness.is_idle(best) or is_pinned_by(factored, witness.best, best) { continue }
    precision.add_outer(witness.best.ln_gradient(), 1.0 / best.scatter.powi(2))
    factored = precision.factor()
    kept.push(witness)
  }

  kept
}

// A good edge that's known to have been far short of its life says nothing, so holding the rivals
// to its mix of work would only move the limit for no reason.
fn Witness.is_idle(self, best: Fit) -> Bool {
  @sample.lesson == :at_least and @best.share.ln() < -far_short * best.scatter and @is_pinned
}

// Whether the doubt about a share is within the scatter, as one edge like it would make it.
fn is_pinned_by(precision: Factored, share: Tangent, best: Fit) -> Bool {
  var slopes = List.filled(best.curves.size, 0.0)
  share.ln_gradient().add_to(edit slopes, 1.0)
  precision.variance_along(slopes) <= best.scatter.powi(2)
}

// What the edge asks of the rival that takes this step. If its share is known, that may move only
// as a straight line would have it. Otherwise it's a good edge, and must still have lasted.
fn Witness.after(self, step: [F64]) -> Sample {
  if @sample.lesson == :at_least and not @is_pinned { return @sample }

  // Scaled to a whole life, the jobs hold the rival to that share, whatever the edge's ending was.
  share = @best.share * @best.ln_gradient().dot(step).exp()
  Sample {
    cuts: @sample.cuts.map(cut => Cut { ..cut, minutes: cut.minutes / share }),
    lesson: :whole_life,
  }
}
