// What the fit does with each lesson, once the claims in career.stet have brought it here.
import random

fn random_cut(edit rng: random.Rng) -> Cut {
  Cut { material: rng.below(2), ln_speed: 0.2 * rng.normal(), minutes: 1.0 + 30.0 * rng.float() }
}

fn random_sample(edit rng: random.Rng, lesson: Lesson) -> Sample {
  var cuts = List<Cut>()
  for _ in 0..1 + rng.below(3) { cuts.push(random_cut(edit rng)) }
  has_fatal = lesson == :whole_life and rng.below(2) == 0
  Sample {
    cuts,
    lesson,
    fatal: if has_fatal { cuts.last() } else { none },
    count: 1 + rng.below(3),
  }
}

fn random_curves(edit rng: random.Rng) -> List<F64> {
  var curves = usual_curves(2, 0.25)
  for edit number in curves { number += 0.5 * rng.normal() }
  curves
}

fn shifted(curves: [F64], position: Size, change: F64) -> List<F64> {
  List.filled_by(curves.size, i => curves[i] + (if i == position { change } else { 0.0 }))
}

test "a good edge never objects to a longer life, and a worn one does" (seed: Int) {
  var rng = random.new(seed)
  (curves, scatter) = (random_curves(edit rng), 0.03 + rng.float())
  good = random_sample(edit rng, :at_least)
  longer = shifted(curves, life_position(rng.below(2)), 0.01 + rng.float())
  expect good.surprise(longer, scatter) <= good.surprise(curves, scatter)

  // By these curves, the edge had barely begun.
  endless = shifted(shifted(curves, life_position(0), 15.0), life_position(1), 15.0)
  expect good.surprise(endless, scatter) < 1e-9
  expect Sample { ..good, lesson: :whole_life }.surprise(endless, scatter) > 10.0
}

// The search follows the slopes, which are worked out apart from the surprise that they belong to.
test "the slopes are those of the surprise, for either lesson" (seed: Int) {
  var rng = random.new(seed)
  (curves, scatter) = (random_curves(edit rng), 0.1 + rng.float())
  samples = [random_sample(edit rng, :at_least), random_sample(edit rng, :whole_life)]
  problem = Problem(samples, usual_curves(2, 0.25))
  for i, slope in problem.slopes(curves, scatter).0 {
    rise = problem.surprise(shifted(curves, i, 1e-5), scatter)
      - problem.surprise(shifted(curves, i, -1e-5), scatter)
    expect slope.is_near(rise / 2e-5, 1e-4 * (1.0 + slope.abs()))
  }
}
