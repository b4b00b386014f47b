import random
import ./curve_numbers
import ./evidence

fn at_reference_speed(minutes: F64, lesson: evidence.Lesson) -> Sample {
  Sample { cuts: [Cut { material: 0, ln_speed: 0.0, minutes }], lesson }
}

// This is the one place where a good edge's jobs are marked as a whole life.
test "a good edge holds a rival to the best fit's life, and never to its own minutes" (seed: Int) {
  var rng = random.new(seed)
  worn = [26.0, 30.0, 31.0, 35.0].map(minutes => at_reference_speed(minutes, :whole_life))
  good = at_reference_speed(1.0 + 39.0 * rng.float(), :at_least)
  best = fitting.fit_curves_and_scatter(worn + [good], fitting.usual_curves(1, 0.25))
  witness = Witness.of(good, best)

  // The step lengthens life by this much, so the rival should too.
  longer = 0.2 * rng.normal()
  asked = witness.after([longer, 0.0])
  expect asked.lesson == :whole_life
  expect asked.cuts[0].minutes.is_near(
    (best.curves[curve_numbers.life_position(0)] + longer).exp(),
    1e-9,
  )
}
