// The minutes in the samples, which the claims leave out.
import random

fn cut(material: Size, minutes: F64, ln_speed: F64 = 0.0) -> Cut {
  Cut { material, ln_speed, minutes }
}

fn career(lesson: Lesson, cuts: [Cut]) -> Career {
  Career.of(cuts, lesson) else panic("it's empty")
}

test "only cuts in a row, in one material at one speed, are one job" {
  cuts = [
    cut(0, 0.1),
    cut(0, 0.2),
    cut(0, 4.0, ln_speed: 0.1),
    cut(1, 5.0, ln_speed: 0.1),
    cut(0, 6.0),
    cut(0, 7.0),
  ]
  found = career(:whole_life, cuts)
  expect found.earlier == [cut(0, 0.3), cuts[2], cuts[3]] and found.last == cut(0, 13.0)
}

test "an edge that's read as luck still has its own share of a life" (seed: Int, lesson: Lesson) {
  var rng = random.new(seed)
  first = fitting.usual_curves(2, 0.25)
  var latest = copy first
  for edit number in latest { number += rng.normal() }
  logged = career(lesson, [
    cut(0, 1.0 + 20.0 * rng.float()),
    cut(1, 1.0 + 40.0 * rng.float(), ln_speed: 0.1),
  ])
  luck = logged.as_luck(first, latest)
  expect luck.cuts.all(it => it.minutes > 0.0)
  expect (share_of(latest, luck.cuts) / share_of(latest, logged.cuts())).is_near(1.0, 1e-9)
}

test "an edge wasn't sure to get through a batch if another wore out on less" {
  // By these curves, a life is 30 minutes in either material, so the batch takes half of one.
  usual = fitting.usual_curves(2, 0.25)
  curves = Fit { ..fitting.fit([], usual), curves: usual, scatter: 0.1 }
  batched = career(:whole_life, [cut(0, 15.0), cut(1, 15.0)])
  (lesson, minutes, sure_count) =
    each((Lesson.whole_life, 14.0, 0), (:whole_life, 16.0, 1), (:at_least, 14.0, 1))
  (sure, _) = split_by_sureness([batched, career(lesson, [cut(0, minutes)])], curves)
  expect sure.size == sure_count
}
