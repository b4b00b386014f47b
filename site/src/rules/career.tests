// The minutes in the samples, which the claims leave out.
import random

fn cut(material: Size, minutes: F64, ln_speed: F64 = 0.0) -> Cut {
  Cut { material, ln_speed, minutes }
}

fn career(lesson: Lesson, cuts: [Cut]) -> Career {
  Career.of(cuts, lesson) else panic("it's empty")
}

test "only cuts in a row, in one material at one speed, are one job" {
  cuts = [
    cut(0, 0.1),
    cut(0, 0.2),
    cut(0, 4.0, ln_speed: 0.1),
    cut(1, 5.0, ln_speed: 0.1),
    cut(0, 6.0),
    cut(0, 7.0),
  ]
  found = career(:whole_life, cuts)
  expect found.earlier == [cut(0, 0.3), cuts[2], cuts[3]] and found.last == cut(0, 13.0)
}

test "an edge that's read as luck still has its own share of a life" (seed: Int, lesson: Lesson) {
  var rng = random.new(seed)
  first = fitting.usual_curves(2, 0.25)
  var latest = copy first
  for edit number in latest { number += rng.normal() }
  logged = career(lesson, [
    cut(0, 1.0 + 20.0 * rng.float()),
    cut(1, 1.0 + 40.0 * rng.float(), ln_speed: 0.1),
  ])
  luck = logged.as_luck(first, latest)
  expect luck.cuts.all(it => it.minutes > 0.0)
  expect (share_of(latest, luck.cuts) / share_of(latest, logged.cuts())).is_near(1.0, 1e-9)
}

test "an edge wasn't sure to get through a batch if another wore out on less" {
  // By these curves, a life is 30 minutes in either material, so the batch takes half of one.
  usual = fitting.usual_curves(2, 0.25)
  curves = Fit { ..fitting.fit_curves_and_scatter([], usual), curves: usual, scatter: 0.1 }
  batched = career(:whole_life, [cut(0, 15.0), cut(1, 15.0)])
  (lesson, minutes, sure_count) =
    each((Lesson.whole_life, 14.0, 0), (:whole_life, 16.0, 1), (:at_least, 14.0, 1))
  (sure, _) = split_by_sureness([batched, career(lesson, [cut(0, minutes)])], curves)
  expect sure.size == sure_count
}

test "a good edge is given no minutes that it didn't cut, unless worn edges did such work" (
  seed: Int,
) {
  var rng = random.new(seed), worn = List<Career>()
  (batch, run) = (cut(0, 5.0 + 20.0 * rng.float()), 5.0 + 20.0 * rng.float())
  speeds = [0.0, 0.2 * F64(rng.below(2))]
  for i in 0..6 + rng.below(6) {
    last = cut(1, run * (0.7 + 0.6 * rng.float()), ln_speed: speeds[i % 2])
    worn.push(career(:whole_life, [batch, last]))
  }

  // It went slower or faster than they all did, or came from another material. It may have only
  // touched its last job, or outlasted them all.
  (material, ln_speed) =
    [(0, -0.01 - rng.float()), (0, speeds[1] + 0.01 + rng.float()), (2, 0.0)][rng.below(3)]
  good = career(:at_least, [
    cut(material, batch.minutes * (0.2 + 0.8 * rng.float())),
    cut(1, 0.01 + 3.0 * run * rng.float().powi(3), ln_speed: ln_speed),
  ])

  reading = read_edges(worn + [good], fitting.usual_curves(3, 0.25))
  logged = good.cuts()
  for sample in reading.samples.filter(it => it.lesson == :at_least) {
    for i, given in sample.cuts { expect given.minutes <= logged[i].minutes * (1.0 + 1e-9) }
  }
}

test "a typical edge's last job, taken alone, is a whole life however long its batch was" (
  seed: Int,
) {
  var rng = random.new(seed), sure = List<Career>()

  // By these curves, a life is 30 minutes at the reference speed, and falls with the fourth power.
  curves = fitting.usual_curves(2, 0.25)
  for _ in 0..6 {
    (batch, ln_speed) = (0.05 + 0.75 * rng.float(), 0.4 * rng.float() - 0.2)
    last = cut(1, (1.0 - batch) * 30.0 * (-4.0 * ln_speed).exp(), ln_speed: ln_speed)
    sure.push(career(:whole_life, [cut(0, 30.0 * batch), last]))
  }

  alone = last_jobs_alone(sure, curves, precedents_of(sure))
  expect alone.size == 6 and alone.all(it => share_of(curves, it.cuts).is_near(1.0, 0.005))
}
