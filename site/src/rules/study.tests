import ./advice { Adviser }
import ./example
import ./logbook { Caution, Grade, Outcome }
import ./samples { Sketch, edges_of }

test "whatever the log, advice keeps to its speeds and stops short of a typical life" (
  sketches: List<(Outcome, Sketch, Sketch?)>,
  done: Sketch,
  next: Sketch,
  grade: Grade,
  caution: Caution,
) {
  (edges, jobs, part) = (edges_of(sketches), [done.job()], next.job())
  learned = model.learn(evidence.trials_of(edges), grade)
  adviser = Adviser(learned, jobs, caution)
  study = Study.of(learned, Setup { name: "Any", grade, caution }, part)

  var logged = List<Int>()
  for finished in edges.filter(it => it.outcome != :collision) {
    for cut in finished.jobs.filter(it => it.material == part.material) { logged.push(cut.speed) }
  }

  for speed in [study?.cheapest, adviser.slowed_to_finish(part)?.speed].filter_map(it => it) {
    expect logged.any(it => it <= speed) and logged.any(it => it >= speed)
  }

  if adviser.verdict(part) == :run {
    expect learned.wear(jobs + [part]).share < 1.0
    expect adviser.outlook([]).fits() and adviser.parts_left(part) >= 1
  }
}

// These come from a separate implementation, which searches a grid and has no derivatives.
test "the example shop's mixed and unfinished edges give the reference figures" {
  tool = example.tools()[0]
  learned = model.learn(evidence.trials_of(tool.finished.values()), :carbide)
  now = Adviser(learned, tool.current, :general).outlook([])
  expect now.used.is_near(0.6375, 0.001) and now.wear.spread().is_near(0.1796, 0.002)
  exponents = learned.materials().filter_map(name => learned.exponent(name))
  for i, expected in [0.3096, 0.2457, 0.2387] { expect exponents[i].is_near(expected, 0.001) }
}
