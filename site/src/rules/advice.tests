import ./evidence
import ./samples { job, known_tool }

fn shop_model() -> Model {
  model.learn(evidence.trials_of(known_tool().finished.values()), :carbide)
}

fn verdict_on(current: [Job], part: Job, caution: Caution = :general) -> Verdict {
  learned = shop_model()
  Adviser(learned, current, caution).verdict(part)
}

test "what was used in one material counts against a part in another" {
  learned = shop_model()
  (jobs, part) = ([job("Iron", 100, 30.0)], job("Steel", 200, 2.0))
  outlook = Adviser(learned, jobs, :general).outlook([part])
  expect outlook.used.is_near(0.5, 0.005) and outlook.needed.is_near(0.1, 0.005)
  expect verdict_on(jobs, part) == :run
  expect verdict_on(jobs + [job("Steel", 250, 3.0)], part) == :change_first
}

test "the more careful the work, the sooner the edge is changed" {
  // Four edges leave a spread of about 0.19, so the limits are near 67%, 78% and 88%. This is 75%.
  verdicts =
    Caution.all.map(it => verdict_on([job("Steel", 200, 13.0)], job("Steel", 200, 2.0), it))
  expect verdicts == [:change_first, :run, :run]
}

test "no part is small enough to run on a spent edge" {
  expect verdict_on([job("Steel", 200, each(19.0, 40.0, 9000.0))], job("Steel", 160, 0.01))
    == :change_first
}

test "a part that no edge would finish is told apart" {
  expect verdict_on([], job("Steel", 250, 9.0)) == :too_long
}

test "it won't vouch for what the log doesn't cover" {
  expect verdict_on([], job("Steel", each(159, 251), 1.0)) == :untried_speed
  expect verdict_on([], job("Steel", each(160, 250), 1.0)) == :run
  expect verdict_on([], job("Brass", 200, 1.0)) == :unknown_material
  expect verdict_on([job("Brass", 200, 1.0)], job("Steel", 200, 1.0)) == :unknown_history
}

test "an edge that's spent on what's known is changed, whatever else it cut" {
  jobs = [job("Brass", 200, 1.0), job("Steel", 200, 19.0)]
  expect verdict_on(jobs, job(each("Brass", "Steel"), 200, 1.0)) == :change_first
}

test "the parts that are left each get the go-ahead, and the next doesn't" {
  learned = shop_model()
  part = job("Steel", each(160, 200, 250), each(0.3, 2.0))
  var jobs: List<Job> = [job("Iron", 100, 12.0)]
  promised = Adviser(learned, jobs, :general).parts_left(part)
  while Adviser(learned, jobs, :general).verdict(part) == :run { jobs.push(part) }
  expect promised > 0 and jobs.size - 1 == promised
}

test "slowing down saves an edge, but only within the logged speeds" {
  learned = shop_model()
  part = job("Steel", 250, 3.0)
  (half_used, nearly_spent) = ([job("Steel", 200, 12.0)], [job("Steel", 200, 16.0)])
  adviser = Adviser(learned, half_used, :general)
  slowed = adviser.slowed_to_finish(part) else panic("a slower speed would do")
  expect slowed.total_minutes().is_near(750.0 / F64(slowed.speed), 0.01)
  expect adviser.verdict(part.at_speed(slowed.speed + 1) else part) == :change_first
  expect Adviser(learned, nearly_spent, :general).slowed_to_finish(part) is none
}

test "an edge at its limit has the chance of being worn that was asked for" {
  caution = each(Caution.finishing, :general, :roughing)
  at_limit = Outlook {
    used: (-caution.deviations * 0.3).exp(),
    needed: 0.0,
    limit: 0.0,
    spread: 0.3,
  }

  expect at_limit.chance_worn().is_near(F64(caution.percent) / 100.0, 1e-4)
}
