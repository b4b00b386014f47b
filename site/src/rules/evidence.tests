import ./samples { edge, job }

fn mixed_log() -> List<Trial> {
  trials_of([
    edge(:worn, [job("Steel", 220, 9.0), job("Brass", 500, 4.0)]),
    edge(:collision, [job("Steel", 400, 1.0), job("Titanium", 60, 2.0)]),
    edge(:still_good, [job("Steel", 150, 6.0), job("Nylon", 700, 30.0)]),
    edge(:broke, [job("Iron", 180, 12.0)]),
  ])
}

test "each ending teaches its own lesson" {
  expect mixed_log().map(trial => trial.lesson) == [:whole_life, :at_least, :whole_life]
}

test "neither a collision nor a good edge gives a material a life" {
  expect worn_materials(mixed_log()) == ["Steel", "Brass", "Iron"]
}

test "a range has only that material's speeds, and none from a collision" {
  expect tried_speeds(mixed_log(), "Steel") == SpeedRange { slowest: 150, fastest: 220 }
  expect tried_speeds(mixed_log(), "Brass") == SpeedRange { slowest: 500, fastest: 500 }
  expect tried_speeds(mixed_log(), "Titanium") is none
}

test "a least life is the longest that one good edge cut that material at one speed" {
  trials = trials_of([
    edge(:still_good, [job("Brass", 300, 9.0)]),
    edge(:still_good, [
      job("Brass", 400, 7.0),
      job("Nylon", 400, 50.0),
      job("Brass", 400, 2.0, parts: 3),
      job("Brass", 300, 8.0),
    ]),
    edge(:still_good, [job("Brass", 400, 10.0)]),
    edge(:collision, [job("Brass", 400, 90.0)]),
  ])

  expect longest_survived(trials, "Brass") == Survival { speed: 400, minutes: 13.0 }
  expect longest_survived(trials, "Steel") is none
}
