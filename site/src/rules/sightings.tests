import ./samples { edge, job, known_tool, model_of }

test "a mixed edge is drawn at the life that it would have had in one material" {
  var tool = known_tool()
  tool.add_edge(edge(:worn, [
    job("Steel", 200, 2.0), job("Iron", 100, 45.0), job("Steel", 200, 3.0),
  ]))
  tool.add_edge(edge(:collision, [job("Steel", 200, 1.0)]))
  tool.add_edge(edge(:still_good, [job("Steel", 160, 7.0)]))
  seen = sightings(model_of(tool.finished.values()), "Steel")
  expect seen.map(it => (it.speed, it.minutes.round(), it.weight.round_to(2), it.lesson)) == [
    (160, 49.0, 1.0, :whole_life),
    (200, 20.0, 1.0, :whole_life),
    (250, 8.0, 1.0, :whole_life),
    (200, 20.0, 0.25, :whole_life),
    (160, 7.0, 1.0, :at_least),
  ]
}
