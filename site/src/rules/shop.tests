import ./logbook { Edge, Job, Setup }
import ./samples { job, known_tool, tool_with, with_setup }

test "any log reads back from its backup as it was" (
  setup: Setup,
  edges: List<Edge>,
  current: List<Job>,
) {
  var tool = with_setup(tool_with(edges, current: current), setup), shop = Shop()
  if edges.first() is some(oldest) { expect tool.delete_edge(1, oldest) }
  shop.add_examples()
  shop.add(tool)
  shop.delete(1)
  expect read_backup(json.encode(shop)) == shop
}

test "a backup that would give a number or an id out twice is refused" {
  var shop = Shop()
  shop.add(known_tool([job("Steel", 200, 1.0)]))
  backup = json.encode(shop)
  (sound, stale) = each((`"last_number":4`, `"last_number":3`), (`"last_id":1`, `"last_id":0`))
  expect backup.contains(sound) and read_backup(backup.replace(sound, stale)) is none
}
