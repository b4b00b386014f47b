import ./logbook { Edge, Job, Order, Parts, Setup }
import ./samples { job, known_tool, tool_with, with_order, with_setup, with_step }

test "any log reads back from its backup as it was" (
  setup: Setup,
  edges: List<Edge>,
  current: List<Job>,
  ordered: (Job, Parts)?,
) {
  var tool = with_setup(tool_with(edges, current: current), setup), shop = Shop()
  if edges.first() is some(oldest) { expect tool.delete_edge(1, oldest) }
  if ordered is some((part, total)) {
    tool = with_order(tool, Order(part, total))
    tool.log(part)
  }

  shop.add_examples()
  shop.add(tool)
  shop.delete(1)
  expect read_backup(json.encode(shop)) == shop
}

test "a backup that would give a number or an id out twice is refused" {
  var shop = Shop()
  shop.add(known_tool([job("Steel", 200, 1.0)]))
  backup = json.encode(shop)
  (sound, stale) = each((`"last_number":4`, `"last_number":3`), (`"last_id":1`, `"last_id":0`))
  expect backup.contains(sound) and read_backup(backup.replace(sound, stale)) is none
}

test "a backup with an order that can't be is refused" {
  var shop = Shop()
  shop.add(with_order(known_tool(), Order { ..Order(job("Steel", 300, 900.0), 40), speed: 222 }))
  backup = json.encode(shop)
  (sound, unsound) = each((`"made":0`, `"made":41`), (`"speed":222`, `"speed":2`))
  expect read_backup(backup) == shop
  expect backup.contains(sound) and read_backup(backup.replace(sound, unsound)) is none
}

test "a backup from before there were orders still opens" {
  old_backup = [
    `{"tools":[[1,{"setup":{"name":"Rougher","grade":"carbide","unit":"meters",`,
    `"caution":"general","currency":"$","edge_price":4.00,"hourly_rate":60.00,`,
    `"change_minutes":2.00},"is_example":false,`,
    `"current":[{"material":"Steel","speed":200,"minutes":2.00,"parts":3}],`,
    `"finished":[[1,{"jobs":[{"material":"Steel","speed":200,"minutes":20.00,"parts":1}],`,
    `"outcome":"worn","day":"2026-03-09","note":""}]],"last_number":1}]],"last_id":1}`,
  ].join("")

  worn = samples.edge(:worn, [job("Steel", 200, 20.0)])
  expect read_backup(old_backup)?.tools.values()
    == [tool_with([worn], current: [job("Steel", 200, 2.0, parts: 3)])]
}

test "a backup from before there were speed steps opens with a step of 1" {
  old_backup = [
    `{"tools":[[1,{"setup":{"name":"Rougher","grade":"carbide","unit":"meters",`,
    `"caution":"general","currency":"$","edge_price":4.50,"hourly_rate":75.00,`,
    `"change_minutes":2.00},"is_example":false,"current":[],"finished":[],"last_number":0,`,
    `"order":{"first":{"material":"4140","speed":200,"minutes":10.00,"parts":1},`,
    `"speed":223,"total":20,"made":3}}]],"last_id":1}`,
  ].join("")

  tool = read_backup(old_backup)?.tools.get(1) else panic("it should open")
  expect tool.setup.speed_step == 1 and tool.order?.speed == 223
}

test "a backup with a step that can't be is refused" {
  var shop = Shop()
  shop.add(with_step(known_tool(), 10))
  backup = json.encode(shop)
  unsound = backup.replace(`"speed_step":10`, `"speed_step":` + each("0", "2.5", "101"))
  expect read_backup(backup) == shop and read_backup(unsound) is none
}

// With so few names, they often repeat.
type Label = rougher | drill | tap

fn shop_of(labels: [Label]) -> Shop {
  var shop = Shop()
  for label in labels { shop.add(Tool(Setup { name: label.name })) }
  shop
}

test "a restored tool has an old one's id just if each is the only one of its name" (
  had: List<Label>,
  restored: List<Label>,
) {
  var shop = shop_of(had)
  shop.replace_tools(shop_of(restored))
  for i, label in had {
    is_kept = had.count(it => it == label) == 1 and restored.count(it => it == label) == 1
    expect shop.tools.has(i + 1) == is_kept
    if shop.tools.get(i + 1) is some(tool) { expect tool.setup.name == label.name }
  }
}

test "a tool that's added after an Undo doesn't take the id of the one that was undone" {
  var shop = shop_of([:rougher, :drill])
  shop.go_back_to(shop_of([:rougher]))
  expect shop.add(known_tool()) == 3
}
