import ./samples { day, edge, job, singly, steel_parts, tool_with, with_order }

test "changing the edge files its jobs, and doing it twice files nothing more" {
  jobs = [job("Steel", 200, 5.0), job("Brass", 300, 2.5, parts: 4)]
  var tool = tool_with([], current: jobs)
  expect tool.change_edge(copy tool, :worn, day(), "")
  expect not tool.change_edge(copy tool, :worn, day(), "")
  expect tool.finished.values() == [edge(:worn, jobs)]
  expect tool.jobs().map(logged => logged.total_minutes()) == [5.0, 10.0]
}

test "a deleted edge's number isn't used again, and it can't be corrected" {
  worn = edge(:worn, [job("Steel", 200, 5.0)])
  var tool = tool_with([worn, worn])
  expect tool.delete_edge(2, worn)
  tool.add_edge(worn)
  expect tool.finished.keys() == [1, 3]
  expect not tool.correct_edge(2, worn, worn)
}

test "a job is removed only if it's still where it was seen" {
  (steel, brass) = (job("Steel", 200, 5.0), job("Brass", 300, 2.0))
  var tool = tool_with([], current: [steel, brass])
  expect tool.remove_job(0, steel)
  expect not tool.remove_job(0, steel)
  expect tool.current == [brass]
}

test "a material keeps its first spelling" {
  known = materials_of([job("4140 steel", 200, 1.0), job("Brass", 9, 1.0), job("Brass", 8, 1.0)])
  expect known == ["4140 steel", "Brass"]
  expect spell_like(" 4140  STEEL ", known) == "4140 steel"
  expect spell_like(" Bronze ", known) == "Bronze"
  expect spell_like("  ", known) is none
}

test "any kind of space in a material's name is ignored" {
  space = each("\u{a0}", "\t", "\u{202f}", "\u{3000}")
  expect spell_like("4140{space}steel", ["4140 steel"]) == "4140 steel"
  expect spell_like("4140 steel", ["4140{space}steel"]) == "4140{space}steel"
}

test "merging jobs keeps every part, in order, and leaves no two alike in a row" (
  picks: List<(Bool, Bool, Bool, Bool)>,
) {
  jobs = picks.map(
    ((is_steel, is_fast, is_long, is_pair)) => job(
      if is_steel { "Steel" } else { "Iron" },
      if is_fast { 200 } else { 100 },
      if is_long { 2.0 } else { 1.0 },
      parts: if is_pair { 2 } else { 1 },
    )
  )

  runs = merged(jobs)
  expect singly(runs) == singly(jobs)
  for i in 1..runs.size {
    expect Job { ..runs[i - 1], parts: runs[i].parts } != runs[i]
  }
}

expect merged(List.filled(2, job("Steel", 200, 1.0, parts: 60_000))).size == 2

fn made_after(order: Order, jobs: [Job]) -> Int? {
  var tool = with_order(tool_with([]), order)
  for logged in jobs { tool.log(logged) }
  tool.order?.made
}

test "an order counts its own part at any speed, and stops at its total" {
  order = Order(steel_parts(7), 40)
  expect made_after(order, []) == 0
  expect made_after(order, [steel_parts(5), job("4140", 270, 1.49, parts: 2)]) == 7
  expect made_after(order, [steel_parts(5), steel_parts(50), steel_parts(100_000)]) == 40

  others = [job("4140", 200, 4.0), job("304", 200, 2.0), job("4140", 270, each(1.48, 1.5, 2.0))]
  expect made_after(order, others) == 0
}

test "an order that has moved still converts from the part as first ordered" {
  moved = Order { ..Order(job("4140", 200, 10.0), 20), speed: 223 }
  expect moved.part() == job("4140", 223, 8.97)
  expect made_after(moved, [moved.part(), job("4140", 200, 10.0)]) == 2

  // This is 8.97 minutes at 223, converted back.
  expect made_after(moved, [job("4140", 200, 10.01)]) == 0
}

test "removing a job, and changing, adding, correcting or deleting an edge, leave the count alone" {
  var tool = with_order(tool_with([]), Order(steel_parts(1), 40))
  for count in [2, 3] { tool.log(steel_parts(count)) }
  expect tool.remove_job(0, steel_parts(2))
  expect tool.change_edge(copy tool, :worn, day(), "")
  past = edge(:worn, [steel_parts(9)])
  tool.add_edge(past)
  expect tool.correct_edge(2, past, edge(:worn, [steel_parts(11)]))
  expect tool.delete_edge(1, edge(:worn, [steel_parts(3)]))
  expect tool.order?.made == 5
}

test "an order is changed only if it's still as it was seen" {
  order = Order(steel_parts(1), 40)
  var tool = tool_with([])
  expect tool.change_order(none, order)
  expect not tool.change_order(none, Order(steel_parts(1), 9))
  tool.log(steel_parts(1))
  expect not tool.change_order(order, none)
  expect tool.order == Order { ..order, made: 1 }
}

test "a change that's been made already isn't refused, and does nothing" {
  (worn, crashed) = (edge(:worn, [steel_parts(9)]), edge(:collision, [steel_parts(9)]))
  var tool = tool_with([worn])
  (seen, drill, order) = (copy tool.setup, Setup { name: "Drill" }, Order(steel_parts(1), 40))
  expect tool.change_setup(seen, drill) and tool.change_order(none, order)
  expect tool.correct_edge(1, worn, crashed)

  changed = copy tool
  expect tool.change_setup(seen, drill) and tool.change_order(none, order)
  expect tool.correct_edge(1, worn, crashed) and tool == changed

  // Putting back what was seen is a change like any other.
  expect not tool.change_setup(seen, seen) and not tool.correct_edge(1, worn, worn)
}
