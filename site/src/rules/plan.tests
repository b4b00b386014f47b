import ./logbook { Caution, Edge, Outcome }
import ./samples {
  Sketch, batch_six, edges_of, job, job_shop, model_of, plain_six, stainless_parts, steel_parts,
  three_speed_log,
}

fn plan_of(edges: [Edge], order: Order, jobs: [Job] = []) -> Plan {
  Plan.of(model_of(edges), job_shop(), jobs, order) else panic("there's a plan")
}

fn changes(plan: Plan) -> List<Int> {
  List.filled_by(plan.fresh_edges(), change => plan.part_before_change(change))
}

fn figures(plan: Plan) -> Text {
  "{plan.minutes(job_shop()).to_fixed(1)} min, {plan.quote.cost.to_fixed(2)} each, {plan.cost().to_fixed(2)}"
}

test "each edge makes as many whole parts as it can, with no change after the last" {
  forty = plan_of(plain_six(), Order(steel_parts(1), 40))
  expect changes(forty) == [13, 26, 39] and figures(forty) == "86.0 min, 3.04 each, 121.54"
  one_fewer = plan_of(plain_six(), Order(steel_parts(1), 39))
  expect changes(one_fewer) == [13, 26] and figures(one_fewer) == "82.0 min, 3.04 each, 118.50"
  expect changes(plan_of(plain_six(), Order(steel_parts(1), 13))) == []
}

test "it starts on the edge in the machine" {
  plan = plan_of(plain_six(), Order(steel_parts(1), 40), [steel_parts(6)])
  expect changes(plan) == [7, 20, 33] and figures(plan) == "86.0 min, 3.04 each, 121.54"
  expect changes(plan_of(batch_six(), Order(stainless_parts(1), 20), [steel_parts(8)])) == [4, 12]
}

test "an edge that's spent, or has cut a material with no curve, is changed first" {
  done = each(steel_parts(13), job("Brass", 200, 1.0))
  plan = plan_of(plain_six(), Order(steel_parts(1), 40), [done])
  expect changes(plan) == [0, 13, 26, 39] and figures(plan) == "88.0 min, 3.04 each, 121.54"
}

test "it covers the parts still to make, by their numbers in the whole order" {
  begun = Order { ..Order(steel_parts(1), 40), made: 5 }
  plan = plan_of(plain_six(), begun, [steel_parts(5)])
  expect changes(plan) == [13, 26, 39] and figures(plan) == "76.0 min, 3.04 each, 106.35"
  expect changes(plan_of(plain_six(), begun, [steel_parts(5), job("4140", 200, 4.0)]))
    == [11, 24, 37]
}

test "there's no plan if a fresh edge wouldn't get the go-ahead, or the order is done" {
  learned = model_of(three_speed_log())
  for part in [job("4140", 200, 30.0), job("4140", 150, 12.0), job("Brass", 200, 1.0)] {
    expect Plan.of(learned, job_shop(), [], Order(part, 20)) is none
  }

  expect Plan.of(learned, job_shop(), [], Order { ..Order(steel_parts(1), 9), made: 9 }) is none
}

test "an edge may make more than 999 parts, and its cost is shared among more than were ordered" {
  plan = plan_of(plain_six(), Order(job("4140", 200, 0.01), 100_000))
  expect changes(plan) == List.filled_by(37, i => 2_663 * (i + 1))
  expect plan.minutes(job_shop()).is_near(1_074.0, 1e-9)

  lasting = [14, 15, 16, 16, 17, 18].map(count => samples.edge(:worn, [steel_parts(1_000 * count)]))
  short = plan_of(lasting, Order(job("4140", 200, 0.01), 5))
  usable = model_of(lasting).life("4140", 200, :general)?.usable() else 0.0
  expect usable > 26_000.0 and (F64(short.quote.per_edge) * 0.01).is_near(usable, 0.1)
  expect changes(short) == []
}

// This goes a part at a time, and asks for the verdict on each, as a machinist without a plan
// would.
test "a plan changes edges just where following the verdict would" (
  sketches: List<(Outcome, Sketch, Sketch?)>,
  worn: Sketch,
  done: Sketch?,
  tenths: u8,
  left: u8,
  made: u8,
  caution: Caution,
) {
  learned = model_of(edges_of(sketches) + [samples.edge(:worn, [worn.job()])])
  setup = Setup { ..job_shop(), caution }
  part = job(worn.job().material, worn.job().speed, 0.1 + F64(tenths % 40) / 10.0)
  order = Order { ..Order(part, Int(made) + 1 + Int(left % 40)), made }
  var jobs = [done].filter_map(it => it?.job())
  plan = Plan.of(learned, setup, jobs, order) else {
    expect Adviser(learned, [], caution).verdict(part) != :run
    return
  }

  var needed = List<Int>(), passes_record = false
  for before in order.made..order.total {
    if Adviser(learned, jobs, caution).verdict(part) != :run {
      needed.push(before)
      jobs.clear()
    }

    adviser = Adviser(learned, jobs, caution)
    expect adviser.verdict(part) == :run
    if Warnings.for_verdict(adviser, part).record is some(line) and line.parts is none {
      passes_record = true
    }

    jobs.push(part)
  }

  expect changes(plan) == needed and (plan.warnings.record is not none) == passes_record
}
