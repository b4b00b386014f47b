// What's promised of a tool's log as a whole, from its edges through to the advice. The other
// files' claims each cover one step of the way, and these see that the steps join up.
import ./advice { Adviser }
import ./economy { cost_at }
import ./evidence { as_meant, trials_of }
import ./logbook { Edge, Grade, Job, Order, Setup, SpeedStep }
import ./model { Model, learn }
import ./plan { Plan }
import ./quote { cheapest_quote }
import ./study { Study }

spec fn was_logged(edges: [Edge], material: Str, speed: Int) -> Bool {
  any edge in edges {
    edge.outcome != :collision
      and any job in edge.jobs { job.material == material and job.speed == speed }
  }
}

// Whether edges that didn't collide cut a material both as slowly as this and as fast.
spec fn is_within_log(edges: [Edge], material: Str, speed: Int) -> Bool {
  (any slower: Int { slower <= speed and was_logged(edges, material, slower) })
    and (any faster: Int { faster >= speed and was_logged(edges, material, faster) })
}

// No speed is recommended that lies outside the log.
pub proof fn advice_keeps_to_the_log(edges: [Edge], setup: Setup, jobs: [Job], part: Job) {
  claim if learn(trials_of(edges), setup.grade) returns model
      and Study.of(model, setup, part) returns some(study)
      and study.cheapest is some(speed) {
    is_within_log(edges, part.material, speed)
  }

  claim if learn(trials_of(edges), setup.grade) returns model
      and Adviser(model, jobs, setup.caution).slowed_to_finish(part, setup.speed_step) returns some(
        slowed
      ) {
    is_within_log(edges, part.material, slowed.speed)
  }

  claim if learn(trials_of(edges), setup.grade) returns model
      and Adviser(model, jobs, setup.caution).verdict(part) returns :run {
    is_within_log(edges, part.material, part.speed)
  }

  tried_was_logged(edges, setup.grade, part.material)
}

// Nor is one for an order.
pub proof fn an_order_keeps_to_the_log(edges: [Edge], setup: Setup, order: Order) {
  claim if learn(trials_of(edges), setup.grade) returns model
      and cheapest_quote(model, setup, order.first, order.speed) returns some(offer) {
    is_within_log(edges, order.first.material, offer.part.speed)
  }

  tried_was_logged(edges, setup.grade, order.first.material)
}

proof fn tried_was_logged(edges: [Edge], grade: Grade, material: Str) {
  claim if learn(trials_of(edges), grade) returns model {
    every speed: Int {
      if evidence.was_tried(model.trials, material, speed) { was_logged(edges, material, speed) }
    }
  }

  prove if learn(trials_of(edges), grade) returns model {
    every trial in model.trials { trials_of(edges).count_of(trial) > 0 }
  }
}

// Once an edge has worn out in a material, there's always a study of it. That has a cheapest speed
// at a step of 1, and at any other step that has a multiple in its range.
pub proof fn a_worn_edge_gets_advice(edges: [Edge], worn: Edge, setup: Setup, part: Job) {
  require edges.has(worn) and worn.outcome == :worn
  require any job in worn.jobs { job.material == part.material }

  claim if learn(trials_of(edges), setup.grade) returns model
      and Study.of(model, setup, part) returns study {
    study is some(found)
      and (found.cheapest is not none
        or (setup.speed_step > 1 and every speed in found.range.slowest..=found.range.fastest {
          speed % setup.speed_step != 0
        }))
  }

  prove trials_of(edges).has(as_meant(worn))
  prove if learn(trials_of(edges), setup.grade) returns model { model.trials.has(as_meant(worn)) }
  prove if learn(trials_of(edges), setup.grade) returns model { model.knows(part.material) }
  prove if learn(trials_of(edges), setup.grade) returns model
      and Study.of(model, setup, part) returns some(study) {
    study.cheapest is not none or study.range.slowest % setup.speed_step != 0
  }
}

// The step changes no cost and no plan. The curves and the verdict are never given it.
pub proof fn a_step_changes_no_figure(
  model: Model,
  setup: Setup,
  speed_step: SpeedStep,
  jobs: [Job],
  order: Order,
  part: Job,
  speed: Int,
) {
  spec stepped = Setup { ..setup, speed_step }
  claim identical(cost_at(model, stepped, part, speed), cost_at(model, setup, part, speed))
  claim if Plan.of(model, setup, jobs, order) returns plan
      and Plan.of(model, stepped, jobs, order) returns other {
    identical(other, plan)
  }
}
