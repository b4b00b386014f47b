// All that's known about one material that has a curve, for the charts to read without asking
// again each time whether there is one.
import ./economy { Cost }
import ./evidence { SpeedRange }
import ./life { Life }
import ./logbook { Job, Setup, Speed }
import ./model { Model }

// `part` is the one that's costed, and says which material this is. There's no `cheapest` if the
// range has no round speed.
pub type Study {
  pub readonly model: Model,
  pub readonly setup: Setup,
  pub readonly part: Job,
  pub readonly range: SpeedRange,
  pub readonly cheapest: Speed?,
}
  claim if @cheapest is some(speed) { @range.has(speed) }

pub fn Study.of(model: Model, setup: Setup, part: Job) -> Study? {
  spec was_cut = any trial in model.trials { trial.cuts(part.material) }
  claim (result is not none) == (model.knows(part.material) and was_cut)
  claim if result is some(study) {
    identical(study.model, model) and study.setup == setup and study.part == part
  }

  claim if result is some(study) {
    study.cheapest == economy.cheapest_speed(model, setup, part)
      and study.range == evidence.tried_speeds(model.trials, part.material)
  }

  if not model.knows(part.material) { return none }
  Study {
    model,
    setup,
    part,
    range: try evidence.tried_speeds(model.trials, part.material),
    cheapest: economy.cheapest_speed(model, setup, part),
  }
}

pub fn Study.life(self, speed: Int) -> Life {
  @model.life(@part.material, speed, @setup.caution) else panic("a study has a curve")
}

pub fn Study.cost(self, speed: Int) -> Cost {
  economy.cost_at(@model, @setup, @part, speed) else panic("a study has a curve")
}

pub fn Study.exponent(self) -> F64 {
  @model.exponent(@part.material) else panic("a study has a curve")
}

// The share of its life that an edge loses by cutting a tenth faster.
pub fn Study.loss_at_tenth_faster(self) -> F64 { 1.0 - F64(1.1).pow(-1.0 / @exponent()) }
