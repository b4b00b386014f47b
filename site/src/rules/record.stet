// The most that any one edge has cut of each material.
import ./estimate { Estimate, Learned, cut_of, cuts_of }
import ./evidence { Trial }
import ./fitting
import ./logbook { Grade, Job, Name }
import ./taylor

// Equal work adds up a little differently by how it was logged, but by far less than this fraction.
const rounding = 1e-9

// How much of one material some jobs cut. It's a share of a life, which puts all speeds on a par.
pub fn amount_cut(learned: [Learned], curves: [F64], jobs: [Job], material: Str) -> F64 {
  taylor.share_of(curves, cuts_of(learned, jobs.filter(job => job.material == material)))
}

pub fn is_more(amount: F64, other: F64) -> Bool { amount > other * (1.0 + rounding) }

// Curves that put a material's speeds on a par, and the most that one edge cut by that measure.
pub data Yardstick { learned: List<Learned>, curves: List<F64>, most_cut: Map<Name, F64> }

pub fn Yardstick.of(trials: [Trial], learned: [Learned], curves: [F64]) -> Yardstick {
  claim identical(result.learned, learned) and identical(result.curves, curves)

  // Each amount is one that an edge really cut.
  claim every material, most in result.most_cut {
    any trial in trials {
      identical(most, amount_cut(learned, curves, trial.jobs, material))
    }
  }

  most_cut = Map.of(learned, known => {
    amounts = trials
      .filter(trial => trial.cuts(known.material))
      .map(trial => amount_cut(learned, curves, trial.jobs, known.material))
    (known.material, amounts.max() else panic("an edge wore out in it"))
  })

  Yardstick { learned, curves, most_cut }
}

// Whether some edge cut at least as much of a material as these jobs do.
pub fn Yardstick.covers(self, jobs: [Job], material: Str) -> Bool {
  @most_cut.get(material) is some(most)
    and not is_more(amount_cut(@learned, @curves, jobs, material), most)
}

fn Yardstick.minutes_at(self, material: Str, speed: Int) -> F64? {
  minute = try cut_of(@learned, material, speed, 1.0)
  (try @most_cut.get(material)) / taylor.share_of(@curves, [minute])
}

// A log that can't settle the split may give a curve that's far too steep, by which no amount seems
// much. So the handbook's n measures amounts too.
pub type Record { by_curve: Yardstick, by_handbook: Yardstick }

pub fn Record.of(trials: [Trial], best: Estimate, grade: Grade) -> Record {
  claim identical(result.by_curve, Yardstick.of(trials, best.learned, best.curves()))

  usual = fitting.usual_curves(best.learned.size, grade.usual_exponent)
  Record {
    by_curve: Yardstick.of(trials, best.learned, best.curves()),
    by_handbook: Yardstick.of(trials, best.learned, usual),
  }
}

// The record as minutes at one speed, by the yardstick that makes it least. A material with no
// curve has none.
pub fn Record.minutes_at(self, material: Str, speed: Int) -> F64? {
  min(try @by_curve.minutes_at(material, speed), try @by_handbook.minutes_at(material, speed))
}

// Whether these jobs cut more of a material than any edge has, by either yardstick.
pub fn Record.is_passed_by(self, jobs: [Job], material: Str) -> Bool {
  @by_curve.most_cut.has(material)
    and not (@by_curve.covers(jobs, material) and @by_handbook.covers(jobs, material))
}
