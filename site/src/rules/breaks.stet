// Which edges that broke in the cut broke early, and so say nothing about wear.
import ./estimate { Estimate, cuts_of, estimate }
import ./evidence { Trial }
import ./logbook { Grade }
import ./record { Yardstick, amount_cut, is_more }
import ./taylor

// A break before this share of a typical life is taken for a flawed edge, and not for wear. It's
// half to the nearest percent, so that the fit's last digits can't make an exact half early.
const early_share = 0.495

// What the sound edges show, which are those that wore out or were removed still good. So no break
// has a say in whether it or another was early.
pub data Judge { estimate: Estimate, yardstick: Yardstick }

pub fn judge_among(trials: [Trial], grade: Grade) -> Judge {
  // No break is early that got further in its last material than every sound edge did.
  claim every trial in trials {
    if result.finds_early(trial) { was_matched(trial, trials, result) }
  }

  sound = trials.filter(trial => not trial.is_break)
  best = estimate(sound, grade)
  judge = Judge { estimate: best, yardstick: Yardstick.of(sound, best.learned, best.curves()) }
  prove every trial in trials {
    if judge.finds_early(trial) { was_matched(trial, trials, judge) }
  } by {
    matched_if_early(trial, trials, judge)
  }

  judge
}

pub fn Judge.finds_early(self, trial: Trial) -> Bool {
  if not trial.is_break { return false }
  cuts = cuts_of(@estimate.learned, trial.jobs)
  is_short =
    cuts.size == trial.jobs.size and taylor.share_of(@estimate.curves(), cuts) < early_share

  // Beyond what any edge has cut, the curve is a guess, and the break may be all of a short life.
  is_short and trial.jobs.last() is some(last) and @yardstick.covers(trial.jobs, last.material)
}

// Whether an edge that didn't break cut as much of the material that this one ended in.
pub spec fn was_matched(trial: Trial, trials: [Trial], judge: Judge) -> Bool {
  opaque

  last = trial.jobs.last() else return false
  any other in trials {
    not other.is_break
      and not is_more(
        amount_cut(judge.estimate.learned, judge.estimate.curves(), trial.jobs, last.material),
        amount_cut(judge.estimate.learned, judge.estimate.curves(), other.jobs, last.material),
      )
  }
}

proof fn matched_if_early(trial: Trial, trials: [Trial], judge: Judge) {
  require identical(judge.yardstick.learned, judge.estimate.learned)
  require identical(judge.yardstick.curves, judge.estimate.curves())
  require every material, most in judge.yardstick.most_cut {
    any other in trials {
      not other.is_break
        and identical(
          most,
          amount_cut(judge.estimate.learned, judge.estimate.curves(), other.jobs, material),
        )
    }
  }

  claim if judge.finds_early(trial) { was_matched(trial, trials, judge) }
}

pub spec fn counted_by(judge: Judge, trials: [Trial]) -> [Trial] {
  trials.filter(trial => not judge.finds_early(trial))
}
