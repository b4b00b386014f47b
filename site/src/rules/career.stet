// What the order of an edge's jobs says: it got through the earlier ones, and ended in its last.
//
// So the length of the last job wasn't chosen, but came from the edge. If every edge cuts the same
// batch first, that length differs only because edges do. Read as different mixes of work, such
// edges would seem to show how the wear was split, and more surely the more of them there were.
import ./evidence { Lesson }
import ./fitting { Fit, Sample }
import ./taylor { Cut, share_of }

// Work is comfortably within an edge's life if it ends this many scatters short of a typical one.
const comfort = 2.0

// This many edges make a batch safe at any caution. More would only promise work beyond it.
const most_batches_counted = 4

// An edge's work in order. Cuts in a row at one speed in one material are one job.
pub type Career { earlier: List<Cut>, last: Cut, lesson: Lesson }

// Returns none if there are no cuts.
pub fn Career.of(cuts: [Cut], lesson: Lesson) -> Career? {
  var jobs = List<Cut>()
  for cut in cuts {
    if jobs.last() is some(job) and job.material == cut.material and job.ln_speed == cut.ln_speed {
      jobs[jobs.size - 1].minutes += cut.minutes
    } else {
      jobs.push(cut)
    }
  }

  // Minutes are logged in hundredths, so this makes parts add up to exactly what a batch does.
  for edit job in jobs { job.minutes = job.minutes.round_to(2) }
  last = try jobs.pop()
  Career { earlier: jobs, last, lesson }
}

fn Career.cuts(self) -> List<Cut> { @earlier + [@last] }

// The best fit, and what its rivals must answer to. `batches` is work that worn edges got through.
pub data Reading { fit: Fit, samples: List<Sample>, batches: List<Sample> }

// The first fit takes each edge as it was logged. It finds how long a last job usually runs, but
// it also reads a split into how evenly or unevenly those lengths fall, which the log can't bear
// out. So the edges that were sure to reach their last job are fitted again, as luck alone.
pub fn read_edges(careers: [Career], usual: [F64]) -> Reading {
  logged = careers.map(career => career.as_logged())
  first = fitting.fit(logged, usual)
  (sure, others) = split_by_sureness(careers, first)
  if sure.is_empty() { return Reading { fit: first, samples: logged, batches: [] } }

  rest = others.map(career => career.as_logged())
  batches = heaviest_batches(sure.filter(career => career.lesson == :whole_life), first.curves)

  // An edge's luck depends on the split, so the split is found first, and then the scatter.
  rough = rest + sure.map(career => career.as_luck(first.curves, first.curves))
  split = fitting.refit(rough + batches, usual, first.scatter)
  samples = rest + sure.map(career => career.as_luck(first.curves, split))

  // A batch bounds the split from one side only, so it doesn't count toward how well that's known.
  fit = fitting.fit(samples + batches, usual).resting_on(samples)

  // As luck, a good edge that came out early no longer shows all of its earlier jobs.
  survived = sure.filter(career => career.lesson == :at_least).map(career => career.batch())
  Reading { fit, samples: samples + survived, batches }
}

// An edge was sure to reach its last job if the earlier ones were comfortably within a life, and
// no edge wore out on so little. A good edge counts if such edges wore out in its last material.
fn split_by_sureness(careers: [Career], first: Fit) -> (List<Career>, List<Career>) {
  worn = careers.filter(career => career.lesson == :whole_life)
  shortest_life = worn.map(career => share_of(first.curves, career.cuts())).min() else 0.0
  safe = min(shortest_life, (-comfort * first.scatter).exp())
  endings = Set.of(worn.filter(it => it.starts_within(safe, first)).map(it => it.last.material))

  var sure = List<Career>(), others = List<Career>()
  for career in careers {
    is_sure = career.starts_within(safe, first) and endings.has(career.last.material)
    if is_sure { sure.push(career) } else { others.push(career) }
  }

  (sure, others)
}

fn Career.starts_within(self, share: F64, fit: Fit) -> Bool {
  not @earlier.is_empty() and share_of(fit.curves, @earlier) < share
}

fn Career.batch(self) -> Sample { Sample { cuts: @earlier, lesson: :at_least } }

fn Career.as_logged(self) -> Sample {
  is_fatal = @lesson == :whole_life and not @earlier.is_empty()
  Sample { cuts: @cuts(), lesson: @lesson, fatal: if is_fatal { some(@last) } else { none } }
}

// The work that a typical edge would have done after the same earlier jobs, by the `first` curves,
// all scaled to this edge's share by the `latest`. Edges with one batch then have one mix.
fn Career.as_luck(self, first: [F64], latest: [F64]) -> Sample {
  minutes = @last.minutes * (1.0 - share_of(first, @earlier)) / share_of(first, [@last])
  typical = @earlier + [Cut { ..@last, minutes }]
  luck = share_of(latest, @cuts()) / share_of(latest, typical)
  Sample { cuts: typical.map(cut => Cut { ..cut, minutes: cut.minutes * luck }), lesson: @lesson }
}

// For each material that these edges ended in, the most work that one got through before it.
fn heaviest_batches(worn: [Career], curves: [F64]) -> List<Sample> {
  var batches = List<Sample>()
  for material in Set.of(worn.map(career => career.last.material)) {
    alike = worn.filter(career => career.last.material == material)
    heaviest = alike.max_by(career => share_of(curves, career.earlier).ordered_bits())
      else panic("an edge ended in it")
    batches.push(Sample { ..heaviest.batch(), count: min(alike.size, most_batches_counted) })
  }

  batches
}
