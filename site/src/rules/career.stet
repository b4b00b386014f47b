// What the order of an edge's jobs says: it got through the earlier ones, and ended in its last.
//
// So the length of the last job wasn't chosen, but came from the edge. If every edge cuts the same
// batch first, that length differs only because edges do. Read as different mixes of work, such
// edges would seem to show how the wear was split, and more surely the more of them there were.
import ./evidence { Lesson }
import ./fitting { Fit, Sample }
import ./taylor { Cut, share_of }

// Work is comfortably within an edge's life if it ends this many scatters short of a typical one.
const comfort = 2.0

// This many edges make a batch safe at any caution. More would only promise work beyond it.
const most_batches_counted = 4

// An edge's work in order. Cuts in a row at one speed in one material are one job.
pub type Career { earlier: List<Cut>, last: Cut, pub readonly lesson: Lesson }

// Returns none if there are no cuts.
pub fn Career.of(cuts: [Cut], lesson: Lesson) -> Career? {
  claim (result is none) == cuts.is_empty()
  claim if result is some(career) {
    career.lesson == lesson and career.last.material == cuts[cuts.size - 1].material
  }

  var jobs = List<Cut>()
  for cut in cuts {
    if jobs.last() is some(job) and job.material == cut.material and job.ln_speed == cut.ln_speed {
      jobs[jobs.size - 1].minutes += cut.minutes
    } else {
      jobs.push(cut)
    }
  }

  // Minutes are logged in hundredths, so this makes parts add up to exactly what a batch does.
  for edit job in jobs { job.minutes = job.minutes.round_to(2) }
  last = try jobs.pop()
  Career { earlier: jobs, last, lesson }
}

fn Career.cuts(self) -> List<Cut> { @earlier + [@last] }

// The best fit, and what its rivals must answer to. `batches` is work that worn edges got through.
pub data Reading { fit: Fit, samples: List<Sample>, batches: List<Sample> }

// All that a sample has to keep of its edge. Its minutes may be scaled, as `as_luck` does.
spec data Outline { lesson: Lesson, count: Int, work: [(Size, F64)] }

spec fn work_in(cuts: [Cut]) -> [(Size, F64)] { cuts.map(cut => (cut.material, cut.ln_speed)) }

spec fn edge_outline(career: Career) -> Outline {
  Outline { lesson: career.lesson, count: 1, work: work_in(career.earlier + [career.last]) }
}

spec fn sample_outline(sample: Sample) -> Outline {
  Outline { lesson: sample.lesson, count: sample.count, work: work_in(sample.cuts) }
}

// Each of these says no more than that an edge got through its earlier jobs.
spec fn are_batches(samples: [Sample], careers: [Career]) -> Bool {
  every sample in samples {
    sample.lesson == :at_least and any career in careers { identical(sample.cuts, career.earlier) }
  }
}

// Each of these has an edge's last material and speed, and that edge's own lesson.
spec fn are_last_jobs(samples: [Sample], careers: [Career]) -> Bool {
  every sample in samples {
    any career in careers {
      sample.lesson == career.lesson and identical(work_in(sample.cuts), work_in([career.last]))
    }
  }
}

// Each edge is there once, with its own lesson, and nothing else is there but batches. So a good
// edge is never a whole life, and a worn one is never dropped or counted twice.
spec fn is_true_to(samples: [Sample], careers: [Career]) -> Bool {
  samples.size >= careers.size
    and is_permutation(samples[..careers.size].map(sample_outline), careers.map(edge_outline))
    and are_batches(samples[careers.size..], careers)
}

// The same, with no batches.
spec fn is_each_once(samples: [Sample], careers: [Career]) -> Bool {
  samples.size == careers.size
    and is_permutation(samples.map(sample_outline), careers.map(edge_outline))
}

proof fn with_batches(careers: [Career], samples: [Sample], batches: [Sample]) {
  require is_each_once(samples, careers) and are_batches(batches, careers)
  claim is_true_to(samples + batches, careers)
}

// The first fit takes each edge as it was logged. It finds how long a last job usually runs, but
// it also reads a split into how evenly or unevenly those lengths fall, which the log can't bear
// out. So the edges that were sure to reach their last job are fitted again, as luck alone.
pub fn read_edges(careers: [Career], usual: [F64]) -> Reading {
  claim before fitting.fit_curves_and_scatter(given, _) { is_true_to(given, careers) }
  claim before fitting.fit_curves_only(given, _, _) { is_true_to(given, careers) }
  claim before fitting.with_powers_of(given, _) { are_last_jobs(given, careers) }
  claim is_true_to(result.samples, careers) and are_batches(result.batches, careers)

  as_logged = careers.map(career => career.as_logged())
  first = fitting.fit_curves_and_scatter(as_logged, usual)
  again = Rereading.of(careers, first)
    else return Reading { fit: first, samples: as_logged, batches: [] }

  // An edge's luck depends on the split, so the split is found first, and then the scatter.
  believed = again.believe_powers(usual)
  split = again.find_split(believed)
  again.find_scatter(believed, split)
}

// The edges, sorted by the `first` fit into those that were `sure` to reach their last job, and the
// others. `batches` and `precedents` come from the sure edges that wore out.
type Rereading {
  careers: [Career],
  first: read Fit,
  sure: List<Career>,
  others: List<Career>,
  batches: List<Sample>,
  precedents: Precedents,
}
  claim is_permutation(@others + @sure, @careers)
  claim are_batches(@batches, @careers)

// Returns none if no edge was sure, since there's then nothing to read again.
fn Rereading.of(careers: [Career], first: Fit) -> Rereading? {
  claim if result is some(again) { identical(again.careers, careers) }

  (sure, others) = split_by_sureness(careers, first)
  if sure.is_empty() { return none }
  worn = sure.filter(career => career.lesson == :whole_life)
  (batches, precedents) = (heaviest_batches(worn, first.curves), precedents_of(worn))
  Rereading { careers, first, sure, others, batches, precedents }
}

// As luck, a last job that's called harmless agrees with any power of speed. So if its lengths
// dispute the handbook's, believing the handbook would be a reason to call it that.
fn Rereading.believe_powers(self, usual: [F64]) -> List<F64> {
  fitting.with_powers_of(last_jobs_alone(@sure, @first.curves, @precedents), usual)
}

// Returns curves that say how the wear was split, with each edge's luck taken from the first fit.
fn Rereading.find_split(self, believed: [F64]) -> List<F64> {
  edges = @edges_by(@first.curves)
  fitting.fit_curves_only(edges + @batches, believed, @first.scatter)
}

// The last fit, with each edge's luck taken from the `split` curves.
fn Rereading.find_scatter(self, believed: [F64], split: [F64]) -> Reading {
  claim is_true_to(result.samples, @careers) and are_batches(result.batches, @careers)

  (edges, good_batches) = (@edges_by(split), @good_edges_batches())
  proof with_batches(@careers, edges, @batches)

  // A batch bounds the split from one side only, so it doesn't count toward how well that's known.
  fit = fitting.fit_curves_and_scatter(edges + @batches, believed).resting_on(edges)
  Reading { fit, samples: edges + good_batches, batches: @batches }
}

// A sample for each edge. The sure ones come last, and are read as luck by these curves.
fn Rereading.edges_by(self, curves: [F64]) -> List<Sample> {
  claim is_each_once(result, @careers)

  as_logged = @others.map(career => career.as_logged())
  samples = as_logged + @sure.map(career => career.reread(@first.curves, curves, @precedents))
  prove identical(samples.map(sample_outline), (@others + @sure).map(edge_outline))
  proof permutation_map(@others + @sure, @careers, edge_outline)
  samples
}

// As luck, a good edge that came out early no longer shows all of its earlier jobs. These do.
fn Rereading.good_edges_batches(self) -> List<Sample> {
  claim are_batches(result, @careers)

  @sure.filter(career => career.lesson == :at_least).map(career => career.batch())
}

// An edge was sure to reach its last job if the earlier ones were comfortably within a life, and
// no edge wore out on so little. A good edge counts if such edges wore out in its last material.
fn split_by_sureness(careers: [Career], first: Fit) -> (List<Career>, List<Career>) {
  claim is_permutation(result.1 + result.0, careers)

  worn = careers.filter(career => career.lesson == :whole_life)
  shortest_life = worn.map(career => share_of(first.curves, career.cuts())).min() else 0.0
  safe = min(shortest_life, (-comfort * first.scatter).exp())
  endings = Set.of(worn.filter(it => it.starts_within(safe, first)).map(it => it.last.material))

  var sure = List<Career>(), others = List<Career>()
  for career in careers {
    is_sure = career.starts_within(safe, first) and endings.has(career.last.material)
    if is_sure { sure.push(career) } else { others.push(career) }
  }

  (sure, others)
}

fn Career.starts_within(self, share: F64, fit: Fit) -> Bool {
  not @earlier.is_empty() and share_of(fit.curves, @earlier) < share
}

// How long edges would have lasted on their last jobs alone. That depends on the split, but how it
// differs between speeds after one batch doesn't. So only the commonest materials are compared.
fn last_jobs_alone(sure: [Career], first: [F64], precedents: Precedents) -> List<Sample> {
  claim are_last_jobs(result, sure)

  sure.filter(career => precedents.is_commonest(career.materials())).map(career => {
    minutes = career.last.minutes / (1.0 - share_of(first, career.earlier))
    Sample { cuts: [Cut { ..career.last, minutes }], lesson: career.lesson }
  })
}

fn Career.batch(self) -> Sample { Sample { cuts: @earlier, lesson: :at_least } }

fn Career.as_logged(self) -> Sample {
  claim identical(sample_outline(result), edge_outline(self))
  claim identical(result.cuts, @earlier + [@last])

  is_fatal = @lesson == :whole_life and not @earlier.is_empty()
  Sample { cuts: @cuts(), lesson: @lesson, fatal: if is_fatal { some(@last) } else { none } }
}

// As luck, an edge may be given minutes that it never cut. For a good edge, that's only harmless
// if worn edges have shown how much of such work an edge takes.
fn Career.reread(self, first: [F64], latest: [F64], precedents: Precedents) -> Sample {
  claim identical(sample_outline(result), edge_outline(self))

  // A good edge gets more of an earlier job than it cut only if worn edges bracket its last speed.
  claim every i, cut in @earlier {
    if @lesson == :at_least and result.cuts[i].minutes > cut.minutes >= 0.0 {
      precedents.ln_speeds.get(@materials()) is some(speeds)
        and (any slower in speeds { slower <= @last.ln_speed })
        and (any faster in speeds { faster >= @last.ln_speed })
    }
  }

  if @lesson == :whole_life or precedents.cover(self) { return @as_luck(first, latest) }
  @as_typical(first, min(1.0, @last.minutes / @typical_last(first).minutes))
}

// A typical edge's work, scaled to this edge's share by the `latest` curves.
fn Career.as_luck(self, first: [F64], latest: [F64]) -> Sample {
  claim identical(sample_outline(result), edge_outline(self))

  typical = @earlier + [@typical_last(first)]
  @as_typical(first, share_of(latest, @cuts()) / share_of(latest, typical))
}

// The work that a typical edge would have done after the same earlier jobs, by the `first` curves,
// all scaled alike. Edges with one batch then have one mix.
fn Career.as_typical(self, first: [F64], scale: F64) -> Sample {
  claim identical(sample_outline(result), edge_outline(self))
  claim every i, cut in @earlier { identical(result.cuts[i].minutes, cut.minutes * scale) }
  claim every i, cut in @earlier {
    if result.cuts[i].minutes > cut.minutes >= 0.0 { scale > 1.0 }
  }

  typical = @earlier + [@typical_last(first)]
  Sample { cuts: typical.map(cut => Cut { ..cut, minutes: cut.minutes * scale }), lesson: @lesson }
}

fn Career.typical_last(self, first: [F64]) -> Cut {
  minutes = @last.minutes * (1.0 - share_of(first, @earlier)) / share_of(first, [@last])
  Cut { ..@last, minutes }
}

// The materials of an edge's earlier jobs, in no matter what order, and that of its last.
data Materials { earlier: List<Size>, last: Size }

fn Career.materials(self) -> Materials {
  earlier = Set.of(@earlier.map(cut => cut.material)).keys().sorted()
  Materials { earlier, last: @last.material }
}

// The speeds at which edges wore out, by the materials that they cut.
data Precedents { ln_speeds: Map<Materials, List<F64>> }

fn precedents_of(worn: [Career]) -> Precedents {
  var ln_speeds = Map<Materials, List<F64>>()
  for career in worn {
    ln_speeds.get_or_insert(career.materials(), []).push(career.last.ln_speed)
  }

  Precedents { ln_speeds }
}

// Whether as many edges wore out on these materials as on any others that end in the same one.
fn Precedents.is_commonest(self, materials: Materials) -> Bool {
  count = @ln_speeds.get(materials)?.size else 0
  @ln_speeds.all(
    (other, speeds) => other == materials or other.last != materials.last or speeds.size <= count
  )
}

// Whether edges that cut the same materials wore out both as slowly as this one ended and as fast.
fn Precedents.cover(self, career: Career) -> Bool {
  speeds = @ln_speeds.get(career.materials()) else return false
  speeds.any(speed => speed <= career.last.ln_speed)
    and speeds.any(speed => speed >= career.last.ln_speed)
}

// For each material that these edges ended in, the most work that one got through before it.
fn heaviest_batches(worn: [Career], curves: [F64]) -> List<Sample> {
  claim are_batches(result, worn)

  var batches = List<Sample>()
  for material in Set.of(worn.map(career => career.last.material)) {
    alike = worn.filter(career => career.last.material == material)
    heaviest = alike.max_by(career => share_of(curves, career.earlier).ordered_bits())
      else panic("an edge ended in it")
    batches.push(Sample { ..heaviest.batch(), count: min(alike.size, most_batches_counted) })
  }

  batches
}
