// A job as it stands in a form, where any field may still be blank.
import ./logbook { Job, Jobs, Minutes, Name, Parts, Speed, spell_like }

pub data JobDraft {
  material: Text = "",
  speed: Speed? = none,
  minutes: Minutes? = none,
  parts: Parts? = 1,
}

pub fn JobDraft.of(job: Job) -> JobDraft {
  JobDraft { material: job.material, speed: job.speed, minutes: job.minutes, parts: job.parts }
}

// One more part like the last job's.
pub fn JobDraft.following(last: Job?) -> JobDraft {
  JobDraft { ..JobDraft.of(last else return JobDraft {}), parts: 1 }
}

// One of the draft's parts, however many it has.
pub fn JobDraft.part(self, known: [Name]) -> Job? {
  Job { material: try spell_like(@material, known), speed: try @speed, minutes: try @minutes }
}

pub fn JobDraft.job(self, known: [Name]) -> Job? { Job { ..try @part(known), parts: try @parts } }

// Returns none unless every draft is complete. A new material is spelled as in its first row.
pub fn jobs_of(drafts: [JobDraft], known: [Name]) -> Jobs? {
  var jobs = List<Job>()
  for draft in drafts {
    jobs.push(try draft.job(known + jobs.map(job => job.material)))
  }

  Jobs.of(jobs)
}
