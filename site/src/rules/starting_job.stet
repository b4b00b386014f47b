// The job that a form or a chart starts with, until someone describes the next part.
import ./logbook { Job, Tool }
import ./model { Model }

pub fn starting_job(model: Model, tool: Tool) -> Job? { candidates(model, tool).last() }

pub fn starting_job_in(model: Model, tool: Tool, material: Str) -> Job? {
  candidates(model, tool).last_where(job => job.material == material)
}

// The jobs of the counted edges and of the one in the machine, oldest first. A collision or an
// early break cuts a job short, and may have come of its speed.
fn candidates(model: Model, tool: Tool) -> List<Job> {
  counted = tool.finished.values().filter(edge => model.counts(edge))
  counted.flat_map(edge => edge.jobs) + tool.current
}
