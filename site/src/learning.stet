import ./rules/evidence
import ./rules/logbook { Tool }
import ./rules/model

// A tool's model. It's fitted again only when the evidence changes, and not for each job.
pub helper learning(tool: Tool) {
  live trials = evidence.trials_of(tool.finished.values())
  live grade = tool.setup.grade
  pub live learned = model.learn(@trials, @grade)
}
