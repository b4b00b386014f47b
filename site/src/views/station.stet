// One tool's model, and the page that goes by it. Every tool has a station, open or not, so that
// its model is fitted once for both the rack and the page.
import ../rules/evidence
import ../rules/logbook { Tool }
import ../rules/model
import ../state
import ./rack_label { Standing }
import ./tool_page { ToolPage }

pub view Station(id: Int, tool: Tool, is_open: Bool, on.standing: Standing) {
  // It's fitted again only when the evidence changes, and not for each job.
  live trials = evidence.trials_of(tool.finished.values())
  live grade = tool.setup.grade
  live learned = model.learn(@trials, @grade)
  live standing = Standing.of(tool, @learned)

  task tell_the_rack {
    restart on @standing

    on.standing(@standing)
  }

  if is_open {
    <ToolPage key={state.restores} id={id} tool={tool} model={@learned}/>
  }
}
