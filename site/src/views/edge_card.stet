// The edge that's in the machine: what it has cut, and how much of its life that took.
import icons { Icon }
import widgets/dialog
import widgets/toasts
import ../rules/advice { Adviser }
import ../rules/logbook { Job, Name, Tool }
import ../rules/model { Model }
import ../state
import ./ending_fields { Ending, EndingFields }
import ./gauge { Gauge, Insert }
import ./material { MaterialName }
import ./words

pub view EdgeCard(id: Int, tool: Tool, model: Model, materials: [Name], part: Job?) {
  // The tool as it stood when the dialog opened.
  var finishing: Tool? = none

  <section class="card edge" aria-labelledby="edge-title">
    <header class="heading">
      <h2 id="edge-title">"Edge in the machine"</h2>
      <button disabled={tool.current.is_empty()} on.click={@finishing = tool}>
        <Icon name={icons.refresh_cw}/>"Change edge"
      </button>
    </header>
    if model.materials().is_empty() {
      <FirstSteps/>
    } else {
      <LifeUsed tool={tool} model={model} materials={materials} part={part}/>
    }
    if tool.current.is_empty() {
      <p class="placeholder">"It hasn't cut anything yet. Log each job as you finish it."</p>
    } else {
      <JobList id={id} tool={tool} model={model} materials={materials}/>
    }
  </section>
  if @finishing is some(seen) {
    <ChangeDialog id={id} seen={seen} on.close={@finishing = none}/>
  }
}

view FirstSteps() {
  <div class="standing">
    <Insert used={0.0}/>
    <div>
      <h3>"Nothing learned yet"</h3>
      <p class="muted">
        "Log this edge's jobs, and press Change edge when it comes out. One worn edge gives a first "
        "estimate, and edges at other speeds sharpen it."
      </p>
    </div>
  </div>
}

view LifeUsed(tool: Tool, model: Model, materials: [Name], part: Job?) {
  adviser = Adviser(model, tool.current, tool.setup.caution)
  outlook = if part is some(next) { adviser.outlook([next]) } else { adviser.outlook([]) }

  <div class="standing">
    <Insert used={outlook.used}/>
    <dl class="figures">
      <div>
        <dt>"Life used"</dt>
        <dd id="used">{words.share_used(outlook.used, adviser.knows_history())}</dd>
      </div>
      <div>
        <dt>"Next part"</dt>
        <dd>
          if outlook.needed > 0.0 { "+{words.percent(outlook.needed)}" } else { "?" }
        </dd>
      </div>
      <div data-tip="About {tool.setup.caution.percent}% of edges wear out sooner than this.">
        <dt>"Limit"</dt>
        <dd>{words.percent(outlook.limit())}</dd>
      </div>
    </dl>
  </div>
  <Gauge jobs={tool.current} part={part} outlook={outlook} model={model} materials={materials}/>
}

view JobList(id: Int, tool: Tool, model: Model, materials: [Name]) {
  <ol class="jobs" aria-label="Jobs on this edge" tabindex="-1" follow={tool.current.size}>
    for position, job in tool.current key position {
      <li>
        <MaterialName material={job.material} materials={materials}/>
        <span class="muted cut">{words.cut(job, tool.setup)}</span>
        <strong class="share">
          if model.share(job) is some(share) { {words.percent(share)} } else { "unknown" }
        </strong>
        <button
          class="ghost icon small"
          aria-label="Remove job {position + 1}"
          on.click={state.change_tool(id, logged => logged.remove_job(position, job))}
        >
          <Icon name={icons.x}/>
        </button>
      </li>
    }
  </ol>
}

view ChangeDialog(id: Int, seen: Tool, on.close) {
  var ending = Ending.today()

  fn file_edge() {
    (outcome, day, note) = (@ending.outcome else return, @ending.day else return, @ending.note)
    opened = copy seen
    is_filed = state.change_tool(id, tool => tool.change_edge(opened, outcome, day, note.trim()))
    if not is_filed {
      toasts.show("This tool was changed in another tab, so nothing was filed.", kind: :warning)
    }

    on.close()
  }

  jobs = seen.current

  <dialog.AlertDialog aria-label="Change the edge" on.close={on.close()}>
    <form on.submit={file_edge()}>
      <h2>"Change the edge"</h2>
      <p>
        "It cut for {words.minutes(jobs.sum(job => job.total_minutes()))} in {jobs.size.with_noun("job", "jobs")}. "
        "If it ended partway through a part, log those minutes first."
      </p>
      <EndingFields ending={edit @ending}/>
      <footer>
        <button type="button" on.click={on.close()}>"Cancel"</button>
        <button class="primary" disabled={@ending.outcome is none}>"Start a fresh edge"</button>
      </footer>
    </form>
  </dialog.AlertDialog>
}
