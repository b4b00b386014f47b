// The form for copying in an old edge, or for correcting one.
import icons { Icon }
import router
import widgets/dialog
import widgets/toasts
import ../rules/job_draft { JobDraft, jobs_of }
import ../rules/logbook { Edge, Name, Setup, Tool }
import ../state
import ./ending_fields { Ending, EndingFields }
import ./material { MaterialField }

const discard_question = "Discard what you've typed?"

// `tool` is as it stood when the form opened, and `original` is the edge that's being corrected,
// with its number.
data Opening { id: Int, tool: Tool, original: (Int, Edge)? }

var opening: Opening? = none

pub fn open(id: Int, tool: Tool, original: (Int, Edge)? = none) {
  @opening = Opening { id, tool, original }
}

// It's drawn outside the tool's page, so that what's typed stays in sight if the tool goes.
pub view EdgeDialog() {
  if @opening is some(opened) {
    tool = state.tools.get(opened.id) else opened.tool
    <EdgeForm
      id={opened.id}
      setup={tool.setup}
      materials={tool.materials()}
      original={opened.original}
      on.close={@opening = none}
    />
  }
}

view EdgeForm(id: Int, setup: Setup, materials: List<Name>, original: (Int, Edge)?, on.close) {
  var drafts: List<JobDraft> = if original is some((_, edge)) {
    edge.jobs.map(JobDraft.of)
  } else {
    [JobDraft {}]
  }

  var ending = if original is some((_, edge)) { Ending.of(edge) } else { Ending.today() }
  var is_incomplete = false
  var at_first = (@drafts, @ending)

  live has_entries = (@drafts, @ending) != @at_first
  live title = if original is some((number, _)) {
    "Correct edge {number}"
  } else {
    "Add a past edge"
  }

  task guard_entries {
    run while @has_entries

    await router.ask_before_leaving(discard_question)
  }

  // Escape also closes a material's suggestions, so it's easily pressed once too often.
  action escape() {
    skip if running

    if not @has_entries
        or await dialog.confirm(discard_question, accept: "Discard", decline: "Keep it") {
      await on.close()
    }
  }

  fn typed_edge() -> Edge? {
    jobs = try jobs_of(@drafts, materials)
    Edge { jobs, outcome: try @ending.outcome, day: try @ending.day, note: @ending.note.trim() }
  }

  fn save() {
    edge = typed_edge() else {
      @is_incomplete = true
      return
    }

    if original is some(before) { return correct(before.0, before.1, edge) }
    if state.add_edge(id, edge) { on.close() }
  }

  // If the correction is refused, the form stays open with what was typed.
  fn correct(number: Int, seen: Edge, edge: Edge) {
    if state.change_tool(id, tool => tool.correct_edge(number, seen, edge)) { on.close() }
  }

  fn delete(number: Int, seen: Edge) {
    if not state.change_tool(id, tool => tool.delete_edge(number, seen)) { return }
    toasts.show("Deleted edge {number}. Undo brings it back.")
    on.close()
  }

  <dialog.AlertDialog class="roomy" aria-label={@title} on.close={escape()}>
    <form on.submit={save()}>
      <h2>{@title}</h2>
      <p>
        "List the jobs in the order that they were cut. The order matters, since an edge is taken "
        "to have got through its earlier jobs and ended in its last."
      </p>
      <JobRows drafts={edit @drafts} setup={setup} materials={materials}/>
      <EndingFields ending={edit @ending}/>
      if @is_incomplete {
        <p class="danger" role="alert">"Give each job a material, a speed and its minutes."</p>
      }
      if not state.tools.has(id) {
        <p class="danger" role="alert">
          "This edge was for “{setup.name}”, which was deleted or replaced in another tab, so this "
          "form can't be saved."
        </p>
      } else if original is some((number, seen)) and logged_edge(id, number) != seen {
        <p class="danger" role="alert">
          "This edge was changed or deleted in another tab, so this form can't be saved. "
          "Cancel to see how it stands."
        </p>
      }
      <footer>
        if original is some((number, seen)) {
          <button type="button" class="ghost danger apart" on.click={delete(number, seen)}>
            "Delete edge"
          </button>
        }
        <button type="button" on.click={on.close()}>"Cancel"</button>
        <button class="primary" disabled={@ending.outcome is none}>"Save edge"</button>
      </footer>
    </form>
  </dialog.AlertDialog>
}

fn logged_edge(id: Int, number: Int) -> Edge? { (try state.tools.get(id)).finished.get(number) }

view JobRows(edit drafts: List<JobDraft>, setup: Setup, materials: List<Name>) {
  <div class="job-rows">
    <div class="job-row muted" aria-hidden="true">
      <span>"Material"</span>
      <span>{setup.unit.label}</span>
      <span>"Minutes each"</span>
      <span>"Parts"</span>
    </div>
    for i in 0..@drafts.size {
      number = i + 1
      <div class="job-row">
        <JobField caption="Material">
          <MaterialField
            text={edit @drafts[i].material}
            label="Material of job {number}"
            materials={materials}
          />
        </JobField>
        <JobField caption={setup.unit.label}>
          <input
            aria-label="Speed of job {number}"
            inputmode="numeric"
            required
            value={edit @drafts[i].speed}
          />
        </JobField>
        <JobField caption="Minutes each">
          <input
            aria-label="Minutes of job {number}"
            inputmode="decimal"
            required
            value={edit @drafts[i].minutes}
          />
        </JobField>
        <JobField caption="Parts">
          <input
            aria-label="Parts of job {number}"
            inputmode="numeric"
            required
            value={edit @drafts[i].parts}
          />
        </JobField>
        <button
          type="button"
          class="ghost icon"
          aria-label="Drop job {number}"
          disabled={@drafts.size == 1}
          on.click={_ = @drafts.remove(i)}
        >
          <Icon name={icons.x}/>
        </button>
      </div>
    }
    <button type="button" class="small" on.click={@drafts.push(JobDraft {})}>
      "Add another job"
    </button>
  </div>
}

// On a phone, a job takes two lines, so each field has a caption in place of its column's.
view JobField(caption: Str, children: view()) {
  <div><span class="job-caption muted" aria-hidden="true">{caption}</span> children()</div>
}
