// The form for copying in an old edge, or for correcting one.
import icons { Icon }
import router
import widgets/dialog
import widgets/toasts
import ../rules/job_draft { JobDraft, jobs_of }
import ../rules/logbook { Edge, Name, Setup, Tool }
import ../state
import ./ending_fields { Ending, EndingFields }
import ./material { MaterialField }
import ./outdated_alert { Outdated, OutdatedAlert }

const discard_question = "Discard what you've typed?"

// `tool` is as it stood when the form opened, and `correcting` is the number of one of its edges.
data Opening { id: Int, tool: Tool, correcting: Int? = none }

var opening: Opening? = none

pub fn open_to_add(id: Int, tool: Tool) { @opening = Opening { id, tool } }

pub fn open_to_correct(id: Int, tool: Tool, number: Int) {
  @opening = Opening { id, tool, correcting: number }
}

fn close() { @opening = none }

// It's drawn outside the tool's page, so that what's typed stays in sight if the tool goes.
pub view EdgeDialog() {
  if @opening is some(opened) {
    tool = state.tools.get(opened.id) else opened.tool
    outdated = what_changed(opened)
    if opened.correcting is some(number) {
      seen = opened.tool.finished[number]
      <EdgeForm
        title="Correct edge {number}"
        like={seen}
        tool={tool}
        outdated={outdated}
        on.save={correct(opened.id, number, seen, value)}
        on.delete={delete(opened.id, number, seen)}
        on.close={close()}
      />
    } else {
      <EdgeForm
        title="Add a past edge"
        tool={tool}
        outdated={outdated}
        on.save={add(opened.id, value)}
        on.close={close()}
      />
    }
  }
}

fn what_changed(opened: Opening) -> Outdated? {
  tool = state.tools.get(opened.id) else return :edges_tool(opened.tool.setup.name)
  number = try opened.correcting
  if tool.finished.get(number) != opened.tool.finished.get(number) { :edge } else { none }
}

// If one of these three is refused, the form stays open with what was typed.
fn add(id: Int, edge: Edge) {
  if state.add_edge(id, edge) { close() }
}

fn correct(id: Int, number: Int, seen: Edge, edge: Edge) {
  if state.change_tool(id, tool => tool.correct_edge(number, seen, edge)) { close() }
}

fn delete(id: Int, number: Int, seen: Edge) {
  if not state.change_tool(id, tool => tool.delete_edge(number, seen)) { return }
  toasts.show("Deleted edge {number}. Undo brings it back.")
  close()
}

// The form starts as the edge that it's `like`, which it offers to delete, or else starts blank.
view EdgeForm(
  title: Str,
  like: Edge? = none,
  tool: Tool,
  outdated: Outdated?,
  on.save: Edge,
  on.delete,
  on.close,
) {
  var drafts: List<JobDraft> = like?.jobs.map(JobDraft.of) else [JobDraft {}]
  var ending = like.map(Ending.of) else Ending.today()
  var is_incomplete = false
  var at_first = (@drafts, @ending)

  live has_entries = (@drafts, @ending) != @at_first
  live materials = tool.materials()

  task guard_entries {
    run while @has_entries

    await router.ask_before_leaving(discard_question)
  }

  // Escape also closes a material's suggestions, so it's easily pressed once too often.
  action escape() {
    skip if running

    if not @has_entries
        or await dialog.confirm(discard_question, accept: "Discard", decline: "Keep it") {
      await on.close()
    }
  }

  fn typed_edge() -> Edge? {
    jobs = try jobs_of(@drafts, @materials)
    Edge { jobs, outcome: try @ending.outcome, day: try @ending.day, note: @ending.note.trim() }
  }

  fn save() {
    if typed_edge() is some(edge) { on.save(edge) } else { @is_incomplete = true }
  }

  <dialog.AlertDialog class="roomy" aria-label={title} on.close={escape()}>
    <form on.submit={save()}>
      <h2>{title}</h2>
      <p>
        "List the jobs in the order that they were cut. The order matters, since an edge is taken "
        "to have got through its earlier jobs and ended in its last."
      </p>
      <JobRows drafts={edit @drafts} setup={tool.setup} materials={@materials}/>
      <EndingFields ending={edit @ending}/>
      if @is_incomplete {
        <p class="danger" role="alert">"Give each job a material, a speed and its minutes."</p>
      }
      if outdated is some(what) { <OutdatedAlert what={what}/> }
      <footer>
        if like is not none {
          <button type="button" class="ghost danger apart" on.click={on.delete()}>
            "Delete edge"
          </button>
        }
        <button type="button" on.click={on.close()}>"Cancel"</button>
        <button class="primary" disabled={@ending.outcome is none}>"Save edge"</button>
      </footer>
    </form>
  </dialog.AlertDialog>
}

view JobRows(edit drafts: List<JobDraft>, setup: Setup, materials: List<Name>) {
  <div class="job-rows">
    <div class="job-row muted" aria-hidden="true">
      <span>"Material"</span>
      <span>{setup.unit.label}</span>
      <span>"Minutes each"</span>
      <span>"Parts"</span>
    </div>
    for i in 0..@drafts.size {
      number = i + 1
      <div class="job-row">
        <JobField caption="Material">
          <MaterialField
            text={edit @drafts[i].material}
            label="Material of job {number}"
            materials={materials}
          />
        </JobField>
        <JobField caption={setup.unit.label}>
          <input
            aria-label="Speed of job {number}"
            inputmode="numeric"
            required
            value={edit @drafts[i].speed}
          />
        </JobField>
        <JobField caption="Minutes each">
          <input
            aria-label="Minutes of job {number}"
            inputmode="decimal"
            required
            value={edit @drafts[i].minutes}
          />
        </JobField>
        <JobField caption="Parts">
          <input
            aria-label="Parts of job {number}"
            inputmode="numeric"
            required
            value={edit @drafts[i].parts}
          />
        </JobField>
        <button
          type="button"
          class="ghost icon"
          aria-label="Drop job {number}"
          disabled={@drafts.size == 1}
          on.click={_ = @drafts.remove(i)}
        >
          <Icon name={icons.x}/>
        </button>
      </div>
    }
    <button type="button" class="small" on.click={@drafts.push(JobDraft {})}>
      "Add another job"
    </button>
  </div>
}

// On a phone, a job takes two lines, so each field has a caption in place of its column's.
view JobField(caption: Str, children: view()) {
  <div><span class="job-caption muted" aria-hidden="true">{caption}</span> children()</div>
}
