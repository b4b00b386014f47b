// The form for the next part, which also logs it once it's been cut.
import widgets/toasts
import ../rules/job_draft { JobDraft }
import ../rules/logbook { Job, Name, Speed, Tool }
import ../rules/model { Model }
import ../rules/starting_job { starting_job_in }
import ../state
import ./material { MaterialField }
import ./verdict { VerdictBox }
import ./words

pub view PartCard(id: Int, tool: Tool, model: Model, materials: List<Name>, edit draft: JobDraft) {
  fn log() {
    job = @draft.job(materials) else return toasts.show("Name the material.", kind: :warning)
    state.log(id, job)
    @draft = JobDraft.following(job)
  }

  fn slow_down(part: Job, speed: Speed) {
    slowed = tool.convert(part, speed) else panic("the verdict converted it")
    (@draft.speed, @draft.minutes) = (slowed.speed, slowed.minutes)
  }

  <section class="card part" aria-labelledby="part-title">
    <header class="heading"><h2 id="part-title">"Next part"</h2></header>
    <form on.submit={log()}>
      <PartFields draft={edit @draft} tool={tool} model={model} materials={materials}/>
      <div role="status">
        if @draft.part(materials) is some(part) {
          <VerdictBox
            tool={tool}
            model={model}
            part={part}
            on.slow_down={slow_down(part, value.speed)}
          />
        } else {
          <div class="verdict">
            <p>"Describe the next part to see whether this edge should finish it."</p>
          </div>
        }
      </div>
      <div class="log">
        <label>"Parts cut" <input inputmode="numeric" required value={edit @draft.parts}/></label>
        <button class="primary" id="log">
          if @draft.job(materials) is some(job) {
            "Log {words.minutes(job.total_minutes())} on this edge"
          } else {
            "Log it on this edge"
          }
        </button>
      </div>
      // On a phone, the list of jobs is out of sight.
      <small class="muted narrow-only">
        "This edge has {tool.current.size.with_noun("job", "jobs")} logged."
      </small>
    </form>
  </section>
}

view PartFields(edit draft: JobDraft, tool: Tool, model: Model, materials: List<Name>) {
  fn recall(material: Str) {
    if starting_job_in(model, tool, material) is some(last) { @draft = JobDraft.following(last) }
  }

  // Someone who presses Enter here is asking about the part, and may not have cut it.
  <div class="stack" on.keydown={if event.key == "Enter" { event.prevent_default() }}>
    <label>
      "Material"
      <MaterialField
        text={edit @draft.material}
        label="Material"
        materials={materials}
        on.pick={recall(value)}
      />
    </label>
    <div class="fields">
      <label>
        "Speed, {tool.setup.unit.label}"
        <input inputmode="numeric" id="speed" required value={edit @draft.speed}/>
      </label>
      <label>
        "Minutes in the cut" <input inputmode="decimal" required value={edit @draft.minutes}/>
      </label>
    </div>
  </div>
}
