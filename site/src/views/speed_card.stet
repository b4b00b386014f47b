// What speed does in each material.
import widgets/tabs
import ../rules/logbook { Job, Name, Speed, Tool }
import ../rules/model { Model }
import ../rules/starting_job { starting_job_in }
import ../rules/study { Study }
import ../rules/warnings { Warnings }
import ./cost_chart { CostChart }
import ./life_chart { LifeChart }
import ./material { MaterialName, color_of }
import ./warning_notes { WarningNotes }
import ./words

// It follows the next part's material, until another is picked here.
pub view SpeedCard(tool: Tool, model: Model, materials: List<Name>, next: Job?, on.use: Job) {
  var picked: Name? = none

  live next_material = next?.material
  live shown = [@picked, @next_material, materials.first()]
    .filter_map(it => it)
    .first_where(name => materials.has(name))
  live part = if @shown == @next_material {
    next
  } else {
    starting_job_in(model, tool, @shown else "")
  }

  live study = if @part is some(costed) { Study.of(model, tool.setup, costed) } else { none }

  task follow_next_part {
    restart on @next_material

    @picked = none
  }

  fn use_speed(costed: Job, speed: Speed) {
    on.use(tool.convert(costed, speed) else panic("the chart converted it"))
  }

  if @shown is some(material) {
    <section class="card speed metal-{color_of(material, materials)}" aria-labelledby="speed-title">
      <header class="heading">
        <h2 id="speed-title">"What speed does"</h2>
        <tabs.Tabs
          id="materials"
          aria-label="Materials"
          items={materials}
          selected={material}
          on.select={@picked = value}
        >
          view label(name) { <MaterialName material={name} materials={materials}/> }
        </tabs.Tabs>
      </header>
      <tabs.Panel id="materials">
        if @study is some(study) {
          <Charts
            key="{material} {study.part.speed}"
            study={study}
            on.use={use_speed(study.part, value.speed)}
          />
        } else {
          <p class="placeholder">
            "There's no curve for {material} until an edge that has cut it wears out."
          </p>
        }
      </tabs.Panel>
    </section>
  }
}

view Charts(study: Study, on.use: Job) {
  var pointed_at: Int? = none

  live probe = (@pointed_at else study.part.speed).clamp(study.range.slowest, study.range.fastest)

  <div class="charts">
    <LifeChart study={study} probe={@probe} on.probe={@pointed_at = value}/>
    <CostChart study={study} probe={@probe} on.probe={@pointed_at = value} on.use={on.use(value)}/>
  </div>
  <div class="readout">
    <input
      type="range"
      aria-label="Speed to read off"
      disabled={study.range.is_one_speed()}
      min={study.range.slowest}
      max={study.range.fastest}
      value={@probe}
      on.input={@pointed_at = value}
    />
    <dl>
      <div><dt>"At"</dt><dd>{words.speed(@probe, study.setup)}</dd></div>
      <div><dt>"Typical life"</dt><dd>"{words.rough(study.life(@probe).typical)} min"</dd></div>
      <div><dt>"Change after"</dt><dd>"{words.rough(study.life(@probe).usable())} min"</dd></div>
      <div>
        <dt>"Cost of a part"</dt><dd>{words.money(study.cost(@probe).total(), study.setup)}</dd>
      </div>
    </dl>
    <WarningNotes warnings={Warnings.for_change_after(study, @probe)}/>
  </div>
}
