// Everything about the tool that's open.
import icons { Icon }
import widgets/dialog
import ../rules/job_draft { JobDraft }
import ../rules/logbook { Job, Setup, Tool, as_float, materials_of }
import ../rules/model { Model }
import ../rules/starting_job { starting_job }
import ../state
import ./edge_card { EdgeCard }
import ./history_card { HistoryCard }
import ./order_card { OrderCard }
import ./part_card { PartCard }
import ./setup_dialog { SetupDialog }
import ./speed_card { SpeedCard }
import ./words

pub view ToolPage(id: Int, tool: Tool, model: Model) {
  var draft = JobDraft.following(starting_job(model, tool))

  live logged = materials_of(tool.jobs())
  live materials = tool.materials()
  live part = @draft.part(@materials)

  fn fill_next_part(part: Job) {
    @draft = JobDraft.following(part)
    Window.focus("speed")
  }

  <div class="tool-page">
    <Heading id={id} setup={tool.setup}/>
    <div class="bench">
      <EdgeCard id={id} tool={tool} model={model} materials={@materials} part={@part}/>
      <PartCard id={id} tool={tool} model={model} materials={@materials} draft={edit @draft}/>
    </div>
    <OrderCard
      id={id}
      tool={tool}
      model={model}
      materials={@materials}
      next={@part}
      on.use={fill_next_part(value)}
      on.move={@draft = JobDraft.following(value)}
    />
    <SpeedCard
      tool={tool}
      model={model}
      materials={@logged}
      next={@part}
      on.use={fill_next_part(value)}
    />
    <HistoryCard id={id} tool={tool} model={model} materials={@materials}/>
  </div>
}

view Heading(id: Int, setup: Setup) {
  // The settings as they stood when their dialog opened.
  var editing: Setup? = none

  fn save(seen: Setup, changed: Setup) {
    if state.change_tool(id, tool => tool.change_setup(seen, changed)) { @editing = none }
  }

  action delete() {
    skip if running

    is_sure = await dialog.confirm(
      "Delete {setup.name}?",
      detail: "Its whole log goes with it.",
      accept: "Delete",
      is_destructive: true,
    )
    if is_sure { state.delete_tool(id) }
  }

  <header class="heading">
    <hgroup>
      <h1>{setup.name}</h1>
      <p id="setup">
        "{setup.grade.label} · {setup.caution.label} · "
        "{words.money(as_float(setup.edge_price), setup)} an edge · "
        "{words.money(as_float(setup.hourly_rate), setup)} an hour"
      </p>
    </hgroup>
    <button on.click={@editing = setup}><Icon name={icons.settings_2}/>"Settings"</button>
  </header>
  if @editing is some(seen) {
    <SetupDialog
      like={seen}
      is_new={false}
      is_outdated={setup != seen}
      on.save={save(seen, value)}
      on.delete={delete()}
      on.close={@editing = none}
    />
  }
}
