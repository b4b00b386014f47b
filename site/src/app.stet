// The frame of the page: its bar, the rack of tools, and the tool that's open.
import icons { Icon }
import widgets/dialog
import widgets/tabs
import widgets/toasts
import widgets/tooltips
import ./rules/logbook { Setup }
import ./state
import ./views/backup_dialog { BackupDialog }
import ./views/edge_dialog { EdgeDialog }
import ./views/help_dialog { HelpDialog }
import ./views/move_notice { MoveNotice }
import ./views/rack_label { RackLabel, Standing }
import ./views/setup_dialog { SetupDialog }
import ./views/station { Station }

var is_adding = false

// How each tool's edge stands, as its station last said.
var standings = Map<Int, Standing>()

live open_tool = state.tools.get(state.open_id else 0)

view Page() {
  <TopBar/>
  <main>
    if state.is_unsaved {
      <p class="alert danger unsaved" role="alert">
        "The log couldn't be saved, perhaps because this browser's storage is full. Your latest "
        "changes are only in this tab, so download a backup before you close or reload it."
      </p>
    }
    if state.is_unreadable {
      <p class="alert danger" role="alert">
        "The log that's saved in this browser couldn't be read. Restore a backup if you have one."
      </p>
    }
    if state.open_id is some(open_id) {
      if @open_tool?.is_example == true { <ExampleNotice/> }
      <Rack open_id={open_id}/>
      <tabs.Panel id="tools">
        for id, tool in state.tools key id {
          <Station
            id={id}
            tool={tool}
            is_open={id == open_id}
            on.standing={@standings[id] = value}
          />
        }
      </tabs.Panel>
    } else {
      <Welcome/>
    }
  </main>
  if @is_adding {
    // A shop's rates and units seldom differ between its tools.
    <SetupDialog
      like={@open_tool?.setup else Setup { name: "New tool" }}
      is_new={true}
      on.save={
        state.add_tool(value)
        @is_adding = false
      }
      on.close={@is_adding = false}
    />
  }
  <EdgeDialog/>
  <MoveNotice/>
  <dialog.ConfirmDialog/>
  <toasts.ToastList/>
  <tooltips.Tooltips/>
}

view TopBar() {
  var shows_backup = false
  var shows_help = false

  <header class="top-bar">
    <span class="name"><img src="/insert.svg" alt=""/>"Cutting Edge Life Log"</span>
    <BarButton label="Undo" disabled={not state.can_undo} on.click={state.undo()}>
      <Icon name={icons.undo_2}/>
    </BarButton>
    <BarButton label="Redo" disabled={not state.can_redo} on.click={state.redo()}>
      <Icon name={icons.redo_2}/>
    </BarButton>
    <BarButton label="Backup" on.click={@shows_backup = true}><Icon name={icons.save}/></BarButton>
    <BarButton label="How it works" on.click={@shows_help = true}>
      <Icon name={icons.info}/>
    </BarButton>
  </header>
  if @shows_backup { <BackupDialog on.close={@shows_backup = false}/> }
  if @shows_help { <HelpDialog on.close={@shows_help = false}/> }
}

view BarButton(label: Str, children: view(), ...button) {
  <button class="ghost" aria-label={label} ...>
    children() <span class="wide-only">{label}</span>
  </button>
}

view ExampleNotice() {
  action remove() {
    skip if running

    detail = "Anything that you've logged on the example tools goes too. Your own tools stay."
    if await dialog.confirm("Remove the examples?", detail: detail, accept: "Remove") {
      state.remove_examples()
    }
  }

  <aside class="example">
    <p>
      <strong>"This is an example shop. "</strong>
      "Log a few parts and watch the advice change, or add a tool of your own."
    </p>
    <button class="small" on.click={remove()}>"Remove the examples"</button>
  </aside>
}

view Rack(open_id: Int) {
  <div class="rack">
    <tabs.Tabs
      id="tools"
      aria-label="Tools"
      items={state.tools.keys()}
      selected={open_id}
      on.select={state.open(value)}
    >
      view label(id) {
        if state.tools.get(id) is some(tool) and @standings.get(id) is some(standing) {
          <RackLabel name={tool.setup.name} standing={standing}/>
        }
      }
    </tabs.Tabs>
    <button class="ghost" aria-label="Add a tool" on.click={@is_adding = true}>
      <Icon name={icons.plus}/><span class="wide-only">"Add a tool"</span>
    </button>
  </div>
}

view Welcome() {
  <section class="welcome">
    <img src="/insert.svg" alt=""/>
    <h1>"Know when to change the edge"</h1>
    <p>
      "Log each job's material, speed and minutes, and how each edge ended. "
      "The page learns how speed shortens life, and tells you when to change and which speed costs least."
    </p>
    <div class="row">
      <button class="primary" on.click={@is_adding = true}>"Add a tool"</button>
      <button on.click={state.add_examples()}>"Show the examples"</button>
    </div>
  </section>
}
