// The saved log, the tool that's open, and Undo. Every change goes through `change`.
import json
import router
import storage
import extra/undo
import ./rules/logbook { Edge, Job, Setup, Tool }
import ./rules/place { Place, read_place }
import ./rules/shop { Shop }

const undo_steps = 100

var history = undo.History<Shop>.new(undo_steps)

// Undoing past another tab's change would erase it, so that clears the history. The slot's own
// notice of a failed save doesn't come back once it's dismissed, so the page draws `is_unsaved`.
live saved = storage.slot(
  "shop",
  first_shop(),
  area: :unsent,
  shows_notice: false,
  on.outside_change: @history.clear(),
)

// Each tab has its own, since it may stand beside its own machine.
live chosen =
  storage.slot("open tool", Place {}, from_text: read_place, area: :session, shows_notice: false)

// How many backups this tab has restored. Each starts its page over.
pub var restores = 0

pub live tools = @saved.value.tools

live here = @chosen.value.within(@saved.value)
pub live open_id = @here.id
pub live move = @here.move

pub live is_unreadable = @saved.is_unreadable
pub live is_unsaved = @saved.has_failed
pub live can_undo = @history.can_undo()
pub live can_redo = @history.can_redo()

task guard_unsaved {
  run while @is_unsaved

  await router.ask_before_leaving("Leave, and lose the changes that couldn't be saved?")
}

fn first_shop() -> Shop {
  var shop = Shop()
  shop.add_examples()
  shop
}

pub fn open(id: Int) { @chosen.set(Place { id }.within(@saved.value)) }

// Ends the notice of a move, once it's been seen, or if the person asked for it in this tab.
pub fn settle() { @chosen.set(Place { ..@here, move: none }) }

// A tool that opened for being first stays open, though another tab puts one before it.
task keep_open {
  restart on @here

  if @here != @chosen.value { @chosen.set(@here) }
}

// Returns what `make_change` does. A change that leaves the log as it was isn't a step for Undo.
fn change<R: Owned>(make_change: pure fn(edit Shop) -> R) -> ignorable R {
  (before, answer) = @saved.change(shop => {
    untouched = copy shop
    (untouched, make_change(edit shop))
  })

  if before != @saved.value { @history.record(before) }
  answer
}

// Returns false if the change is refused, by its rule or because the tool is gone. Every form goes
// by that answer.
pub fn change_tool(id: Int, rule: pure fn(edit Tool) -> Bool) -> ignorable Bool {
  change(shop => shop.change(id, rule))
}

// No rule refuses a job or a past edge, since they replace nothing.
pub fn log(id: Int, job: Job) {
  change_tool(id, tool => {
    tool.log(job)
    true
  })
}

pub fn add_edge(id: Int, edge: Edge) -> Bool {
  change_tool(id, tool => {
    tool.add_edge(edge)
    true
  })
}

pub fn add_tool(setup: Setup) {
  change(shop => shop.add(Tool(setup)))
  if @tools.keys().last() is some(newest) { open(newest) }
}

pub fn delete_tool(id: Int) {
  change(shop => shop.delete(id))
  settle()
}

pub fn add_examples() { change(shop => shop.add_examples()) }

pub fn remove_examples() {
  change(shop => shop.remove_examples())
  settle()
}

pub fn backup() -> Text { json.encode(@saved.value) }

pub fn restore(take backup: Shop) {
  change(shop => shop.replace_tools(backup))
  @restores += 1
}

pub fn undo() {
  var shop = copy @saved.value
  if @history.undo(edit shop) { go_to(shop) }
}

pub fn redo() {
  var shop = copy @saved.value
  if @history.redo(edit shop) { go_to(shop) }
}

// Opens a tool that differs, unless one is open, so that nothing is undone out of sight.
fn go_to(shop: Shop) {
  differing = shop.tools.keys().filter(id => shop.tools.get(id) != @tools.get(id))
  changed = differing.first_where(id => id == @open_id) else differing.first()

  // The slot's `set` would write over whatever another tab has saved.
  seen = copy @saved.value
  @saved.change(latest => if latest == seen { latest.go_back_to(shop) })
  if changed is some(id) { open(id) } else { settle() }
}
