// All that's saved: every tool, under an id that's never given to another. Tabs and their forms
// know a tool by it.
import json { Json }
import ./example
import ./logbook { Tool }

pub type Shop { pub readonly tools: Map<Int, Tool> = Map(), pub readonly last_id: Int = 0 }
  claim every id, _ in @tools { id <= @last_id }

pub Shop is Json

pub fn Shop.new() -> Shop { Shop {} }

pub fn Shop.add(edit self, tool: Tool) -> ignorable Int {
  claim not old @tools.has(result) and @tools.get(result) == tool
  claim every id, other in old @tools { @tools.get(id) == other }
  claim identical(@tools.values(), old @tools.values() + [tool]) and result > old @last_id

  @last_id += 1
  @tools[@last_id] = tool
  @last_id
}

// Returns the rule's answer, which is false if it refuses the change. Any change to a tool that has
// been deleted is refused too.
pub fn Shop.change(edit self, id: Int, rule: pure fn(edit Tool) -> Bool) -> Bool {
  claim old @tools.has(id) or not result
  claim @tools.has(id) == old @tools.has(id)
  claim every other: Int {
    other == id or identical(@tools.get(other), old @tools.get(other))
  }

  if edit @tools.get(id) is some(tool) { rule(edit tool) } else { false }
}

pub fn Shop.delete(edit self, id: Int) {
  claim not @tools.has(id) and @last_id == old @last_id
  claim every other: Int {
    other == id or identical(@tools.get(other), old @tools.get(other))
  }

  @tools.retain((other, _) => other != id)
}

pub fn Shop.add_examples(edit self) {
  claim every id, tool in old @tools { @tools.get(id) == tool }

  for tool in example.tools() { @add(tool) }
}

pub fn Shop.remove_examples(edit self) {
  claim every id, tool in old @tools { tool.is_example or @tools.get(id) == tool }
  claim every id, tool in @tools { not tool.is_example and old @tools.get(id) == tool }

  @tools.retain((_, tool) => not tool.is_example)
}

pub fn Shop.ids_named(self, name: Str) -> List<Int> {
  claim every id in result { @tools.get(id)?.setup.name == name }
  claim every id, tool in @tools { tool.setup.name != name or result.has(id) }

  @tools.keys().filter(id => @tools[id].setup.name == name)
}

// A restored tool is taken for the one that had its name, unless either log has several of those.
pub fn Shop.replace_tools(edit self, backup: Shop) {
  claim identical(@tools.values(), backup.tools.values())

  // Neither a tab nor its open form comes to a tool of another name in place of the one it showed.
  claim every id, tool in @tools {
    id > old @last_id or old @tools.get(id)?.setup.name == tool.setup.name
  }

  before = copy self
  @tools.clear()
  for _, tool in backup.tools {
    // Each takes up an id in any case, so that restoring the same log is a change for Undo.
    @last_id += 1
    if before.ids_named(tool.setup.name) is [id]
        and backup.ids_named(tool.setup.name).size == 1
        and not @tools.has(id) {
      @tools[id] = tool
    } else {
      @tools[@last_id] = tool
    }
  }
}

// For Undo and Redo. The ids that have been given out since stay used.
pub fn Shop.go_back_to(edit self, other: Shop) {
  claim identical(@tools, other.tools) and @last_id >= old @last_id

  @last_id = max(@last_id, other.last_id)
  @tools = other.tools
}

// Any JSON object would read as a shop with no tools, so that isn't taken for a backup.
pub fn read_backup(text: Str) -> Shop? {
  backup = try json.try_decode<Shop>(text)
  if backup.tools.is_empty() { none } else { backup }
}
