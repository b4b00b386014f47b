// The tool that a tab is on, and where the tab goes if that's taken from it.
import json { Json }
import ./logbook { Name }
import ./shop { Shop }

// When a tab's tool is no longer in the log, the tools that now have its name decide where the tab
// goes. It opens a namesake, which may not be the same tool, and otherwise the first tool, if any.
pub type Reason =
  | gone      // No tool has the name, or just one does, and it isn't new since the tab last looked.
  | several   // Two or more tools have the name.
  | namesake  // Just one has the name, and it's new since the tab last looked, as after a restore.

pub data Move { from: Name, to: Name?, reason: Reason }

// `name` and `last_id` are as the tab last saw them. `move` is one that it has yet to be told of.
pub data Place { id: Int? = none, name: Name? = none, last_id: Int = 0, move: Move? = none }

pub Place is Json

// An older page kept only the id.
pub fn read_place(text: Str) -> Place? {
  if text.to_int() is some(id) { Place { id } } else { json.try_decode<Place>(text) }
}

pub fn Place.within(self, shop: Shop) -> Place {
  // A tab is on a tool whenever there is one, and knows its name.
  claim if result.id is some(id) {
    shop.tools.get(id) is some(tool) and result.name == tool.setup.name
  } else {
    shop.tools.is_empty()
  }

  // It keeps its tool for as long as that's there, and never leaves it without saying so.
  claim if @id is some(id) and shop.tools.has(id) { result.id == id and result.move == @move }
  claim if @name is some(name) and result.id != @id {
    result.move is some(move) and move.from == name and move.to == result.name
  }

  if @id is some(id) and shop.tools.has(id) { return Place.on(shop, id, @move) }
  first = shop.tools.keys().first()
  from = @name else return Place.on(shop, first, @move)
  (id, reason) = match shop.ids_named(from) {
    [only] if only > @last_id => (some(only), Reason.namesake)
    [] | [_] => (first, Reason.gone)
    else => (first, Reason.several)
  }

  place = Place.on(shop, id, none)
  Place { ..place, move: Move { from, to: place.name, reason } }
}

fn Place.on(shop: Shop, id: Int?, move: Move?) -> Place {
  Place { id, name: id.map(it => shop.tools[it].setup.name), last_id: shop.last_id, move }
}
