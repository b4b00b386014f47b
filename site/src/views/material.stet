// Showing a material, and choosing one.
import text_search
import widgets/combobox
import ../rules/logbook { Name }

const color_count = 6

// A material has the same color all over a tool's page. One that's new takes the next.
pub fn color_of(material: Str, materials: [Name]) -> Int {
  (materials.find_where(known => known == material) else materials.size) % color_count
}

pub view MaterialName(material: Str, materials: [Name]) {
  <span class="material metal-{color_of(material, materials)}">{material}</span>
}

// Takes any name, and offers those that the tool has cut.
pub view MaterialField(edit text: Text, label: Str, materials: List<Name>, on.pick: Text) {
  live is_whole_name = materials.any(name => name == @text)
  live matches = materials.filter(name => @is_whole_name or text_search.contains(name, @text))

  <combobox.Combobox
    aria-label={label}
    placeholder="4140 steel"
    required
    text={@text}
    options={@matches}
    on.input={@text = value}
    on.pick={
      @text = value
      on.pick(value)
    }
  >
    view row(name) { <MaterialName material={name} materials={materials}/> }
  </combobox.Combobox>
}
