// The form for a new tool, or for an old one's settings.
import unicode
import widgets/dialog
import ../rules/logbook { Amount, Caution, Grade, Name, Setup, SpeedStep, SpeedUnit }
import ./outdated_alert { OutdatedAlert }

// The form starts as `like`, but a new tool's name starts blank, and its speed step at 1. It's
// outdated once the tool's settings are no longer those that it started as.
pub view SetupDialog(
  like: Setup,
  is_new: Bool,
  is_outdated: Bool = false,
  on.save: Setup,
  on.delete,
  on.close,
) {
  var name: Text = if is_new { "" } else { like.name }
  var draft = like
  var edge_price: Amount? = like.edge_price
  var hourly_rate: Amount? = like.hourly_rate
  var change_minutes: Amount? = like.change_minutes
  var speed_step: SpeedStep? = if is_new { 1 } else { like.speed_step }
  var lacks_name = false

  live title = if is_new { "Add a tool" } else { "Tool settings" }

  fn save() {
    valid_name = Name.of(unicode.trim(@name)) else {
      @lacks_name = true
      return
    }

    on.save(Setup {
      ..@draft,
      name: valid_name,
      edge_price: @edge_price else return,
      hourly_rate: @hourly_rate else return,
      change_minutes: @change_minutes else return,
      speed_step: @speed_step else return,
    })
  }

  <dialog.AlertDialog aria-label={@title} on.close={on.close()}>
    <form on.submit={save()}>
      <h2>{@title}</h2>
      <label>"Name" <input value={edit @name} placeholder="CNMG 120408 rougher" autofocus/></label>
      if @lacks_name and @name.is_blank() {
        <p class="danger" role="alert">"Give the tool a name."</p>
      }
      <div class="fields">
        <label>
          "Made of"
          <select value={edit @draft.grade}>
            for grade in Grade.all { <option value={grade.name}>{grade.label}</option> }
          </select>
        </label>
        <label>
          "Speeds are in"
          <select value={edit @draft.unit}>
            for unit in SpeedUnit.all { <option value={unit.name}>{unit.label}</option> }
          </select>
        </label>
      </div>
      if not is_new and @draft.unit != like.unit {
        <p class="alert warning">"Only the label changes. Logged speeds aren't converted."</p>
      }
      <label>"Speed step" <input inputmode="numeric" required value={edit @speed_step}/></label>
      <small class="muted">
        "Recommended speeds are multiples of this many {@draft.unit.label}."
      </small>
      <label>
        "Change edges for"
        <select value={edit @draft.caution}>
          for caution in Caution.all {
            <option value={caution.name}>
              "{caution.label}: before {caution.percent}% would wear out"
            </option>
          }
        </select>
      </label>
      <div class="fields">
        <label>
          "Price of one edge" <input inputmode="decimal" required value={edit @edge_price}/>
        </label>
        <label>
          "Machine rate an hour" <input inputmode="decimal" required value={edit @hourly_rate}/>
        </label>
      </div>
      <div class="fields">
        <label>
          "Minutes to change it" <input inputmode="decimal" required value={edit @change_minutes}/>
        </label>
        <label>"Currency sign" <input maxlength="4" value={edit @draft.currency}/></label>
      </div>
      <small class="muted">"An $18 insert with four corners costs $4.50 an edge."</small>
      if is_outdated { <OutdatedAlert what={:settings}/> }
      <footer>
        if not is_new {
          <button type="button" class="ghost danger apart" on.click={on.delete()}>
            "Delete tool"
          </button>
        }
        <button type="button" on.click={on.close()}>"Cancel"</button>
        <button class="primary">"Save tool"</button>
      </footer>
    </form>
  </dialog.AlertDialog>
}
