// A tool's place in the rack, which shows how its edge stands.
import ../rules/advice { Adviser }
import ../rules/logbook { Tool }
import ../rules/model { Model }
import ./gauge { across }
import ./words

pub data Standing { used: F64, is_due: Bool, summary: Text }

pub fn Standing.of(tool: Tool, model: Model) -> Standing {
  adviser = Adviser(model, tool.current, tool.setup.caution)
  now = adviser.outlook([])
  used = words.share_used(now.used, adviser.knows_history())
  summary: Text = if tool.current.is_empty() {
    "Fresh edge"
  } else if now.used == 0.0 {
    "Still learning"
  } else if now.fits() {
    "{used} used"
  } else {
    "{used} used, change it"
  }

  Standing { used: now.used, is_due: not now.fits(), summary }
}

pub view RackLabel(name: Str, standing: Standing) {
  <strong>{name}</strong>
  <span class="meter" class.due={standing.is_due}>
    <span style.width="{across(standing.used, 1.0)}%"></span>
  </span>
  <small>{standing.summary}</small>
}
