// A tool's place in the rack, which shows how its edge stands.
import ../learning { learning }
import ../rules/advice { Adviser }
import ../rules/logbook { Tool }
import ./gauge { across }
import ./words

pub view RackLabel(tool: Tool) {
  live knowledge = learning(tool)

  adviser = Adviser(@knowledge.learned, tool.current, tool.setup.caution)
  now = adviser.outlook([])
  used = words.share_used(now.used, adviser.knows_history())

  <strong>{tool.setup.name}</strong>
  <span class="meter" class.due={not now.fits()}>
    <span style.width="{across(now.used, 1.0)}%"></span>
  </span>
  <small>
    if tool.current.is_empty() {
      "Fresh edge"
    } else if now.used == 0.0 {
      "Still learning"
    } else if now.fits() {
      "{used} used"
    } else {
      "{used} used, change it"
    }
  </small>
}
