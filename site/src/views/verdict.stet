// The answer to "should this edge finish the next part?", in words.
import icons { Icon }
import ../rules/advice { Adviser, Verdict }
import ../rules/evidence
import ../rules/logbook { Job, Tool }
import ../rules/model { Model }
import ../rules/warnings { Warnings }
import ./warning_notes { WarningNotes }
import ./words

type Tone = go | stop | unsure

table tone_of(verdict: Verdict) -> Tone {
  :run                       => :go
  :change_first or :too_long => :stop
  else                       => :unsure
}

pub table headline(verdict: Verdict) -> Str {
  :run                                  => "Run it"
  :change_first                         => "Change the edge first"
  :too_long                             => "Too much for one edge"
  :untried_speed                        => "Outside your logged speeds"
  :unknown_material or :unknown_history => "Can't say yet"
}

pub view VerdictBox(tool: Tool, model: Model, part: Job, on.slow_down: Job) {
  adviser = Adviser(model, tool.current, tool.setup.caution)
  verdict = adviser.verdict(part)
  tone = tone_of(verdict)

  <div class="verdict {tone.name}">
    <h3>
      match tone {
        :go => <Icon name={icons.circle_check}/>
        :stop => <Icon name={icons.octagon_x}/>
        :unsure => <Icon name={icons.triangle_alert}/>
      }
      {headline(verdict)}
    </h3>
    <p>{reason(verdict, adviser, tool, part)}</p>
    <WarningNotes warnings={Warnings.for_verdict(adviser, part)}/>
    if verdict != :run and adviser.slowed_to_finish(part, tool.setup.speed_step) is some(slowed) {
      <button type="button" class="small" on.click={on.slow_down(slowed)}>
        "Or slow to {words.speed(slowed.speed, tool.setup)} to finish it"
      </button>
    }
  </div>
}

pub fn reason(verdict: Verdict, adviser: Adviser, tool: Tool, part: Job) -> Text {
  match verdict {
    :run => "{parts_left(adviser.parts_left(part))} {risk(adviser, part)}"
    :change_first => "This part would end past the edge's limit. {risk(adviser, part)}"
    :too_long => "Even a fresh edge would pass its limit. Plan to change it during the part."
    :untried_speed => untried(adviser.model, tool, part)
    :unknown_material => unknown(adviser.model, tool, part)
    :unknown_history => "{unknown_history(adviser)} Check it by eye."
  }
}

pub fn unknown_history(adviser: Adviser) -> Text {
  unlearned = logbook.materials_of(adviser.jobs).filter(name => not adviser.model.knows(name))
  "This edge has cut {unlearned.join(" and ")}, where no edge has worn out yet."
}

fn parts_left(count: Int) -> Text {
  if count == 1 { return "It's the last such part for this edge." }
  at_least = if count == advice.most_parts_counted { "at least " } else { "" }
  "This edge is good for {at_least}{count} such parts."
}

// Work that the model doesn't know can only add to the risk.
fn risk(adviser: Adviser, part: Job) -> Text {
  in_hundred = (adviser.outlook([part]).chance_worn() * 100.0).round().to_int_clamped(0, 100)
  is_complete = adviser.knows_history() and adviser.model.knows(part.material)
  how_many = match in_hundred {
    0 => "Under 1 edge in 100"
    1 => "About 1 edge in 100"
    100 => "Nearly every edge"
    else => "{if is_complete { "About" } else { "At least" }} {in_hundred} edges in 100"
  }

  "{how_many} would be worn out by the end of this one."
}

fn untried(model: Model, tool: Tool, part: Job) -> Text {
  range = evidence.tried_speeds(model.trials, part.material) else panic("it has a curve")
  "The curve says that it would finish, but it was learned at {words.speeds(range, tool.setup)}. Watch the edge."
}

fn unknown(model: Model, tool: Tool, part: Job) -> Text {
  start = "No edge has worn out in {part.material} yet."
  longest = evidence.longest_survived(model.trials, part.material)
    else return "{start} Check the edge by eye, and log how it ends."
  "{start} One lasted at least {words.minutes(longest.minutes)} at {words.speed(longest.speed, tool.setup)}."
}
