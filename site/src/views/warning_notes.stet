// The warnings that go under a verdict, a plan or the charts, in words.
import ../rules/warnings { RecordLine, Warnings }
import ./words

pub view WarningNotes(warnings: Warnings) {
  if warnings.record is some(line) {
    <p class="record">
      "No edge has cut {amount(line, warnings.material)}. The most was {words.minutes(line.most)} at this speed."
    </p>
  }
  if warnings.shortfall is some(found) {
    <p class="shortfall">"{found.short} of {found.all} edges wore out sooner on this same work."</p>
  }
  if warnings.is_thin {
    <p class="thin">"The log says little about this work so far, so the limit is cautious."</p>
  }
  if warnings.breaks is some(breaks) {
    <small class="breaks">
      "{breaks.early} of {breaks.all} edges in {warnings.material} broke early. "
      "That risk isn't in these figures."
    </small>
  }
}

fn amount(line: RecordLine, material: Str) -> Text {
  count = line.parts else return "this much {material}"
  "as much {material} as those {count} parts"
}
