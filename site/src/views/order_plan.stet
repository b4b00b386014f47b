// The plan for the rest of an order, in words.
import locale
import ../rules/advice { Adviser }
import ../rules/logbook { Order, Setup, Tool }
import ../rules/model { Model }
import ../rules/plan { Plan }
import ../rules/warnings { Warnings }
import ./verdict
import ./warning_notes { WarningNotes }
import ./words

const most_changes_listed = 5

// The order isn't done.
pub view OrderPlan(tool: Tool, model: Model, order: Order) {
  <div class="plan">
    if Plan.of(model, tool.setup, tool.current, order) is some(plan) {
      <h3>{schedule(plan)}</h3>
      if plan.on_this_edge == 0 { <p class="why">{why_change_first(tool, model, order)}</p> }
      <Figures plan={plan} setup={tool.setup}/>
      <WarningNotes warnings={plan.warnings}/>
    } else {
      fresh = Adviser(model, [], tool.setup.caution)
      said = fresh.verdict(order.part())
      <h3 class="no-plan">"No plan: {verdict.headline(said)}"</h3>
      <p class="why">{verdict.reason(said, fresh, tool, order.part())}</p>
      <WarningNotes warnings={Warnings.for_material(model, order.first.material)}/>
    }
  </div>
}

view Figures(plan: Plan, setup: Setup) {
  <dl>
    <div><dt>"Fresh edges"</dt><dd>{locale.number(plan.fresh_edges())}</dd></div>
    <div><dt>"Time left"</dt><dd>{words.minutes(plan.minutes(setup))}</dd></div>
    <div><dt>"Cost of a part"</dt><dd>{words.money(plan.quote.cost, setup)}</dd></div>
    <div>
      <dt>"Cost of the {locale.number(plan.order.left())} left"</dt>
      <dd>{words.money(plan.cost(), setup)}</dd>
    </div>
  </dl>
}

fn schedule(plan: Plan) -> Text {
  if plan.fresh_edges() == 0 { return "This edge finishes the order, with no change" }
  if plan.on_this_edge > 0 { return "Change {changes_from(0, plan)}" }
  if plan.fresh_edges() == 1 {
    return "Change the edge first, and the next one finishes the order"
  }

  "Change the edge first, then {changes_from(1, plan)}"
}

fn changes_from(first: Int, plan: Plan) -> Text {
  count = plan.fresh_edges() - first
  start = "after part {locale.number(plan.part_before_change(first))}"
  if count == 1 { return start }
  if count > most_changes_listed {
    per_edge = plan.quote.per_edge
    return "{start}, and then every {if per_edge == 1 { "part" } else { locale.number(per_edge) }}"
  }

  numbers = List.filled_by(count, i => locale.number(plan.part_before_change(first + i)))
  "after parts {numbers[..count - 1].join(", ")} and {numbers[count - 1]}"
}

fn why_change_first(tool: Tool, model: Model, order: Order) -> Text {
  adviser = Adviser(model, tool.current, tool.setup.caution)
  if adviser.verdict(order.part()) == :unknown_history { return verdict.unknown_history(adviser) }
  "One more part would end past this edge's limit."
}
