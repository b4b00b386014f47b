// How the advice is worked out, for whoever wants to know before they trust it.
import widgets/dialog

pub view HelpDialog(on.close) {
  <dialog.Dialog class="roomy" aria-label="How it works" on.close={on.close()}>
    <div class="stack help" tabindex="-1" autofocus>
      <h2>"How it works"</h2>
      <dl>
        <dt>"Speed shortens life"</dt>
        <dd>
          "For each tool and material, the page fits Taylor's equation, V·Tⁿ = C, to your edges. It "
          "starts from the handbook's n, and moves to yours as edges wear out at different speeds."
        </dd>
        <dt>"Shares add up"</dt>
        <dd>
          "Five minutes of a cut that an edge would survive for twenty uses 25% of it. The next job "
          "adds its own share, in any material. A typical edge is worn out at 100%."
        </dd>
        <dt>"An edge wears out in its last job"</dt>
        <dd>
          "It got through the earlier ones, so their order matters. If the last job ran longer on "
          "some edges than on others, that shows that edges differ, and not that the job is gentle. "
          "If you always cut the same batch first, or end each part with a finishing pass, the "
          "split of the wear is a guess, and may promise far more than any edge has done."
        </dd>
        <dt>"Each ending means something different"</dt>
        <dd>
          "An edge that wore out shows a whole life. One that was removed still good shows only that "
          "edges last at least that long. A collision is left out altogether."
        </dd>
        <dt>"An early break isn't counted"</dt>
        <dd>
          "An edge that broke in the cut shows a whole life too, unless it broke early: before half "
          "a typical life, going by the edges that wore out or were still good, one of which cut at "
          "least as much of the material that it broke in. Then it's left out of the curves, the "
          "limit and the speeds. The log can't tell a flawed edge from a cut that's too hard, so if "
          "many break early, look at the setup."
        </dd>
        <dt>"The limit leaves a margin"</dt>
        <dd>
          "No two edges are alike, and a short log is unsure, so the limit comes before 100%. "
          "Settings says how many edges you can afford to have wear out sooner."
        </dd>
        <dt>"It says when your edges don't bear it out"</dt>
        <dd>
          "“No edge has cut this much” compares speeds both by the curve and by the handbook's n, and "
          "shows if the advice passes every counted edge either way. “3 of 10 edges wore out sooner” "
          "goes by the edges that cut only this material at this speed, and shows if two or more fell "
          "short, and that's over twice the share in Settings. Neither changes a figure."
        </dd>
        <dt>"Advice stays where you've been"</dt>
        <dd>
          "The cheapest speed weighs machine time against edges, each used up to its limit. It's "
          "always within the speeds at which that tool's finished edges cut that material."
        </dd>
        <dt>"It recommends round speeds"</dt>
        <dd>
          "Set a Speed step in Settings, and the chart, “Or slow to” and an order recommend only its "
          "multiples, or none if the logged speeds span none. An order stays at its own speed unless "
          "a round one is cheaper, or its own has no plan. You can still type, log and order any "
          "whole speed, and the step changes no estimate, verdict or plan."
        </dd>
        <dt>"An order counts its own parts"</dt>
        <dd>
          "Plan an order takes the next part and a count. Parts that you log count toward it at any "
          "speed, if their minutes are what the part as first ordered converts to, rounded up. Other "
          "jobs only wear the edge. Removing a job leaves the count alone, so use Undo or Correct."
        </dd>
        <dt>"Its plan changes edges between whole parts"</dt>
        <dd>
          "It starts on the edge in the machine, and gives each edge as many parts as would get “Run "
          "it”. It follows the log, so it may shift when you change an edge. A part costs its machine "
          "time, and its share of a fresh edge and of changing it. The chart uses every edge right up "
          "to its limit, so an order's cheapest speed may not be the chart's."
        </dd>
        <dt>"What it can't see"</dt>
        <dd>
          "It takes feed, depth and coolant to stay the same. If they change much, log the work "
          "under another material name, such as “4140 heavy”. Keep looking at your edges."
        </dd>
      </dl>
      <div class="row"><button class="end" on.click={on.close()}>"Close"</button></div>
    </div>
  </dialog.Dialog>
}
