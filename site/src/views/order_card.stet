// The tool's order: placing it, how far it has got, and putting it right.
import locale
import widgets/dialog
import ../rules/logbook { Job, Made, Name, Order, Parts, Setup, Tool }
import ../rules/model { Model }
import ../state
import ./material { MaterialName }
import ./order_plan { OrderPlan }
import ./order_speed { OrderSpeed }
import ./outdated_alert { OutdatedAlert }
import ./words

// `next` is the part in "Next part". `on.use` takes the person there with the order's part, and
// `on.move` changes it while they go on reading the plan.
pub view OrderCard(
  id: Int,
  tool: Tool,
  model: Model,
  materials: [Name],
  next: Job?,
  on.use: Job,
  on.move: Job,
) {
  // The order as it stood when its dialog opened.
  var correcting: Order? = none

  fn change(seen: Order?, order: Order?) -> ignorable Bool {
    state.change_tool(id, changed => changed.change_order(seen, order))
  }

  fn correct(seen: Order, corrected: Order) {
    if change(seen, corrected) { @correcting = none }
  }

  fn move(seen: Order, part: Job) {
    change(seen, Order { ..seen, speed: part.speed })
    on.move(part)
  }

  <section class="card order" aria-labelledby="order-title" tabindex="-1">
    <header class="heading">
      <h2 id="order-title">"Order"</h2>
      if tool.order is some(order) {
        <div class="row">
          <button class="small" on.click={on.use(order.part())}>"Put in Next part"</button>
          <button class="small" aria-label="Correct the order" on.click={@correcting = order}>
            "Correct"
          </button>
          <button class="small" on.click={change(order, none)}>
            if order.is_done() { "Clear order" } else { "Cancel order" }
          </button>
        </div>
      }
    </header>
    if tool.order is some(order) {
      <Progress order={order} setup={tool.setup} materials={materials}/>
    }
    if tool.order is some(order) and not order.is_done() {
      <div class="bench">
        <OrderPlan tool={tool} model={model} order={order}/>
        <OrderSpeed
          model={model}
          setup={tool.setup}
          first={order.first}
          own={order.speed}
          on.move={move(order, value)}
        />
      </div>
    } else {
      <OrderForm next={next} setup={tool.setup} on.place={change(tool.order, value)}/>
    }
  </section>
  if @correcting is some(seen) {
    <CorrectDialog
      seen={seen}
      is_outdated={tool.order != seen}
      on.save={correct(seen, value)}
      on.close={@correcting = none}
    />
  }
}

view OrderForm(next: Job?, setup: Setup, on.place: Order) {
  var total: Parts? = none

  <form class="place" on.submit={on.place(Order(next else return, @total else return))}>
    <p class="muted">
      if next is some(part) {
        "See when to change edges, and what to quote, for many of the next part: "
        "{part.material}, {words.cut(part, setup)}."
      } else {
        "Describe the next part to plan an order of it."
      }
    </p>
    <label>"Parts ordered" <input inputmode="numeric" required value={edit @total}/></label>
    <button disabled={next is none}>"Plan an order"</button>
  </form>
}

view Progress(order: Order, setup: Setup, materials: [Name]) {
  <div class="order-progress">
    <p role="status">
      <strong id="made">"{locale.number(order.made)} of {locale.number(order.total)} made"</strong>
      if order.is_done() { " " <span class="badge success">"The order is done"</span> }
    </p>
    <p id="ordered">
      <MaterialName material={order.first.material} materials={materials}/>
      <span class="muted">", {words.cut(order.part(), setup)}"</span>
    </p>
    <span class="meter">
      <span style.width="{100.0 * F64(order.made) / F64(order.total)}%"></span>
    </span>
  </div>
}

// It's outdated once the tool's order is no longer the one that it started as.
view CorrectDialog(seen: Order, is_outdated: Bool, on.save: Order, on.close) {
  var made: Made? = seen.made
  var total: Parts? = seen.total
  var was_refused = false

  live is_over = @made is some(count) and @total is some(most) and count > most

  fn save() {
    @was_refused = @is_over
    if not @is_over {
      on.save(Order { ..seen, made: @made else return, total: @total else return })
    }
  }

  <dialog.AlertDialog aria-label="Correct the order" on.close={on.close()}>
    <form on.submit={save()}>
      <h2>"Correct the order"</h2>
      <div class="fields">
        <label>"Made so far" <input inputmode="numeric" required value={edit @made}/></label>
        <label>"Parts in all" <input inputmode="numeric" required value={edit @total}/></label>
      </div>
      <small class="muted">"This changes only the count, and not the jobs on the edge."</small>
      if @was_refused and @is_over {
        <p class="danger" role="alert">"The parts made can't be more than the parts in all."</p>
      }
      if is_outdated { <OutdatedAlert what={:order}/> }
      <footer>
        <button type="button" on.click={on.close()}>"Cancel"</button>
        <button class="primary">"Save order"</button>
      </footer>
    </form>
  </dialog.AlertDialog>
}
