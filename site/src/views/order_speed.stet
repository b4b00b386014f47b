// An order's cheapest speed, and why the cost chart's may be another.
import locale
import ../rules/economy
import ../rules/logbook { Job, Setup, Speed, as_float }
import ../rules/model { Model }
import ../rules/quote { Quote, cheapest_quote }
import ./words

// Finding it tries every round speed in the log. So this isn't given the order's count or the
// edge's jobs, and doesn't search again when a part is logged.
pub view OrderSpeed(model: Model, setup: Setup, first: Job, own: Speed, on.move: Job) {
  live best = cheapest_quote(model, setup, first, own)
  live charted = economy.cheapest_speed(model, setup, first)
  live in_steps = words.in_steps(setup)

  // Only the order's own speed can win without being round.
  live is_between_steps = @best is some(offer) and offer.part.speed % setup.speed_step != 0

  <div class="offer">
    match @best {
      none => {
        <h3>"No speed will do{@in_steps}"</h3>
        <p>
          "A fresh edge wouldn't get “Run it” for this part at "
          if setup.speed_step == 1 { "any speed." } else { "its own speed, or at any round one." }
        </p>
      }
      some(offer) if offer.part.speed == own => {
        <h3>
          if @is_between_steps { "No cheaper speed" } else { "Already at its cheapest speed" }
          {@in_steps}
        </h3>
        <p>{price(offer, setup)}</p>
      }
      some(offer) => {
        <h3>"Cheapest for this order: {words.speed(offer.part.speed, setup)}{@in_steps}"</h3>
        <p>{price(offer, setup)}</p>
        <button class="small" on.click={on.move(offer.part)}>
          "Move the order to {words.speed(offer.part.speed, setup)}"
        </button>
      }
    }
    if @charted is some(speed) and speed != @best?.part.speed {
      <small class="muted">
        "The chart's cheapest for {first.material} is {words.speed(speed, setup)}, as it "
        if @is_between_steps { "keeps to round speeds, " }
        "counts on changing edges partway through a part, and doesn't round times. "
        {why_not(Quote.at_speed(model, setup, first, speed), @best, setup)}
      </small>
    }
  </div>
}

fn price(quote: Quote, setup: Setup) -> Text {
  (cost, time) = (words.money(quote.cost, setup), words.minutes(as_float(quote.part.minutes)))
  "{cost} a part. Each takes {time}, and an edge finishes {locale.number(quote.per_edge)}."
}

fn why_not(charted: Quote?, best: Quote?, setup: Setup) -> Text {
  quote = charted else return "A fresh edge wouldn't get “Run it” for a whole part there."
  if quote.cost == best?.cost {
    "In whole parts the two cost the same, and a tie goes to the order's own speed, and then to the slower."
  } else {
    "In whole parts, that speed costs {price(quote, setup)}"
  }
}
