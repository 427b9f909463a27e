// Writes the messages that the server sends. README.md describes the protocol.
import time
import ./board { Cross }
import ./chain { Leg }
import ./draft { Fault }
import ./market { Admission, Outcome }
import ./quote { Pair, Price, Quote, TwoWay }
import ./request { Refusal }
import ./screen { Screen }

pub fn refusal(reason: Refusal) -> Text { "error {reason.name}\n" }

pub fn faulty_move(fault: Fault) -> Text { "error {fault.reason.name} {fault.line}\n" }

pub fn welcome(desk: Str) -> Text { "ok {desk}\n" }

pub fn admission(outcome: Admission) -> Text {
  claim result.starts_with(if outcome is :live(_) { "live " } else { "held " })

  admission_lines(outcome) + if outcome is :held(_) { "end\n" } else { "" }
}

pub fn moved(outcomes: [Outcome]) -> Text {
  lines = outcomes.map(outcome => match outcome {
    :quoted(admitted) => admission_lines(admitted)
    :pulled(pair) => "pulled {pair}\n"
    :no_quote(pair) => "no_quote {pair}\n"
  })

  "moved\n{lines.join("")}end\n"
}

pub fn quote_list(admissions: [Admission]) -> Text {
  lines = admissions.map(outcome => match outcome {
    :live(quote) => quote_line(quote, "live")
    :held(held) => quote_line(held.quote, "held")
  })

  "quotes\n{lines.join("")}end\n"
}

// Ends with the time that the price has left, so that a client can drop it even if we fall silent.
pub fn price(pair: Pair, cross: Cross?, now: MonotonicTime) -> Text {
  found = cross else return "no_price {pair}\n"
  "price {pair} {two_way(found.prices)} {(found.expires() - now).ms()}\n"
}

// `date` is the time of day at which the screen's snapshot was taken.
pub fn batch(screen: Screen, changed: [Pair], date: Moment) -> Text {
  var text = "batch {screen.batch_count} {time.format_ms(date)}\n"
  for pair in changed {
    text.add(price(pair, screen.shown.crosses[pair], screen.shown.time))
  }

  text + "end\n"
}

pub fn explanation(pair: Pair, cross: Cross?) -> Text {
  found = cross else return "why {pair}\nend\n"
  legs = leg_lines("bid", found.bid_legs) + leg_lines("ask", found.ask_legs)
  "why {pair} {two_way(found.prices)}\n{legs}end\n"
}

fn admission_lines(outcome: Admission) -> Text {
  claim result.starts_with(if outcome is :live(_) { "live " } else { "held " })

  match outcome {
    :live(quote) => "live {quote.id}\n"
    :held(held) => "held {held.quote.id}\n{leg_lines("loop", held.profit)}"
  }
}

fn quote_line(quote: Quote, status: Str) -> Text {
  "quote {quote.id} {quote.slot.pair} {two_way(quote.prices)} {status}\n"
}

// Says what the customer does with the base currency of each quote, and at what price.
fn leg_lines(label: Str, legs: [Leg]) -> Text {
  var text = ""
  for leg in legs {
    action = if leg.side is :bid { "sell" } else { "buy" }
    slot = leg.quote.slot
    text.add("{label} {action} {slot.pair} {number(leg.price())} {slot.desk} {leg.quote.id}\n")
  }

  text
}

fn two_way(prices: TwoWay) -> Text { "{number(prices.bid)} {number(prices.ask)}" }

fn number(value: Price) -> Text { value.text().without_trailing_zeros() }
