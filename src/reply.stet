// Writes the messages that the server sends. README.md describes the protocol.
import ./quote { Price, Quote, TwoWay }
import ./request { Refusal }

pub fn refusal(reason: Refusal) -> Text { "error {reason.name}\n" }

pub fn quote_list(live: [Quote]) -> Text {
  var text = "quotes\n"
  for quote in live {
    text.add("quote {quote.id} {quote.slot.pair} {two_way(quote.prices)} live\n")
  }

  text + "end\n"
}

fn two_way(prices: TwoWay) -> Text { "{number(prices.bid)} {number(prices.ask)}" }

fn number(price: Price) -> Text { price.text().without_trailing_zeros() }
