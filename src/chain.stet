// Chains of trades, which turn one currency into another by way of the desks' quotes.
import ./quote { Currency, Price, Quote }
import ./rate { Rate }

// The desk's side of a trade. A customer sells the base currency at the bid, and buys it at the
// ask.
pub type Side = bid | ask

// One trade against one side of a quote.
pub data Leg { quote: Quote, side: Side }

// The currency that the customer pays.
pub fn Leg.from(self) -> Currency {
  if @side is :bid { @quote.slot.pair.base } else { @quote.slot.pair.counter }
}

// The currency that the customer gets.
pub fn Leg.to(self) -> Currency {
  if @side is :bid { @quote.slot.pair.counter } else { @quote.slot.pair.base }
}

pub fn Leg.price(self) -> Price {
  if @side is :bid { @quote.prices.bid } else { @quote.prices.ask }
}

pub fn Leg.rate(self) -> Rate {
  if @side is :bid { Rate.of(@price()) } else { Rate.of(@price()).inverse() }
}

// Some legs in order, and the product of their rates.
pub type Chain { pub readonly legs: List<Leg>, pub readonly rate: Rate }

pub fn Chain.empty() -> Chain { Chain { legs: [], rate: Rate.one() } }

// Returns this chain with `leg` added, unless `rival` has a rate that's at least as good.
pub fn Chain.extended_to_beat(self, leg: Leg, rival: read Chain?) -> Chain? {
  rate = @rate.times(leg.rate())
  if rival is some(other) and not rate.is_above(other.rate) { return none }
  Chain { legs: @legs + [leg], rate }
}
