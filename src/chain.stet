// Chains of trades, which turn one currency into another by way of the desks' quotes.
import ./fraction { Fraction, at_most, is_positive, product }
import ./quote { Currency, Price, Quote }
import ./rate { Rate }

// The desk's side of a trade. A customer sells the base currency at the bid, and buys it at the
// ask.
pub type Side = bid | ask

// One trade against one side of a quote.
pub data Leg { quote: Quote, side: Side }

// The currency that the customer pays.
pub fn Leg.from(self) -> Currency {
  if @side is :bid { @quote.slot.pair.base } else { @quote.slot.pair.counter }
}

// The currency that the customer gets.
pub fn Leg.to(self) -> Currency {
  if @side is :bid { @quote.slot.pair.counter } else { @quote.slot.pair.base }
}

pub fn Leg.price(self) -> Price {
  if @side is :bid { @quote.prices.bid } else { @quote.prices.ask }
}

pub fn Leg.rate(self) -> Rate {
  claim result.exact() == leg_rate(self)

  if @side is :bid { Rate.of(@price()) } else { Rate.of(@price()).inverse() }
}

// Some legs in order, and the product of their rates.
pub type Chain { pub readonly legs: List<Leg>, pub readonly rate: Rate }
  claim @rate.exact() == rate_of(@legs)

pub fn Chain.empty() -> Chain { Chain { legs: [], rate: Rate.one() } }

// Returns this chain with `leg` added, unless `rival` has a rate that's at least as good.
pub fn Chain.extended_to_beat(self, leg: Leg, rival: read Chain?) -> Chain? {
  spec extended_rate = product(rate_of(@legs), leg_rate(leg))
  claim (result is none) == (rival is some(other) and at_most(extended_rate, rate_of(other.legs)))
  claim if result is some(chain) {
    chain.legs == @legs + [leg] and rate_of(chain.legs) == extended_rate
  }

  rate = @rate.times(leg.rate())
  if rival is some(other) and not rate.is_above(other.rate) { return none }
  Chain { legs: @legs + [leg], rate }
}

// ## Terms for claims

// Whether a customer who holds `from` can trade it for `to` by this leg.
pub spec fn turns(leg: Leg, from: Currency, to: Currency) -> Bool {
  pair = leg.quote.slot.pair
  match leg.side {
    :bid => from == pair.base and to == pair.counter
    :ask => from == pair.counter and to == pair.base
  }
}

// What the customer gets for each unit that they pay.
pub spec fn leg_rate(leg: Leg) -> Fraction {
  claim is_positive(result)

  match leg.side {
    :bid => fraction.of_units(leg.quote.prices.bid.units)
    :ask => fraction.inverse(fraction.of_units(leg.quote.prices.ask.units))
  }
}

pub spec fn rate_of(legs: [Leg]) -> Fraction {
  claim is_positive(result)

  last = legs.last() else return fraction.one()
  product(rate_of(legs[..legs.size - 1]), leg_rate(last))
}

// Whether each leg spends what the one before it bought, starting with `from` and ending with `to`.
pub spec fn joins(legs: [Leg], from: Currency, to: Currency) -> Bool {
  last = legs.last() else return from == to
  turns(last, last.from(), to) and joins(legs[..legs.size - 1], from, last.from())
}

// Whether a customer could get from one currency to the other by these legs, given these quotes.
pub spec fn leads(legs: [Leg], from: Currency, to: Currency, quotes: [Quote]) -> Bool {
  joins(legs, from, to) and every leg in legs { quotes.has(leg.quote) }
}

// Any sequence of trades, for a claim about all of them.
pub spec data Trades { legs: List<Leg>, from: Currency, to: Currency }

pub proof fn leg_extends(legs: [Leg], leg: Leg, from: Currency, quotes: [Quote]) {
  require leads(legs, from, leg.from(), quotes), quotes.has(leg.quote)
  claim leads(legs + [leg], from, leg.to(), quotes)
  claim rate_of(legs + [leg]) == product(rate_of(legs), leg_rate(leg))
}

pub proof fn chains_join(
  first: [Leg],
  second: [Leg],
  from: Currency,
  middle: Currency,
  to: Currency,
) {
  require joins(first, from, middle), joins(second, middle, to)
  claim joins(first + second, from, to)
  claim rate_of(first + second) == product(rate_of(first), rate_of(second))

  if second.last() is some(last) {
    before = second[..second.size - 1]
    chains_join(first, before, from, middle, last.from())
  }
}
