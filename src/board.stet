// The prices that one set of live quotes makes.
part proofs/board

import ./arbitrage { allow_no_profit }
import ./chain { Leg, Trades, leads, rate_of }
import ./fraction { at_most, inverse, is_in_range }
import ./quote { Currency, Pair, Quote, TwoWay }
import ./routes { Routes }

const max_legs = 3

// A pair's price, and the trades behind it. `bid_legs` turn the base currency into the counter
// currency, and `ask_legs` turn it back.
pub data Cross { prices: TwoWay, bid_legs: List<Leg>, ask_legs: List<Leg> }

// Whether these are up to three trades between the currencies, and no three or fewer do better.
pub spec fn is_best_chain(legs: [Leg], from: Currency, to: Currency, quotes: [Quote]) -> Bool {
  legs.size <= 3 and leads(legs, from, to, quotes) and every other: Trades {
    if other.legs.size <= 3 and leads(other.legs, from, to, quotes) {
      at_most(rate_of(other.legs), rate_of(legs))
    }
  }
}

// Whether each side comes from its best chain, and is rounded away from the other side.
pub spec fn Cross.is_right(self, pair: Pair, quotes: [Quote]) -> Bool {
  is_best_chain(@bid_legs, pair.base, pair.counter, quotes)
    and is_best_chain(@ask_legs, pair.counter, pair.base, quotes)
    and fraction.is_floor(@prices.bid.units, rate_of(@bid_legs))
    and fraction.is_ceiling(@prices.ask.units, inverse(rate_of(@ask_legs)))
}

// Whether these are the best chains for a pair, and both of their rates are in the range of prices.
pub spec fn make_a_price(selling: [Leg], buying: [Leg], pair: Pair, quotes: [Quote]) -> Bool {
  is_best_chain(selling, pair.base, pair.counter, quotes)
    and is_best_chain(buying, pair.counter, pair.base, quotes)
    and is_in_range(rate_of(selling))
    and is_in_range(inverse(rate_of(buying)))
}

// Whether this is the pair's right price, or is none because the quotes don't make one.
pub spec fn is_price_of(found: Cross?, pair: Pair, quotes: [Quote]) -> Bool {
  if found is some(cross) { return cross.is_right(pair, quotes) }
  every selling: Trades {
    every buying: Trades { not make_a_price(selling.legs, buying.legs, pair, quotes) }
  }
}

// When the first of the quotes behind this price expires.
pub fn Cross.expires(self) -> MonotonicTime {
  claim every leg in @bid_legs + @ask_legs { result <= leg.quote.expires }
  claim result == MonotonicTime.distant_future()
    or any leg in @bid_legs + @ask_legs { result == leg.quote.expires }

  var first = MonotonicTime.distant_future()
  for leg in @bid_legs { first = min(first, leg.quote.expires) }
  for leg in @ask_legs { first = min(first, leg.quote.expires) }

  first
}

pub fn Cross.rests_on_any(self, matches: pure fn(Quote) -> Bool) -> Bool {
  @bid_legs.any(leg => matches(leg.quote)) or @ask_legs.any(leg => matches(leg.quote))
}

// A currency's routes are found when they're first needed, and then kept.
pub type Board { pub readonly quotes: Frozen<List<Quote>>, routes: Map<Currency, Frozen<Routes>> }
  claim allow_no_profit(@quotes.value)
  claim every home, found in @routes {
    found.rounds == max_legs and found.are_best(home, @quotes.value)
  }

pub fn Board.new(take quotes: List<Quote>) -> Board {
  proved require allow_no_profit(quotes)
  claim result.quotes.value == old quotes

  Board { quotes: Frozen.of(quotes), routes: Map() }
}

// Returns none if no chain joins the two currencies, or if a side is outside the range of prices.
pub fn Board.cross(edit self, pair: Pair) -> Cross? {
  claim @quotes == old @quotes
  claim is_price_of(result, pair, @quotes.value)

  @find_routes(pair.base)
  @find_routes(pair.counter)
  cross_from_routes(pair, @routes[pair.base].value, @routes[pair.counter].value, @quotes.value)
}

fn Board.find_routes(edit self, home: Currency) {
  if not @routes.has(home) {
    @routes[home] = Frozen.of(Routes.within(max_legs, home, @quotes.value))
  }
}

// `quotes` is only for the claims.
fn cross_from_routes(pair: Pair, outward: Routes, back: Routes, quotes: [Quote]) -> Cross? {
  proved require allow_no_profit(quotes)
  proved require outward.rounds == max_legs and outward.are_best(pair.base, quotes)
  proved require back.rounds == max_legs and back.are_best(pair.counter, quotes)
  claim if result is some(cross) { cross.is_right(pair, quotes) }
  claim every first: Trades {
    every second: Trades {
      if make_a_price(first.legs, second.legs, pair, quotes) { result is not none }
    }
  }

  proof route_is_best(outward, pair.base, pair.counter, quotes)
  proof route_is_best(back, pair.counter, pair.base, quotes)
  selling = try outward.best.get(pair.counter)
  buying = try back.best.get(pair.base)
  bid = try selling.rate.round_down()
  ask = try buying.rate.inverse().round_up()

  // No screen is ever shown a bid above its ask.
  prove bid <= ask by {
    sides_never_cross(selling.legs, buying.legs, pair, quotes, bid.units, ask.units)
  }

  Cross { prices: TwoWay { bid, ask }, bid_legs: selling.legs, ask_legs: buying.legs }
}
