// The prices that one set of live quotes makes.
import ./chain { Leg }
import ./quote { Currency, Pair, Quote, TwoWay }
import ./routes { Routes }

pub const max_legs = 3

// A pair's price, and the trades behind it. `bid_legs` turn the base currency into the counter
// currency, and `ask_legs` turn it back.
pub data Cross { prices: TwoWay, bid_legs: List<Leg>, ask_legs: List<Leg> }

// When the first of the quotes behind this price expires.
pub fn Cross.expires(self) -> MonotonicTime {
  var first = MonotonicTime.distant_future()
  for leg in @bid_legs { first = min(first, leg.quote.expires) }
  for leg in @ask_legs { first = min(first, leg.quote.expires) }

  first
}

pub fn Cross.rests_on(self, matches: pure fn(Quote) -> Bool) -> Bool {
  @bid_legs.any(leg => matches(leg.quote)) or @ask_legs.any(leg => matches(leg.quote))
}

// A currency's routes are found when they're first needed, and then kept.
pub type Board { pub readonly quotes: Frozen<List<Quote>>, routes: Map<Currency, Frozen<Routes>> }

// `quotes` mustn't allow a profit, or a bid could be above its ask.
pub fn Board.new(take quotes: List<Quote>) -> Board {
  Board { quotes: Frozen.of(quotes), routes: Map() }
}

// Returns none if no chain joins the two currencies, or if a side is outside the range of prices.
pub fn Board.cross(edit self, pair: Pair) -> Cross? {
  @find_routes(pair.base)
  @find_routes(pair.counter)
  selling = try @routes[pair.base].best.get(pair.counter)
  buying = try @routes[pair.counter].best.get(pair.base)
  prices = TwoWay { bid: try selling.rate.round_down(), ask: try buying.rate.inverse().round_up() }
  Cross { prices, bid_legs: selling.legs, ask_legs: buying.legs }
}

fn Board.find_routes(edit self, home: Currency) {
  if not @routes.has(home) {
    @routes[home] = Frozen.of(Routes.within(max_legs, home, @quotes.value))
  }
}
