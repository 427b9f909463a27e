// Looks for a way to profit by trading around a loop of quotes.
part proofs/arbitrage

import ./chain { Leg, Trades, joins, leads, rate_of }
import ./fraction { at_most, product }
import ./quote { Currency, Quote }
import ./routes { Chains, Routes, achieves, has_tried_all }

// Whether these trades end with more of `home` than they began with.
pub spec fn gains(legs: [Leg], home: Currency) -> Bool {
  joins(legs, home, home) and not at_most(rate_of(legs), fraction.one())
}

// Whether no loop gains, however long it is and wherever it starts.
pub spec fn allow_no_profit(quotes: [Quote]) -> Bool {
  every trades: Trades {
    if leads(trades.legs, trades.from, trades.from, quotes) {
      at_most(rate_of(trades.legs), fraction.one())
    }
  }
}

// Returns trades that turn some of `home` into more of it, or none if no loop is profitable.
pub fn find_profit(home: Currency, quotes: [Quote]) -> List<Leg>? {
  // The search would follow a profitable loop forever if that didn't pass through `home`.
  proved require allow_no_profit(quotes.filter(quote => quote.slot.pair.base != home))
  claim if result is some(legs) { gains(legs, home) and leads(legs, home, home, quotes) }
  claim if result is none { allow_no_profit(quotes) }

  var routes = Routes.at_home(home)
  loop {
    invariant routes.best.get(home) is some(stay) and stay.legs.is_empty()

    routes = routes.next_round(home, quotes)

    // Only a profit can beat the empty chain, which stays at home.
    round_trip = routes.best.get(home) else panic("home is always reached")
    if not round_trip.legs.is_empty() { return round_trip.legs }
    if routes.is_settled() {
      proof settled_routes_rule_out_profit(routes, home, quotes)
      return none
    }
  }
}

pub proof fn fewer_quotes_allow_no_profit(quotes: [Quote], fewer: [Quote]) {
  require allow_no_profit(quotes), every quote in fewer { quotes.has(quote) }
  claim allow_no_profit(fewer)
}

pub proof fn loop_gains_nothing(trades: Trades, quotes: [Quote]) {
  require allow_no_profit(quotes), leads(trades.legs, trades.from, trades.from, quotes)
  claim at_most(rate_of(trades.legs), fraction.one())
}
