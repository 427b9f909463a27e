// The prices of one moment, as a batch or a `price` reply gives them.
part proofs/snapshot

import ./arbitrage { allow_no_profit }
import ./board { Board, Cross, is_price_of }
import ./chain { Leg, Trades, leads, leg_rate, rate_of }
import ./fraction { at_most, product }
import ./quote { Currency, Pair, Quote }

// The prices of some pairs, and the quotes that were live at `time`. `version` counts the changes
// to the live quotes.
pub type Snapshot {
  pub readonly version: Int,
  pub readonly time: MonotonicTime,
  pub readonly crosses: Map<Pair, Cross?>,
  pub readonly quotes: ProofOnly<List<Quote>>,
}
  // Each pair has the price that those same quotes make, and only has none if they make none.
  claim every pair, found in @crosses { is_price_of(found, pair, @quotes) }

  // None of the quotes had expired, and nobody could profit from them.
  claim every quote in @quotes { @time < quote.expires }
  claim allow_no_profit(@quotes)

pub fn Snapshot.empty() -> Snapshot {
  Snapshot {
    version: 0,
    time: MonotonicTime.distant_past(),
    crosses: Map(),
    quotes: proof_only([]),
  }
}

pub fn Snapshot.of(
  edit board: Board,
  pairs: [Pair],
  version: Int,
  time: MonotonicTime,
) -> Snapshot {
  proved require every quote in board.quotes.value { time < quote.expires }
  claim board.quotes == old board.quotes
  claim result.version == version and result.time == time and result.quotes == board.quotes.value
  claim every pair: Pair { result.crosses.has(pair) == pairs.has(pair) }

  var crosses = Map<Pair, Cross?>()
  for pair in pairs { crosses[pair] = board.cross(pair) }

  Snapshot { version, time, crosses, quotes: proof_only(board.quotes.value) }
}

pub fn Snapshot.forget(edit self, pairs: Set<Pair>) {
  @crosses.retain((pair, _) => not pairs.has(pair))
}

// Whether each of these offers is at the snapshot's price for its pair.
pub spec fn Snapshot.shows(self, offers: [Quote]) -> Bool {
  every offer in offers {
    @crosses.get(offer.slot.pair) is some(some(cross)) and cross.prices == offer.prices
  }
}

// Customers trade at the derived, rounded prices, and no loop of those makes a profit either.
pub proof fn shown_prices_allow_no_profit(shown: Snapshot, offers: [Quote]) {
  require shown.shows(offers)
  claim allow_no_profit(offers)

  prove every trades: Trades {
    if leads(trades.legs, trades.from, trades.from, offers) {
      at_most(rate_of(trades.legs), fraction.one())
    }
  } by {
    quotes_do_as_well(shown, offers, trades.legs, trades.from, trades.from)
    behind = all_legs_behind(shown, trades.legs)
    arbitrage.loop_gains_nothing(
      Trades { legs: behind, from: trades.from, to: trades.from },
      shown.quotes,
    )
    fraction.order_is_transitive(rate_of(trades.legs), rate_of(behind), fraction.one())
  }
}
