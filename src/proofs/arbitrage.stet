// Why a search that has settled has ruled out every profitable loop. The rates of its chains give
// each currency that it reached a value, which no trade can raise. A loop among the other
// currencies uses no quote for `home`.
part of arbitrage

proof fn no_trades_beat_settled(
  chains: Chains,
  quotes: [Quote],
  legs: [Leg],
  from: Currency,
  to: Currency,
) {
  require has_tried_all(chains, quotes, chains), leads(legs, from, to, quotes), chains.has(from)
  claim achieves(chains, to, product(rate_of(chains[from].legs), rate_of(legs)))

  if legs.last() is some(last) {
    before = legs[..legs.size - 1]
    no_trades_beat_settled(chains, quotes, before, from, last.from())
    so_far = product(rate_of(chains[from].legs), rate_of(before))
    routes.tried_leg_extends(chains, chains, quotes, last, so_far)
    prove product(so_far, chain.leg_rate(last))
      == product(rate_of(chains[from].legs), rate_of(legs))
  }
}

// Every quote can be traded both ways, so there's no way in from a currency that wasn't reached.
proof fn unreached_stays_unreached(
  chains: Chains,
  quotes: [Quote],
  legs: [Leg],
  from: Currency,
  to: Currency,
) {
  require has_tried_all(chains, quotes, chains), leads(legs, from, to, quotes), not chains.has(from)
  claim not chains.has(to)
  claim every leg in legs { not chains.has(leg.quote.slot.pair.base) }

  if legs.last() is some(last) {
    unreached_stays_unreached(chains, quotes, legs[..legs.size - 1], from, last.from())

    // A quote's two currencies are reached together or not at all.
    prove chains.has(last.quote.slot.pair.base) == chains.has(last.quote.slot.pair.counter)
  }
}

proof fn settled_routes_rule_out_profit(settled: Routes, home: Currency, quotes: [Quote]) {
  require settled.are_best(home, quotes), settled.best.has(home)
  require every _, found in settled.best { found.legs.size < settled.rounds }
  require allow_no_profit(quotes.filter(quote => quote.slot.pair.base != home))
  claim allow_no_profit(quotes)

  chains = settled.best
  prove every quote in quotes {
    routes.has_tried(chains, Leg { quote, side: :bid }, chains)
      and routes.has_tried(chains, Leg { quote, side: :ask }, chains)
  } by {
    routes.short_chain_was_tried(settled, Leg { quote, side: :bid }, home, quotes)

    // The same goes for the other side.
    routes.short_chain_was_tried(settled, Leg { quote, side: :ask }, home, quotes)
  }

  prove every trades: Trades {
    if leads(trades.legs, trades.from, trades.from, quotes) {
      at_most(rate_of(trades.legs), fraction.one())
    }
  } by {
    if chains.get(trades.from) is some(start) {
      no_trades_beat_settled(chains, quotes, trades.legs, trades.from, trades.from)
      fraction.product_keeps_order(rate_of(trades.legs), fraction.one(), rate_of(start.legs))
    } else {
      unreached_stays_unreached(chains, quotes, trades.legs, trades.from, trades.from)
    }
  }
}
