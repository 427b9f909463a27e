// Why a cross comes from the best chains, and its bid is never above its ask.
part of board

proof fn equal_rates_share_range(a: fraction.Fraction, b: fraction.Fraction) {
  require fraction.is_positive(a), fraction.is_positive(b), at_most(a, b), at_most(b, a)
  claim if is_in_range(a) { is_in_range(b) }
}

proof fn route_is_best(found: Routes, from: Currency, to: Currency, quotes: [Quote]) {
  require found.rounds == 3, found.are_best(from, quotes)
  claim if found.best.get(to) is some(best) { is_best_chain(best.legs, from, to, quotes) } by {
    prove every other: Trades {
      if other.legs.size <= 3 and leads(other.legs, from, to, quotes) {
        routes.achieves(found.best, to, rate_of(other.legs))
      }
    } by {
      routes.best_beats(found, Trades { legs: other.legs, from, to }, quotes)
    }
  }

  // Another chain that's as good is in range only if this one is.
  claim every other: Trades {
    if is_best_chain(other.legs, from, to, quotes) {
      found.best.get(to) is some(best)
        and (if is_in_range(rate_of(other.legs)) { is_in_range(rate_of(best.legs)) })
        and (if is_in_range(inverse(rate_of(other.legs))) {
          is_in_range(inverse(rate_of(best.legs)))
        })
    }
  } by {
    routes.best_beats(found, Trades { legs: other.legs, from, to }, quotes)
    ours = Trades { legs: found.best[to].legs, from, to }
    best_chain_beats(other.legs, ours, quotes)
    equal_rates_share_range(rate_of(other.legs), rate_of(ours.legs))
    equal_rates_share_range(inverse(rate_of(other.legs)), inverse(rate_of(ours.legs)))
  }
}

proof fn best_chain_beats(legs: [Leg], other: Trades, quotes: [Quote]) {
  require is_best_chain(legs, other.from, other.to, quotes)
  require other.legs.size <= 3, leads(other.legs, other.from, other.to, quotes)
  claim at_most(rate_of(other.legs), rate_of(legs))
}

// Selling and then buying back is a loop, so it can't gain.
proof fn sides_never_cross(
  selling: [Leg],
  buying: [Leg],
  pair: Pair,
  quotes: [Quote],
  bid: Int,
  ask: Int,
) {
  require allow_no_profit(quotes), bid > 0, ask > 0
  require leads(selling, pair.base, pair.counter, quotes),
    leads(buying, pair.counter, pair.base, quotes)
  require fraction.is_floor(bid, rate_of(selling)),
    fraction.is_ceiling(ask, inverse(rate_of(buying)))
  claim bid <= ask

  chain.chains_join(selling, buying, pair.base, pair.counter, pair.base)
  arbitrage.loop_gains_nothing(
    Trades { legs: selling + buying, from: pair.base, to: pair.base },
    quotes,
  )
  fraction.order_is_transitive(fraction.of_units(bid), rate_of(selling), inverse(rate_of(buying)))
  fraction.order_is_transitive(
    fraction.of_units(bid),
    inverse(rate_of(buying)),
    fraction.of_units(ask),
  )
}
