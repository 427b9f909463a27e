// Why each round of the search keeps the routes the best ones.
part of routes

proof fn improvement_keeps_rate(earlier: Chains, later: Chains, to: Currency, rate: Fraction) {
  require improves(earlier, later), is_positive(rate)
  claim if achieves(earlier, to, rate) { achieves(later, to, rate) }
}

proof fn improvement_keeps_leg(start: Chains, earlier: Chains, later: Chains, leg: Leg) {
  require improves(earlier, later)
  claim if has_tried(start, leg, earlier) { has_tried(start, leg, later) }

  if start.get(leg.from()) is some(first) {
    improvement_keeps_rate(earlier, later, leg.to(), product(rate_of(first.legs), leg_rate(leg)))
  }
}

pub proof fn best_beats(routes: Routes, trades: Trades, quotes: [Quote]) {
  require routes.are_best(trades.from, quotes)
  require trades.legs.size <= routes.rounds, leads(trades.legs, trades.from, trades.to, quotes)
  claim achieves(routes.best, trades.to, rate_of(trades.legs))
}

// A chain with a leg to spare is still within the limit when that leg is added.
pub proof fn short_chain_was_tried(routes: Routes, leg: Leg, home: Currency, quotes: [Quote]) {
  require routes.are_best(home, quotes), quotes.has(leg.quote)
  require if routes.best.get(leg.from()) is some(start) { start.legs.size < routes.rounds }
  claim has_tried(routes.best, leg, routes.best)

  if routes.best.get(leg.from()) is some(start) {
    chain.leg_extends(start.legs, leg, home, quotes)
    best_beats(routes, Trades { legs: start.legs + [leg], from: home, to: leg.to() }, quotes)
  }
}

// If the chain to a leg's start does as well as `rate`, then trying that leg does as well as adding
// it to `rate`.
pub proof fn tried_leg_extends(
  earlier: Chains,
  later: Chains,
  quotes: [Quote],
  leg: Leg,
  rate: Fraction,
) {
  require has_tried_all(earlier, quotes, later), quotes.has(leg.quote)
  require is_positive(rate), achieves(earlier, leg.from(), rate)
  claim achieves(later, leg.to(), product(rate, leg_rate(leg)))

  prove has_tried(earlier, leg, later)

  start = rate_of(earlier[leg.from()].legs)
  fraction.product_keeps_order(rate, start, leg_rate(leg))
}

proof fn round_allows_one_more_leg(routes: Routes, later: Chains, home: Currency, quotes: [Quote]) {
  require routes.are_best(home, quotes)
  require improves(routes.best, later), has_tried_all(routes.best, quotes, later)
  claim every trades: Trades {
    if trades.legs.size <= routes.rounds + 1 and leads(trades.legs, home, trades.to, quotes) {
      achieves(later, trades.to, rate_of(trades.legs))
    }
  } by {
    if trades.legs.last() is some(last) {
      before = Trades { legs: trades.legs[..trades.legs.size - 1], from: home, to: last.from() }
      tried_leg_extends(routes.best, later, quotes, last, rate_of(before.legs))
    } else {
      improvement_keeps_rate(routes.best, later, home, fraction.one())
    }
  }
}
