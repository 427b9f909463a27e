// Finds the best chains from one currency to all the others, by Bellman and Ford's method: each
// round allows the chains one more leg.
part proofs/routes

import ./chain { Chain, Leg, Trades, leads, leg_rate, rate_of }
import ./fraction { Fraction, at_most, is_positive, product }
import ./quote { Currency, Quote }

pub type Chains = Map<Currency, Frozen<Chain>>

// For each currency that can be reached in `rounds` legs or fewer, the chain that buys most of it.
// Of two chains with the same rate, the shorter one is kept.
pub type Routes { pub readonly best: Chains, pub readonly rounds: Size }

// Whether each chain is a real one, and no trades of that many legs do better.
pub spec fn Routes.are_best(self, home: Currency, quotes: [Quote]) -> Bool {
  are_real(@best, home, quotes, @rounds) and every trades: Trades {
    if trades.legs.size <= @rounds and leads(trades.legs, home, trades.to, quotes) {
      achieves(@best, trades.to, rate_of(trades.legs))
    }
  }
}

pub spec fn are_real(chains: Chains, home: Currency, quotes: [Quote], max_legs: Int) -> Bool {
  every to, chain in chains {
    chain.legs.size <= max_legs and leads(chain.legs, home, to, quotes)
  }
}

// Whether there's a chain to that currency, with that rate or a better one.
pub spec fn achieves(chains: Chains, to: Currency, rate: Fraction) -> Bool {
  chains.get(to) is some(chain) and at_most(rate, rate_of(chain.legs))
}

// Whether `later` has each of the chains in `earlier`, or else a better one.
pub spec fn improves(earlier: Chains, later: Chains) -> Bool {
  every to, chain in earlier {
    later.get(to) is some(other)
      and (other.legs == chain.legs or not at_most(rate_of(other.legs), rate_of(chain.legs)))
  }
}

// Whether `later` does as well as adding `leg` to the chain in `earlier` that it could follow.
pub spec fn has_tried(earlier: Chains, leg: Leg, later: Chains) -> Bool {
  if earlier.get(leg.from()) is some(start) {
    achieves(later, leg.to(), product(rate_of(start.legs), leg_rate(leg)))
  }
}

pub spec fn has_tried_all(earlier: Chains, quotes: [Quote], later: Chains) -> Bool {
  every quote in quotes {
    has_tried(earlier, Leg { quote, side: :bid }, later)
      and has_tried(earlier, Leg { quote, side: :ask }, later)
  }
}

pub fn Routes.at_home(home: Currency) -> Routes {
  Routes { best: Map.of_pairs([(home, Frozen.of(Chain.empty()))]), rounds: 0 }
}

pub fn Routes.within(max_legs: Size, home: Currency, quotes: [Quote]) -> Routes {
  claim result.rounds == max_legs and result.are_best(home, quotes)

  var routes = Routes.at_home(home)
  for round in 0..max_legs {
    invariant routes.rounds == round and routes.are_best(home, quotes)

    routes = routes.next_round(home, quotes)
  }

  routes
}

pub fn Routes.next_round(self, home: Currency, quotes: [Quote]) -> Routes {
  proved require @are_best(home, quotes)
  claim result.rounds == @rounds + 1 and result.are_best(home, quotes)
  claim improves(@best, result.best)

  // Chains are extended as they were before this round, so that none gains two legs in it.
  var best = copy @best
  for quote in quotes {
    // No chain gets worse, so a leg that has been tried stays tried.
    invariant improves(@best, best)

    @try_leg(Leg { quote, side: :bid }, home, quotes, edit best)
    spec between = best
    @try_leg(Leg { quote, side: :ask }, home, quotes, edit best)
    proof improvement_keeps_leg(@best, between, best, Leg { quote, side: :bid })
  }

  proof round_allows_one_more_leg(self, best, home, quotes)
  Routes { best, rounds: @rounds + 1 }
}

// Returns true if the last round improved nothing, in which case no later one would.
pub fn Routes.is_settled(self) -> Bool { @best.all((_, chain) => chain.legs.size < @rounds) }

// `home` and `quotes` are only for the claims.
fn Routes.try_leg(self, leg: Leg, home: Currency, quotes: [Quote], edit best: Chains) {
  proved require @are_best(home, quotes) and quotes.has(leg.quote)
  proved require are_real(best, home, quotes, @rounds + 1) and improves(@best, best)
  claim are_real(best, home, quotes, @rounds + 1)
  claim improves(old best, best)
  claim has_tried(@best, leg, best)

  start = @best.get(leg.from()) else return

  // A shorter chain was found in an earlier round, so it has been tried with this leg already.
  if start.legs.size < @rounds {
    proof short_chain_was_tried(self, leg, home, quotes)
    proof improvement_keeps_leg(@best, @best, best, leg)
    return
  }

  if start.extended_to_beat(leg, best.get(leg.to())?.value) is some(better) {
    best[leg.to()] = Frozen.of(better)
  }
}
