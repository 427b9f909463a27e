// Finds the best chains from one currency to all the others, by Bellman and Ford's method: each
// round allows the chains one more leg.
import ./chain { Chain, Leg }
import ./quote { Currency, Quote }

// For each currency that can be reached in `rounds` legs or fewer, the chain that buys most of it.
// Of two chains with the same rate, the shorter one is kept.
pub type Routes { pub readonly best: Map<Currency, Frozen<Chain>>, rounds: Int }

pub fn Routes.at_home(home: Currency) -> Routes {
  Routes { best: Map.of_pairs([(home, Frozen.of(Chain.empty()))]), rounds: 0 }
}

pub fn Routes.within(max_legs: Int, home: Currency, quotes: [Quote]) -> Routes {
  var routes = Routes.at_home(home)
  for _ in 0..max_legs { routes = routes.next_round(quotes) }

  routes
}

// Every round has to be given the same quotes.
pub fn Routes.next_round(self, quotes: [Quote]) -> Routes {
  // Chains are extended as they were before this round, so that none gains two legs in it.
  var best = copy @best
  for quote in quotes {
    @try_leg(Leg { quote, side: :bid }, edit best)
    @try_leg(Leg { quote, side: :ask }, edit best)
  }

  Routes { best, rounds: @rounds + 1 }
}

// Returns true if the last round improved nothing, in which case no later one would.
pub fn Routes.is_settled(self) -> Bool { @best.all((_, chain) => chain.legs.size < @rounds) }

fn Routes.try_leg(self, leg: Leg, edit best: Map<Currency, Frozen<Chain>>) {
  start = @best.get(leg.from()) else return

  // A shorter chain was found in an earlier round, so it has been tried with this leg already.
  if start.legs.size < @rounds { return }
  if start.extended_to_beat(leg, best.get(leg.to())?.value) is some(better) {
    best[leg.to()] = Frozen.of(better)
  }
}
