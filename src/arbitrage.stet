// Looks for a way to profit by trading around a loop of quotes.
import ./chain { Leg }
import ./quote { Currency, Quote }
import ./routes { Routes }

// Returns trades that turn some of `home` into more of it, or none if there are none.
//
// Every profitable loop has to pass through `home`, or the search would follow it forever. That's
// so when one quote for `home` has been added to quotes that allowed no profit.
pub fn find_profit(home: Currency, quotes: [Quote]) -> List<Leg>? {
  var routes = Routes.at_home(home)
  loop {
    invariant routes.are_best(home, quotes)

    routes = routes.next_round(home, quotes)

    // Only a profit can beat the empty chain, which stays at home.
    round_trip = routes.best.get(home) else panic("home is always reached")
    if not round_trip.legs.is_empty() { return round_trip.legs }
    if routes.is_settled() { return none }
  }
}
