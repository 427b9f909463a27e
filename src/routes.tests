import ./helpers { currency, price, quotes }

// The ids of the quotes in the best chain of up to three legs.
fn best_ids(from: Str, to: Str, lines: [Str]) -> List<Int>? {
  routes = Routes.within(3, currency(from), quotes(lines))
  (try routes.best.get(currency(to))).legs.map(leg => leg.quote.id)
}

test "a chain sells at the bid, and buys at the ask" {
  routes = Routes.within(3, currency("EUR"), quotes(["EUR/USD 1.1 1.2", "GBP/USD 1.25 2"]))
  expect routes.best.get(currency("GBP"))?.rate.round_down() == price("0.55")
}

test "each direction takes the desk that's best for it" {
  lines = ["EUR/USD 1.11 1.14", "EUR/USD 1.10 1.13"]
  expect best_ids("EUR", "USD", lines) == [1]
  expect best_ids("USD", "EUR", lines) == [2]
}

test "a longer chain wins only if its rate is better" {
  expect best_ids("EUR", "JPY", ["EUR/USD 1.1 1.2", "USD/JPY 150 151", "EUR/JPY 164.9 170"])
    == [1, 2]
  expect best_ids("EUR", "JPY", ["EUR/USD 1.1 1.2", "USD/JPY 150 151", "EUR/JPY 165 170"]) == [3]
}

test "a chain has three legs at most, even if a fourth would improve it" {
  line = ["AAA/BBB 1 1", "BBB/CCC 1 1", "CCC/DDD 1 1", "DDD/EEE 1 1"]
  expect best_ids("AAA", "DDD", line) == [1, 2, 3]
  expect best_ids("AAA", "EEE", line) is none
  expect best_ids("AAA", "EEE", line + ["AAA/CCC 0.5 2"]) == [5, 3, 4]
}
