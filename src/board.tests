import ./helpers { pair, quotes, two_way }

fn prices_of(name: Str, lines: [Str]) -> TwoWay? {
  var board = Board.new(quotes(lines))
  board.cross(pair(name))?.prices
}

expect prices_of("EUR/USD", ["EUR/USD 1.1 1.2"]) == two_way("1.1", "1.2")
expect prices_of("USD/EUR", ["EUR/USD 1.1 1.2"]) == two_way("0.8333333333", "0.9090909091")
expect prices_of("EUR/JPY", ["EUR/USD 1.1 1.2", "USD/JPY 150 151"]) == two_way("165", "181.2")
expect prices_of("EUR/JPY", ["EUR/USD 1.1 1.2", "GBP/JPY 190 191"]) is none

test "a price is rounded once, and not at each leg" {
  expect prices_of("EUR/JPY", ["USD/EUR 3 3", "USD/JPY 300 300"]) == two_way("100", "100")
}

test "a pair has no price if either side is out of range" {
  expect prices_of("EUR/JPY", ["EUR/USD 1 2", "USD/JPY 1 100000000"]) is none
  expect prices_of("EUR/JPY", ["EUR/USD 0.5 1", "USD/JPY 0.0000000001 1"]) is none
}
