import ./helpers { at, nth_pair, two_way }

test "a desk at its quota can replace a quote but not add one, and other desks aren't affected" {
  var market = Market.new()
  prices = two_way("1", "2")
  for n in 0..100 {
    _ = market.submit(Slot { desk: "london", pair: nth_pair(n) }, prices, at(10))
  }

  expect market.submit(
    Slot { desk: "london", pair: nth_pair(100) },
    prices,
    at(10),
  ) fails TooManyQuotes {}
  expect market.submit(Slot { desk: "london", pair: nth_pair(0) }, prices, at(10)) == 101
  expect market.submit(Slot { desk: "tokyo", pair: nth_pair(100) }, prices, at(10)) == 102
}

test "a quote is stale from the very moment that it expires" {
  var market = Market.new()
  _ = market.submit(Slot { desk: "london", pair: nth_pair(0) }, two_way("1", "2"), at(10))
  market.expire(at(10) - 1us)
  expect market.live.size == 1
  market.expire(at(10))
  expect market.live.is_empty()
}
