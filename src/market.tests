import ./helpers { at, nth_pair, pair, two_way }

// Submits a quote such as "london EUR/USD 1.1 1.2", and returns whether it went live.
fn Market.offer(edit self, line: Str, until: Int = 60) -> Bool {
  [desk, name, bid, ask] = line.words().list() else panic("that isn't a quote")
  @submit(Slot { desk, pair: pair(name) }, two_way(bid, ask), at(until)) is :live(_)
}

fn Market.live_ids(self) -> List<Int> { @live.map(quote => quote.id).sorted() }

// These two make EUR/JPY 165 to 181.2.
fn two_sides_of_a_triangle() -> Market {
  var market = Market.new()
  expect market.offer("york EUR/USD 1.1 1.2", until: 10)
  expect market.offer("tokyo USD/JPY 150 151")
  market
}

test "a desk at its quota can replace a quote but not add one, and other desks aren't affected" {
  var market = Market.new()
  expect market.offer("york {nth_pair(0)} 3 4")
  for n in 0..100 { expect market.offer("london {nth_pair(n)} 1 2") == (n != 0) }

  expect market.offer("london {nth_pair(100)} 1 2") fails :too_many_quotes
  expect market.offer("london {nth_pair(0)} 3 4")
  expect market.offer("tokyo {nth_pair(100)} 1 2")
}

test "a market with 250 currencies takes more quotes, but no more currencies until one goes" {
  var market = Market.new()
  for n in 0..249 { expect market.offer("desk{n} {nth_pair(n)} 1 2") }

  expect market.offer("york {nth_pair(249)} 1 2") fails :too_many_currencies
  expect market.offer("york AAA/AAB 0.5 2")
  expect market.pull(Slot { desk: "desk9", pair: nth_pair(9) })
  expect market.offer("york {nth_pair(249)} 1 2")
}

test "a quote is stale from the very moment that it expires" {
  var market = two_sides_of_a_triangle()
  market.expire(at(10) - 1us)
  expect market.live_ids() == [1, 2]
  market.expire(at(10))
  expect market.live_ids() == [2]
}

test "the least profit around a triangle holds a quote back, but breaking even doesn't" {
  var market = two_sides_of_a_triangle()
  expect market.offer("london EUR/JPY 181.2 190")
  expect not market.offer("london EUR/JPY 181.2000000001 190")
  expect market.offer("london EUR/JPY 160 165")
  expect not market.offer("london EUR/JPY 160 164.9999999999")
}

test "a quote that crosses another desk's is held back, whichever way round it's written" {
  var market = two_sides_of_a_triangle()
  expect not market.offer("london EUR/USD 1.21 1.22")
  expect not market.offer("london USD/EUR 0.91 0.92")
}

test "a loop of any length holds a quote back" {
  var market = Market.new()
  size = each(2..=12)
  for n in 0..size {
    expect market.offer("york {nth_pair(n).base.code()}/{nth_pair(n + 1).base.code()} 1 1")
  }

  expect not market.offer("london AAA/{nth_pair(size).base.code()} 1.0000000001 2")
  expect market.held[0].profit.size == size + 1
}

test "a held quote goes live when what blocked it expires, is pulled or moves" {
  var market = two_sides_of_a_triangle()
  expect not market.offer("london EUR/JPY 190 191")
  match each("expires", "is pulled", "moves") {
    "expires" => market.expire(at(10))
    "is pulled" => expect market.pull(Slot { desk: "york", pair: pair("EUR/USD") })
    else => expect market.offer("york EUR/USD 1.2 1.3")
  }

  expect market.live_ids().has(3) and market.held.is_empty()
}

test "a held quote never goes live once it has expired, or been pulled or replaced" {
  var market = two_sides_of_a_triangle()
  expect not market.offer("london EUR/JPY 190 191", until: 10)
  match each("expires", "is pulled", "is replaced") {
    "expires" => {}
    "is pulled" => expect market.pull(Slot { desk: "london", pair: pair("EUR/JPY") })
    else => expect not market.offer("london EUR/JPY 192 193")
  }

  market.expire(at(10))
  expect not market.live_ids().has(3) and market.held.is_empty()
}

test "a desk that repeats its price keeps its place" {
  var market = two_sides_of_a_triangle()
  expect not market.offer("london EUR/JPY 190 191")
  expect market.offer("york EUR/USD 1.1 1.2")
  expect market.live_ids() == [2, 4]
}

test "two desks that follow the same move both end up live" {
  var market = Market.new()
  expect market.offer("york EUR/USD 1.1 1.2") and market.offer("london EUR/USD 1.1 1.2")
  expect not market.offer("york EUR/USD 1.3 1.4")
  expect market.live_ids() == [2]
  expect market.offer("london EUR/USD 1.3 1.4")
  expect market.live_ids() == [3, 4]
}

test "of two held quotes that conflict with each other, the older goes live" {
  var market = two_sides_of_a_triangle()
  expect not market.offer("london EUR/JPY 190 191") and not market.offer("oslo EUR/JPY 200 201")
  market.expire(at(10))
  expect market.live_ids() == [2, 3]
}

// ## Moves

// Applies lines such as "EUR/USD 1.1 1.2", or just a pair for a pull, and describes the outcomes.
fn Market.requote(edit self, desk: Str, lines: [Text], is_all: Bool = false) -> List<Text> {
  var move = Move.new(desk, is_all)
  for line in lines {
    expect move.add(match line.words().list() {
      [name, bid, ask] => :quote(pair(name), two_way(bid, ask), 60s)
      else => :pull(pair(line))
    })
  }

  @apply(move, at(0)).map(outcome => match outcome {
    :quoted(:live(quote)) => "live {quote.id}"
    :quoted(:held(held)) => "held {held.quote.id}"
    :pulled(gone) => "pulled {gone}"
    :no_quote(missing) => "no_quote {missing}"
  })
}

test "a move's quote isn't held back by one that the same move takes away" {
  var market = two_sides_of_a_triangle()
  outcomes = match each("replaced", "pulled", "unnamed") {
    "replaced" => market.requote("york", ["EUR/JPY 190 191", "EUR/USD 1.2 1.3"])
    "pulled" => market.requote("york", ["EUR/JPY 190 191", "EUR/USD"])
    else => market.requote("york", ["EUR/JPY 190 191"], is_all: true)
  }

  expect outcomes[0] == "live 3"
}

test "a move's quote is held back by an earlier line, which doesn't stop the rest" {
  var market = Market.new()
  expect market.requote("york", ["EUR/USD 2 3", "USD/EUR 1 2", "GBP/USD 1 2"])
    == ["live 1", "held 2", "live 3"]
}

test "the quotes that a move frees are tried after its own, oldest first" {
  var market = two_sides_of_a_triangle()
  expect not market.offer("london EUR/JPY 190 191") and not market.offer("oslo EUR/JPY 200 201")
  expect not market.offer("rome EUR/JPY 190 192")
  if each(true, false) {
    expect market.requote("york", ["EUR/USD"]) == ["pulled EUR/USD"]
    expect market.live_ids() == [2, 3, 5]
  } else {
    expect market.requote("york", ["EUR/USD", "EUR/JPY 200 202"]) == ["pulled EUR/USD", "live 6"]
    expect market.live_ids() == [2, 4, 6]
  }
}

test "a move of all lists the unnamed quotes that went by id, whether they were live or held" {
  var market = two_sides_of_a_triangle()
  expect market.requote("london", ["GBP/USD 1 2", "EUR/JPY 190 191", "CHF/USD 1 2", "AUD/USD 1 2"])
    == ["live 3", "held 4", "live 5", "live 6"]
  expect market.requote("london", ["CHF/USD", "USD/JPY"], is_all: true)
    == ["pulled CHF/USD", "no_quote USD/JPY", "pulled GBP/USD", "pulled EUR/JPY", "pulled AUD/USD"]
  expect market.live_ids() == [1, 2] and market.held.is_empty()
}

test "a move may bring a new currency to a full market if it takes away another's last quote" {
  var market = Market.new()
  for n in 0..249 { expect market.offer("desk{n} {nth_pair(n)} 1 2") }

  added = "{nth_pair(249)} 1 2"
  expect market.requote("desk1", [added]) fails :too_many_currencies
  expect market.requote("desk1", [added, "AAB/USD"]) == ["live 250", "pulled AAB/USD"]

  // A currency still counts while another desk has a quote in it, even a held one.
  expect not market.offer("york AAC/USD 3 4")
  expect market.requote("desk2", ["EUR/USD 1 2"], is_all: true) fails :too_many_currencies
  expect market.requote("desk3", ["EUR/USD 1 2"], is_all: true) == ["live 252", "pulled AAD/USD"]

  over_both = List.filled_by(101, n => "{nth_pair(300 + n)} 1 2")
  expect market.requote("desk4", over_both, is_all: true) fails :too_many_quotes
}
