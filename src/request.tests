test "a quote's prices and lifetime may be at their limits" {
  expect parse("quote EUR/USD 0.0000000001 100000000 86400000")
      is :change(:quote(_, prices, lifetime))
    and prices.bid.units == 1
    and prices.ask == 100_000_000
    and lifetime == 24h
  expect parse("quote EUR/USD 1.1 1.1 1") is :change(:quote(_, _, lifetime)) and lifetime == 1ms
}

test "a price that's out of range, or would need rounding, is refused" {
  price = each("0", "-1", "1.00000000001", "100000000.0000000001", "1e999", "NaN", "1,5")
  expect parse("quote EUR/USD {price} 100000000 1000") fails :bad_price
  expect parse("quote EUR/USD 0.1 {price} 1000") fails :bad_price
}

test "a lifetime that's out of range is refused" {
  lifetime = each("0", "-1", "86400001", "9223372036854775807", "99999999999999999999", "1.5", "1s")
  expect parse("quote EUR/USD 1 2 {lifetime}") fails :bad_duration
}

expect parse("quote EUR/USD 1.1000000001 1.1 1000") fails :bid_above_ask
expect parse("quote EUR/EUR 1 1 1000") fails :bad_pair
expect parse("quote EUR/USD 1 2") fails :bad_command
expect parse("pace 10") == :pace(10ms)
expect parse("pace 9") fails :bad_duration
expect parse("ignore 0") == :ignore(0) and parse("ignore 100") == :ignore(100)
expect parse("ignore {each("101", "-1", "2.0", "99999999999999999999")}") fails :bad_threshold
expect parse(each("ignore", "ignore 1 2")) fails :bad_command
expect parse("watch EUR/USD EUR") fails :bad_pair
expect parse("ack 0") == :ack(0)
expect parse("ack {each("1.0", "x", "99999999999999999999")}") fails :no_such_batch
expect parse("ack") fails :bad_command
expect ends_move(each("end", " end\t")) and not ends_move(each("", "end 1", "ended"))
expect parse("watch") fails :bad_command
expect parse("") fails :bad_command
expect parse([0xff]) fails :bad_command

test "any token that the server can be started with is read as it was sent" (words: List<Text>) {
  token = words.join(each(" ", "  ", "\t")).replace("\n", "").trim()
  margin = each("", " ", "\t ")
  if not token.is_empty() {
    expect parse("{margin}desk {margin}{token}{margin}") == :sign_in(token)
  }
}

test "no line makes the parser panic" (line: List<u8>) {
  _ = parse(line) catch _ {}
  _ = parse_move_line(line) catch _ {}
  _ = parse_if_watch(line) catch _ {}
}
