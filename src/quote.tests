expect Pair.parse("EUR/USD")?.text() == "EUR/USD"
expect Pair.parse("AAA/ZZZ")?.text() == "AAA/ZZZ"

test "a pair is two different codes of three capital letters" {
  text =
    each("", "/", "EUR", "EURUSD", "EUR/", "EUR/EUR", "eur/usd", "EU/USD", "EUR/USD/JPY", "€/USD")
  expect Pair.parse(text) is none
}
