// Short ways for tests to write values.
import ./quote { Amount, Currency, Pair, Price, Quote, Slot, TwoWay }

pub fn pair(text: Str) -> Pair { Pair.parse(text) else panic("that isn't a pair") }

// Returns a different pair for each `n`: AAA/USD, AAB/USD and so on.
pub fn nth_pair(n: Int) -> Pair {
  pair("{letter(n / 676)}{letter(n / 26 % 26)}{letter(n % 26)}/USD")
}

fn letter(position: Int) -> Char { Char(u8(65 + position)) }

pub fn price(text: Str) -> Price { Amount.read(text) else panic("that isn't a price") }

pub fn two_way(bid: Str, ask: Str) -> TwoWay { TwoWay { bid: price(bid), ask: price(ask) } }

pub fn at(seconds: Int) -> MonotonicTime { MonotonicTime.distant_past() + seconds * 1s }

pub fn currency(code: Str) -> Currency { Currency.parse(code) else panic("that isn't a currency") }

// Makes a quote from each line, such as "EUR/USD 1.1 1.2". They're numbered from 1, and each has a
// desk of its own.
pub fn quotes(lines: [Str]) -> List<Quote> {
  List.filled_by(lines.size, index => {
    [name, bid, ask] = lines[index].words().list() else panic("that isn't a quote")
    slot = Slot { desk: "desk{index + 1}", pair: pair(name) }
    Quote { id: index + 1, slot, prices: two_way(bid, ask), expires: at(60) }
  })
}
