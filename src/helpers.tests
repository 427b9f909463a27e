// Short ways for tests to write values.
import ./quote { Amount, Pair, Price, TwoWay }

pub fn pair(text: Str) -> Pair { Pair.parse(text) else panic("that isn't a pair") }

// Returns a different pair for each `n`: AAA/USD, AAB/USD and so on.
pub fn nth_pair(n: Int) -> Pair { pair("A{Char(u8(65 + n / 26))}{Char(u8(65 + n % 26))}/USD") }

pub fn price(text: Str) -> Price { Amount.read(text) else panic("that isn't a price") }

pub fn two_way(bid: Str, ask: Str) -> TwoWay { TwoWay { bid: price(bid), ask: price(ask) } }

pub fn at(seconds: Int) -> MonotonicTime { MonotonicTime.distant_past() + seconds * 1s }
