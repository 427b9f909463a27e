// Currencies, prices and the quotes that desks make.

const code_size = 3

// The three letters of a code such as EUR, packed into one number.
pub type Currency = distinct u32

pub fn Currency.parse(code: Str) -> Currency? {
  if code.size != code_size or not code.bytes.all(byte => byte is 'A'..='Z') { return none }
  Currency((u32(code[0]) << 16) | (u32(code[1]) << 8) | u32(code[2]))
}

pub fn Currency.code(self) -> Text { u32(self).be_bytes()[1..].utf8_lossy() }

// A price for a pair is the amount of `counter` that one unit of `base` costs.
pub data Pair { base: Currency, counter: Currency } where base != counter

pub fn Pair.parse(text: Str) -> Pair? {
  (first, second) = text.cut('/')
  base = try Currency.parse(first)
  counter = try Currency.parse(try second)
  if base == counter { none } else { Pair { base, counter } }
}

pub Pair is Shown {
  fn text(self) -> Text { "{@base.code()}/{@counter.code()}" }
}

pub type Amount = Decimal(10)
pub type Price = Amount where 0 < it <= 100_000_000

// A desk buys the base currency at its bid, and sells it at its ask.
pub data TwoWay { bid: Price, ask: Price } where bid <= ask

// A desk has one quote at most for each pair.
pub data Slot { desk: Text, pair: Pair }

pub data Quote { id: Int, slot: Slot, prices: TwoWay, expires: MonotonicTime }

pub fn Quote.is_fresh(self, now: MonotonicTime) -> Bool { now < @expires }
