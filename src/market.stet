// The desks' quotes, and the rules for changing them.
import ./arbitrage
import ./chain { Leg }
import ./quote { Currency, Quote, Slot, TwoWay }

const max_quotes_per_desk = 100

// More than the world has. The work of looking for a loop grows with the cube of this at worst.
const max_currencies = 250

// A quote that's held back, and the profitable loop that it would make with live quotes.
pub data Held { quote: Quote, profit: List<Leg> }

// Only the live quotes make prices.
pub type Market {
  pub readonly live: List<Quote> = [],
  pub readonly held: List<Held> = [],
  last_id: Int = 0,
}

pub fn Market.new() -> Market { Market {} }

pub type Admission = live(Quote) | held(Held)
pub type OverQuota = too_many_quotes | too_many_currencies

// Adds a quote in place of the desk's last one for that pair. The last one goes even if the new one
// is held back, since the desk no longer stands by it. Otherwise two desks that follow the same
// move could each be blocked by the other's old price.
pub fn Market.submit(edit self, slot: Slot, prices: TwoWay, expires: MonotonicTime) -> Admission {
  @check_quotas(slot)
  unblocked = @remove_where(quote => quote.slot == slot)

  // The new quote goes first, so that a desk that repeats its price doesn't lose its place to a
  // quote that it was blocking.
  @last_id += 1
  admission = @admit(Quote { id: @last_id, slot, prices, expires })
  @readmit(unblocked)
  admission
}

// Removes a desk's quote before it expires. Returns false if it had none for that pair.
pub fn Market.pull(edit self, slot: Slot) -> Bool {
  had_quote = @count(quote => quote.slot == slot) > 0
  @readmit(@remove_where(quote => quote.slot == slot))
  had_quote
}

pub fn Market.expire(edit self, now: MonotonicTime) {
  @readmit(@remove_where(quote => not quote.is_fresh(now)))
}

pub fn Market.has_stale(self, now: MonotonicTime) -> Bool {
  @count(quote => not quote.is_fresh(now)) > 0
}

// When the next live quote expires.
pub fn Market.next_expiry(self) -> MonotonicTime {
  @live.map(quote => quote.expires).min() else MonotonicTime.distant_future()
}

// Returns a desk's quotes, the live ones first.
pub fn Market.quotes_of(self, desk: Str) -> List<Admission> {
  live = @live.filter(quote => quote.slot.desk == desk).map(quote => Admission.live(quote))
  live + @held.filter(held => held.quote.slot.desk == desk).map(held => Admission.held(held))
}

fn Market.check_quotas(self, slot: Slot) fails OverQuota {
  others = @count(quote => quote.slot.desk == slot.desk and quote.slot != slot)
  if others >= max_quotes_per_desk { fail :too_many_quotes }

  var currencies = Set<Currency>()
  for pair in [slot.pair]
      + @live.map(quote => quote.slot.pair)
      + @held.map(held => held.quote.slot.pair) {
    currencies.add(pair.base)
    currencies.add(pair.counter)
  }

  if currencies.size > max_currencies { fail :too_many_currencies }
}

fn Market.count(self, matches: pure fn(Quote) -> Bool) -> Int {
  @live.count(quote => matches(quote)) + @held.count(held => matches(held.quote))
}

// Makes a quote live, or holds it back if that would let someone profit.
fn Market.admit(edit self, quote: Quote) -> Admission {
  @live.push(quote)
  profit = arbitrage.find_profit(quote.slot.pair.base, @live) else return :live(quote)
  _ = @live.pop()
  @held.push(Held { quote, profit })
  :held(Held { quote, profit })
}

// Also takes out each held quote whose loop is broken by this, and returns those for `readmit`.
fn Market.remove_where(edit self, is_gone: pure fn(Quote) -> Bool) -> List<Quote> {
  @live.retain(quote => not is_gone(quote))
  @held.retain(held => not is_gone(held.quote))
  unblocked = @held.filter(held => held.profit.any(leg => is_gone(leg.quote)))
  @held.retain(held => not held.profit.any(leg => is_gone(leg.quote)))
  unblocked.map(held => held.quote)
}

// The oldest goes first, in case they conflict with each other.
fn Market.readmit(edit self, unblocked: [Quote]) {
  for quote in unblocked.sorted_by(each => each.id) { _ = @admit(quote) }
}
