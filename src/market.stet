// The desks' quotes, and the rules for changing them.
import ./quote { Quote, Slot, TwoWay }

pub const max_quotes_per_desk = 100

pub type Market { pub readonly live: List<Quote> = [], last_id: Int = 0 }

pub fn Market.new() -> Market { Market {} }

pub data TooManyQuotes {}

// Adds a quote in place of the desk's last one for that pair, and returns its id.
pub fn Market.submit(edit self, slot: Slot, prices: TwoWay, expires: MonotonicTime) -> Int {
  others = @live.count(quote => quote.slot.desk == slot.desk and quote.slot != slot)
  if others >= max_quotes_per_desk { fail TooManyQuotes {} }

  @last_id += 1
  @live.retain(quote => quote.slot != slot)
  @live.push(Quote { id: @last_id, slot, prices, expires })
  @last_id
}

// Removes a desk's quote before it expires. Returns false if it had none for that pair.
pub fn Market.pull(edit self, slot: Slot) -> Bool {
  had_quote = @live.any(quote => quote.slot == slot)
  @live.retain(quote => quote.slot != slot)
  had_quote
}

pub fn Market.expire(edit self, now: MonotonicTime) { @live.retain(quote => quote.is_fresh(now)) }
