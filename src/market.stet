// The desks' quotes, and the rules for changing them.
import ./arbitrage { allow_no_profit, gains }
import ./chain { Leg }
import ./move { Change, Move }
import ./quote { Currency, Pair, Quote, Slot, TwoWay }

const max_quotes_per_desk = 100

// More than the world has. The work of looking for a loop grows with the cube of this at worst.
const max_currencies = 250

// A quote that's held back, and the profitable loop that it would make with live quotes.
pub data Held { quote: Quote, profit: List<Leg> }

// Only the live quotes make prices.
pub type Market {
  pub readonly live: List<Quote> = [],
  pub readonly held: List<Held> = [],
  last_id: Int = 0,
}
  // Nobody can profit by trading around the live quotes.
  claim allow_no_profit(@live)

  // A quote is only held back while someone could profit if it were live.
  claim every held in @held { is_blocked(held, @live) }

spec fn is_blocked(held: Held, live: [Quote]) -> Bool {
  gains(held.profit, held.quote.slot.pair.base)
    and every leg in held.profit { leg.quote == held.quote or live.has(leg.quote) }
}

// Whether the market has this quote, live or held.
pub spec fn Market.has(self, quote: Quote) -> Bool {
  @live.has(quote) or @held.any(held => held.quote == quote)
}

pub spec fn Market.quotes(self) -> [Quote] { @live + @held.map(held => held.quote) }

// Whether removing some quotes, and giving the desk new ones for `added`, would leave it with 100
// at most, and leave the market with no currencies but those in `known`, which lists 250 at most.
spec fn Market.would_fit(
  self,
  desk: Str,
  added: [Pair],
  is_gone: pure fn(Quote) -> Bool,
  known: [Currency],
) -> Bool {
  @quotes().count(quote => quote.slot.desk == desk and not is_gone(quote)) + added.size <= 100
    and known.size <= 250
    and (every pair in added { known.has(pair.base) and known.has(pair.counter) })
    and every quote in @quotes() {
      is_gone(quote) or (known.has(quote.slot.pair.base) and known.has(quote.slot.pair.counter))
    }
}

// Any list of currencies, for a claim about all of them.
pub spec data Currencies { known: List<Currency> }

pub fn Market.new() -> Market { Market {} }

pub type Admission = live(Quote) | held(Held)

// Whether the market really has that quote live, or really is holding it back for that loop.
pub spec fn Market.bears_out(self, admission: Admission) -> Bool {
  match admission {
    :live(quote) => @live.has(quote) and not @held.any(held => held.quote == quote)
    :held(held) => @held.has(held) and not @live.has(held.quote)
  }
}

pub fn Admission.quote(self) -> Quote {
  match self {
    :live(quote) => quote
    :held(held) => held.quote
  }
}

pub type OverQuota = too_many_quotes | too_many_currencies

// Adds a quote in place of the desk's last one for that pair. The last one goes even if the new one
// is held back, since the desk no longer stands by it. Otherwise two desks that follow the same
// move could each be blocked by the other's old price.
pub fn Market.submit(edit self, slot: Slot, prices: TwoWay, expires: MonotonicTime) -> Admission {
  // This adds the new quote, drops the desk's last one for the pair, and touches no others.
  claim if succeeds {
    every quote: Quote {
      @has(quote)
        == (quote == Quote { id: @last_id, slot, prices, expires }
          or ((old self).has(quote) and quote.slot != slot))
    }
  }

  // Every other live quote stays live.
  claim every quote in old @live {
    if quote.slot != slot { @live.has(quote) }
  }

  // The answer is about the new quote, and is true.
  claim if succeeds {
    result.quote() == Quote { id: @last_id, slot, prices, expires } and @bears_out(result)
  }

  // A quote is refused only if it's over a quota, and that changes nothing.
  claim every listed: Currencies {
    if (old self).would_fit(slot.desk, [slot.pair], quote => quote.slot == slot, listed.known) {
      succeeds
    }
  }

  claim if fails { identical(self, old self) }

  @check_quotas(slot.desk, [slot.pair], quote => quote.slot == slot)
  unblocked = @remove_where(quote => quote.slot == slot)

  // The new quote goes first, so that a desk that repeats its price doesn't lose its place to a
  // quote that it was blocking.
  @last_id += 1
  admission = @admit(Quote { id: @last_id, slot, prices, expires })
  @readmit(unblocked)
  proof held_is_not_live(self)
  admission
}

// Removes a desk's quote before it expires. Returns false if it had none for that pair.
pub fn Market.pull(edit self, slot: Slot) -> Bool {
  claim every quote: Quote {
    @has(quote) == ((old self).has(quote) and quote.slot != slot)
  }

  claim every quote in old @live {
    if quote.slot != slot { @live.has(quote) }
  }

  claim result == (old self).quotes().any(quote => quote.slot == slot)

  had_quote = @count(quote => quote.slot == slot) > 0
  @readmit(@remove_where(quote => quote.slot == slot))
  had_quote
}

// What a move did about one pair.
pub type Outcome = quoted(Admission) | pulled(Pair) | no_quote(Pair)

// Whether this is about what the line asked for, at that time.
pub spec fn Outcome.answers(self, line: Change, desk: Str, now: MonotonicTime) -> Bool {
  match line {
    :quote(pair, prices, lifetime) => self is :quoted(admission)
      and admission.quote().slot == Slot { desk, pair }
      and admission.quote().prices == prices
      and admission.quote().expires == now + lifetime
    :pull(pair) => self is :pulled(named) | :no_quote(named) and named == pair
  }
}

// Whether each line has its outcome, only pulls follow them, and each new quote's is true.
pub spec fn Market.bears_out_all(
  self,
  outcomes: [Outcome],
  move: Move,
  now: MonotonicTime,
) -> Bool {
  move.lines.size <= outcomes.size
    and (every n in 0..move.lines.size { outcomes[n].answers(move.lines[n], move.desk, now) })
    and (every n in move.lines.size..outcomes.size { outcomes[n] is :pulled(_) })
    and every outcome in outcomes {
      if outcome is :quoted(admission) { @bears_out(admission) }
    }
}

spec fn Market.has_quote_for(self, desk: Str, pair: Pair) -> Bool {
  any quote: Quote { @has(quote) and quote.slot == Slot { desk, pair } }
}

spec fn Market.explains(self, outcome: Outcome, desk: Str) -> Bool {
  match outcome {
    :quoted(_) => true
    :pulled(pair) => @has_quote_for(desk, pair)
    :no_quote(pair) => not @has_quote_for(desk, pair)
  }
}

pub spec fn is_new(quote: Quote, outcomes: [Outcome]) -> Bool {
  any outcome in outcomes { outcome is :quoted(admission) and admission.quote() == quote }
}

// Returns an outcome for each line, and then one for each unnamed quote that went, oldest first.
pub fn Market.apply(edit self, move: Move, now: MonotonicTime) -> List<Outcome> {
  // This adds the new quotes, drops the ones that the move retires, and touches no others.
  claim if succeeds {
    every quote: Quote {
      @has(quote)
        == (is_new(quote, result) or ((old self).has(quote) and not move.retires(quote.slot)))
    }
  }

  claim every quote in old @live {
    if not move.retires(quote.slot) { @live.has(quote) }
  }

  claim if succeeds { @bears_out_all(result, move, now) }

  // A desk is only told that it pulled a quote if it had one, and that it had none if it didn't.
  claim if succeeds {
    every outcome in result { (old self).explains(outcome, move.desk) }
  }

  // Afterward, nothing is held back by a quote that the move replaced or pulled.
  claim if succeeds {
    every held in @held {
      every leg in held.profit {
        if move.retires(leg.quote.slot) { leg.quote.id > old @last_id }
      }
    }
  }

  // A move is refused only if it would leave the market over a quota, and that changes nothing.
  claim every listed: Currencies {
    if (old self).would_fit(
      move.desk,
      move.quoted_pairs(),
      quote => move.retires(quote.slot),
      listed.known,
    ) {
      succeeds
    }
  }

  claim if fails { identical(self, old self) }

  @check_quotas(move.desk, move.quoted_pairs(), quote => move.clears(quote.slot))
  cleared = @pairs_cleared_by(move)

  // The old quotes all go first, so that they can't hold back the new ones.
  unblocked = @remove_where(quote => move.clears(quote.slot))
  var outcomes = List<Outcome>()
  spec remaining = self
  for done, line in move.lines {
    invariant outcomes.size == done and @last_id >= old @last_id
    invariant every n in 0..done { outcomes[n].answers(move.lines[n], move.desk, now) }
    invariant every quote: Quote {
      @has(quote) == (remaining.has(quote) or is_new(quote, outcomes))
    }

    invariant every outcome in outcomes { (old self).explains(outcome, move.desk) }
    invariant every quote in remaining.live { @live.has(quote) }
    invariant every outcome in outcomes {
      if outcome is :quoted(admission) {
        admission.quote().id > old @last_id and match admission {
          :live(quote) => @live.has(quote)
          :held(held) => @held.has(held)
        }
      }
    }

    outcomes.push(match line {
      :quote(pair, prices, lifetime) => {
        @last_id += 1
        slot = Slot { desk: move.desk, pair }
        :quoted(@admit(Quote { id: @last_id, slot, prices, expires: now + lifetime }))
      }
      :pull(pair) => if cleared.has(pair) { :pulled(pair) } else { :no_quote(pair) }
    })
  }

  @readmit(unblocked)
  proof held_is_not_live(self)
  outcomes + cleared.filter(pair => not move.names(pair)).map(pair => Outcome.pulled(pair))
}

// The pairs of the quotes that a move replaces or pulls, in order of id.
fn Market.pairs_cleared_by(self, move: Move) -> List<Pair> {
  claim every pair: Pair {
    result.has(pair)
      == (@has_quote_for(move.desk, pair) and move.retires(Slot { desk: move.desk, pair }))
  }

  own = @quotes_of(move.desk).map(entry => entry.quote())
  cleared = own.filter(quote => move.clears(quote.slot)).sorted_by(quote => quote.id)
  prove every quote in own { @has(quote) }
  prove every quote in cleared { @has_quote_for(move.desk, quote.slot.pair) }
  cleared.map(quote => quote.slot.pair)
}

// Whether none of its quotes, live or held, has expired by that time.
pub spec fn Market.is_fresh(self, time: MonotonicTime) -> Bool {
  every quote in @quotes() { time < quote.expires }
}

// Whether this market has just those of the earlier one's quotes that are fresh, and the ones that
// were live still are.
pub spec fn Market.is_fresh_part_of(self, earlier: Market, now: MonotonicTime) -> Bool {
  (every quote: Quote { @has(quote) == (earlier.has(quote) and now < quote.expires) })
    and every quote in earlier.live {
      if now < quote.expires { @live.has(quote) }
    }
}

pub fn Market.expire(edit self, now: MonotonicTime) {
  claim @is_fresh_part_of(old self, now)

  @readmit(@remove_where(quote => not quote.is_fresh(now)))
}

pub fn Market.has_stale(self, now: MonotonicTime) -> Bool {
  @count(quote => not quote.is_fresh(now)) > 0
}

// When the next live quote expires.
pub fn Market.next_expiry(self) -> MonotonicTime {
  claim every quote in @live { result <= quote.expires }

  @live.map(quote => quote.expires).min() else MonotonicTime.distant_future()
}

// Returns a desk's quotes, the live ones first.
pub fn Market.quotes_of(self, desk: Str) -> List<Admission> {
  claim every entry in result { entry.quote().slot.desk == desk and @bears_out(entry) }
  claim every quote: Quote {
    if @has(quote) and quote.slot.desk == desk { result.any(entry => entry.quote() == quote) }
  }

  proof held_is_not_live(self)
  live = @live.filter(quote => quote.slot.desk == desk).map(quote => Admission.live(quote))
  live + @held.filter(held => held.quote.slot.desk == desk).map(held => Admission.held(held))
}

// Judges what would be left if some quotes were gone, and the desk had new ones for `added`.
fn Market.check_quotas(self, desk: Str, added: [Pair], is_gone: pure fn(Quote) -> Bool)
    fails OverQuota {
  claim every listed: Currencies {
    if @would_fit(desk, added, is_gone, listed.known) { succeeds }
  }

  kept = @count(quote => quote.slot.desk == desk and not is_gone(quote))
  if kept + added.size > max_quotes_per_desk { fail :too_many_quotes }

  var currencies = Set<Currency>()
  for pair in added
      + @live.filter_map(quote => if is_gone(quote) { none } else { quote.slot.pair })
      + @held.filter_map(held => if is_gone(held.quote) { none } else { held.quote.slot.pair }) {
    invariant every listed: Currencies {
      if @would_fit(desk, added, is_gone, listed.known) {
        every currency in currencies { listed.known.has(currency) }
      }
    }

    currencies.add(pair.base)
    currencies.add(pair.counter)
  }

  // Any list that has all of these currencies is at least as long.
  prove every listed: Currencies {
    if @would_fit(desk, added, is_gone, listed.known) { currencies.size <= listed.known.size }
  } by {
    pigeonhole(currencies.keys(), currency => currency, listed.known)
  }

  if currencies.size > max_currencies { fail :too_many_currencies }
}

fn Market.count(self, matches: pure fn(Quote) -> Bool) -> Int {
  @live.count(quote => matches(quote)) + @held.count(held => matches(held.quote))
}

// Makes a quote live, or holds it back if that would let someone profit.
fn Market.admit(edit self, quote: Quote) -> Admission {
  claim every other: Quote { @has(other) == ((old self).has(other) or other == quote) }
  claim @last_id == old @last_id
  claim match result {
    :live(taken) => taken == quote and @live == old @live + [quote] and @held == old @held
    :held(held) => held.quote == quote and @live == old @live and @held == old @held + [held]
  }

  @live.push(quote)
  proof arbitrage.fewer_quotes_allow_no_profit(
    old @live,
    @live.filter(each => each.slot.pair.base != quote.slot.pair.base),
  )
  profit = arbitrage.find_profit(quote.slot.pair.base, @live) else return :live(quote)
  _ = @live.pop()
  @held.push(Held { quote, profit })
  :held(Held { quote, profit })
}

// Also takes out each held quote whose loop is broken by this, and returns those for `readmit`.
fn Market.remove_where(edit self, is_gone: pure fn(Quote) -> Bool) -> List<Quote> {
  claim every quote: Quote {
    (@has(quote) or result.has(quote)) == ((old self).has(quote) and not is_gone(quote))
  }

  claim every quote in old @live { is_gone(quote) or @live.has(quote) }

  @live.retain(quote => not is_gone(quote))
  var unblocked = List<Quote>()
  spec earlier = @held
  for done, held in replace(edit @held, []) {
    // A quote only stays held if all of its loop is still live.
    invariant every kept in @held { is_blocked(kept, @live) }

    // Each held quote so far is still held, or is to be tried again, unless it's gone.
    invariant every quote: Quote {
      (@held.any(kept => kept.quote == quote) or unblocked.has(quote))
        == (earlier[..done].any(each => each.quote == quote) and not is_gone(quote))
    }

    if is_gone(held.quote) { continue }
    if held.profit.any(leg => is_gone(leg.quote)) {
      unblocked.push(held.quote)
    } else {
      prove is_blocked(held, old @live)
      @held.push(held)
    }
  }

  unblocked
}

// The oldest goes first, in case they conflict with each other.
fn Market.readmit(edit self, unblocked: [Quote]) {
  claim every quote: Quote {
    @has(quote) == ((old self).has(quote) or unblocked.has(quote))
  }

  claim @last_id == old @last_id
  claim every quote in old @live { @live.has(quote) }
  claim every held in old @held { @held.has(held) }

  in_order = unblocked.sorted_by(quote => quote.id)
  for done, quote in in_order {
    invariant every other: Quote {
      @has(other) == ((old self).has(other) or in_order[..done].has(other))
    }

    _ = @admit(quote)
  }
}

// If a held quote were live too, its loop would be a profit among the live quotes.
proof fn held_is_not_live(market: Market) {
  claim every held in market.held { not market.live.has(held.quote) } by {
    base = held.quote.slot.pair.base
    if market.live.has(held.quote) {
      arbitrage.loop_gains_nothing(
        chain.Trades { legs: held.profit, from: base, to: base },
        market.live,
      )
    }
  }
}
