// The state that all connections share. A change runs on a draft, so if it fails or panics, the
// state stays as it was and the other connections carry on.
import shared_state { SharedState, Tx }
import tasks
import ./board { Board }
import ./market { Admission, Market, Outcome, is_new }
import ./move { Move }
import ./quote { Pair, Quote, Slot, TwoWay }
import ./screen { Screen }
import ./snapshot { Snapshot }
import ./turns { Pass, Turn }

const quotes_changed = tasks.Notify.new()

// A live quote has gone, and no live one has taken its place.
const quote_lost = tasks.Notify.new()

pub shared port Shared = SharedState<State>

// The other fields follow the market's live quotes.
pub type State {
  market: Frozen<Market>,
  board: Board,
  version: Int = 0,    // how many times they've changed
  last_loss: Int = 0,  // the last version in which a quote was lost

  // The time of the last change or snapshot.
  as_of: MonotonicTime = MonotonicTime.distant_past(),

  // The version since which each slot has had a live quote without a break.
  live_since: Frozen<Map<Slot, Int>> = Frozen.of(Map()),
}
  claim @board.quotes.value == @market.live
  claim every slot: Slot { @has_kept(slot, @version) == @has_live(slot) }
  claim every _, since in @live_since.value { since <= @version }
  claim 0 <= @last_loss <= @version

  // However long a screen keeps a snapshot, the counts say what has happened since.
  claim every method {
    every taken: Snapshot {
      if (old self).has_counted_since(taken) { @has_counted_since(taken) }
    }
  }

  // A screen that's owed a batch for a lost quote is still owed it, whatever the desks do next.
  claim every method {
    every screen: Screen {
      if screen.shown.version <= (old self).version and (old self).has_let_down(screen) {
        @has_let_down(screen)
      }
    }
  }

spec fn State.has_live(self, slot: Slot) -> Bool {
  any quote in @market.live { quote.slot == slot }
}

// Whether the slot has had a live quote in that version, and in each one since.
fn State.has_kept(self, slot: Slot, version: Int) -> Bool {
  @live_since.get(slot) is some(since) and since <= version
}

// Whether `version` shows any change since the snapshot was taken, and `last_loss` any loss.
spec fn State.has_counted_since(self, taken: Snapshot) -> Bool {
  taken.version <= @version
    and (if taken.version == @version { taken.quotes == @market.live })
    and (if @last_loss <= taken.version {
      every quote in taken.quotes { @has_kept(quote.slot, taken.version) }
    })
}

// Whether a desk whose quote is behind a price on the screen has since been left with no live one
// for that pair.
spec fn State.has_let_down(self, screen: Screen) -> Bool {
  any quote: Quote {
    screen.rests_on(quote) and not @has_kept(quote.slot, screen.shown.version)
  }
}

pub fn new() -> SharedState<State> {
  shared_state.new(State { market: Frozen.of(Market.new()), board: Board.new([]) })
}

// Whether the quotes outside `slot` are just the earlier ones that are fresh, and those that were
// live still are.
spec fn spares_others(earlier: Market, later: Market, slot: Slot, now: MonotonicTime) -> Bool {
  every quote: Quote {
    if quote.slot != slot {
      later.has(quote) == (earlier.has(quote) and now < quote.expires)
        and (if earlier.live.has(quote) and now < quote.expires { later.live.has(quote) })
    }
  }
}

// ## Desks' requests, each of which expires quotes first, so that it doesn't see a stale one

pub fn submit(slot: Slot, prices: TwoWay, lifetime: Duration) -> Admission {
  claim if succeeds {
    result.quote().slot == slot and result.quote().prices == prices
  }

  shared_state.change(
    Shared,
    (state, tx) => state.submit(edit tx, slot, prices, lifetime, Clock.monotonic()),
  )
}

fn State.submit(
  edit self,
  edit tx: Tx,
  slot: Slot,
  prices: TwoWay,
  lifetime: Duration,
  now: MonotonicTime,
) -> Admission {
  // The answer is about the quote that was asked for, and is true of the market that makes prices.
  claim if succeeds {
    result.quote() == Quote { id: result.quote().id, slot, prices, expires: now + lifetime }
      and @market.bears_out(result)
  }

  claim spares_others((old @market).value, @market.value, slot, now)

  @expire(edit tx, now)
  var market = copy @market.value
  admission = market.submit(slot, prices, now + lifetime)
  @publish(edit tx, market, now)
  admission
}

pub fn pull(slot: Slot) -> Bool {
  shared_state.change(Shared, (state, tx) => state.pull(edit tx, slot, Clock.monotonic()))
}

fn State.pull(edit self, edit tx: Tx, slot: Slot, now: MonotonicTime) -> Bool {
  claim not @market.quotes().any(quote => quote.slot == slot)
  claim spares_others((old @market).value, @market.value, slot, now)

  @expire(edit tx, now)
  var market = copy @market.value
  had_quote = market.pull(slot)
  @publish(edit tx, market, now)
  had_quote
}

pub fn apply(move: Move) -> List<Outcome> {
  shared_state.change(Shared, (state, tx) => state.apply(edit tx, move, Clock.monotonic()))
}

fn State.apply(edit self, edit tx: Tx, move: Move, now: MonotonicTime) -> List<Outcome> {
  // The market that makes prices goes from having none of the move to having all of it.
  claim if succeeds { @market.bears_out_all(result, move, now) }
  claim if succeeds {
    every quote: Quote {
      @market.has(quote)
        == (is_new(quote, result)
          or ((old @market).has(quote) and now < quote.expires and not move.retires(quote.slot)))
    }
  }

  claim every quote in (old @market).live {
    if now < quote.expires and not move.retires(quote.slot) { @market.live.has(quote) }
  }

  claim if fails { @market.is_fresh_part_of((old @market).value, now) }

  // Apart from any expiry, screens count one change, and no loss for a slot that's live again.
  claim if not (old @market).has_stale(now) {
    @version <= (old @version) + 1 and every slot, since in (old @live_since).value {
      if @has_live(slot) { @has_kept(slot, since) }
    }
  }

  @expire(edit tx, now)
  var market = copy @market.value
  outcomes = market.apply(move, now)
  @publish(edit tx, market, now)
  outcomes
}

pub fn quotes_of(desk: Str) -> List<Admission> {
  shared_state.change(Shared, (state, tx) => {
    state.expire(edit tx, Clock.monotonic())
    state.market.quotes_of(desk)
  })
}

fn State.expire(edit self, edit tx: Tx, now: MonotonicTime) {
  claim every quote in @market.live { now < quote.expires }
  claim @market.is_fresh_part_of((old @market).value, now)

  if not @market.has_stale(now) { return }
  var market = copy @market.value
  market.expire(now)
  @publish(edit tx, market, now)
}

// Replaces the market, and wakes the screens if its live quotes are different.
fn State.publish(edit self, edit tx: Tx, take market: Market, now: MonotonicTime) {
  claim identical(@market.value, old market)
  claim @as_of == now

  // One live quote in place of another isn't a loss.
  claim every slot, since in (old @live_since).value {
    if @has_live(slot) { @live_since.get(slot) == since }
  }

  @market = Frozen.of(market)
  @as_of = now
  if @market.live == @board.quotes.value { return }
  @board = Board.new(copy @market.live)
  @version += 1
  tx.wake_all(quotes_changed)

  var live_since = Map<Slot, Int>()
  for quote in @market.live {
    live_since[quote.slot] = @live_since.get(quote.slot) else @version
  }

  earlier = replace(edit @live_since, Frozen.of(live_since))
  if earlier.any((slot, _) => not @live_since.has(slot)) {
    @last_loss = @version
    tx.wake_all(quote_lost)
  }
}

// ## Snapshots

// An expiry throws away the board's routes, and finding them again can take longer than the next
// quote has left. So once a quote has expired during a round, the rest of it keeps to the moment
// when it began.
pub fn snapshot(pairs: [Pair], turn: Turn) -> Snapshot {
  claim every pair: Pair { result.crosses.has(pair) == pairs.has(pair) }

  shared_state.change(
    Shared,
    (state, tx) => state.snapshot(edit tx, pairs, turn.round_began, Clock.monotonic()),
  )
}

fn State.snapshot(
  edit self,
  edit tx: Tx,
  pairs: [Pair],
  asked: MonotonicTime,
  now: MonotonicTime,
) -> Snapshot {
  // It prices the pairs that were asked for, from all of the quotes that were live at its time.
  claim every pair: Pair { result.crosses.has(pair) == pairs.has(pair) }
  claim result.quotes == @market.live and @has_counted_since(result)
  claim @market.is_fresh_part_of((old @market).value, result.time)

  // That's now, unless every quote was fresh at `earliest` and one has expired since. `earliest` is
  // when it was asked for, or the time of any later change or snapshot.
  spec earliest = max(asked, old @as_of)
  spec has_just_expired = (old @market).is_fresh(earliest) and not (old @market).is_fresh(now)
  claim @as_of == result.time and result.time == if has_just_expired { earliest } else { now }

  // A quote that has only expired since then doesn't make it start on a new board.
  claim if not (old @market).has_stale(earliest) { @version == old @version }

  @as_of = max(asked, @as_of)
  if not @market.has_stale(now) {
    @as_of = now
  } else if @market.has_stale(@as_of) {
    @expire(edit tx, now)
  }

  Snapshot.of(edit @board, pairs, @version, @as_of)
}

// ## Waiting

pub fn next_batch_due(screen: Screen) -> MonotonicTime {
  claim screen.lasts_until(result)

  shared_state.read(Shared, state => state.next_batch_due(screen))
}

fn State.next_batch_due(self, screen: Screen) -> MonotonicTime {
  // It's due by the first expiry, and at once if a pair is new or a quote has been lost.
  claim screen.lasts_until(result)
  claim if screen.has_new_pairs or (@has_counted_since(screen.shown) and @has_let_down(screen)) {
    result == MonotonicTime.distant_past()
  }

  // Any other change waits for the screen's pace, and no longer.
  claim screen.allows_batch_at(result) or @has_let_down(screen)
  claim if @has_counted_since(screen.last_check.snapshot)
      and screen.last_check.snapshot.quotes != @market.live {
    result <= screen.last_check.time + screen.pace
  }

  if @has_lost_quote_behind(screen) { MonotonicTime.distant_past() } else { screen.due(@version) }
}

pub fn has_lost_quote_behind(screen: Screen) -> Bool {
  shared_state.read(Shared, state => state.has_lost_quote_behind(screen))
}

fn State.has_lost_quote_behind(self, screen: Screen) -> Bool {
  claim if @has_counted_since(screen.shown) { result == @has_let_down(screen) }

  @last_loss > screen.shown.version
    and screen.rests_on_any(quote => not @has_kept(quote.slot, screen.shown.version))
}

pub fn version() -> Int { shared_state.read(Shared, state => state.version) }

// Says what could bring a screen's next batch forward. One that has news waiting for its pace
// already needn't be woken by each new quote.
pub fn news_for(screen: Screen) -> tasks.Notify {
  if version() == screen.last_check.version { quotes_changed } else { quote_lost }
}

// Whether that has happened since the version `seen`. Every screen asks this out of turn, so it
// mustn't look at the screen's prices.
pub fn has_news_for(screen: Screen, seen: Int) -> Bool {
  shared_state.read(
    Shared,
    state => seen < if seen == screen.last_check.version { state.version } else { state.last_loss },
  )
}

// Expires each quote on time even if no request comes, since that can release a held quote.
pub fn expire_on_time() {
  while not tasks.is_canceled() {
    due = next_expiry()
    _ = quotes_changed.wait_until(due - Clock.monotonic(), () => next_expiry() < due)
    tasks.isolated(expire_in_turn) catch why {
      Log.line("couldn't expire quotes: {why}")
      _ = tasks.sleep(1s)
    }
  }
}

// It waits for its turn as a pull would, so as not to break into a round of the screens'.
fn expire_in_turn() {
  var pass = Pass.new()
  _turn = pass.wait_for_turn(:desks) catch _ { return }  // The task was canceled.
  shared_state.change(Shared, (state, tx) => state.expire(edit tx, Clock.monotonic()))
}

fn next_expiry() -> MonotonicTime {
  shared_state.read(Shared, state => state.market.next_expiry())
}
