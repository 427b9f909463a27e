// The state that all connections share. A change runs on a draft, so if it fails or panics, the
// state stays as it was and the other connections carry on.
import shared_state { SharedState }
import tasks
import ./board { Board, Cross }
import ./market { Admission, Market }
import ./quote { Pair, Slot, TwoWay }
import ./screen { Screen, Snapshot }

const quotes_changed = tasks.Notify.new()

// A live quote has gone, and no live one has taken its place.
const quote_lost = tasks.Notify.new()

pub shared port Shared = SharedState<State>

// The other fields follow the market's live quotes.
pub type State {
  market: Frozen<Market>,
  board: Board,
  live_slots: Frozen<Set<Slot>> = Frozen.of(Set()),
  version: Int = 0,    // how many times they've changed
  last_loss: Int = 0,  // the last version in which a quote was lost
}

pub fn new() -> SharedState<State> {
  shared_state.new(State { market: Frozen.of(Market.new()), board: Board.new([]) })
}

// Runs `use` on the state as it is now. Every request comes this way, so none sees a stale quote.
fn with_fresh_state<R: Owned, E>(
  use: pure fn(edit State, edit shared_state.Tx, MonotonicTime) -> R fails E,
) -> R fails E {
  shared_state.change(Shared, (state, tx) => {
    now = Clock.monotonic()
    if state.market.has_stale(now) { state.change_market(edit tx, market => market.expire(now)) }
    use(edit state, edit tx, now)
  })
}

fn State.change_market<R: Owned, E>(
  edit self,
  edit tx: shared_state.Tx,
  change: pure fn(edit Market) -> R fails E,
) -> R fails E {
  outcome = @market.edit_value(market => change(edit market))
  if @market.live != @board.quotes.value { @publish(edit tx) }
  outcome
}

fn State.publish(edit self, edit tx: shared_state.Tx) {
  @board = Board.new(copy @market.live)
  @version += 1
  tx.wake_all(quotes_changed)

  slots_before = replace(edit @live_slots, Frozen.of(Set.of(@market.live.map(quote => quote.slot))))
  if not @live_slots.has_all(slots_before.value) {
    @last_loss = @version
    tx.wake_all(quote_lost)
  }
}

pub fn submit(slot: Slot, prices: TwoWay, lifetime: Duration) -> Admission {
  with_fresh_state(
    (state, tx, now) => state.change_market(
      edit tx,
      market => market.submit(slot, prices, now + lifetime),
    )
  )
}

pub fn pull(slot: Slot) -> Bool {
  with_fresh_state((state, tx, _) => state.change_market(edit tx, market => market.pull(slot)))
}

pub fn quotes_of(desk: Str) -> List<Admission> {
  with_fresh_state((state, _, _) => state.market.quotes_of(desk))
}

pub fn snapshot(pairs: [Pair]) -> Snapshot {
  with_fresh_state((state, _, now) => {
    var crosses = Map<Pair, Cross?>()
    for pair in pairs { crosses[pair] = state.board.cross(pair) }

    Snapshot { version: state.version, time: now, crosses }
  })
}

pub fn next_batch_due(screen: Screen) -> MonotonicTime {
  shared_state.read(Shared, state => {
    is_urgent =
      state.last_loss > screen.shown.version and screen.has_lost_a_quote(state.live_slots.value)
    if is_urgent { MonotonicTime.distant_past() } else { screen.due(state.version) }
  })
}

// Says what could bring a screen's next batch forward. One that has news waiting for its pace
// already needn't be woken by each new quote.
pub fn news_for(screen: Screen) -> tasks.Notify {
  is_up_to_date = shared_state.read(Shared, state => state.version == screen.shown.version)
  if is_up_to_date { quotes_changed } else { quote_lost }
}

// Expires each quote on time even if no request comes, since that can release a held quote.
pub fn expire_on_time() {
  while not tasks.is_canceled() {
    due = next_expiry()
    _ = quotes_changed.wait_until(due - Clock.monotonic(), () => next_expiry() < due)
    tasks.isolated(() => with_fresh_state((_, _, _) => {})) catch why {
      Log.line("couldn't expire quotes: {why}")
      _ = tasks.sleep(1s)
    }
  }
}

fn next_expiry() -> MonotonicTime {
  shared_state.read(Shared, state => state.market.next_expiry())
}
