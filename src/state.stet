// The state that all connections share. A change runs on a draft, so if it fails or panics, the
// state stays as it was and the other connections carry on.
import shared_state { SharedState }
import tasks
import ./board { Board, Cross }
import ./market { Admission, Market }
import ./quote { Pair, Slot, TwoWay }
import ./screen { Screen, Snapshot }

pub const quotes_changed = tasks.Notify.new()

pub shared port Shared = SharedState<State>

// `board` has the market's live quotes, and `version` counts the changes to them.
pub type State { market: Market, board: Board, version: Int = 0 }

pub fn new() -> SharedState<State> {
  shared_state.new(State { market: Market.new(), board: Board.new([]) })
}

// Runs `use` on the state as it is now. Every request comes this way, so none sees a stale quote.
fn with_fresh_state<R: Owned, E>(
  use: pure fn(edit State, edit shared_state.Tx, MonotonicTime) -> R fails E,
) -> R fails E {
  shared_state.change(Shared, (state, tx) => {
    now = Clock.monotonic()
    state.change_market(edit tx, market => market.expire(now))
    use(edit state, edit tx, now)
  })
}

fn State.change_market<R: Owned, E>(
  edit self,
  edit tx: shared_state.Tx,
  change: pure fn(edit Market) -> R fails E,
) -> R fails E {
  outcome = change(edit @market)
  if @market.live != @board.quotes {
    @board = Board.new(copy @market.live)
    @version += 1
    tx.wake_all(quotes_changed)
  }

  outcome
}

pub fn submit(slot: Slot, prices: TwoWay, lifetime: Duration) -> Admission {
  with_fresh_state(
    (state, tx, now) => state.change_market(
      edit tx,
      market => market.submit(slot, prices, now + lifetime),
    )
  )
}

pub fn pull(slot: Slot) -> Bool {
  with_fresh_state((state, tx, _) => state.change_market(edit tx, market => market.pull(slot)))
}

pub fn quotes_of(desk: Str) -> List<Admission> {
  with_fresh_state((state, _, _) => state.market.quotes_of(desk))
}

pub fn snapshot(pairs: [Pair]) -> Snapshot {
  with_fresh_state((state, _, now) => {
    var crosses = Map<Pair, Cross?>()
    for pair in pairs { crosses[pair] = state.board.cross(pair) }

    Snapshot { version: state.version, time: now, crosses }
  })
}

pub fn version() -> Int { shared_state.read(Shared, state => state.version) }

pub fn next_batch_due(screen: Screen) -> MonotonicTime { screen.due(version()) }
