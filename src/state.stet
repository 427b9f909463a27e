// The state that all connections share. A change runs on a draft, so if it fails or panics, the
// state stays as it was and the other connections carry on.
import shared_state { SharedState }
import ./board { Board, Cross }
import ./market { Admission, Market }
import ./quote { Pair, Slot, TwoWay }

pub shared port Shared = SharedState<State>

pub type State { market: Market }

pub fn new() -> SharedState<State> { shared_state.new(State { market: Market.new() }) }

// Runs `use` on the state as it is now. Every request comes this way, so none sees a stale quote.
fn with_fresh_state<R: Owned, E>(use: pure fn(edit State, MonotonicTime) -> R fails E) -> R
    fails E {
  shared_state.change(Shared, (state, _) => {
    now = Clock.monotonic()
    state.market.expire(now)
    use(edit state, now)
  })
}

pub fn submit(slot: Slot, prices: TwoWay, lifetime: Duration) -> Admission {
  with_fresh_state((state, now) => state.market.submit(slot, prices, now + lifetime))
}

pub fn pull(slot: Slot) -> Bool { with_fresh_state((state, _) => state.market.pull(slot)) }

pub fn quotes_of(desk: Str) -> List<Admission> {
  with_fresh_state((state, _) => state.market.quotes_of(desk))
}

// The prices of some pairs, all made from the quotes that were live at `time`.
pub data Snapshot { time: MonotonicTime, crosses: Map<Pair, Cross?> }

pub fn snapshot(pairs: [Pair]) -> Snapshot {
  with_fresh_state((state, now) => {
    var board = Board.new(copy state.market.live), crosses = Map<Pair, Cross?>()
    for pair in pairs { crosses[pair] = board.cross(pair) }

    Snapshot { time: now, crosses }
  })
}
