// The state that all connections share. A change runs on a draft, so if it fails or panics, the
// state stays as it was and the other connections carry on.
import shared_state { SharedState }
import ./market { Market }
import ./quote { Quote, Slot, TwoWay }

pub shared port Shared = SharedState<State>

pub type State { market: Market }

pub fn new() -> SharedState<State> { shared_state.new(State { market: Market.new() }) }

pub fn submit(slot: Slot, prices: TwoWay, lifetime: Duration) -> Int {
  shared_state.change(
    Shared,
    (state, _) => state.market.submit(slot, prices, Clock.monotonic() + lifetime),
  )
}

pub fn quotes_of(desk: Str) -> List<Quote> {
  shared_state.read(Shared, state => state.market.live.filter(quote => quote.slot.desk == desk))
}
