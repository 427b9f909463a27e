// Work takes no time in a scene, so these hold the core by hand while quotes expire.
import sim
import tasks
import time
import ./helpers { nth_pair, two_way }
import ./quote { Slot }
import ./state { Shared }
import ./turns { Pass }

// Has a screen take a batch of five pairs, which holds the core for 150 ms.
fn slow_batch() -> Text {
  var screen = Screen.new(), pass = Pass.new()
  expect screen.watch(List.filled_by(5, nth_pair))
  turn = pass.wait_for_turn(:screens)
  batch = take_batch(edit screen, turn) else panic("new pairs bring a batch")
  sim.block_core(150ms)
  batch
}

// Returns the time in a batch's first line, and the MS of each of its prices.
fn times_in(batch: Str) -> (Moment?, List<Int>) {
  last_words = batch.lines().map(line => line.cut_last(' ').1 else "")
  (time.parse(last_words[0]), last_words.filter_map(word => word.to_int()))
}

test "screens that wait together each get the present moment, if no quote expires meanwhile"
    with Shared = state.new() {
  sim.set_max_delay(0ms)
  start = Moment.from_ms(Clock.now().ms())
  _ = state.submit(Slot { desk: "london", pair: nth_pair(0) }, two_way("1", "2"), 1s)

  batches = tasks.map_index(3, _ => slow_batch())
  expect batches.sorted().map(batch => times_in(batch))
    == [(some(start), [1000]), (some(start + 150ms), [850]), (some(start + 300ms), [700])]
}

test "screens that wait together share one moment, however many quotes expire meanwhile"
    with Shared = state.new() {
  sim.set_max_delay(0ms)
  start = Moment.from_ms(Clock.now().ms())
  for n, lifetime in [100ms, 200ms, 400ms, 800ms, 1600ms] {
    _ = state.submit(Slot { desk: "london", pair: nth_pair(n) }, two_way("1", "2"), lifetime)
  }

  tasks.cancel_when(() => {
    for batch in tasks.map_index(3, _ => slow_batch()) {
      expect times_in(batch) == (some(start), [100, 200, 400, 800, 1600])
    }

    // A screen that asks afterward isn't given that moment.
    expect times_in(slow_batch()) == (some(start + 450ms), [350, 1150])
  }, state.expire_on_time)
}
