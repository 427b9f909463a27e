import sim
import tasks
import ./helpers { at }

// Takes a turn that holds the core for this long.
fn work(edit pass: Pass, group: Group, period: Duration) {
  _turn = pass.wait_for_turn(group)
  sim.block_core(period)
}

fn price_for(period: Duration) {
  var pass = Pass.new()
  work(edit pass, :screens, period)
}

// Returns how long the screens' next turn has to wait, in tenths of a second.
fn tenths_to_wait() -> Int {
  asked = Clock.monotonic()
  price_for(0s)
  (Clock.monotonic() - asked).ms() / 100
}

// Has a client always have another request waiting, and returns the time that it was given.
fn keep_busy(group: Group, period: Duration, request: Duration = 10ms) -> Duration {
  ends = Clock.monotonic() + period
  var pass = Pass.new(), given = 0s
  while Clock.monotonic() < ends {
    work(edit pass, group, request)
    given += request
  }

  given
}

// The same for a desk that takes `pause` to send each request after the last reply.
fn keep_asking(period: Duration, request: Duration, pause: Duration) -> Duration {
  ends = Clock.monotonic() + period
  var pass = Pass.new(), given = 0s
  while Clock.monotonic() < ends {
    work(edit pass, :desks, request)
    given += request + pause
    pass.give_up()
    _ticket = expect_desk()
    _ = tasks.sleep(pause)
  }

  given
}

test "pricing doesn't wait if no desk is waiting" {
  price_for(1s)
  expect tenths_to_wait() == 0
}

test "a waiting desk gets as long as the last round took, but can't save up earlier ones" {
  price_for(5s)
  price_for(1050ms)
  _ = tasks.all(
    () => keep_busy(:desks, 3s),
    () => {
      expect tenths_to_wait() == 10
      expect tenths_to_wait() == 0
    },
  )
}

test "pricing goes on as soon as the last desk has caught up" {
  price_for(5s)
  (_, _, waited) =
    tasks.all(() => keep_busy(:desks, 1s), () => keep_busy(:desks, 2s), tenths_to_wait)
  expect waited == 20
}

test "the turns of several screens add up, from when their round began" {
  var ledger = Ledger {}
  _ = ledger.join(:screens)
  ledger.begin_round(at(10))
  ledger.charge(:screens, at(11))
  ledger.charge(:screens, at(13))
  expect ledger.lead_at(at(13)) == 3s
  expect ledger.lead_at(at(15)) == 1s and ledger.lead_at(at(16)) == 0s
}

// A client, and how many milliseconds each of its requests takes.
type Load { request: Int } where 1 <= request <= 50

test "each group gets about half of the core, however many it has and whatever they ask" (
  desk: Load,
  screen: Load,
  desks: u8,
  screens: u8,
) {
  sim.set_max_delay(0ms)
  (for_desks, for_screens) = tasks.all(
    () => tasks.map_index(1 + desks % 8, _ => keep_busy(:desks, 10s, desk.request * 1ms).ms()),
    () => tasks.map_index(
      1 + screens % 8,
      _ => keep_busy(:screens, 10s, screen.request * 1ms).ms(),
    ),
  )
  expect 4500 <= for_desks.sum() <= 5900 and 4500 <= for_screens.sum() <= 5900
}

test "a desk that waits for each reply gets about half of the core" (
  desk: Load,
  screen: Load,
  screens: u8,
) {
  sim.set_max_delay(0ms)
  pause = each(1ms, 4ms)
  (for_desk, for_screens) = tasks.all(
    () => keep_asking(10s, desk.request * 1ms, pause).ms(),
    () => tasks.map_index(
      1 + screens % 8,
      _ => keep_busy(:screens, 10s, screen.request * 1ms).ms(),
    ),
  )
  expect for_desk >= 4500 and for_screens.sum() >= 4500
}

// Has a busy desk update its own screen between requests, and returns the time given to the screen.
fn keep_own_screen_busy(period: Duration) -> Duration {
  ends = Clock.monotonic() + period
  var pass = Pass.new(), given = 0s
  while Clock.monotonic() < ends {
    work(edit pass, :desks, 10ms)
    _turn = pass.wait_for_screen_turn(:desks) else continue
    sim.block_core(100ms)
    given += 100ms
  }

  given
}

test "busy desks' own screens get about half of the core, in equal parts" {
  sim.set_max_delay(0ms)
  desks = each(1..=4)
  given = tasks.map_index(desks, _ => keep_own_screen_busy(10s).ms())
  expect given.all(ms => 4500 <= ms * desks <= 5500)
}
