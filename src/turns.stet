// Shares the core between two groups, the desks and the screens. All work is done in turns, and
// turns come in rounds: everyone who's waiting in one group has a turn, and nobody else runs until
// they all have. So the screens in a round share one board, whose routes cost far more than any one
// batch. When both groups are waiting, the next round goes to the one that has had less time.
//
// - The server has one Ledger. It knows who's in line and how much time each group has had, and so
//   picks the group for each round.
// - Each client has one Pass, for as long as it's connected, and asks that for all of its turns.
// - A Ticket is a place in the ledger's line. A pass holds one while it waits for a round, and a
//   desk holds one during its grace.
// - A Turn is what a pass returns. The client holds it while it works, and when it ends, the ledger
//   charges the time to its group.
//
// So `wait_for_turn` takes a ticket, waits until the ledger has begun a round with that ticket in
// it, and swaps the ticket for a turn. For one slice after that, the pass gives further turns
// without getting in line again. No task runs the ledger: the clients in line begin each round.
import tasks
import server/listener

// How long a client may go on starting work, once its turn has come. It's under the millisecond
// after which a read lets other tasks run, since the client wouldn't be in line meanwhile.
const slice = 500us

// A desk that has been answered counts as waiting for this long, as it may be about to ask again.
const grace = 5ms

const desks_called = tasks.Notify.new()
const screens_called = tasks.Notify.new()

pub type Group = desks | screens

fn Group.called(self) -> tasks.Notify {
  if self is :desks { desks_called } else { screens_called }
}

// ## The ledger

pub shared port Turns = Ledger {
  join,
  expect_desk,
  leave,
  next_group,
  begin_round,
  start_of_round,
  charge,
  lets_screen_in,
}

default Turns = Ledger {}

// Each client that's waiting holds a ticket, which is in one of these sets.
pub type Ledger {
  desks: Set<Int> = Set(),
  screens: Set<Int> = Set(),
  expected: Set<Int> = Set(),  // desks that are within their grace
  admitted: Set<Int> = Set(),  // those in this round whose turns are still to come
  last_ticket: Int = 0,
  round_began: MonotonicTime = MonotonicTime.distant_past(),
  screens_picked_at: MonotonicTime = MonotonicTime.distant_past(),

  // How much more time the screens had had than the desks, as of `charged_until`.
  lead: Duration = 0s,
  charged_until: MonotonicTime = MonotonicTime.distant_past(),
}

fn Ledger.join(edit self, group: Group) -> Int {
  @last_ticket += 1
  if group is :desks { @desks.add(@last_ticket) } else { @screens.add(@last_ticket) }
  @last_ticket
}

fn Ledger.expect_desk(edit self) -> Int {
  @last_ticket += 1
  @expected.add(@last_ticket)
  @last_ticket
}

fn Ledger.leave(edit self, ticket: Int) {
  @desks.swap_remove(ticket)
  @screens.swap_remove(ticket)
  @expected.swap_remove(ticket)
  @admitted.swap_remove(ticket)

  // Any one client that's waiting can begin the next round.
  if @admitted.is_empty() {
    desks_called.wake_one()
    screens_called.wake_one()
  }
}

// Time in which nobody has a turn goes to the group that has had less. That's how a desk that waits
// for each reply uses up its share, and why nobody can save any up for later.
fn Ledger.lead_at(self, now: MonotonicTime) -> Duration {
  idle = now - @charged_until
  if @lead > 0s { max(@lead - idle, 0s) } else { min(@lead + idle, 0s) }
}

// Returns none if no round can begin yet.
fn Ledger.next_group(self, now: MonotonicTime) -> Group? {
  // A group that has had more time never goes ahead of one that's waiting.
  claim if result == :desks { @screens.is_empty() or @lead_at(now) >= 0s }
  claim if result == :screens { @desks.is_empty() or @lead_at(now) < 0s }
  claim if result == :screens { @expected.is_empty() or @lead_at(now) <= grace }

  // Nobody breaks into a round, and the core is only left idle for a desk that's in its grace.
  claim if not @admitted.is_empty() { result is none }
  claim if @admitted.is_empty() and result is none {
    @desks.is_empty()
      and (@screens.is_empty() or (not @expected.is_empty() and @lead_at(now) > grace))
  }

  if not @admitted.is_empty() { return none }
  lead = @lead_at(now)
  if not @desks.is_empty() and (@screens.is_empty() or lead >= 0s) { return :desks }

  // One quote on a quiet server shouldn't leave the core idle while its batches wait.
  if @screens.is_empty() or (not @expected.is_empty() and lead > grace) { none } else { :screens }
}

// A group isn't owed for the rounds that it wasn't waiting through. The last one always counts,
// since its requests may have arrived during it.
fn Ledger.begin_round(edit self, now: MonotonicTime) {
  group = @next_group(now) else return
  @lead = @lead_at(now)
  if @desks.is_empty() and @expected.is_empty() { @lead = min(@lead, 0s) }
  if @screens.is_empty() { @lead = max(@lead, 0s) }
  @charged_until = now
  @round_began = now
  if group is :desks {
    swap(edit @admitted, edit @desks)
  } else {
    swap(edit @admitted, edit @screens)
    @screens_picked_at = now
  }

  group.called().wake_all()
}

// Returns none until the ticket's round has begun.
fn Ledger.start_of_round(self, ticket: Int) -> MonotonicTime? {
  if @admitted.has(ticket) { @round_began } else { none }
}

// This counts all the time since the last charge, so a round's reads and writes are paid for too.
fn Ledger.charge(edit self, group: Group, now: MonotonicTime) {
  spent = now - @charged_until
  @lead += if group is :screens { spent } else { -spent }
  @charged_until = now
}

// Whether a screen may have a turn in the desks' round, given when it last did. It gets one each
// time that the screens are picked. If none of them is in line to begin a round, they're picked
// here instead, whenever they wouldn't have to wait for a desk's grace.
fn Ledger.lets_screen_in(edit self, last_let_in: MonotonicTime, now: MonotonicTime) -> Bool {
  is_picked_now = @screens.is_empty() and @lead_at(now) <= grace
  if is_picked_now { @screens_picked_at = now }
  is_picked_now or last_let_in < @screens_picked_at
}

// ## Tickets and turns

// Dropping this leaves the line, so a client that panics or is canceled can't block a round.
pub unique type Ticket { number: Int } cleanup Turns.leave(number)

// Counts a desk as waiting until the ticket is dropped, which has to be within its grace.
pub fn expect_desk() -> Ticket { Ticket { number: Turns.expect_desk() } }

// Its group is charged until this is ended or dropped, so do that before a wait.
pub unique type Turn { group: Group, pub readonly round_began: MonotonicTime }
  cleanup charge_until_now(group)

fn charge_until_now(group: Group) { Turns.charge(group, Clock.monotonic()) }

pub fn Turn.end(take self) {}  // Dropping it here runs its cleanup.

// ## Passes

pub type Pass {
  // The latest round that the client was in.
  group: Group = :screens,
  round_began: MonotonicTime = MonotonicTime.distant_past(),
  slice_ends: MonotonicTime = MonotonicTime.distant_past(),

  // These are only set for a desk.
  grace_ends: MonotonicTime = MonotonicTime.distant_past(),
  screen_let_in_at: MonotonicTime = MonotonicTime.distant_past(),
}

pub fn Pass.new() -> Pass { Pass {} }

pub fn Pass.wait_for_turn(edit self, group: Group) -> Turn {
  if group != @group or Clock.monotonic() >= @slice_ends {
    @round_began = wait_for_round(group)
    @group = group
    @slice_ends = Clock.monotonic() + slice
  }

  Turn { group, round_began: @round_began }
}

// Waits with that group for a turn that's charged to the screens. With the desks, it returns none
// if they have to go first.
pub fn Pass.wait_for_screen_turn(edit self, waits_with: Group) -> Turn? {
  turn = @wait_for_turn(waits_with)
  if waits_with is :screens { return turn }

  turn.end()  // This charges the desks for their round so far, which the screens mustn't pay for.
  now = Clock.monotonic()
  if not Turns.lets_screen_in(@screen_let_in_at, now) { return none }
  @screen_let_in_at = now
  Turn { group: :screens, round_began: @round_began }
}

// A request that arrives later has to be in a later round, so call this before waiting for input.
pub fn Pass.give_up(edit self) { @slice_ends = MonotonicTime.distant_past() }

pub fn Pass.start_grace(edit self) { @grace_ends = Clock.monotonic() + grace }

pub fn Pass.grace_left(self) -> Duration { max(@grace_ends - Clock.monotonic(), 0s) }

// Returns when the round began. It fails if the task is canceled first, as by a shutdown.
fn wait_for_round(group: Group) -> MonotonicTime {
  ticket = Ticket { number: Turns.join(group) }
  loop {
    if Turns.next_group(Clock.monotonic()) is not none {
      // Everyone else who's ready gets in line first.
      if tasks.sleep(0s) is not :woke { fail listener.EndReason.draining }
      Turns.begin_round(Clock.monotonic())
    }

    if Turns.start_of_round(ticket.number) is some(began) { return began }
    if group.called().wait() is not :woke { fail listener.EndReason.draining }
  }
}
