// Shares the core between pricing and the desks. A batch can take hundreds of milliseconds, while a
// desk's connection only runs for one at a time, so its quotes would queue up behind busy screens.
// Instead, desks that have requests waiting get as much time between them as pricing has had.
import tasks

pub shared port Turns = Ledger { add_desk, remove_desk, has_desks, charge, owed_until }

default Turns = Ledger {}

// Each desk that has a request waiting holds a ticket. They'll have had their share by `even_at`.
pub type Ledger {
  tickets: Set<Int> = Set(),
  last_ticket: Int = 0,
  even_at: MonotonicTime = MonotonicTime.distant_past(),
}

fn Ledger.add_desk(edit self) -> Int {
  @last_ticket += 1
  @tickets.add(@last_ticket)
  @last_ticket
}

fn Ledger.remove_desk(edit self, ticket: Int) { @tickets.swap_remove(ticket) }

fn Ledger.has_desks(self) -> Bool { not @tickets.is_empty() }

fn Ledger.owed_until(self) -> MonotonicTime { @even_at }

// Desks can't save up time while they have nothing to do. The last turn always counts, since their
// requests may have arrived during it.
fn Ledger.charge(edit self, started: MonotonicTime, ended: MonotonicTime) {
  from = if @has_desks() { max(@even_at, started) } else { started }
  @even_at = from + (ended - started) * 2
}

// Pricing needs one of these, and is charged for as long as it's kept. So drop it before a wait.
pub unique type Turn { started: MonotonicTime } cleanup end_turn(started)

fn end_turn(started: MonotonicTime) { Turns.charge(started, Clock.monotonic()) }

// Waits until the desks have caught up, or have had what they're owed. Turns that are taken during
// the wait don't add to it, so no screen can be kept waiting forever.
pub fn wait_for_turn() -> Turn {
  until = Turns.owed_until()
  while Turns.has_desks() and Clock.monotonic() < until and tasks.sleep(1ms) is :woke {}

  Turn { started: Clock.monotonic() }
}

pub fn owed_until() -> MonotonicTime { Turns.owed_until() }

unique type WaitingDesk { ticket: Int } cleanup Turns.remove_desk(ticket)

// A desk that has another request waiting calls this in place of `tasks.yield_now`.
pub fn yield_as_desk() -> Bool {
  _waiting = WaitingDesk { ticket: Turns.add_desk() }
  tasks.yield_now()
}
