// Keeps batches from queuing up behind a slow screen. The system accepts megabytes for a socket
// before a write has to wait, and their prices would be minutes old by the time they were read.
import net
import server/listener

// A batch waits while more than this has yet to reach the screen's machine. It's above zero so that
// a screen that's far away can have several small batches on their way at once.
const max_bytes = 8 << 10

// How long a client may go without reading, while the server has something to send it.
pub const max_stall = 60s

const max_poll_gap = 50ms

// How many bytes the screen's machine had accepted, and when that count was first seen.
data Stall { accepted: Int, since: MonotonicTime }

pub type Backlog { stall: Stall? = none }

pub fn Backlog.new() -> Backlog { Backlog {} }

// Returns none if there's room for a batch, or else how long to wait before asking again. Nothing
// wakes a task when its peer accepts data, so this has to be polled.
pub fn Backlog.delay(edit self, socket: net.Conn) -> Duration? fails listener.EndReason {
  claim if succeeds and result is some(delay) { delay <= max_poll_gap }

  waiting = Net.unacked_bytes(socket)
  if waiting <= max_bytes { return none }
  @note_stall(Net.bytes_written(socket) - waiting, Clock.monotonic())
}

// The longer that a screen has accepted nothing, the less often it's polled.
fn Backlog.note_stall(edit self, accepted: Int, now: MonotonicTime) -> Duration {
  claim if succeeds { result <= max_poll_gap }

  since = if @stall is some(stall) and stall.accepted == accepted { stall.since } else { now }
  @stall = Stall { accepted, since }
  if now - since >= max_stall { fail listener.EndReason.aborted }
  min(1ms + (now - since) / 4, max_poll_gap)
}
