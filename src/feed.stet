// Sends a screen its batches. `update` sends one if it's due and the screen can take it, and says
// when to update again. `wait` waits until then, or until the client sends a line.
import tasks
import server/listener
import ./backlog { Backlog }
import ./input { has_line }
import ./reply
import ./screen { Screen }
import ./snapshot { Snapshot }
import ./state
import ./turns { Turn }

const longest_wait = 30s  // A longer one is made in steps, to stay under the idle timeout.
const max_ack_wait = 60s
const never_woken = tasks.Notify.new()

pub type Feed { pub screen: Screen, backlog: Backlog }

pub fn Feed.new() -> Feed { Feed { screen: Screen.new(), backlog: Backlog.new() } }

// When to update a screen again, if no line comes first.
pub type NextUpdate =
  | not_needed       // It watches nothing.
  | when_due         // A change to the quotes may bring that forward.
  | after(Duration)  // No batch can go out for now, whatever the quotes do.

// ## Updating

pub fn Feed.update(edit self, edit connection: listener.Connection, take turn: Turn) -> NextUpdate {
  is_due = @screen.overdue_since is not none or turn.round_began >= state.next_batch_due(@screen)
  if not is_due { return :when_due }
  if @screen.owes_ack() { return defer_batch(edit @screen, turn) }

  // The batch for a `watch` is part of its reply, and the next request may be a `why` about it.
  if not @screen.has_new_pairs and @backlog.delay(connection.socket) is some(delay) {
    return :after(delay)
  }

  if take_batch(edit @screen, turn) is some(batch) {
    connection.send(batch)
    connection.flush()
    connection.mark_idle()
  }

  // A large screen may be due again already. Its ack may well come sooner than we could price it
  // again, and then `defer_batch` needn't.
  if @screen.owes_ack() { :after(Clock.monotonic() - @screen.shown.time) } else { :when_due }
}

// Lets a batch wait a minute for the screen's ack, if there's anything to send. It looks again
// before it drops the screen, in case the batch has become empty.
fn defer_batch(edit screen: Screen, turn: Turn) -> NextUpdate {
  if screen.overdue_since is some(since) {
    left = ack_time_left(since)
    if left > 0s { return :after(left) }
  }

  snapshot = check_prices(edit screen, turn) else return :when_due
  screen.defer(snapshot)
  since = screen.overdue_since else return :when_due
  left = ack_time_left(since)
  if left <= 0s { fail listener.EndReason.idle }
  :after(left)
}

fn ack_time_left(overdue_since: MonotonicTime) -> Duration {
  overdue_since + max_ack_wait - Clock.monotonic()
}

// Returns none if nothing on the screen has changed enough to be sent. This ends the turn, since
// sending the batch may have to wait for the client.
fn take_batch(edit screen: Screen, take turn: Turn) -> Text? {
  snapshot = try check_prices(edit screen, turn)
  date = Clock.now() - (Clock.monotonic() - snapshot.time)
  changed = screen.show(snapshot)
  if changed.is_empty() { none } else { reply.batch(screen, changed, date) }
}

// Prices the watched pairs, and returns none if the screen ignores what has changed.
fn check_prices(edit screen: Screen, turn: Turn) -> Snapshot? {
  snapshot = state.snapshot(screen.watched, turn)
  is_ignored = not state.has_lost_quote_behind(screen) and screen.ignore_if_small(snapshot)
  if is_ignored { none } else { snapshot }
}

// ## Waiting

pub type NextStep = read_line | update_screen

pub fn Feed.wait(
  self,
  edit connection: listener.Connection,
  next_update: NextUpdate,
  limit: Duration = forever,
) -> NextStep {
  // While a batch can go out, it never asks to wait past the expiry of a quote behind its prices.
  claim before listener.Connection.wait_for_more_input_or(_, _, timeout, _) {
    if next_update is :when_due {
      last Clock.monotonic returned now and @screen.lasts_until(now + timeout)
    }
  }

  claim before listener.Connection.wait_for_more_input_or(_, _, timeout, _) {
    timeout <= longest_wait
  }

  longest = min(limit, longest_wait)
  event = match next_update {
    :not_needed => wait_for_input(edit connection, longest)
    :after(delay) => wait_for_input(edit connection, min(delay, longest))
    :when_due => {
      seen = state.version()
      due = state.next_batch_due(@screen)
      connection.wait_for_more_input_or(
        state.news_for(@screen),
        min(due - Clock.monotonic(), longest),
        () => state.has_news_for(@screen, seen),
      )
    }
  }

  if event is :input and has_line(connection) { :read_line } else { :update_screen }
}

fn wait_for_input(
  edit connection: listener.Connection,
  limit: Duration,
) -> listener.InputWaitResult {
  connection.wait_for_more_input_or(never_woken, limit, () => false)
}
