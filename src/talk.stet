// Handles one connection: it reads each line, carries it out, and sends the reply.
import net
import tasks
import server/auth_throttle
import server/config { Tokens }
import server/listener
import ./backlog { Backlog, max_stall }
import ./quote { Slot }
import ./reply
import ./request { DeskRequest, Refusal, Request }
import ./screen { Screen }
import ./state
import ./turns

const max_line_size = 4096
const longest_wait = 30s  // A longer one is made in steps, to stay under the idle timeout.
const never_woken = tasks.Notify.new()

pub const options: listener.Options = listener.Options {
  shutdown_timeout: 4s,
  read_timeout: 60s,  // Even a client that may be silent has to finish a line that it has begun.
  write_timeout: max_stall,
  files_per_connection: 0,
  memory_per_connection: 1 << 20,  // A screen keeps the quotes behind each price that it shows.

  // Or a large screen could be made to wait in line for seconds, with expired prices on it.
  queues_new_callers: false,
}

// What the server knows about one client.
type Session {
  desk: Text? = none,  // set once it has signed in
  screen: Screen,
  backlog: Backlog,

  // Until then, a desk's waiting requests go ahead of its own batches too.
  owed_until: MonotonicTime = MonotonicTime.distant_past(),
}

pub fn handle_connection(edit connection: listener.Connection, tokens: Tokens) {
  var session = Session { screen: Screen.new(), backlog: Backlog.new() }
  loop {
    // This is why main.stet's claims about who may change a quote hold.
    invariant if session.desk is some(desk) {
      last desk_with_token returned signed_in and signed_in == desk
    }

    connection.mark_idle()  // A shutdown doesn't wait for a connection that is between requests.
    if not session.prepare_to_read(edit connection) { continue }

    line = connection.read_line(max_line_size)
    answer = session.run(request.parse(line), edit connection, tokens) catch reason {
      if reason.ends_connection() { return connection.send(reply.refusal(reason)) }
      reply.refusal(reason)
    }

    connection.send(answer)
  }
}

// Gives the other connections their turn, and then this one's screen. Returns false if a batch may
// be due, and true if it's time to read a line.
fn Session.prepare_to_read(edit self, edit connection: listener.Connection) -> Bool {
  claim @desk == old @desk

  // Otherwise a client whose lines are always waiting would keep the screens from their batches.
  is_waiting_desk = @desk is not none and has_line(connection)
  can_go_on = if is_waiting_desk { turns.yield_as_desk() } else { tasks.yield_now() }
  if not can_go_on { fail listener.EndReason.draining }

  if @screen.watched.is_empty() { return true }
  if is_waiting_desk and Clock.monotonic() < @owed_until and not @screen.has_new_pairs {
    return true
  }

  can_read = update_screen(edit connection, edit @screen, edit @backlog)
  @owed_until = turns.owed_until()
  can_read
}

// Sends a batch if one is due, and then waits. Returns true if a line can be read without waiting,
// and false if a batch may be due.
fn update_screen(
  edit connection: listener.Connection,
  edit screen: Screen,
  edit backlog: Backlog,
) -> Bool {
  if Clock.monotonic() >= state.next_batch_due(screen) {
    // The batch for a `watch` is part of its reply, and the next request may be a `why` about it.
    if not screen.has_new_pairs and backlog.delay(connection.socket) is some(delay) {
      event = connection.wait_for_more_input_or(never_woken, delay, () => false)
      return event is :input and has_line(connection)
    }

    send_batch(edit connection, edit screen)
  }

  wait_for_line_or_batch(edit connection, screen)
}

fn send_batch(edit connection: listener.Connection, edit screen: Screen) {
  batch = take_batch(edit screen) else return
  connection.send(batch)
  connection.flush()
  connection.mark_idle()
}

// Returns none if nothing on the screen has changed.
fn take_batch(edit screen: Screen) -> Text? {
  turn = turns.wait_for_turn()
  date = Clock.now()
  changed = screen.show(state.snapshot(screen.watched, turn))
  if changed.is_empty() { none } else { reply.batch(screen, changed, date) }
}

fn wait_for_line_or_batch(edit connection: listener.Connection, screen: Screen) -> Bool {
  // It never asks to wait past the expiry of a quote that's behind a price on the screen.
  claim before listener.Connection.wait_for_more_input_or(_, _, timeout, _) {
    last Clock.monotonic returned now and screen.lasts_until(now + timeout)
  }

  claim before listener.Connection.wait_for_more_input_or(_, _, timeout, _) {
    timeout <= longest_wait
  }

  due = state.next_batch_due(screen)
  event = connection.wait_for_more_input_or(
    state.news_for(screen),
    min(due - Clock.monotonic(), longest_wait),
    () => state.next_batch_due(screen) < due,
  )

  event is :input and has_line(connection)
}

// Input that's too long for a line counts too, so that reading it fails. The 1 allows for a CR.
fn has_line(connection: listener.Connection) -> Bool {
  connection.buffered().has('\n') or connection.buffered_size() > max_line_size + 1
}

fn Session.run(
  edit self,
  asked: Request,
  edit connection: listener.Connection,
  tokens: Tokens,
) -> Text {
  match asked {
    :sign_in(token) => {
      desk = desk_with_token(connection.socket, token, tokens)
      @desk = desk
      connection.idle_timeout = forever  // A desk may be quiet for as long as its quotes last.
      "ok {desk}\n"
    }
    :price(pair) => {
      snapshot = state.snapshot([pair], turns.wait_for_turn())
      reply.price(pair, snapshot.crosses[pair], snapshot.time)
    }
    :watch(pairs) => if @screen.watch(pairs) { "ok\n" } else { fail Refusal.too_many_pairs }
    :unwatch(pairs) => {
      @screen.unwatch(pairs)
      "ok\n"
    }
    :pace(pace) => {
      @screen.pace = pace
      "ok\n"
    }
    :why(pair) => {
      // The answer is about the price that this screen was sent, though the quotes may have moved
      // on.
      cross = @screen.shown.crosses.get(pair) else fail Refusal.not_watched
      reply.explanation(pair, cross)
    }
    :desk(desk_request) => run_for_desk(@desk else fail Refusal.not_a_desk, desk_request)
  }
}

fn desk_with_token(socket: net.Conn, token: Str, tokens: Tokens) -> Text {
  match auth_throttle.verify_token_text(socket, token, tokens) {
    :valid(desk) => desk
    :invalid => fail Refusal.bad_token
    :try_later => fail Refusal.try_later
  }
}

fn run_for_desk(desk: Str, asked: DeskRequest) -> Text {
  match asked {
    :quote(pair, prices, lifetime) => {
      admission = state.submit(Slot { desk, pair }, prices, lifetime) catch quota {
        match quota {
          :too_many_quotes => fail Refusal.too_many_quotes
          :too_many_currencies => fail Refusal.too_many_currencies
        }
      }

      reply.admission(admission)
    }
    :pull(pair) => if state.pull(Slot { desk, pair }) { "ok\n" } else { fail Refusal.no_such_quote }
    :list => reply.quote_list(state.quotes_of(desk))
  }
}

// The listener calls this whenever a connection ends, unless handle_connection returned normally.
pub fn send_goodbye(socket: net.Conn, reason: listener.EndReason) {
  match reason {
    :full => _ = Net.write(socket, "error full\n")
    :too_long => _ = Net.write(socket, "error line_too_long\n")
    :draining | :idle | :stopped(_) | :closed | :aborted => {}
  }
}
