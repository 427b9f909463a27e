// Handles one connection: it reads each line, carries it out, and sends the reply.
import net
import tasks
import server/config { Tokens }
import server/listener
import ./access { Role }
import ./backlog { max_stall }
import ./draft { Draft }
import ./feed { Feed, NextStep, NextUpdate }
import ./input { has_line, max_line_size }
import ./move { Change }
import ./quote { Pair, Slot }
import ./reply
import ./request { Refusal, Request }
import ./screen { Screen }
import ./state
import ./turns { Pass, Group, Turn }

const max_move_time = 60s

pub const options: listener.Options = listener.Options {
  shutdown_timeout: 4s,
  read_timeout: 60s,  // Even a client that may be silent has to finish a line that it has begun.
  write_timeout: max_stall,
  files_per_connection: 0,
  memory_per_connection: 1 << 20,  // A screen keeps the quotes behind each price that it shows.

  // Or a large screen could be made to wait in line for seconds, with expired prices on it.
  queues_new_callers: false,

  // A silent newcomer may be on a connection that's kept for desks, so it has to give way soon.
  first_byte_timeout_when_full: 20ms,
}

// What the server knows about one client.
type Session { role: Role, feed: Feed, pass: Pass }

pub fn handle_connection(edit connection: listener.Connection, tokens: Tokens) {
  role = access.admit(edit connection, tokens) catch Refusal(reason) {
    return access.turn_away(edit connection, reason)
  }

  var session = Session { role, feed: Feed.new(), pass: Pass.new() }
  loop {
    // This is why main.stet's claims about who may change a quote hold.
    invariant if session.role is :desk(desk) {
      last access.desk_with_token returned signed_in and signed_in == desk
    }

    line = session.next_line(edit connection)
    answer = {
      turn = session.pass.wait_for_turn(session.role.group())
      session.run(request.parse(line), turn, edit connection, tokens)
    } catch Refusal(reason) {
      if reason.ends_connection() { return connection.send(reply.refusal(reason)) }
      reply.refusal(reason)
    }

    connection.send(answer)
  }
}

// Sends any batches that fall due while it waits.
fn Session.next_line(edit self, edit connection: listener.Connection) -> List<u8> {
  claim identical(@role, old @role)

  if @role is :desk(_) { @pass.start_grace() }
  loop {
    connection.mark_idle()  // A shutdown doesn't wait for a connection that is between lines.
    next_update = @update_screen(edit connection)
    match @wait(edit connection, next_update) {
      :read_line => return connection.read_line(max_line_size)
      :update_screen => continue
    }
  }
}

fn Session.update_screen(edit self, edit connection: listener.Connection) -> NextUpdate {
  claim identical(@role, old @role)

  if @feed.screen.watched.is_empty() { return :not_needed }
  group = @screen_waits_with(connection)
  turn = @pass.wait_for_screen_turn(group) else return :after(@pass.grace_left())
  @feed.update(edit connection, turn)
}

// A busy desk stays with the desks even to update its screen, or it would get just one request in
// for each of the screens' rounds. But that may put a batch off, and a `watch` needs its batch now.
fn Session.screen_waits_with(self, connection: listener.Connection) -> Group {
  is_busy_desk = @role is :desk(_) and (has_line(connection) or @pass.grace_left() > 0s)
  if is_busy_desk and not @feed.screen.has_new_pairs { :desks } else { :screens }
}

fn Session.wait(
  edit self,
  edit connection: listener.Connection,
  next_update: NextUpdate,
) -> NextStep {
  claim identical(@role, old @role)

  if has_line(connection) {
    // Without a turn, the read could yield while this client isn't in line.
    _turn = @pass.wait_for_turn(@role.group())
    return :read_line
  }

  @pass.give_up()
  connection.flush()  // This may wait for the client, so it has to come before the ticket.
  grace_left = @pass.grace_left()
  if grace_left > 0s {
    _ticket = turns.expect_desk()
    return @feed.wait(edit connection, next_update, limit: grace_left)
  }

  // With no screen to update, the read can do the waiting, and drop a client that stays silent.
  if next_update is :not_needed { :read_line } else { @feed.wait(edit connection, next_update) }
}

fn Session.run(
  edit self,
  asked: Request,
  take turn: Turn,
  edit connection: listener.Connection,
  tokens: Tokens,
) -> Text {
  // Only a sign-in changes who the client is.
  claim if asked is :sign_in(_) {
    if succeeds {
      @role is :desk(desk) and last access.desk_with_token returned signed_in and signed_in == desk
    } else {
      fails :bad_token | :try_later
    }
  } else {
    identical(@role, old @role) and access.desk_with_token never called
  }

  match asked {
    :sign_in(token) => {
      desk = access.sign_in(edit connection, token, tokens)
      @role = :desk(desk)
      reply.welcome(desk)
    }
    :price(pair) => {
      snapshot = state.snapshot([pair], turn)
      reply.price(pair, snapshot.crosses[pair], snapshot.time)
    }
    :watch(pairs) => {
      first = watch(edit @feed.screen, pairs)
      connection.evict_when_full = :never  // Not even if it's slow to finish a line.
      first + watch_more(edit @feed.screen, edit connection)
    }
    :unwatch(pairs) => {
      @feed.screen.unwatch(pairs)
      "ok\n"
    }
    :pace(pace) => {
      @feed.screen.pace = pace
      "ok\n"
    }
    :ignore(threshold) => {
      @feed.screen.set_threshold(threshold)
      "ok\n"
    }
    :why(pair) => {
      // The answer is about the price that this screen was sent, though the quotes may have moved
      // on.
      cross = @feed.screen.shown.crosses.get(pair) else fail Refusal.not_watched
      reply.explanation(pair, cross)
    }
    :ack(number) => if @feed.screen.acknowledge(number) {
      "ok\n"
    } else {
      fail Refusal.no_such_batch
    }
    :change(change) => make_change(@role.desk_name(), change)
    :quotes => reply.quote_list(state.quotes_of(@role.desk_name()))
    :move(is_all) => {
      desk = @role.desk_name()
      turn.end()  // Or the desks would be charged for all the time that the move is open.
      @run_move(Draft.new(desk, is_all), edit connection)
    }
  }
}

fn watch(edit screen: Screen, pairs: [Pair]) -> Text {
  if not screen.watch(pairs) { fail Refusal.too_many_pairs }
  "ok\n"
}

// Carries out the `watch` lines that are next in the buffer, and returns their replies. Each batch
// prices the whole screen, so they share one. It doesn't wait, so that batch isn't put off.
fn watch_more(edit screen: Screen, edit connection: listener.Connection) -> Text {
  var replies = ""
  loop {
    (line, rest) = connection.buffered().cut('\n')
    if rest is none or line.size > max_line_size { return replies }
    answer = {
      pairs = request.parse_if_watch(line) else return replies
      watch(edit screen, pairs)
    } catch reason {
      reply.refusal(reason)
    }

    replies.add(answer)
    connection.skip(line.size + 1)
  }
}

// Nothing is shared until `end` has come, so a move is forgotten if its connection ends sooner.
fn Session.run_move(edit self, take draft: Draft, edit connection: listener.Connection) -> Text {
  claim identical(@role, old @role)

  // This is why main.stet's claim about whose move it is holds.
  claim before state.apply(move) {
    move.desk == (old draft).desk() and not access.desk_with_token called
  }

  reading = tasks.within(max_move_time, () => @read_move(edit draft, edit connection))
  if reading is :cut_short(_) { fail listener.EndReason.idle }

  _turn = @pass.wait_for_turn(:desks)
  move = draft.finish() catch fault { return reply.faulty_move(fault) }
  outcomes = state.apply(move) catch quota { fail request.quota_refusal(quota) }
  reply.moved(outcomes)
}

fn Session.read_move(edit self, edit draft: Draft, edit connection: listener.Connection) {
  claim draft.desk() == (old draft).desk()

  loop {
    line = @next_line(edit connection)
    if request.ends_move(line) { return }
    draft.add(line)
  }
}

fn make_change(desk: Str, change: Change) -> Text {
  match change {
    :quote(pair, prices, lifetime) => {
      admission = state.submit(Slot { desk, pair }, prices, lifetime) catch quota {
        fail request.quota_refusal(quota)
      }

      reply.admission(admission)
    }
    :pull(pair) => if state.pull(Slot { desk, pair }) { "ok\n" } else { fail Refusal.no_such_quote }
  }
}

// The listener calls this whenever a connection ends, unless handle_connection returned normally.
pub fn send_goodbye(socket: net.Conn, reason: listener.EndReason) {
  match reason {
    :full => _ = Net.write(socket, "error full\n")
    :too_long => _ = Net.write(socket, "error line_too_long\n")
    :draining | :idle | :stopped(_) | :closed | :aborted => {}
  }
}
