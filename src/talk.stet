// Handles one connection: it reads each line, carries it out, and sends the reply.
import net
import server/config { Tokens }
import server/listener
import ./access
import ./backlog { max_stall }
import ./draft { Draft }
import ./input { max_line_size }
import ./move { Change }
import ./open_move
import ./quote { Pair, Slot }
import ./reply
import ./request { Refusal, Request }
import ./screen { Screen }
import ./session { Session }
import ./state
import ./turns { Turn }

pub const options: listener.Options = listener.Options {
  shutdown_timeout: 4s,
  read_timeout: 60s,  // Even a client that may be silent has to finish a line that it has begun.
  write_timeout: max_stall,
  files_per_connection: 0,
  memory_per_connection: 1 << 20,  // A screen keeps the quotes behind each price that it shows.

  // Or a large screen could be made to wait in line for seconds, with expired prices on it.
  queues_new_callers: false,

  // A silent newcomer may be on a connection that's kept for desks, so it has to give way soon.
  first_byte_timeout_when_full: 20ms,
}

pub fn handle_connection(edit connection: listener.Connection, tokens: Tokens) {
  role = access.admit(edit connection, tokens) catch Refusal(reason) {
    return access.turn_away(edit connection, reason)
  }

  var client = Session.new(role)
  loop {
    // This is why main.stet's claims about who may change a quote hold.
    invariant if client.role is :desk(desk) {
      last access.desk_with_token returned signed_in and signed_in == desk
    }

    line = client.next_line(edit connection)
    answer = {
      turn = client.pass.wait_for_turn(client.role.group())
      run(edit client, request.parse(line), turn, edit connection, tokens)
    } catch Refusal(reason) {
      if reason.ends_connection() { return connection.send(reply.refusal(reason)) }
      reply.refusal(reason)
    }

    connection.send(answer)
  }
}

fn run(
  edit client: Session,
  asked: Request,
  take turn: Turn,
  edit connection: listener.Connection,
  tokens: Tokens,
) -> Text {
  // Only a sign-in changes who the client is.
  claim if asked is :sign_in(_) {
    if succeeds {
      client.role is :desk(desk)
        and last access.desk_with_token returned signed_in
        and signed_in == desk
    } else {
      fails :bad_token | :try_later
    }
  } else {
    identical(client.role, old client.role) and access.desk_with_token never called
  }

  edit screen = client.feed.screen
  match asked {
    :sign_in(token) => {
      desk = access.sign_in(edit connection, token, tokens)
      client.role = :desk(desk)
      reply.welcome(desk)
    }
    :price(pair) => {
      snapshot = state.snapshot([pair], turn)
      reply.price(pair, snapshot.crosses[pair], snapshot.time)
    }
    :watch(pairs) => {
      first = watch(edit screen, pairs)
      connection.evict_when_full = :never  // Not even if it's slow to finish a line.
      first + watch_more(edit screen, edit connection)
    }
    :unwatch(pairs) => {
      screen.unwatch(pairs)
      "ok\n"
    }
    :pace(pace) => {
      screen.pace = pace
      "ok\n"
    }
    :ignore(threshold) => {
      screen.set_threshold(threshold)
      "ok\n"
    }
    :why(pair) => {
      // The answer is about the price that this screen was sent, though the quotes may have moved
      // on.
      cross = screen.shown.crosses.get(pair) else fail Refusal.not_watched
      reply.explanation(pair, cross)
    }
    :ack(number) => if screen.acknowledge(number) { "ok\n" } else { fail Refusal.no_such_batch }
    :change(change) => make_change(client.role.desk_name(), change)
    :quotes => reply.quote_list(state.quotes_of(client.role.desk_name()))
    :move(is_all) => {
      draft = Draft.new(client.role.desk_name(), is_all)
      turn.end()  // Or the desks would be charged for all the time that the move is open.
      open_move.run(edit client, draft, edit connection)
    }
  }
}

fn watch(edit screen: Screen, pairs: [Pair]) -> Text {
  if not screen.watch(pairs) { fail Refusal.too_many_pairs }
  "ok\n"
}

// Carries out the `watch` lines that are next in the buffer, and returns their replies. Each batch
// prices the whole screen, so they share one. It doesn't wait, so that batch isn't put off.
fn watch_more(edit screen: Screen, edit connection: listener.Connection) -> Text {
  var replies = ""
  loop {
    (line, rest) = connection.buffered().cut('\n')
    if rest is none or line.size > max_line_size { return replies }
    answer = {
      pairs = request.parse_if_watch(line) else return replies
      watch(edit screen, pairs)
    } catch reason {
      reply.refusal(reason)
    }

    replies.add(answer)
    connection.skip(line.size + 1)
  }
}

fn make_change(desk: Str, change: Change) -> Text {
  match change {
    :quote(pair, prices, lifetime) => {
      admission = state.submit(Slot { desk, pair }, prices, lifetime) catch quota {
        fail request.quota_refusal(quota)
      }

      reply.admission(admission)
    }
    :pull(pair) => if state.pull(Slot { desk, pair }) { "ok\n" } else { fail Refusal.no_such_quote }
  }
}

// The listener calls this whenever a connection ends, unless handle_connection returned normally.
pub fn send_goodbye(socket: net.Conn, reason: listener.EndReason) {
  match reason {
    :full => _ = Net.write(socket, "error full\n")
    :too_long => _ = Net.write(socket, "error line_too_long\n")
    :draining | :idle | :stopped(_) | :closed | :aborted => {}
  }
}
