// Handles one connection: it reads each line, carries it out, and sends the reply.
import net
import tasks
import server/auth_throttle
import server/config { Tokens }
import server/listener
import ./quote { Slot }
import ./reply
import ./request { DeskRequest, Refusal, Request }
import ./state

const max_line_size = 4096

pub const options: listener.Options = listener.Options {
  shutdown_timeout: 4s,
  files_per_connection: 0,
}

// What the server knows about one client. `desk` is set once it has signed in.
type Session { desk: Text? = none }

pub fn handle_connection(edit connection: listener.Connection, tokens: Tokens) {
  var session = Session {}
  loop {
    connection.mark_idle()  // A shutdown doesn't wait for a connection that is between requests.
    line = connection.read_line(max_line_size)
    answer = session.run(request.parse(line), edit connection, tokens) catch reason {
      if reason.ends_connection() { return connection.send(reply.refusal(reason)) }
      reply.refusal(reason)
    }

    connection.send(answer)
  }
}

fn Session.run(
  edit self,
  asked: Request,
  edit connection: listener.Connection,
  tokens: Tokens,
) -> Text {
  match asked {
    :sign_in(token) => {
      desk = desk_with_token(connection.socket, token, tokens)
      @desk = desk
      connection.idle_timeout = forever  // A desk may be quiet for as long as its quotes last.
      "ok {desk}\n"
    }
    :price(pair) => {
      snapshot = state.snapshot([pair])
      reply.price(pair, snapshot.crosses[pair], snapshot.time)
    }
    :desk(desk_request) => run_for_desk(@desk else fail Refusal.not_a_desk, desk_request)
  }
}

fn desk_with_token(socket: net.Conn, token: Str, tokens: Tokens) -> Text {
  match auth_throttle.verify_token_text(socket, token, tokens) {
    :valid(desk) => desk
    :invalid => fail Refusal.bad_token
    :try_later => fail Refusal.try_later
  }
}

fn run_for_desk(desk: Str, asked: DeskRequest) -> Text {
  match asked {
    :quote(pair, prices, lifetime) => {
      admission = state.submit(Slot { desk, pair }, prices, lifetime) catch _ {
        fail Refusal.too_many_quotes
      }

      reply.admission(admission)
    }
    :pull(pair) => if state.pull(Slot { desk, pair }) { "ok\n" } else { fail Refusal.no_such_quote }
    :list => reply.quote_list(state.quotes_of(desk))
  }
}

// The listener calls this whenever a connection ends, unless handle_connection returned normally.
pub fn send_goodbye(socket: net.Conn, reason: listener.EndReason) {
  match reason {
    :full => _ = Net.write(socket, "error full\n")
    :too_long => _ = Net.write(socket, "error line_too_long\n")
    :draining | :idle | :stopped(_) | :closed | :aborted => {}
  }
}
