// DESK_TOKENS=NAME:TOKEN,… prices --listen HOST:PORT
//
// Derives cross rates from the desks' currency quotes, and mirrors them to screens. README.md
// describes the protocol.

import cli
import net
import tasks
import server/config
import server/listener
import ./access
import ./draft
import ./feed
import ./market
import ./reply
import ./request
import ./screen
import ./seats { Seating, Seats }
import ./snapshot
import ./state { Shared }
import ./talk

// A quote is only made or pulled for a desk whose token was accepted on that same connection.
claim before state.submit(slot, _, _) inside talk.handle_connection {
  last access.desk_with_token returned desk and slot.desk == desk
}

claim before state.pull(slot) inside talk.handle_connection {
  last access.desk_with_token returned desk and slot.desk == desk
}

claim before state.apply(move) inside talk.handle_connection {
  last access.desk_with_token returned desk and move.desk == desk
}

// A move is only carried out once its `end` has come, and if no line was at fault.
claim before state.apply(move) inside talk.run {
  last request.ends_move returned true and last draft.Draft.finish returned ready and ready == move
}

// Nothing else makes or pulls a quote, or takes a snapshot.
claim never uses market.Market.submit except [state.submit]
claim never uses market.Market.pull except [state.pull]
claim never uses market.Market.apply except [state.apply]
claim never uses snapshot.Snapshot.of except [state.State.snapshot]

// No batch is written while the screen has one to acknowledge, unless a `watch` has added pairs.
claim before reply.batch(_, _, _) inside feed.take_batch {
  screen.Screen.show called and not reply.batch called
}

claim before screen.Screen.show(earlier, _) {
  earlier.has_new_pairs
    or earlier.acknowledged is none
    or earlier.acknowledged == earlier.batch_count
}

// Nothing is ignored once a quote behind the screen's prices has been lost.
claim before screen.Screen.ignore_if_small(_, _) inside feed.check_prices {
  last state.has_lost_quote_behind returned false
}

// The listener may extend a wait that's as long as its idle timeout, and a batch would be late.
claim before listener.Connection.wait_for_more_input_or(
  _, _, timeout, _,
) inside talk.handle_connection {
  timeout < talk.options.idle_timeout
}

data Options is cli.Cli {
  listen: net.Address,  // where desks and screens connect
}

// The exit code is 2 for a bad option or setting, and 1 for any other failure.
fn main() {
  Options { listen: address } = cli.read<Options>("prices")
  tokens = config.tokens_from_env("DESK_TOKENS")

  // A desk's name is sent to clients as one word of a line.
  if tokens.names().any(name => name.is_empty() or name.bytes.any(byte => byte <= ' ')) {
    fail config.exit_error(2, "each desk's name in DESK_TOKENS has to be one word")
  }

  seating = Seating.new(talk.options.effective_max_connections(), tokens.names().size)
  with Shared = state.new(), Seats = take seating {
    has_listened = listener.serve(
      address.host,
      address.port,
      talk.options,
      port => Console.line("listening on {address.line_with_port(port)}"),
      connection => talk.handle_connection(edit connection, tokens),
      talk.send_goodbye,
      background: state.expire_on_time,
    )
    if not has_listened { tasks.quit(1) }
  }
}
