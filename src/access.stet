// Lets clients in, and signs desks in.
import net
import server/auth_throttle
import server/config { Tokens }
import server/listener
import ./input { has_line, max_line_size }
import ./reply
import ./request { Refusal }
import ./seats { Seat }
import ./turns { Group }

// A client has to hold a seat or sign in, so only a desk can stay on a connection that's kept.
pub type Role = guest(Seat) | desk(Text)

pub fn Role.desk_name(self) -> Str fails Refusal {
  claim if succeeds { self is :desk(desk) and result == desk }

  :desk(name) = self else fail Refusal.not_a_desk
  name
}

// All of a desk's requests count toward the desks' share of the core.
pub fn Role.group(self) -> Group {
  if self is :desk(_) { :desks } else { :screens }
}

// If every seat is taken, and still is when its first request comes, a newcomer has to sign in.
pub fn admit(edit connection: listener.Connection, tokens: Tokens) -> Role {
  if seats.take_free() is some(seat) { return :guest(seat) }

  connection.mark_idle()
  while not has_line(connection) { connection.fill_buffer() }
  if seats.take_free() is some(seat) { return :guest(seat) }

  line = connection.read_line(max_line_size) catch :too_long { fail Refusal.full }
  asked = request.parse(line) catch _ { fail Refusal.full }
  :sign_in(token) = asked else fail Refusal.full
  desk = sign_in(edit connection, token, tokens)
  connection.send(reply.welcome(desk))
  :desk(desk)
}

// The listener would wait seconds for the client to stop sending, and a desk may need its place.
pub fn turn_away(edit connection: listener.Connection, reason: Refusal) {
  connection.send(reply.refusal(reason))
  connection.flush()
  Net.shutdown(connection.socket)
  Net.close(connection.socket)
}

pub fn sign_in(edit connection: listener.Connection, token: Str, tokens: Tokens) -> Text {
  desk = desk_with_token(connection.socket, token, tokens)
  connection.idle_timeout = forever  // A desk may be quiet for as long as its quotes last.
  desk
}

pub fn desk_with_token(socket: net.Conn, token: Str, tokens: Tokens) -> Text {
  match auth_throttle.verify_token_text(socket, token, tokens) {
    :valid(desk) => desk
    :invalid => fail Refusal.bad_token
    :try_later => fail Refusal.try_later
  }
}
