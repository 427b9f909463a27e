// What the server knows about one client, and what it does between that client's lines.
import server/listener
import ./access { Role }
import ./feed { Feed, NextStep, NextUpdate }
import ./input { has_line, max_line_size }
import ./turns { Group, Pass }

pub data Session { role: Role, feed: Feed, pass: Pass }

pub fn Session.new(take role: Role) -> Session {
  Session { role, feed: Feed.new(), pass: Pass.new() }
}

// Sends any batches that fall due while it waits.
pub fn Session.next_line(edit self, edit connection: listener.Connection) -> List<u8> {
  claim identical(@role, old @role)

  if @role is :desk(_) { @pass.start_grace() }
  loop {
    connection.mark_idle()  // A shutdown doesn't wait for a connection that is between lines.
    next_update = @update_screen(edit connection)
    match @wait(edit connection, next_update) {
      :read_line => return connection.read_line(max_line_size)
      :update_screen => continue
    }
  }
}

fn Session.update_screen(edit self, edit connection: listener.Connection) -> NextUpdate {
  claim identical(@role, old @role)

  if @feed.screen.watched.is_empty() { return :not_needed }
  group = @screen_waits_with(connection)
  turn = @pass.wait_for_screen_turn(group) else return :after(@pass.grace_left())
  @feed.update(edit connection, turn)
}

// A busy desk stays with the desks even to update its screen, or it would get just one request in
// for each of the screens' rounds. But that may put a batch off, and a `watch` needs its batch now.
fn Session.screen_waits_with(self, connection: listener.Connection) -> Group {
  is_busy_desk = @role is :desk(_) and (has_line(connection) or @pass.grace_left() > 0s)
  if is_busy_desk and not @feed.screen.has_new_pairs { :desks } else { :screens }
}

fn Session.wait(
  edit self,
  edit connection: listener.Connection,
  next_update: NextUpdate,
) -> NextStep {
  claim identical(@role, old @role)

  if has_line(connection) {
    // Without a turn, the read could yield while this client isn't in line.
    _turn = @pass.wait_for_turn(@role.group())
    return :read_line
  }

  @pass.give_up()
  connection.flush()  // This may wait for the client, so it has to come before the ticket.
  grace_left = @pass.grace_left()
  if grace_left > 0s {
    _ticket = turns.expect_desk()
    return @feed.wait(edit connection, next_update, limit: grace_left)
  }

  // With no screen to update, the read can do the waiting, and drop a client that stays silent.
  if next_update is :not_needed { :read_line } else { @feed.wait(edit connection, next_update) }
}
