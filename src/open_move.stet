// Reads a move's lines up to its `end`, and then carries it out. Nothing is shared until then, so a
// move is forgotten if its connection ends sooner.
import tasks
import server/listener
import ./access
import ./draft { Draft }
import ./reply
import ./request
import ./session { Session }
import ./state

const max_move_time = 60s

pub fn run(edit client: Session, take draft: Draft, edit connection: listener.Connection) -> Text {
  claim identical(client.role, old client.role)

  // This is why main.stet's claim about whose move it is holds.
  claim before state.apply(move) {
    move.desk == (old draft).desk() and not access.desk_with_token called
  }

  reading = tasks.within(max_move_time, () => read_lines(edit client, edit draft, edit connection))
  if reading is :cut_short(_) { fail listener.EndReason.idle }

  _turn = client.pass.wait_for_turn(:desks)
  move = draft.finish() catch fault { return reply.faulty_move(fault) }
  outcomes = state.apply(move) catch quota { fail request.quota_refusal(quota) }
  reply.moved(outcomes)
}

fn read_lines(edit client: Session, edit draft: Draft, edit connection: listener.Connection) {
  claim draft.desk() == (old draft).desk()

  loop {
    line = client.next_line(edit connection)
    if request.ends_move(line) { return }
    draft.add(line)
  }
}
