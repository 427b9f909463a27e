// Collects the lines of a move, which belong to one connection until its `end`.
import ./move { Move }
import ./request { Refusal }

const max_lines = 200

// The first line that was at fault, counting from 1.
pub data Fault { reason: Refusal, line: Int }

pub type Draft { move: Move, line_count: Int = 0, fault: Fault? = none }

pub fn Draft.new(desk: Str, is_all: Bool) -> Draft { Draft { move: Move.new(desk, is_all) } }

// Only fails for a line that ends the connection. Any other fault is kept for `finish`.
pub fn Draft.add(edit self, line: [u8]) fails Refusal {
  if @line_count >= max_lines { fail Refusal.bad_command }
  @line_count += 1
  parsed = request.parse_move_line(line) catch reason {
    if reason.ends_connection() { fail reason }
    return @note_fault(reason)
  }

  if not @move.add(parsed) { @note_fault(:repeated_pair) }
}

fn Draft.note_fault(edit self, reason: Refusal) {
  if @fault is none { @fault = Fault { reason, line: @line_count } }
}

pub fn Draft.finish(self) -> Move fails Fault {
  if @fault is some(fault) { fail fault }
  @move
}
