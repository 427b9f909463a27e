// Collects the lines of a move, which belong to one connection until its `end`.
import ./move { Move }
import ./request { Refusal }

const max_lines = 200

// The first line that was at fault, counting from 1.
pub data Fault { reason: Refusal, line: Int }

pub type Draft { move: Move, line_count: Int = 0, fault: Fault? = none }
  // Unless it's to be refused, the move has as many lines as were sent.
  claim if @fault is none { @move.lines.size == @line_count }

pub spec fn Draft.desk(self) -> Str { @move.desk }

pub fn Draft.new(desk: Str, is_all: Bool) -> Draft {
  claim result.desk() == desk

  Draft { move: Move.new(desk, is_all) }
}

// Only fails for a line that ends the connection. Any other fault is kept for `finish`.
pub fn Draft.add(edit self, line: [u8]) fails Refusal {
  claim @desk() == (old self).desk()
  claim if succeeds { @line_count == (old @line_count) + 1 }
  claim if old @fault is not none { @fault == old @fault }

  if @line_count >= max_lines { fail Refusal.bad_command }
  refusal = add_to(edit @move, line)
  @line_count += 1
  if @fault is none and refusal is some(reason) { @fault = Fault { reason, line: @line_count } }
}

// Returns what's wrong with the line, or none if it was added.
fn add_to(edit move: Move, line: [u8]) -> Refusal? {
  parsed = request.parse_move_line(line) catch reason {
    if reason.ends_connection() { fail reason }
    return reason
  }

  if move.add(parsed) { none } else { :repeated_pair }
}

pub fn Draft.finish(self) -> Move fails Fault {
  claim succeeds == (@fault is none)
  claim if succeeds { result == @move }

  if @fault is some(fault) { fail fault }
  @move
}
