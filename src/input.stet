// Tells when a client has sent a whole line.
import server/listener

pub const max_line_size = 4096

// Input that's too long for a line counts too, so that reading it fails. The 1 allows for a CR.
pub fn has_line(connection: listener.Connection) -> Bool {
  connection.buffered().has('\n') or connection.buffered_size() > max_line_size + 1
}
