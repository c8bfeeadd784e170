// Carries one dashboard's lines to and from its connection.
import net
import tasks
import server/listener
import ./dashboards { Dashboard }
import ./protocol

const max_line_size = 2 << 20  // The longest route fits, with a name on each stretch.

pub const options: listener.Options = listener.Options {
  shutdown_timeout: 4s,
  files_per_connection: 0,
  memory_per_connection: 4 * max_line_size,
  limits: tasks.Limits { cpu: :per_slice(10s), memory: 32 * max_line_size },
}

pub fn handle_connection(edit connection: listener.Connection) {
  var dashboard = Dashboard.new()
  loop {
    connection.mark_idle()
    replies = dashboard.receive(connection.read_line(max_line_size))
      else return connection.send(protocol.goodbye(:bad_line, "expected a JSON object with an id"))

    for reply in replies { connection.send(reply.line()) }
  }
}

// The listener calls this whenever a connection ends, unless handle_connection returned normally.
pub fn send_goodbye(socket: net.Conn, reason: listener.EndReason) {
  line = match reason {
    :full => protocol.goodbye(:server_full, "try again later")
    :draining => protocol.goodbye(:shutting_down, "the server is stopping")
    :idle => protocol.goodbye(:idle, "nothing was sent for too long")
    :too_long => protocol.goodbye(:line_too_long, "a line has at most {max_line_size} bytes")
    :stopped(_) | :closed | :aborted => return
  }

  _ = Net.write(socket, line)
}
