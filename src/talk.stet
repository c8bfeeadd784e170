// Carries one dashboard's lines to and from its connection.
import net
import tasks
import server/listener
import ./dashboards { Dashboard }
import ./protocol

const max_line_size = 2 << 20  // The longest route fits, with a name on each stretch.
const never_woken = tasks.Notify.new()

pub const options: listener.Options = listener.Options {
  shutdown_timeout: 4s,
  files_per_connection: 0,
  memory_per_connection: 100 << 20,  // with every call comparing the longest route
  limits: tasks.Limits { cpu: :per_slice(10s), memory: 256 << 20 },
}

pub fn handle_connection(edit connection: listener.Connection) {
  var dashboard = Dashboard.new()
  converse(edit connection, edit dashboard) catch reason {
    if reason is :closed | :draining | :idle | :too_long {
      finish_work(edit connection, edit dashboard)
      connection.mark_idle()
    }

    fail reason
  }

  finish_work(edit connection, edit dashboard)
  send(edit connection, protocol.goodbye(:bad_line, "expected a JSON object"))
}

// No more lines will be read, but the panels may still be waiting for their answers.
fn finish_work(edit connection: listener.Connection, edit dashboard: Dashboard) {
  while dashboard.has_work() { work(edit connection, edit dashboard) }
}

// Takes turns between the lines that have arrived and the open calls, so that neither can hold up
// the other. It returns at a line that's neither a JSON object nor blank.
fn converse(edit connection: listener.Connection, edit dashboard: Dashboard) {
  loop {
    while dashboard.may_read() {
      has_work = dashboard.has_work()
      began = Clock.monotonic()
      line = next_line(edit connection, may_wait: not has_work) else break
      replies = dashboard.receive(line) else return
      for reply in replies { send(edit connection, reply.line()) }
      if has_work { dashboard.count_line(Clock.monotonic() - began) }
    }

    work(edit connection, edit dashboard)
  }
}

fn next_line(edit connection: listener.Connection, may_wait: Bool) -> List<u8>? {
  if may_wait {
    connection.mark_idle()
    return connection.read_line(max_line_size)
  }

  // Its condition is already met, so this only takes a line that has arrived.
  connection.read_line_or(max_line_size, never_woken, () => true)
}

fn work(edit connection: listener.Connection, edit dashboard: Dashboard) {
  began = Clock.monotonic()
  reply = dashboard.work()
  if reply is some(ready) { send(edit connection, ready.line()) }
  dashboard.count_turn(Clock.monotonic() - began, replies: reply is not none)

  // Other dashboards get their turns here. Only the end of a shutdown's time cancels this task.
  if not tasks.yield_now() { fail listener.EndReason.draining }
}

// A dashboard may send all of its questions before it reads any reply. If this didn't read while it
// waits to write, each side would wait for the other.
fn send(edit connection: listener.Connection, line: Str) {
  connection.send_while_reading(line, dashboards.max_open_calls * max_line_size)
}

// The listener calls this whenever a connection ends, unless handle_connection returned normally.
pub fn send_goodbye(socket: net.Conn, reason: listener.EndReason) {
  line = match reason {
    :full => protocol.goodbye(:server_full, "try again later")
    :draining => protocol.goodbye(:shutting_down, "the server is stopping")
    :idle => protocol.goodbye(:idle, "nothing was sent for too long")
    :too_long => protocol.goodbye(:line_too_long, "a line has at most {max_line_size} bytes")
    :stopped(_) | :closed | :aborted => return
  }

  _ = Net.write(socket, line)
}
