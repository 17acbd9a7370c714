// Handles one connection. Each has a session of its own, and they share nothing.
import net
import tasks
import server/listener
import ./protocol { Refusal, UnknownCommand }
import ./session { Session }

const max_line_size = 2048

pub const options: listener.Options = listener.Options {
  shutdown_timeout: 4s,
  files_per_connection: 0,
  limits: tasks.Limits { cpu: :per_slice(10s), memory: 1 << 20 },
}

pub fn handle_connection(edit connection: listener.Connection) {
  var session = Session.new()
  loop {
    connection.mark_idle()
    line = connection.read_line(max_line_size)
    reply = answer(edit session, line) catch UnknownCommand(_) {
      return connection.send("bye unknown_command\n")
    }

    connection.send(reply)
  }
}

fn answer(edit session: Session, line: [u8]) -> Text {
  {
    match protocol.parse(line) {
      :tick(ms) => session.set_tick(ms)
      :joint(rating) => session.add_joint(rating)
    }
  } catch Refusal(refusal) {
    return refusal.line()
  }

  "ok\n"
}

pub fn send_goodbye(socket: net.Conn, reason: listener.EndReason) {
  match reason {
    :full => _ = Net.write(socket, "bye full\n")
    :draining => _ = Net.write(socket, "bye shutting_down\n")
    :idle => _ = Net.write(socket, "bye idle\n")
    :too_long => _ = Net.write(socket, "bye line_too_long\n")
    :stopped(_) | :closed | :aborted => {}
  }
}
