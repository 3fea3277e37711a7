// Handles one connection. A command gets its reply only once its change is on disk.
import error
import net
import server/listener
import ./protocol
import ./rejection { Rejection }
import ./requests
import ./state

const max_line_size = 32_768

pub const options: listener.Options = listener.Options {
  idle_timeout: 10m,
  request_read_timeout: 30s,
  shutdown_timeout: 4s,
}

pub fn handle_connection(edit connection: listener.Connection) {
  loop {
    connection.mark_idle()  // A shutdown doesn't wait for a connection that is between requests.
    line = connection.read_line(max_line_size)
    reply = respond(line) catch e {
      match e {
        // The client may be speaking another protocol, so its later lines mustn't run as commands.
        Rejection(:unknown_command) => return connection.send("ERR unknown_command\n")
        Rejection(reason) => "ERR {reason.name}"
        error.Error(failure) => {
          Log.line("can't save a change: {failure}")
          "ERR down"
        }
      }
    }

    connection.send("{reply}\n")
  }
}

fn respond(line: [u8]) -> Text {
  match protocol.parse(line) {
    :query(query) => requests.answer(state.current(), query)
    :command(command) => state.change(home => requests.run(edit home, command))
  }
}

pub fn send_goodbye(socket: net.Conn, reason: listener.EndReason) {
  match reason {
    :full => _ = Net.write(socket, "ERR busy\n")
    :too_long => _ = Net.write(socket, "ERR line_too_long\n")
    :draining | :idle | :stopped(_) | :closed | :aborted => {}
  }
}
