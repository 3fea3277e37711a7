// Handles one connection. A command gets its reply only once its change is on disk.
import error
import net
import tasks
import server/auth_throttle
import server/config
import server/listener
import server/slots
import ./access
import ./protocol
import ./rejection { Rejection }
import ./requests
import ./state

const max_line_size = 32_768  // This holds a week's forecast with a step for every interval.
const max_sign_in_size = 1_024

pub const options: listener.Options = listener.Options {
  idle_timeout: 10m,
  request_read_timeout: 30s,
  shutdown_timeout: 4s,

  // The largest replan takes up to 8 s on a fast machine, and a home server may be far slower.
  limits: tasks.Limits { cpu: :per_slice(60s) },
}

pub fn handle_connection(edit connection: listener.Connection, tokens: config.Tokens) {
  // Each request is made in the name that the client signed in with.
  claim before respond(sender, _) { last sign_in returned some(name) and name == sender }

  caller = sign_in(edit connection, tokens) else return
  loop {
    connection.mark_idle()  // A shutdown doesn't wait for a connection that is between requests.
    line = connection.read_line(max_line_size)
    reply = respond(caller, line) catch e {
      match e {
        // The client may be speaking another protocol, so its later lines mustn't run as commands.
        Rejection(:unknown_command) => return connection.send("ERR unknown_command\n")
        Rejection(reason) => "ERR {reason.name}"
        error.Error(failure) => report_down("{failure}")
        TurnCanceled(_) => report_down("canceled")
      }
    }

    connection.send("{reply}\n")
  }
}

fn report_down(cause: LogLine) -> Text {
  Log.line("can't save a change: {cause}")
  "ERR down"
}

// Reads the first line, and returns the name that its token has.
fn sign_in(edit connection: listener.Connection, tokens: config.Tokens) -> Text? {
  claim if succeeds and result is some(caller) {
    last auth_throttle.verify_token_text(_, _, _) returned :valid(name) and name == caller
  }

  connection.mark_idle()
  line = connection.read_line(max_sign_in_size).utf8_lossy()
  outcome: auth_throttle.Outcome<Text> = match line.words().list() {
    ["AUTH", token] => auth_throttle.verify_token_text(connection.socket, token, tokens)
    else => :invalid
  }

  connection.send(match outcome {
    :valid(_) => "OK\n"
    :invalid => "ERR denied\n"
    :try_later => "ERR busy\n"
  })

  if outcome is :valid(name) { name } else { none }
}

fn respond(caller: Str, line: [u8]) -> Text {
  claim before requests.run(_, command) { access.allows(caller, :command(command)) }
  claim before requests.answer(_, query) { access.allows(caller, :query(query)) }

  request = protocol.parse(line)
  if not access.allows(caller, request) { fail Rejection.forbidden }

  match request {
    // Queries have turns of their own, so that they never wait for the disk.
    :query(query) => in_turn("query {caller}", () => requests.answer(state.current(), query))
    :command(command) =>
      in_turn("command {caller}", () => state.change(home => requests.run(edit home, command)))
  }
}

// The connection's task was canceled, as it is in a shutdown, before its request had a turn.
type TurnCanceled {}

// Requests are carried out one after another. So just one with each key is in line at a time, or a
// caller's many requests could keep another appliance from asking in time.
fn slots_per_key() -> Int? { 1 }

// Does the work once no other request with this key is in line, however long that takes.
fn in_turn(key: Str, work: fn() -> Text fails Rejection | error.Error) -> Text {
  reply = slots.run_when_free(key, slots_per_key, forever, () => {
    _ = tasks.sleep(0s)  // Work that never waits would give nobody else a turn.
    work()
  })

  reply else fail TurnCanceled {}
}

pub fn send_goodbye(socket: net.Conn, reason: listener.EndReason) {
  match reason {
    :full => _ = Net.write(socket, "ERR busy\n")
    :too_long => _ = Net.write(socket, "ERR line_too_long\n")
    :draining | :idle | :stopped(_) | :closed | :aborted => {}
  }
}
