// Lets a script start the built server and talk to it.
import exec
import net
import settings

const callers: List<Text> = ["controller", "dishes", "j0"]

fn token_of(caller: Str) -> Text { "a-token-for-testing-{caller}" }

fn server_port() -> net.Port { settings.port("PORT") else panic("PORT isn't set") }

pub fn start_server(folder: Str) -> exec.Child {
  program = Env.get("PROGRAM") else panic("PROGRAM isn't set")
  command = exec.any_program("env", [
    "TOKENS={callers.map(name => "{name}:{token_of(name)}").join(",")}",
    copy Str(program),
    "--listen",
    "127.0.0.1:{server_port()}",
    "--data",
    copy folder,
  ])
  :started(server) = exec.start(command, exec.Start { output: :pipe, error: :inherit })
    else panic("the server didn't start")
  if Exec.stream(server, :output)?.next() is none { panic("the server didn't start") }

  server
}

pub fn connect(caller: Str) -> net.Conn {
  client = net.connect("127.0.0.1", server_port())
  _ = request(client, "AUTH {token_of(caller)}")
  client
}

pub fn request(client: net.Conn, line: Str, reply_lines: Int = 1) -> Text {
  client.add("{line}\n".bytes)
  reply = read_lines(client, reply_lines)
  if reply.starts_with("ERR") { panic("a request was rejected") }
  reply
}

// Reads at least this many lines, unless the first is an error.
pub fn read_lines(client: net.Conn, count: Int) -> Text {
  var reply = ""
  while reply.count("\n") < count and not reply.starts_with("ERR") {
    reply.add((client.next() else panic("the server hung up")).utf8_lossy())
  }

  reply
}
