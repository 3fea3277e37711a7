// Runs the built server at its largest: a full queue of the longest jobs, and a week's forecast
// with a step for every interval. Then it checks that the queue is still there after a restart.
// It does the same with a full queue of the largest flexible jobs.
import exec
import net
import settings
import time

const token = "a-token-for-this-test-only"
const job_count = 100

fn request(client: net.Conn, line: Str, reply_lines: Int = 1) -> Text {
  client.add("{line}\n".bytes)
  var reply = ""
  while reply.count("\n") < reply_lines {
    reply.add((client.next() else panic("the server hung up")).utf8_lossy())
    if reply.starts_with("ERR") { panic("a request was rejected") }
  }

  reply
}

fn connect(port: net.Port) -> net.Conn {
  client = net.connect("127.0.0.1", port)
  _ = request(client, "AUTH {token}")
  client
}

fn with_server<E>(port: net.Port, folder: Str, work: fn(net.Conn) fails E) {
  program = Env.get("PROGRAM") else panic("PROGRAM isn't set")
  command = exec.any_program("env", [
    "TOKENS=controller:{token}",
    copy Str(program),
    "--listen",
    "127.0.0.1:{port}",
    "--data",
    copy folder,
  ])
  :started(server) = exec.start(command, exec.Start { output: :pipe, error: :inherit })
    else panic("the server didn't start")
  if Exec.stream(server, :output)?.next() is none { panic("the server didn't start") }

  work(connect(port))
  if exec.stop(server, :term, 10s) is not :exited(0) { panic("the server didn't stop cleanly") }
}

fn steps(count: Size, most_watts: Int) -> Text {
  List.filled_by(count, i => "{i * 7919 % most_watts}x5").join(" ")
}

fn fill(client: net.Conn) {
  now = Clock.now().round_down(5m)
  deadline = time.format(now + 168h)

  // The limit is still 0, so the jobs are only planned once it's raised.
  for n in 0..job_count {
    mode = if n % 2 == 0 { "pausable" } else { "continuous" }
    _ = request(client, "QUEUE job-{n} {deadline} {mode} {steps(576, 5000 + n)}")
  }

  _ = request(client, "FORECAST {time.format(now)} {steps(2016, 1_000_000)}")
  _ = request(client, "LIMIT 1000000")
}

// The week has room for about half of this energy, so the rest is looked for at each replan.
fn fill_with_flexible(client: net.Conn) {
  deadline = time.format(Clock.now() + 168h)
  for n in 0..job_count {
    _ = request(client, "QUEUE car-{n} {deadline} flexible 1000000 {1 + n * 60} {21_000 + n}")
  }

  _ = request(client, "FORECAST {time.format(Clock.now().round_down(5m))} {steps(2016, 300_000)}")
  _ = request(client, "LIMIT 300000")
}

fn check_flexible(client: net.Conn) {
  jobs = request(client, "JOBS", 1 + job_count)
  if jobs.count(" short_wh=") != 50 { panic("the room that there is hasn't been used") }

  // The first job has a place for all of its energy, and keeps it when it asks for a little less.
  if request(client, "CHARGE car-0 999999 1 1000000").contains(" short_wh=") {
    panic("a smaller charge cost a job its place")
  }

  // All of them fit under the highest limit.
  _ = request(client, "LIMIT 1000000")
  if not request(client, "REPORT").ends_with(" unfit=0\n") { panic("a flexible job is short") }
}

fn main() {
  port = settings.port("PORT") else panic("PORT isn't set")
  with_server(port, "data", client => fill(client))
  with_server(port, "data", client => {
    if request(client, "JOBS", 1 + job_count).count(" waiting ") != job_count {
      panic("a job was lost, or has no place")
    }

    if request(client, "PLAN job-0", 193).count("planned") != 192 { panic("a plan is incomplete") }
    if not request(client, "REPORT").ends_with(" unfit=0\n") { panic("the report is wrong") }
    _ = request(client, "ASK job-0")
    _ = request(client, "CANCEL job-1")
  })

  with_server(port, "flexible", client => fill_with_flexible(client))
  with_server(port, "flexible", client => check_flexible(client))
}
