// Runs the built server at its largest: a full queue of the longest jobs, and a week's forecast
// with a step for every interval. Then it checks that the queue is still there after a restart.
// It does the same with a full queue of the largest flexible jobs.
import exec
import net
import time
import ./driver { request }
import ./full_queue { job_count }

fn with_server<E>(folder: Str, work: fn(net.Conn) fails E) {
  server = driver.start_server(folder)
  work(driver.connect("controller"))
  if exec.stop(server, :term, 10s) is not :exited(0) { panic("the server didn't stop cleanly") }
}

fn fill(client: net.Conn) {
  for line in full_queue.lines(Clock.now().round_down(5m)) { _ = request(client, line) }
}

// The week has room for about half of this energy, so the rest is looked for at each replan.
fn fill_with_flexible(client: net.Conn) {
  deadline = time.format(Clock.now() + 168h)
  for n in 0..job_count {
    _ = request(client, "QUEUE car-{n} {deadline} flexible 1000000 {1 + n * 60} {21_000 + n}")
  }

  _ = request(client, full_queue.forecast_for_week(Clock.now().round_down(5m), 300_000))
  _ = request(client, "LIMIT 300000")
}

fn check_flexible(client: net.Conn) {
  jobs = request(client, "JOBS", 1 + job_count)
  if jobs.count(" short_wh=") != 50 { panic("the room that there is hasn't been used") }

  // The first job has a place for all of its energy, and keeps it when it asks for a little less.
  if request(client, "CHARGE car-0 999999 1 1000000").contains(" short_wh=") {
    panic("a smaller charge cost a job its place")
  }

  // All of them fit under the highest limit.
  _ = request(client, "LIMIT 1000000")
  if not request(client, "REPORT").ends_with(" unfit=0\n") { panic("a flexible job is short") }
}

fn main() {
  with_server("data", client => fill(client))
  with_server("data", client => {
    if request(client, "JOBS", 1 + job_count).count(" waiting ") != job_count {
      panic("a job was lost, or has no place")
    }

    if request(client, "PLAN j0", 193).count("planned") != 192 { panic("a plan is incomplete") }
    if not request(client, "REPORT").ends_with(" unfit=0\n") { panic("the report is wrong") }
    _ = request(client, "ASK j0")
    _ = request(client, "CANCEL j1")
  })

  with_server("flexible", client => fill_with_flexible(client))
  with_server("flexible", client => check_flexible(client))
}
