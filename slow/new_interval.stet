// Crowds the built server with queries just as an interval begins, while its own replan isn't saved
// yet. This waits up to six minutes for the real clock. Run it after `stet build`, with:
//     PROGRAM=$PWD/tmp/main PORT=7071 stet run slow/new_interval.stet -- "$(mktemp -d)"
import exec
import tasks
import /test/crowds { few_replans }
import /test/driver

const crowd = crowds.plans_on_many_connections

fn main() {
  [folder] = Env.args() else panic("the argument is an empty folder")
  boundary = (Clock.now() + 1m).round_down(5m) + 5m
  start = boundary + 5m

  server = driver.start_server(Str(folder))
  controller = driver.connect("controller")
  for line in crowds.queue_with_dishes(start) { _ = driver.request(controller, line) }

  began = Clock.monotonic()
  _ = driver.request(controller, "LIMIT 1000000")
  replan = Clock.monotonic() - began

  (clients, dishes) = (crowd.connect(), driver.connect("dishes"))
  _ = tasks.sleep(boundary + 300ms - Clock.now())
  reply = crowd.ask_behind(clients, dishes, replan * few_replans)
  Console.print("A replan took {replan}, and the ASK ended {Clock.now() - boundary} in.")
  if reply != crowds.permission_for(start) { panic("an appliance was kept from asking in time") }

  crowd.check_listings(clients)
  _ = exec.stop(server, :term, 10s)
}
