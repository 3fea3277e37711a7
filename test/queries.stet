// Starts the built server on a full queue that was saved in the interval before, so that it has to
// be replanned. Whatever another caller sends first, an ASK waits no longer than a few replans.
import exec
import server/saved_state
import /src/household { Household }
import /src/protocol
import /src/requests
import /src/state { database }
import ./crowds { Crowd, few_replans }
import ./driver

const plans: List<Crowd> = [
  crowds.plans_on_many_connections,
  Crowd { caller: "j0", lines: ["PLAN j0"], connections: 1, repeats: 30 },
]

// Each kind of request that saves nothing: queries, so many that even quick ones add up, and
// requests that are refused, early or late. Nobody reads their replies.
const floods: List<Crowd> = [
  Crowd {
    caller: "controller",
    lines: ["LIMIT", "JOBS", "REPORT"],
    connections: 500,
    repeats: 1000,
  },
  Crowd { caller: "controller", lines: ["REPORT"], connections: 1, repeats: 8000 },
  Crowd { caller: "j0", lines: ["DONE j0", "JOBS", "PLAN"], connections: 150, repeats: 1000 },
]

fn next_start() -> Moment { Clock.now().round_down(5m) + 5m }

// The household as it was a minute before this interval began.
fn earlier_household(start: Moment) -> Household {
  var home = Household()
  home.advance(start - 6m)
  for line in crowds.queue_with_dishes(start) {
    :command(command) = protocol.parse(line) else panic("each line is a command")
    _ = requests.run(edit home, command)
  }

  home
}

fn start_server(home: Household) -> exec.Child {
  with saved_state.Store = database.open_in("data") {
    state.change(saved => saved = copy home)
    database.close()
  }

  driver.start_server("data")
}

fn kill(server: exec.Child) { _ = exec.stop(server, :kill, 10s) }

fn time_of_replan(home: Household) -> Duration {
  server = start_server(home)
  began = Clock.monotonic()
  _ = driver.request(driver.connect("dishes"), "ASK dishes")
  taken = Clock.monotonic() - began
  kill(server)
  taken
}

// Returns false if another interval began meanwhile, since the dishes' start has then gone by.
fn try_each_crowd() -> Bool {
  start = next_start()
  home = earlier_household(start)
  patience = time_of_replan(home) * few_replans
  var is_late = false
  for crowd in plans + floods {
    server = start_server(home)
    clients = crowd.connect()
    reply = crowd.ask_behind(clients, driver.connect("dishes"), patience)
    if next_start() != start {
      kill(server)
      return false
    }

    if reply != crowds.permission_for(start) {
      Log.line("no permission within {patience}, behind {crowd}")
      is_late = true
    } else if plans.has(crowd) {
      crowd.check_listings(clients)
    }

    kill(server)
  }

  if is_late { panic("an appliance was kept from asking in time") }
  true
}

fn main() {
  while not try_each_crowd() {}
}
