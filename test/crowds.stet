// Times the dishwasher's ASK on the built server, while another caller crowds it with requests.
import net
import tasks
import time
import ./driver
import ./full_queue

// The ASK may wait for as long as this many replans take.
pub const few_replans = 4

// One caller sends the same lines this many times at once, on each of its connections.
pub data Crowd { caller: Text, lines: List<Text>, connections: Size, repeats: Size }

pub Crowd is Shown {
  fn text(self) -> Text {
    "{@repeats} x {@lines.join(", ")} on {@connections} connections"
  }
}

pub const plans_on_many_connections = Crowd {
  caller: "j0",
  lines: ["PLAN j0"],
  connections: 150,
  repeats: 1,
}

// The lines for a full queue, in which the dishes have to run for the hour from `start`.
pub fn queue_with_dishes(start: Moment) -> List<Text> {
  full_queue.lines(start - 10m, ["QUEUE dishes {time.format(start + 1h)} continuous 2000x60"])
}

pub fn permission_for(start: Moment) -> Text {
  "OK go {time.Timestamp.of(start).text()} {time.Timestamp.of(start + 1h).text()}\n"
}

pub fn Crowd.connect(self) -> List<net.Conn> {
  List.filled_by(@connections, _ => driver.connect(@caller))
}

// Sends the crowd's lines, and a moment later the ASK. Returns its reply, or none if that's late.
pub fn Crowd.ask_behind(self, clients: [net.Conn], dishes: net.Conn, patience: Duration) -> Text? {
  for client in clients { client.add("{@lines.join("\n")}\n".repeat(@repeats).bytes) }

  _ = tasks.sleep(200ms)
  tasks.limit_waits(patience, () => driver.request(dishes, "ASK dishes")) catch _ { none }
}

// Each of j0's listings has a line for each of its 192 runs.
pub fn Crowd.check_listings(self, clients: [net.Conn]) {
  for client in clients {
    if driver.read_lines(client, 193 * @repeats).count("planned") != 192 * @repeats {
      panic("a query didn't get its listing")
    }
  }
}
