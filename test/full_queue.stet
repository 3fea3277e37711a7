// The largest queue that the server takes, for the scripts that load it.
import time

pub const job_count = 100

// The lines that fill the queue with the longest jobs, which are called j0, j1 and so on, and then
// with those that `others` queues. `now` is the start of an interval. The limit is 0 until the last
// line, so there's just one slow replan.
pub fn lines(now: Moment, others: [Text] = []) -> List<Text> {
  longest = List.filled_by(job_count - others.size, n => {
    mode = if n % 2 == 0 { "pausable" } else { "continuous" }
    "QUEUE j{n} {time.format(now + 168h)} {mode} {steps(576, 5000 + n)}"
  })

  longest + others + [forecast_for_week(now, 1_000_000), "LIMIT 1000000"]
}

pub fn forecast_for_week(now: Moment, most_watts: Int) -> Text {
  "FORECAST {time.format(now)} {steps(2016, most_watts)}"
}

// Steps of five minutes, whose power jumps about.
fn steps(count: Size, most_watts: Int) -> Text {
  List.filled_by(count, i => "{i * 7919 % most_watts}x5").join(" ")
}
