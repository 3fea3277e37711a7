// Turns the jobs into tasks for the planner, and gives them their new plans.
import ./board { Board, Task }
import ./forecast { Forecast }
import ./jobs { Job }
import ./planner
import ./runs { Run }
import ./units { horizon, Interval, Watts }

// An appliance calls in every minute, so it needs this long to hear of a new start time.
const notice = 2m

pub data Now {
  interval: Interval,
  earliest_start: Interval,  // The first interval of which an appliance can still get notice.
}

pub fn Now.new(moment: Moment) -> Now {
  Now {
    interval: units.interval_at(moment),
    earliest_start: units.interval_at(moment + notice) + 1,
  }
}

pub fn replan(edit queue: List<Job>, limit: Watts, forecast: Forecast, now: Now) {
  // A job that's due after the horizon is planned within it, and can move later as time passes.
  last_deadline = queue.map(job => job.deadline).max() else return
  size = (last_deadline - now.interval).clamp(0, horizon + 1)

  tasks = queue.map(job => task_for(job, now))
  fixed_load = runs.load_of(released_runs(queue), now.interval, size)
  var board = Board(limit, now.interval, fixed_load, tasks)
  planner.plan(edit board, forecast.window(now.interval, size), queue.map(job => job.plan))
  for i in 0..queue.size { queue[i].plan = board.plans[i] }
}

fn task_for(job: Job, now: Now) -> Task {
  // A job that's already due in the next interval has had its notice.
  earliest = if job.is_due(now.interval) { now.interval + 1 } else { now.earliest_start }
  Task { parts: job.parts, earliest: job.free_from(earliest), deadline: job.deadline }
}

pub fn released_runs(queue: [Job]) -> List<Run> { queue.flat_map(job => job.released()) }
