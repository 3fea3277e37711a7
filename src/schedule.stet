// Turns the jobs into tasks for the planner, and gives them their new plans.
import ./board { Board, planned_draw, Task }
import ./forecast { Forecast }
import ./jobs { has_advanced, is_in_time, Job, job_draw, released_draw, released_in_time }
import ./planner
import ./runs { Run, total_draw }
import ./units { horizon, Interval, Watts }

// An appliance calls in every minute, so it needs this long to hear of a new start time.
const notice = 2m

pub data Now {
  interval: Interval,
  earliest_start: Interval,  // The first interval of which an appliance can still get notice.
}

pub fn Now.new(moment: Moment) -> Now {
  Now {
    interval: units.interval_at(moment),
    earliest_start: units.interval_at(moment + notice) + 1,
  }
}

// What all of the started, offered and planned runs draw together in one interval.
pub spec fn total_load(queue: [Job], at: Int) -> Int { queue.sum(job => job_draw(job, at)) }

pub spec fn is_within(queue: [Job], limit: Int, from: Int) -> Bool {
  every at: Int {
    if at >= from { total_load(queue, at) <= limit }
  }
}

pub spec fn total_released(queue: [Job], at: Int) -> Int {
  queue.sum(job => released_draw(job, at))
}

// Whether the two queues have the same jobs, which differ in nothing but their plans.
pub spec fn same_but_for_plans(before: [Job], after: [Job]) -> Bool {
  after.size == before.size
    and every i in 0..after.size { after[i] == Job { ..before[i], plan: after[i].plan } }
}

// Brings each job up to this interval. Their plans may then be out of date, so replan next.
pub fn advance_each(edit queue: List<Job>, now: Interval) {
  claim queue.size == (old queue).size
  claim every i in 0..queue.size { has_advanced((old queue)[i], queue[i], now) }
  claim every at: Int { total_released(queue, at) <= total_released(old queue, at) }

  for edit job in queue { job.advance(now) }
}

pub fn replan(edit queue: List<Job>, limit: Watts, forecast: Forecast, now: Now) {
  claim every at: Int {
    total_load(queue, at) <= max(limit, total_released(old queue, at))
  }

  claim every job in queue {
    if released_in_time(job) { is_in_time(job) }
  }

  claim same_but_for_plans(old queue, queue)

  // A job that's due after the horizon is planned within it, and can move later as time passes.
  last_deadline = queue.map(job => job.deadline).max() else return
  size = (last_deadline - now.interval).clamp(0, horizon + 1)

  tasks = queue.map(job => task_for(job, now))
  fixed_load = runs.load_of(released_runs(queue), now.interval, size)
  var board = Board(limit, now.interval, fixed_load, tasks)
  planner.plan(edit board, forecast.window(now.interval, size), queue.map(job => job.plan))
  set_plans(edit queue, board.plans)
  prove every at in now.interval..now.interval + size {
    total_released(old queue, at) + planned_draw(board.plans, at) == board.load[at - now.interval]
  }
}

fn set_plans(edit queue: List<Job>, plans: [List<Run>]) {
  require plans.size == queue.size
  claim queue.size == plans.size
  claim every i in 0..queue.size { queue[i] == Job { ..(old queue)[i], plan: plans[i] } }
  claim every at: Int {
    total_load(queue, at) == total_released(old queue, at) + planned_draw(plans, at)
  }

  for i, plan in plans { queue[i].plan = plan }
}

fn task_for(job: Job, now: Now) -> Task {
  // A job that's already due in the next interval has had its notice.
  earliest = if job.is_due(now.interval) { now.interval + 1 } else { now.earliest_start }
  Task { parts: job.parts, earliest: job.free_from(earliest), deadline: job.deadline }
}

pub fn released_runs(queue: [Job]) -> List<Run> {
  claim every at: Int { total_draw(result, at) == total_released(queue, at) }

  var released = List<Run>()
  for job in queue { released.append(job.released()) }

  released
}
