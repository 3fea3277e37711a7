// Turns the jobs into tasks for the planner, and gives them their new plans.
import ./board { Board, does_work, planned_draw, suits, Task }
import ./forecast { Forecast }
import ./job_terms {
  has_advanced, is_ahead, is_free_by, is_in_time, job_draw, keeps_place, released_draw,
  released_in_time,
}
import ./jobs { Job }
import ./planner
import ./runs { Run, total_draw }
import ./units { horizon, Interval, Watts }

// An appliance calls in every minute, so it needs this long to hear of a new start time.
const notice = 2m

pub data Now {
  interval: Interval,
  earliest_start: Interval,  // The first interval of which an appliance can still get notice.
}

// Whether a start that isn't in the next interval always has enough notice.
pub spec fn is_prompt(now: Now) -> Bool { now.interval < now.earliest_start <= now.interval + 2 }

pub fn Now.new(moment: Moment) -> Now {
  claim is_prompt(result) and result.interval == moment.seconds().floor_div(300)

  Now {
    interval: units.interval_at(moment),
    earliest_start: units.interval_at(moment + notice) + 1,
  }
}

// What all of the started, offered and planned runs draw together in one interval.
pub spec fn total_load(queue: [Job], at: Int) -> Int { queue.sum(job => job_draw(job, at)) }

pub spec fn is_within(queue: [Job], limit: Int, from: Int) -> Bool {
  every at: Int {
    if at >= from { total_load(queue, at) <= limit }
  }
}

pub spec fn total_released(queue: [Job], at: Int) -> Int {
  queue.sum(job => released_draw(job, at))
}

// Whether the two queues have the same jobs, which differ in nothing but their plans.
pub spec fn same_but_for_plans(before: [Job], after: [Job]) -> Bool {
  after.size == before.size
    and every i in 0..after.size { after[i] == Job { ..before[i], plan: after[i].plan } }
}

// Whether the whole queue is within the limit, wherever this plan draws power.
pub spec fn leaves_room(queue: [Job], plan: [Run], limit: Int) -> Bool {
  every at: Int { total_draw(plan, at) == 0 or total_load(queue, at) <= limit }
}

// Whether one of the queue's jobs has a plan that it could still follow.
pub spec fn can_follow(queue: [Job], job: Job, limit: Int, now: Int) -> Bool {
  does_work(job.plan, job.parts, job.charge, job.deadline)
    and is_ahead(job, now)
    and leaves_room(queue, job.plan, limit)
}

// Whether each job either has no plan, or could follow the one that it has.
pub spec fn all_can_follow(queue: [Job], limit: Int, now: Int) -> Bool {
  every job in queue { job.plan.is_empty() or can_follow(queue, job, limit, now) }
}

// Whether all of the work that had a place still has one, though it may have moved.
pub spec fn keeps_places(before: [Job], after: [Job]) -> Bool {
  before.size <= after.size and every i in 0..before.size { keeps_place(before[i], after[i]) }
}

// Brings each job up to this interval. Their plans may then be out of date, so replan next.
pub fn advance_each(edit queue: List<Job>, now: Interval) {
  claim queue.size == (old queue).size
  claim every i in 0..queue.size { has_advanced((old queue)[i], queue[i], now) }
  claim every at: Int { total_released(queue, at) <= total_released(old queue, at) }
  claim every at: Int { total_load(queue, at) <= total_load(old queue, at) }

  for edit job in queue { job.advance(now) }
}

pub fn replan(edit queue: List<Job>, limit: Watts, forecast: Forecast, now: Now) {
  claim every at: Int {
    total_load(queue, at) <= max(limit, total_released(old queue, at))
  }

  claim every job in queue {
    if released_in_time(job) { is_in_time(job) }
  }

  claim same_but_for_plans(old queue, queue)

  // A job that could follow its plan still has a place, and each new plan can be followed in turn.
  claim if is_prompt(now) {
    all_can_follow(queue, limit, now.interval) and every i, job in old queue {
      if can_follow(old queue, job, limit, now.interval) { keeps_place(job, queue[i]) }
    }
  }

  // A job that's due after the horizon is planned within it, and can move later as time passes.
  last_deadline = queue.map(job => job.deadline).max() else return
  size = (last_deadline - now.interval).clamp(0, horizon + 1)

  tasks = queue.map(job => task_for(job, now))
  fixed_load = runs.load_of(released_runs(queue), now.interval, size)
  var board = Board(limit, now.interval, fixed_load, tasks)
  previous = queue.map(job => job.plan)
  prove every at: Int {
    total_load(queue, at) == total_released(queue, at) + planned_draw(previous, at)
  }

  prove every i, job in queue {
    if is_prompt(now) and can_follow(queue, job, limit, now.interval) {
      planner.can_stand(board, previous, i)
    }
  } by {
    prove suits(job.plan, tasks[i], now.interval, now.interval + size)
  }

  planner.plan(edit board, forecast.window(now.interval, size), previous)
  set_plans(edit queue, board.plans)
  prove every at in now.interval..now.interval + size {
    total_released(old queue, at) + planned_draw(board.plans, at) == board.load[at - now.interval]
  }

  prove every at: Int {
    total_load(queue, at) <= max(limit, total_released(old queue, at))
  }

  prove every job in queue { leaves_room(queue, job.plan, limit) } by {
    prove every at: Int { total_draw(job.plan, at) <= planned_draw(board.plans, at) }
  }

  prove every job in queue {
    if is_prompt(now) { is_ahead(job, now.interval) }
  }
}

fn set_plans(edit queue: List<Job>, plans: [List<Run>]) {
  require plans.size == queue.size
  claim queue.size == plans.size
  claim every i in 0..queue.size { queue[i] == Job { ..(old queue)[i], plan: plans[i] } }
  claim every at: Int {
    total_load(queue, at) == total_released(old queue, at) + planned_draw(plans, at)
  }

  for i, plan in plans { queue[i].plan = plan }
}

fn task_for(job: Job, now: Now) -> Task {
  claim result.parts == job.parts
    and result.charge == job.charge
    and result.deadline == job.deadline
  claim is_free_by(job, result.earliest) and (result.earliest > now.interval or not is_prompt(now))
  claim if is_prompt(now) and is_ahead(job, now.interval) and job.plan.first() is some(next) {
    result.earliest <= next.start
  }

  // A job that's already due in the next interval has had its notice.
  earliest = if job.is_due(now.interval) { now.interval + 1 } else { now.earliest_start }
  Task {
    parts: job.parts,
    earliest: job.free_from(earliest),
    deadline: job.deadline,
    charge: job.charge,
  }
}

pub fn released_runs(queue: [Job]) -> List<Run> {
  claim every at: Int { total_draw(result, at) == total_released(queue, at) }

  var released = List<Run>()
  for job in queue { released.append(job.released()) }

  released
}
