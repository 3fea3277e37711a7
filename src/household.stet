// Everything that the server knows about the household, and each way in which that can change.
import server/store
import ./charges { ChargeRequest, is_charged_by, is_charging_run_in_range }
import ./forecast { Forecast, is_updated }
import ./job_terms {
  asked_energy, asks_for, carries_on, has_missed_start, has_only_charging_runs, is_as_queued,
  is_confirmed, is_in_time, is_up_to_date, keeps_place, may_draw, missing_energy, offered_energy,
  released_in_time, was_given,
}
import ./jobs { Job, Status, Work }
import ./rejection { Rejection }
import ./runs { energy_of, Run }
import ./schedule {
  all_can_follow, is_prompt, is_within, keeps_places, leaves_room, Now, same_but_for_plans,
  total_load, total_released,
}
import ./units { horizon, Interval, Name, Watts }

const max_jobs = 100

pub type Household {
  pub readonly limit: Watts = 0,  // Nothing may draw power until the controller sets this.
  pub readonly forecast: Forecast = Forecast(),
  pub readonly now: Now = Now(Moment.epoch()),
  pub readonly jobs: List<Job> = [],  // They're in the order in which they were queued.
}
  // **Power limit.** A new limit holds from the current interval on. Nothing then takes an interval
  // over it, or adds to an earlier one that's over it.
  claim every method {
    @limit == old @limit or is_within(@jobs, @limit, @now.interval)
  }
  claim every method {
    every at: Int {
      total_load(@jobs, at) <= max(@limit, total_load(old @jobs, at))
    }
  }
  // **Deadlines.** A household starts out sound, and stays so. Other claims rely on that.
  claim every method {
    if is_sound(old self) { is_sound(self) }
  }
  // **Places are kept,** through clouds and newer jobs. Each exception claims who keeps theirs.
  claim every method except [advance, set_limit, set_deadline, set_charge, cancel, complete] {
    if is_sound(old self) { keeps_places(old @jobs, @jobs) }
  }
  // **Energy is kept.** Neither clouds nor a newer job leave a flexible job any shorter.
  claim every method except [advance, set_limit, set_deadline, set_charge, cancel, complete] {
    if is_sound(old self) {
      every i, job in old @jobs {
        @jobs.get(i) is some(later) and missing_energy(later) <= missing_energy(job)
      }
    }
  }
  // **Jobs keep their work, and released runs stay put.** The exceptions claim it of other jobs.
  claim every method except [set_charge, cancel, complete] {
    if is_sound(old self) { all_carry_on(old @jobs, @jobs, @now.interval) }
  }
  claim every method except [cancel, complete, set_deadline] {
    every i, job in old @jobs { @jobs.get(i)?.deadline == job.deadline }
  }
  claim every method except [queue] { @jobs.size <= old @jobs.size }
  // **Only what was asked for changes.** Each of these has one method that sets it.
  claim every method except [set_limit] { @limit == old @limit }
  claim every method except [update_forecast] { identical(@forecast, old @forecast) }
  claim every method except [advance] { @now == old @now }
  // **Added energy isn't thrown away.** Only a charge begins the wait for an ASK, and only an ASK
  // ends it. The exceptions claim that of other jobs.
  claim every method except [set_charge, ask, cancel, complete] {
    every i, job in old @jobs { @jobs.get(i)?.done_needs_ask == job.done_needs_ask }
  }

pub Household is store.Row

// No run ends late or has the wrong shape, each plan can still be followed, and no two jobs share a
// name.
pub spec fn is_sound(home: Household) -> Bool {
  (every job in home.jobs { is_in_time(job) and has_only_charging_runs(job) })
    and all_can_follow(home.jobs, home.limit, home.now.interval)
    and is_prompt(home.now)
    and has_unique_names(home.jobs)
}

spec fn all_carry_on(before: [Job], after: [Job], now: Int) -> Bool {
  before.size <= after.size and every i in 0..before.size { carries_on(before[i], after[i], now) }
}

spec fn has_unique_names(queue: [Job]) -> Bool {
  every j in 0..queue.size {
    every i in 0..j { queue[i].name != queue[j].name }
  }
}

spec fn position(name: Name, queue: [Job]) -> Size? { queue.find_where(job => job.name == name) }

spec fn all_but(name: Name, queue: [Job]) -> [Job] {
  index = position(name, queue) else return queue
  queue.without(index)
}

pub fn Household.new() -> Household {
  claim every at: Int { total_load(result.jobs, at) <= result.limit }
  claim is_sound(result)

  Household {}
}

fn Household.index_of(self, name: Name) -> Size {
  @jobs.find_where(job => job.name == name) else fail Rejection.no_such_job
}

pub fn Household.job(self, name: Name) -> Job {
  // The claims below find jobs with this, so it has to find the right one.
  claim succeeds == @jobs.any(job => job.name == name)
  claim if succeeds { result.name == name and @jobs.has(result) }

  @jobs[@index_of(name)]
}

pub fn Household.status(self, job: Job) -> Status {
  job.status(@limit, @now.interval, @now.earliest_start)
}

// Brings the household up to this moment. Call it before anything else.
pub fn Household.advance(edit self, moment: Moment) {
  claim @now.interval == moment.seconds().floor_div(300)

  // **Lapses.** In a new interval, offers that have lapsed are gone.
  claim if @now.interval != old @now.interval {
    every job in @jobs { is_up_to_date(job, @now.interval) }
  }

  // Time costs a job its place only if it has missed a start, or if the clock has been set back so
  // far that its place is more than a week ahead.
  claim if is_sound(old self) {
    every i, job in old @jobs {
      keeps_place(job, @jobs[i])
        or has_missed_start(job, @now.interval)
        or (@now.interval < old @now.interval
          and any run in job.plan { run.start + run.profile.size > @now.interval + 1 + horizon })
    }
  }

  before = replace(edit @now, Now(moment))
  if @now.interval == before.interval { return }

  schedule.advance_each(edit @jobs, @now.interval)
  schedule.replan(edit @jobs, @limit, @forecast, @now)
}

// ## What the controller sets

pub fn Household.set_limit(edit self, limit: Watts) {
  // **New limits.** One is taken exactly when it covers all that released runs still have to draw.
  claim succeeds == every at: Int {
    if at >= old @now.interval { total_released(old @jobs, at) <= limit }
  }

  claim if succeeds {
    @limit == limit and same_but_for_plans(old @jobs, @jobs)
  } else {
    identical(self, old self)
  }

  // A job loses its place only to a lower limit, and only if the plan is over that where it runs.
  claim if is_sound(old self) {
    every i, job in old @jobs {
      keeps_place(job, @jobs[i])
        or (limit < old @limit and not leaves_room(old @jobs, job.plan, limit))
    }
  }

  if not runs.are_within(schedule.released_runs(@jobs), limit, @now.interval) {
    fail Rejection.already_released
  }

  @limit = limit
  schedule.replan(edit @jobs, @limit, @forecast, @now)
}

pub fn Household.update_forecast(edit self, start: Interval, profile: [Watts]) {
  // A forecast is taken exactly when it ends within a week of the current interval's end.
  claim succeeds == (start + profile.size <= @now.interval + 1 + horizon)
  claim if succeeds {
    is_updated(old @forecast, @forecast, @now.interval, start, profile)
      and same_but_for_plans(old @jobs, @jobs)
  } else {
    identical(self, old self)
  }

  @forecast.update(@now.interval, start, profile)
  schedule.replan(edit @jobs, @limit, @forecast, @now)
}

// ## The queue

pub fn Household.queue(edit self, name: Name, deadline: Interval, work: Work) {
  // A job is taken whether or not it fits.
  claim succeeds == (old @jobs.size < 100 and not (old @jobs).any(job => job.name == name))
  claim if succeeds {
    @jobs.last() is some(job)
      and is_as_queued(job, name, deadline, work)
      and same_but_for_plans(old @jobs, @jobs[..@jobs.size - 1])
  } else {
    identical(self, old self)
  }

  if @jobs.any(job => job.name == name) { fail Rejection.already_queued }
  if @jobs.size >= max_jobs { fail Rejection.queue_full }

  @jobs.push(Job(name, deadline, work))
  schedule.replan(edit @jobs, @limit, @forecast, @now)
}

pub fn Household.set_deadline(edit self, name: Name, deadline: Interval) {
  // A deadline is taken unless the job has a released run that ends after it.
  claim if position(name, old @jobs) is some(i)
      and released_in_time(Job { ..(old @jobs)[i], deadline }) {
    succeeds
      and same_but_for_plans((old @jobs).with_item_at(i, Job { ..(old @jobs)[i], deadline }), @jobs)
  } else {
    fails and identical(self, old self)
  }

  // Only that job can lose its place, and only if its place is now too late.
  claim if is_sound(old self) {
    every i, job in old @jobs {
      keeps_place(job, @jobs[i])
        or (job.name == name and any run in job.plan { run.start + run.profile.size > deadline })
    }
  }

  index = @index_of(name)
  if @jobs[index].released().any(run => run.end() > deadline) { fail Rejection.already_released }

  @jobs[index].deadline = deadline
  schedule.replan(edit @jobs, @limit, @forecast, @now)
}

pub fn Household.set_charge(edit self, name: Name, wanted: ChargeRequest) {
  // Any flexible job takes any charge. A higher total has to be asked about, and nothing else
  // changes but plans.
  claim if position(name, old @jobs) is some(i) and (old @jobs)[i].charge is not none {
    done_needs_ask =
      (old @jobs)[i].done_needs_ask or wanted.total_energy > asked_energy((old @jobs)[i])
    succeeds
      and @jobs.get(i) is some(job)
      and asks_for(job, wanted)
      and same_but_for_plans(
        (old @jobs).with_item_at(i, Job { ..(old @jobs)[i], charge: job.charge, done_needs_ask }),
        @jobs,
      )
  } else {
    fails and identical(self, old self)
  }

  // **What the car has had isn't planned again.** If that's enough, nothing is planned.
  claim if succeeds and is_sound(old self) and position(name, old @jobs) is some(i) {
    left = wanted.total_energy - energy_of((old @jobs)[i].started) - offered_energy((old @jobs)[i])
    @jobs[i].plan.is_empty() or (left > 0 and energy_of(@jobs[i].plan) < left + wanted.least)
  }

  // **A repeat asks for nothing more,** whatever has been released in between.
  claim if position(name, old @jobs) is some(i) and asks_for((old @jobs)[i], wanted) {
    same_but_for_plans(old @jobs, @jobs)
  }

  // Only that job can lose its place, and only if its plan doesn't suit the new charge.
  claim if is_sound(old self) {
    every i, job in old @jobs {
      keeps_place(Job { ..job, charge: @jobs[i].charge }, @jobs[i])
        or (job.name == name
          and @jobs[i].charge is some(charge)
          and not is_charged_by(charge, job.plan))
    }
  }

  index = @index_of(name)
  @jobs[index].set_charge(wanted)
  schedule.replan(edit @jobs, @limit, @forecast, @now)
  proof if @jobs[index].charge is some(charge) {
    charges.plan_needs_energy(charge, @jobs[index].plan)
  }
}

pub fn Household.cancel(edit self, name: Name) {
  // A job is removed unless it's offered or running.
  claim if position(name, old @jobs) is some(i) and not may_draw((old @jobs)[i], @now.interval) {
    succeeds and same_but_for_plans((old @jobs).without(i), @jobs)
  } else {
    fails and identical(self, old self)
  }

  claim if succeeds and is_sound(old self) { keeps_places(all_but(name, old @jobs), @jobs) }

  index = @index_of(name)

  // The appliance may be drawing that power, so it can't be given to another job.
  if @jobs[index].offer is not none or not @jobs[index].under_way(@now.interval).is_empty() {
    fail Rejection.already_released
  }

  _ = @jobs.remove(index)
  schedule.replan(edit @jobs, @limit, @forecast, @now)
}

// ## Calls from appliances

pub fn Household.ask(edit self, name: Name) -> Run? {
  // **Release.** An appliance that calls in when its next run is due always gets that run.
  claim if (old self).job(name) returns job
      and job.offer is none
      and job.plan.first() is some(next) {
    succeeds and result == if next.start == @now.interval + 1 { some(next) } else { none }
  }

  // Any other call is answered too, ends the wait after a higher total, and changes no other job.
  claim if position(name, old @jobs) is some(i) {
    succeeds
      and @jobs.get(i) is some(job)
      and not job.done_needs_ask
      and @jobs == (old @jobs).with_item_at(i, job)
  } else {
    fails and identical(self, old self)
  }

  // Permission is only ever for the next interval. Until then, asking again gives the same run, if
  // its power is still in range.
  claim if succeeds and result is some(run) { run.start == @now.interval + 1 }
  claim if (old self).job(name) returns job
      and job.offer is some(run)
      and run.start == @now.interval + 1
      and (job.charge is not some(charge) or is_charging_run_in_range(run, charge)) {
    succeeds and result == job.offer
  }

  // **Charging power.** A charger is never told to draw under its least or over its most.
  claim if is_sound(old self)
      and succeeds
      and result is some(run)
      and (old self).job(name).charge is some(charge) {
    run.profile.size > 0 and every watts in run.profile { charge.least <= watts <= charge.most }
  }

  // What it's told to run is held for it, and so counts toward the limit.
  claim if succeeds and result is not none { @job(name).offer == result }

  index = @index_of(name)
  @jobs[index].ask(@now.interval)
}

pub fn Household.confirm_start(edit self, name: Name, start: Interval) {
  // A start is confirmed if the job was given it, and it hasn't lapsed or ended.
  claim if position(name, old @jobs) is some(i)
      and was_given((old @jobs)[i], start, @now.interval) {
    succeeds
      and @jobs.get(i) is some(job)
      and is_confirmed((old @jobs)[i], job, start)
      and @jobs == (old @jobs).with_item_at(i, job)
  } else {
    fails and identical(self, old self)
  }

  index = @index_of(name)
  @jobs[index].confirm_start(start, @now.interval)
}

// The appliance has switched off. If that's early, the rest of its power goes to other jobs.
pub fn Household.complete(edit self, name: Name) {
  // A job is removed if it has ever started, or has permission to, unless its total has been raised
  // since it was last asked about.
  claim if position(name, old @jobs) is some(i)
      and not (old @jobs)[i].done_needs_ask
      and ((old @jobs)[i].has_started or (old @jobs)[i].offer is not none) {
    succeeds and same_but_for_plans((old @jobs).without(i), @jobs)
  } else {
    fails and identical(self, old self)
  }

  claim if succeeds and is_sound(old self) { keeps_places(all_but(name, old @jobs), @jobs) }

  index = @index_of(name)
  if not @jobs[index].has_started and @jobs[index].offer is none { fail Rejection.not_started }
  if @jobs[index].done_needs_ask { fail Rejection.charge_changed }

  _ = @jobs.remove(index)
  schedule.replan(edit @jobs, @limit, @forecast, @now)
}
