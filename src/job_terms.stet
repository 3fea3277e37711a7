// The terms in which claims speak of a job. None of this runs, and it's kept apart from the code in
// jobs.stet so that one slip can't change both.
import ./board { does_work, left_out }
import ./charges { ChargeRequest, is_charging_run, is_charging_run_in_range }
import ./jobs { Job, Mode, Work }
import ./runs { energy_of, total_draw }
import ./units { horizon, Interval, Name, Profile }

// ## One job

pub spec fn released_draw(job: Job, at: Int) -> Int {
  total_draw(job.started, at) + if job.offer is some(run) { runs.draw(run, at) } else { 0 }
}

pub spec fn job_draw(job: Job, at: Int) -> Int { released_draw(job, at) + total_draw(job.plan, at) }

// Whether the job has an offer, or a started run that isn't over.
pub spec fn may_draw(job: Job, now: Int) -> Bool {
  job.offer is not none or any run in job.started { run.start + run.profile.size > now }
}

// Whether the job has an offer with that start, or a started run with it that isn't over.
pub spec fn was_given(job: Job, start: Interval, now: Int) -> Bool {
  job.offer?.start == start
    or any run in job.started { run.start == start and run.start + run.profile.size > now }
}

// The watt-intervals that a flexible job has no place for.
pub spec fn missing_energy(job: Job) -> Int {
  if job.charge is some(charge) {
    max(charge.unreleased_energy - energy_of(job.plan), 0)
  } else {
    0
  }
}

// The watt-intervals that a flexible job asked for: those it has confirmed, those on offer, and
// those that haven't been released. Only a new charge changes this total.
pub spec fn asked_energy(job: Job) -> Int {
  charge = job.charge else return 0
  energy_of(job.started) + offered_energy(job) + charge.unreleased_energy
}

pub spec fn offered_energy(job: Job) -> Int {
  if job.offer is some(run) { run.profile.sum() } else { 0 }
}

// Whether it's a flexible job with this total and this range.
pub spec fn asks_for(job: Job, wanted: ChargeRequest) -> Bool {
  job.charge is some(charge)
    and charge.least == wanted.least
    and charge.most == wanted.most
    and asked_energy(job) == wanted.total_energy
}

// Whether a flexible job has no parts, and its released runs have the right shape. That stays true
// through a new charge.
pub spec fn has_only_charging_runs(job: Job) -> Bool {
  if job.charge is none { return true }
  job.parts.is_empty()
    and (every run in job.started { is_charging_run(run) })
    and if job.offer is some(run) { is_charging_run(run) } else { true }
}

// Whether those runs are also in the job's range of power, and aren't needlessly over its energy.
// Only a new charge can make this false, since it leaves those runs as they are.
pub spec fn has_kept_to_charge(job: Job) -> Bool {
  charge = job.charge else return true
  job.parts.is_empty()
    and charge.unreleased_energy + charge.least > 0
    and (every run in job.started { is_charging_run_in_range(run, charge) })
    and if job.offer is some(run) { is_charging_run_in_range(run, charge) } else { true }
}

// A flexible job's runs are never over its energy by as much as an interval at its least, unless a
// new charge is that far below its released runs, and then nothing more is planned.
pub proof fn excess_is_small(job: Job) {
  require is_in_time(job) and (has_kept_to_charge(job) or not job.plan.is_empty())
  claim if job.charge is some(charge) {
    energy_of(job.started) + offered_energy(job) + energy_of(job.plan)
      < asked_energy(job) + charge.least
  }
}

// Whether all of the job's released runs end by the start of that interval.
pub spec fn is_free_by(job: Job, at: Int) -> Bool {
  (every run in job.started { run.start + run.profile.size <= at })
    and if job.offer is some(run) { run.start + run.profile.size <= at } else { true }
}

pub spec fn released_in_time(job: Job) -> Bool { is_free_by(job, job.deadline) }

// Whether the job's plan, if it has one, does its remaining work, and no run of it is late.
pub spec fn is_in_time(job: Job) -> Bool {
  (job.plan.is_empty() or does_work(job.plan, job.parts, job.charge, job.deadline))
    and released_in_time(job)
}

// Whether each planned run is in the coming week, and after the job's released runs.
pub spec fn is_ahead(job: Job, now: Int) -> Bool {
  every run in job.plan {
    now < run.start
      and run.start + run.profile.size <= now + 1 + horizon
      and is_free_by(job, run.start)
  }
}

// Whether the job holds no offer whose first interval has passed.
pub spec fn is_up_to_date(job: Job, now: Int) -> Bool {
  job.offer is not some(run) or run.start >= now
}

// Whether the job's offer has lapsed, or a planned start has come and the appliance never asked.
pub spec fn has_missed_start(job: Job, now: Int) -> Bool {
  (job.offer is some(offered) and offered.start < now) or any run in job.plan { run.start <= now }
}

// Whether the job has just this work to do, and has done none of it.
pub spec fn is_as_queued(job: Job, name: Name, deadline: Interval, work: Work) -> Bool {
  job.name == name
    and job.deadline == deadline
    and match work {
      :fixed(mode, profile) => is_cut_from(job.parts, mode, profile) and job.charge is none
      :flexible(wanted) => job.parts.is_empty() and asks_for(job, wanted)
    }
    and job.offer is none
    and job.started.is_empty()
    and not job.has_started
    and not job.done_needs_ask
}

// A job that can't be paused is one part, so it's planned and released whole. Any other has a part
// for each three intervals, and a shorter one for what's left over.
spec fn is_cut_from(parts: [Profile], mode: Mode, profile: Profile) -> Bool {
  match mode {
    :continuous => parts.size == 1 and parts[0] == profile
    :pausable => parts.size == (profile.size + 2) / 3
      and every i in 0..parts.size { parts[i] == profile[3 * i..min(3 * i + 3, profile.size)] }
  }
}

// ## How a job changes

// Whether `after` is the same job, with the same work, and none of its released runs has moved.
pub spec fn carries_on(before: Job, after: Job, now: Int) -> Bool {
  after.name == before.name
    and keeps_started(before, after)
    and keeps_offer(before, after, now)
    and (keeps_work(before, after) or confirms_offer(before, after))
    and asked_energy(after) == asked_energy(before)
    and (has_kept_to_charge(after) or not has_kept_to_charge(before))
}

// Whether a job that had a place still has one, and a flexible job is no shorter of energy.
pub spec fn keeps_place(before: Job, after: Job) -> Bool {
  left_out(after.plan, after.parts, after.charge)
    <= left_out(before.plan, before.parts, before.charge)
}

// A started run stays, whatever the clock says.
spec fn keeps_started(before: Job, after: Job) -> Bool {
  every run in before.started { after.started.has(run) }
}

// An offer stays until it's confirmed, or its first interval has passed.
spec fn keeps_offer(before: Job, after: Job, now: Int) -> Bool {
  before.offer is not some(run) or after.offer == run or after.started.has(run) or run.start < now
}

// Nothing has been started, and the same parts are still to be started, in the same order. For a
// flexible job it's the same energy, at the same powers.
spec fn keeps_work(before: Job, after: Job) -> Bool {
  after.started == before.started
    and after.has_started == before.has_started
    and if before.charge is some(was) {
      after.charge is some(charge)
        and charge.least == was.least
        and charge.most == was.most
        and charge.unreleased_energy + offered_energy(after)
          == was.unreleased_energy + offered_energy(before)
    } else {
      after.charge is none and unstarted(after) == unstarted(before)
    }
}

spec fn unstarted(job: Job) -> [Profile] {
  if job.offer is some(run) { [run.profile] + job.parts } else { job.parts }
}

// The offer has become a started run, and nothing else has changed.
spec fn confirms_offer(before: Job, after: Job) -> Bool {
  before.offer is some(run)
    and after.started == before.started + [run]
    and after == Job { ..before, offer: none, started: after.started, has_started: true }
}

// Whether the offer with that start has become a started run. A repeated message changes nothing.
pub spec fn is_confirmed(before: Job, after: Job, start: Interval) -> Bool {
  if before.offer?.start == start { confirms_offer(before, after) } else { after == before }
}

// Whether nothing has happened to the job but the passing of time.
pub spec fn has_advanced(before: Job, after: Job, now: Int) -> Bool {
  after.name == before.name
    and after.deadline == before.deadline
    and after.done_needs_ask == before.done_needs_ask
    and is_up_to_date(after, now)
    and (has_only_charging_runs(after) or not has_only_charging_runs(before))
    and (has_kept_to_charge(after) or not has_kept_to_charge(before))
    and keeps_started(before, after)
    and keeps_work(before, after)
    and after.offer == if before.offer is some(run) and run.start >= now { run } else { none }
    and (after.offer != before.offer
      or (after.plan == before.plan
        and after.parts == before.parts
        and after.charge == before.charge))
}
