// One appliance's job. Each of its runs is first planned, then offered to the appliance when that
// calls in, and then confirmed as started. An offered or started run is said to be released.
import server/store
import ./charges { Charge, ChargeRequest }
import ./job_terms {
  asked_energy, asks_for, carries_on, has_advanced, is_as_queued, is_confirmed, is_free_by,
  is_in_time, job_draw, missing_energy, offered_energy, released_draw, was_given,
}
import ./rejection { Rejection }
import ./runs { energy_of, Run, total_draw }
import ./units { Interval, interval_minutes, Name, Profile, Watts }

// The longest job, in intervals. It's two days, which is a slow charge of a large car.
pub const max_length = 48 * 60 / interval_minutes

// A pausable job may pause after each 15 minutes of its work.
const pausable_part_length = 15 / interval_minutes

pub type Mode = continuous | pausable

// What a job is queued to do.
pub type Work = fixed(mode: Mode, profile: Profile) | flexible(ChargeRequest)

pub data Job {
  name: Name,
  deadline: Interval,         // The job has to end by the start of this interval.
  parts: List<Profile>,       // The work that hasn't been released yet, cut wherever it may pause.
  plan: List<Run> = [],       // A run for each part or for none, or as much of the charge as fits.
  offer: Run? = none,         // The appliance has permission for this, and hasn't confirmed it yet.
  started: List<Run> = [],    // Even those that are over, since the clock may turn out to be wrong.
  has_started: Bool = false,  // Older saved jobs have this, though their ended runs are gone.
  charge: Charge? = none,     // A flexible job has this in place of parts.

  // Its total has gone up since the last ASK for it. A DONE is refused until the next, since the
  // appliance may have sent it without knowing that more energy is wanted.
  done_needs_ask: Bool = false,
}

pub Job is store.Row { done_needs_ask as "is_raised" }

pub fn Job.new(name: Name, deadline: Interval, work: Work) -> Job {
  claim is_as_queued(result, name, deadline, work) and result.plan.is_empty()

  parts: List<Profile> = match work {
    :fixed(:continuous, profile) => [profile]
    :fixed(:pausable, profile) => profile.chunks(pausable_part_length).map(chunk => copy chunk)
    :flexible(wanted) => return Job { name, deadline, parts: [], charge: wanted.left_after(0) }
  }

  Job { name, deadline, parts }
}

// This is true of a job whose status is unfit, and also of a flexible one that's only short.
pub fn Job.has_unplaced_work(self) -> Bool {
  (@plan.is_empty() and not @parts.is_empty()) or @short_wh() > 0
}

// The energy that a flexible job has no place for. It's 0 for any other job.
pub fn Job.short_wh(self) -> Int {
  // It's whatever was asked for and isn't confirmed, offered or planned, rounded up.
  spec given = energy_of(@started) + offered_energy(self) + energy_of(@plan)
  claim result == if @charge is none { 0 } else { max(asked_energy(self) - given, 0).ceil_div(12) }

  charge = @charge else return 0
  units.watt_hours(max(charge.unreleased_energy - runs.energy(@plan), 0))
}

pub fn Job.is_due(self, now: Interval) -> Bool { @plan.first()?.start == now + 1 }

pub fn Job.released(self) -> List<Run> {
  claim every at: Int { total_draw(result, at) == released_draw(self, at) }

  if @offer is some(run) { @started + [run] } else { @started }
}

// The started runs that aren't over.
pub fn Job.under_way(self, now: Interval) -> List<Run> { @started.filter(run => run.end() > now) }

// The first interval from `earliest` on that's after all of the job's released runs.
pub fn Job.free_from(self, earliest: Interval) -> Interval {
  claim result >= earliest and is_free_by(self, result)
  claim result == earliest or not is_free_by(self, result - 1)

  max(@released().map(run => run.end()).max() else earliest, earliest)
}

// The plan may no longer suit the new charge, so replan next. It's left here so that the replan
// sees how much energy had a place.
pub fn Job.set_charge(edit self, wanted: ChargeRequest) {
  claim succeeds == (old @charge is not none)
  claim if succeeds {
    asks_for(self, wanted)
      and self == Job { ..old self, charge: @charge, done_needs_ask: @done_needs_ask }
  } else {
    self == old self
  }

  before = @charge else fail Rejection.not_flexible
  after = wanted.left_after(runs.energy(@released()))

  // The same runs are taken off both, so this compares the totals.
  if after.unreleased_energy > before.unreleased_energy { @done_needs_ask = true }
  @charge = after
}

// Returns the run that the appliance may start in the next interval, if there is one. Asking again
// gives the same run, but only before its start, since a late start would shift its whole draw.
pub fn Job.ask(edit self, now: Interval) -> Run? {
  claim if is_in_time(old self) { is_in_time(self) and carries_on(old self, self, now) }
  claim every at: Int { job_draw(self, at) == job_draw(old self, at) }

  @done_needs_ask = false
  if @offer is none and @is_due(now) {
    next = @plan.remove(0)
    if edit @charge is some(charge) {
      charge.unreleased_energy -= next.profile.sum()
    } else {
      _ = @parts.remove(0)
    }

    @offer = next
    return @offer
  }

  run = try @offer

  // An offer from before the range changed holds its power, since the charger may have heard of it.
  // But the charger isn't told again to draw what it no longer can.
  if @charge is some(charge) and not charge.can_draw(run) { return none }
  if run.start == now + 1 { run } else { none }
}

// `start` says which permission is meant, so that a delayed message can't confirm a later one.
pub fn Job.confirm_start(edit self, start: Interval, now: Interval) {
  claim succeeds == was_given(old self, start, now)
  claim if succeeds { is_confirmed(old self, self, start) } else { self == old self }
  claim every at: Int { job_draw(self, at) == job_draw(old self, at) }

  if @offer is some(run) and run.start == start {
    @started.push(run)
    @offer = none
    @has_started = true
  } else if not @under_way(now).any(run => run.start == start) {
    fail Rejection.no_permission
  }
}

// Takes back an offer whose first interval has passed.
pub fn Job.advance(edit self, now: Interval) {
  claim every at: Int { released_draw(self, at) <= released_draw(old self, at) }
  claim every at: Int { job_draw(self, at) <= job_draw(old self, at) }
  claim has_advanced(old self, self, now)

  if @offer is some(run) and run.start < now {
    // The run goes back in the plan, so that the next replan sees that this job had a place.
    if edit @charge is some(charge) {
      charge.unreleased_energy += run.profile.sum()
    } else {
      @parts.insert(0, run.profile)
    }

    @plan.insert(0, run)
    @offer = none
  }
}

// ## Status

pub type Obstacle =
  | too_much_power   // By itself, it draws more than the limit.
  | too_little_time  // It would be late even if it started as soon as it could.
  | no_room          // The planner found no way to fit it beside the other jobs.

pub type Status =
  | waiting(start: Interval)
  | offered(start: Interval)
  | running(end: Interval)
  | paused(resume: Interval)
  | finishing  // Its last run has ended, but the appliance hasn't confirmed that it's done.
  | unfit(Obstacle)

pub fn Job.status(self, limit: Watts, now: Interval, earliest_start: Interval) -> Status {
  // A job that has work left and no plan is always reported.
  claim (result is :unfit(_)) == (@plan.size == 0 and (@parts.size > 0 or missing_energy(self) > 0))

  if @plan.is_empty() and @has_unplaced_work() { return :unfit(@obstacle(limit, earliest_start)) }
  if @offer is some(run) { return :offered(run.start) }
  if @under_way(now).last() is some(run) { return :running(run.end()) }

  next = @plan.first() else return :finishing
  if @has_started { :paused(next.start) } else { :waiting(next.start) }
}

fn Job.obstacle(self, limit: Watts, earliest_start: Interval) -> Obstacle {
  if @charge is some(charge) {
    if charge.least > limit { return :too_much_power }
    return if @free_from(earliest_start) >= @deadline { :too_little_time } else { :no_room }
  }

  if @parts.any(part => part.any(watts => watts > limit)) { return :too_much_power }

  soonest_end = @free_from(earliest_start) + @parts.sum(part => part.size)
  if soonest_end > @deadline { :too_little_time } else { :no_room }
}
