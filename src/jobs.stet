// One appliance's job.
import ./runs { Run }
import ./units { Interval, interval_minutes, Name, Profile, Watts }

// The longest job, in intervals. It's two days, which is a slow charge of a large car.
pub const max_length = 48 * 60 / interval_minutes

// A pausable job may pause after each 15 minutes of its work.
const pausable_part_length = 15 / interval_minutes

pub type Mode = continuous | pausable

pub data Job {
  name: Name,
  deadline: Interval,    // The job has to end by the start of this interval.
  parts: List<Profile>,  // The work that hasn't been released yet, cut wherever it may pause.
  plan: List<Run> = [],  // A run for each part, or none at all if they don't fit.
}

pub fn Job.new(name: Name, deadline: Interval, mode: Mode, profile: Profile) -> Job {
  // A job that can't be paused is one part, so it's planned and released whole.
  claim if mode is :continuous { result.parts.size == 1 and result.parts[0] == profile }

  parts: List<Profile> = match mode {
    :continuous => [profile]
    :pausable => profile.chunks(pausable_part_length).map(chunk => copy chunk)
  }

  Job { name, deadline, parts }
}

pub fn Job.is_unfit(self) -> Bool { @plan.is_empty() and not @parts.is_empty() }

pub type Obstacle =
  | too_much_power   // By itself, it draws more than the limit.
  | too_little_time  // It would be late even if it started as soon as it could.
  | no_room          // The planner found no way to fit it beside the other jobs.

pub type Status = waiting(start: Interval) | unfit(Obstacle)

pub fn Job.status(self, limit: Watts, earliest_start: Interval) -> Status {
  if @plan.first() is some(run) { return :waiting(run.start) }
  :unfit(@obstacle(limit, earliest_start))
}

fn Job.obstacle(self, limit: Watts, earliest_start: Interval) -> Obstacle {
  if @parts.any(part => part.any(watts => watts > limit)) { return :too_much_power }

  soonest_end = earliest_start + @parts.sum(part => part.size)
  if soonest_end > @deadline { :too_little_time } else { :no_room }
}
