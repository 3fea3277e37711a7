// Plays random mornings minute by minute. The appliances keep their own record of what they were
// told to draw, and the rules are checked against that record, and not against the server's plan.
import random

const deadline_range = 24  // A job is due less than this many intervals after it's queued.

// The test's own view of one job.
type Appliance {
  name: Name,
  deadline: Interval,
  mode: Mode,
  profile: Profile,
  is_reliable: Bool,              // It calls in every minute, and confirms every start.
  was_promised: Bool = false,     // The server has said that its job has a place.
  drawn_at: List<Interval> = [],  // When it has agreed to draw each item of its profile so far.
  unconfirmed: Run? = none,       // Its last permission, unless it confirmed that.
}

fn random_appliance(edit rng: random.Rng, name: Name, now: Interval) -> Appliance {
  length = 1 + rng.below(9)
  Appliance {
    name,
    deadline: now + rng.below(deadline_range),
    mode: if rng.below(2) == 0 { :continuous } else { :pausable },
    profile: random_profile(edit rng, length),
    is_reliable: rng.below(4) > 0,
  }
}

fn random_profile(edit rng: random.Rng, size: Size) -> Profile {
  List.filled_by(size, _ => Watts(rng.below(9)))
}

fn Appliance.is_done(self, now: Interval) -> Bool {
  @drawn_at.size == @profile.size and @drawn_at.all(at => at < now)
}

fn Appliance.watts_at(self, at: Interval) -> Int {
  if @drawn_at.find(at) is some(i) { @profile[i] } else { 0 }
}

// What it may draw at that time, counting a permission that it can still confirm.
fn Appliance.permitted_at(self, at: Interval, now: Interval) -> Int {
  if @unconfirmed is some(run) and now <= run.start <= at < run.end() {
    run.profile[at - run.start]
  } else {
    @watts_at(at)
  }
}

// The most that the appliances may draw together, in this interval or a later one.
fn peak_to_come(appliances: [Appliance], now: Interval) -> Int {
  var peak = 0
  for at in now..now + deadline_range {
    peak = max(peak, appliances.sum(appliance => appliance.permitted_at(at, now)))
  }

  peak
}

fn Appliance.call_in(edit self, edit home: Household, edit rng: random.Rng) {
  if not @is_reliable and rng.below(3) > 0 { return }
  run = home.ask(@name) else return
  @unconfirmed = run
  if not @is_reliable and rng.below(2) > 0 { return }

  home.confirm_start(@name, run.start)
  @unconfirmed = none
  for at in run.start..run.end() {
    expect @drawn_at.all(earlier => earlier < at) and home.now.interval < at < @deadline
    @drawn_at.push(at)
  }

  expect @drawn_at.size <= @profile.size
}

fn Appliance.check(edit self, home: Household) {
  job = home.job(@name)  // This fails if the job has been lost.
  has_place = home.status(job) is not :unfit(_)
  if @is_reliable and @was_promised { expect has_place }
  @was_promised = has_place

  // A job that's late has to be reported.
  if home.now.interval >= @deadline and not @is_done(@deadline) { expect not has_place }

  if @mode is :continuous and @drawn_at.first() is some(start) and not @is_done(home.now.interval) {
    expect job.started == [Run { start, profile: @profile }] and job.plan.is_empty()
  }
}

// Returns how many jobs were finished.
fn play_morning(seed: Int) -> Int {
  var rng = random.new(seed), home = Household(), appliances = List<Appliance>(), finished = 0
  home.set_limit(10)
  for minute in 0..240 {
    home.advance(Moment.from_seconds(minute * 60))
    now = minute / 5
    for edit appliance in appliances { appliance.call_in(edit home, edit rng) }

    // These come after the calls, so that an appliance hears of them as late as it could.
    match rng.below(40) {
      0..=4 => {
        added = random_appliance(edit rng, "job-{minute}", now)
        home.queue(added.name, added.deadline, added.mode, added.profile)
        appliances.push(added)
      }
      5..=10 => {
        start = now + rng.below(6)
        home.update_forecast(start, random_profile(edit rng, 12))
      }
      11 => {
        before = home.limit
        limit = 6 + rng.below(10)
        if limit >= peak_to_come(appliances, now) {
          home.set_limit(limit)
        } else {
          expect home.set_limit(limit) fails :already_released
        }

        // A lower limit is the one thing that may cost a reliable appliance its place.
        if home.limit < before {
          for edit appliance in appliances { appliance.was_promised = false }
        }
      }
      else => {}
    }

    expect appliances.sum(appliance => appliance.watts_at(now)) <= home.limit
    for edit appliance in appliances {
      appliance.check(home)
      if appliance.is_done(now) {
        home.complete(appliance.name)
        finished += 1
      }
    }

    appliances.retain(appliance => not appliance.is_done(now))
  }

  finished
}

test "appliances that do as they're told stay within the limit and meet their deadlines" {
  expect play_morning(each(0..300)) > 0
}
