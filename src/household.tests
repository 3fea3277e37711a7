// Plays random mornings minute by minute. The appliances keep their own record of what they were
// told to draw, and the rules are checked against that record, and not against the server's plan.
import random
import ./energy
import ./jobs { Mode }
import ./units { Profile }

const deadline_range = 24  // A job is due less than this many intervals after that's decided.

// ## Appliances

// The test's own view of one job.
type Appliance {
  name: Name,
  deadline: Interval,
  mode: Mode,
  profile: Profile,
  is_reliable: Bool,              // It calls in every minute, and confirms every start.
  was_promised: Bool = false,     // The server has said that its job has a place.
  confirmed: Size = 0,            // How many items of its profile it has agreed to draw so far.
  started: List<Run> = [],        // The runs that it has confirmed. No clock can undo those.
  unconfirmed: Run? = none,       // Its permission, until that's confirmed or lapses.
  charge: ChargeRequest? = none,  // A flexible job has this, and doesn't use its mode or profile.
  earlier: List<Run> = [],        // What it had permission for when its charge last changed.
  most_short: Int? = none,        // What the server has said that it's short of.
  has_news: Bool = false,         // Its total was raised, and it hasn't called in since.
}

fn random_appliance(edit rng: random.Rng, name: Name, now: Interval) -> Appliance {
  length = 1 + rng.below(9)
  Appliance {
    name,
    deadline: now + rng.below(deadline_range),
    mode: if rng.below(2) == 0 { :continuous } else { :pausable },
    profile: random_profile(edit rng, length),
    is_reliable: rng.below(4) > 0,
  }
}

fn random_charge(edit rng: random.Rng) -> ChargeRequest {
  least = 1 + rng.below(8)
  ChargeRequest { total_energy: 12 * (1 + rng.below(7)), least, most: least + rng.below(6) }
}

fn drawn_by(some_runs: [Run]) -> Int {
  some_runs.flat_map(run => run.profile).sum(watts => Int(watts))
}

fn random_profile(edit rng: random.Rng, size: Size) -> Profile {
  List.filled_by(size, _ => Watts(rng.below(9)))
}

fn watts_at(some_runs: [Run], at: Interval) -> Int {
  some_runs.sum(run => run.profile.get(at - run.start) else 0)
}

fn Appliance.is_idle(self, now: Interval) -> Bool {
  @unconfirmed is none and @started.all(run => run.start + run.profile.size <= now)
}

fn Appliance.is_done(self, now: Interval) -> Bool {
  charge = @charge else return @confirmed == @profile.size and @is_idle(now)
  drawn_by(@started) >= charge.total_energy and @is_idle(now)
}

fn Appliance.forget_promise(edit self) {
  @was_promised = false
  @most_short = none
}

// What it may draw, counting a permission that it can still confirm.
fn Appliance.permitted(self) -> List<Run> {
  if @unconfirmed is some(run) { @started + [run] } else { @started }
}

fn Appliance.is_from_earlier(self, some_runs: [Run]) -> Bool {
  some_runs.all(run => @earlier.has(run))
}

fn Appliance.see_time(edit self, now: Interval) {
  if @unconfirmed is some(run) and run.start < now { @unconfirmed = none }
}

fn Appliance.call_in(edit self, edit home: Household, edit rng: random.Rng) {
  if not @is_reliable and rng.below(3) > 0 { return }
  @has_news = false
  run = home.ask(@name) else return

  // It's given the next piece of its work, in time, and after what it's already running.
  if @charge is some(charge) {
    expect charge.least <= run.profile[0] <= charge.most
    expect drawn_by(@started) < charge.total_energy or @is_from_earlier(@started + [run])
    expect run.profile.size <= 3 and run.profile.all(watts => watts == run.profile[0])
  } else {
    length = if @mode is :continuous { @profile.size } else { min(3, @profile.size - @confirmed) }
    expect run.profile == @profile[@confirmed..@confirmed + length]
  }

  expect home.now.interval < run.start and run.end() <= @deadline
  expect @started.all(earlier => earlier.end() <= run.start)
  expect @unconfirmed is none or @unconfirmed == run

  @unconfirmed = run
  if not @is_reliable and rng.below(2) > 0 { return }

  home.confirm_start(@name, run.start)
  @unconfirmed = none
  @started.push(run)
  @confirmed += run.profile.size
}

// Sends DONE, and returns whether that removed the job.
fn Appliance.finish(self, edit home: Household) -> Bool {
  if @confirmed == 0 and @unconfirmed is none {
    expect home.complete(@name) fails :not_started
  } else if @has_news {
    expect home.complete(@name) fails :charge_changed
  } else {
    home.complete(@name)
    return true
  }

  false
}

fn Appliance.check(edit self, home: Household) {
  // Whatever has happened since its total was raised, a DONE now wouldn't throw that energy away.
  if @has_news {
    var trial = copy home
    _ = @finish(edit trial)
  }

  job = home.job(@name)  // This fails if the job has been lost.
  has_place = home.status(job) is not :unfit(_) and job.short_wh() == 0
  if @is_reliable and @was_promised { expect has_place }
  @was_promised = has_place

  // A job that's late has to be reported.
  if home.now.interval >= @deadline and not @is_done(home.now.interval) { expect not has_place }

  expect job.deadline == @deadline and job.started == @started and job.offer == @unconfirmed
  if @charge is some(charge) { return @check_energy(home, charge) }

  to_come = @profile[@confirmed + (@unconfirmed?.profile.size else 0)..]
  expect job.plan.flat_map(run => run.profile) == if has_place { to_come } else { [] }
}

// Each watt-hour is confirmed, offered, planned or reported as short, and just once.
fn Appliance.check_energy(edit self, home: Household, charge: ChargeRequest) {
  job = home.job(@name)
  all = @permitted() + job.plan
  expect every i in 1..all.size { all[i - 1].end() <= all[i].start }
  expect drawn_by(all) < charge.total_energy + charge.least or @is_from_earlier(all)

  short = max(charge.total_energy - drawn_by(all), 0)
  expect job.short_wh() == (short + 11) / 12
  expect (home.status(job) is :unfit(_)) == (short > 0 and job.plan.is_empty())
  if @is_reliable and @most_short is some(most) { expect short <= most }
  @most_short = short
}

// ## What happens in a morning

type Morning {
  rng: random.Rng,
  has_chargers: Bool = false,     // Whether about half of the jobs are flexible.
  has_new_charges: Bool = false,  // Whether their energies and ranges change.
  home: Household = Household(),
  minute: Int = 0,           // What the clock says.
  limit_from: Interval = 0,  // When the limit was last set.
  sun: Map<Interval, Watts> = Map(),
  appliances: List<Appliance> = [],
  finished: Size = 0,
}

fn Morning.now(self) -> Interval { @minute.floor_div(5) }

fn Morning.last_deadline(self) -> Interval {
  @appliances.map(appliance => appliance.deadline).max() else @now()
}

// What the appliances have permission for, and what's planned for them, in each interval from now.
fn Morning.expected_load(self) -> List<Int> {
  all = @appliances.flat_map(appliance => appliance.permitted() + @home.job(appliance.name).plan)
  List.filled_by(max(@last_deadline() - @now(), 0), i => watts_at(all, @now() + i))
}

fn Morning.bought(self, load: [Int]) -> Int {
  List.filled_by(load.size, i => max(load[i] - (@sun.get(@now() + i) else 0), 0)).sum()
}

fn Morning.forget_promises(edit self) {
  for edit appliance in @appliances { appliance.forget_promise() }
}

fn Morning.queue_job(edit self, name: Name) {
  var added = random_appliance(edit @rng, name, @now())
  if @has_chargers and @rng.below(2) == 0 { added.charge = random_charge(edit @rng) }

  work: Work = if added.charge is some(charge) {
    :flexible(charge)
  } else {
    :fixed(added.mode, added.profile)
  }

  @home.queue(added.name, added.deadline, work)
  @appliances.push(added)
}

fn Morning.change_forecast(edit self) {
  (now, profile) = (@now(), random_profile(edit @rng, 12))
  start = now + @rng.below(6)
  @home.update_forecast(start, profile)
  for i, watts in profile { @sun[start + i] = watts }

  @sun.retain((at, _) => at >= now)
  for appliance in @appliances { @check_follows_sun(appliance) }
}

// No planned run could buy less by moving, if it's given notice and leaves 15 minutes to spare.
fn Morning.check_follows_sun(self, appliance: Appliance) {
  (load, plan) = (@expected_load(), @home.job(appliance.name).plan)
  for i, run in plan {
    from = (appliance.permitted() + plan[..i]).last()?.end() else @now()
    until = min(plan.get(i + 1)?.start else appliance.deadline, appliance.deadline - 3)
    for start in max(from, @now() + 2)..=until - run.profile.size {
      var moved = copy load
      for k, watts in run.profile {
        moved[run.start - @now() + k] -= watts
        moved[start - @now() + k] += watts
      }

      if moved.all(watts => watts <= @home.limit) { expect @bought(moved) >= @bought(load) }
    }
  }
}

fn Morning.change_limit(edit self) {
  limit = 6 + @rng.below(10)
  permitted = @appliances.flat_map(appliance => appliance.permitted())
  if any at in @now()..@last_deadline() { watts_at(permitted, at) > limit } {
    expect @home.set_limit(limit) fails :already_released
    return
  }

  // A limit that's too low for the plan may cost a reliable appliance its place.
  if @expected_load().any(watts => watts > limit) { @forget_promises() }

  @home.set_limit(limit)
  @limit_from = @now()
}

fn Morning.move_deadline(edit self, index: Size) {
  deadline = @now() - 2 + @rng.below(deadline_range)
  edit appliance = @appliances[index]
  if appliance.permitted().any(run => run.end() > deadline) {
    expect @home.set_deadline(appliance.name, deadline) fails :already_released
    return
  }

  // Only this job can lose its place, and only if that place is now too late.
  if @home.job(appliance.name).plan.any(run => run.end() > deadline) { appliance.forget_promise() }

  @home.set_deadline(appliance.name, deadline)
  appliance.deadline = deadline
}

fn Morning.change_charge(edit self, index: Size) {
  wanted = random_charge(edit @rng)
  edit appliance = @appliances[index]
  before = copy appliance.charge else {
    expect @home.set_charge(appliance.name, wanted) fails :not_flexible
    return
  }

  // If its planned powers are still in range, it keeps as much of that energy as it still wants.
  plan = @home.job(appliance.name).plan
  is_in_range = plan.all(run => wanted.least <= run.profile[0] <= wanted.most)
  kept = drawn_by(appliance.permitted()) + if is_in_range { drawn_by(plan) } else { 0 }

  if wanted.total_energy > before.total_energy { appliance.has_news = true }
  appliance.charge = wanted
  appliance.earlier = appliance.permitted()
  appliance.forget_promise()
  for _ in 0..1 + @rng.below(2) {
    @home.set_charge(appliance.name, wanted)
    appliance.check(@home)
    expect appliance.most_short is some(short) and short <= max(wanted.total_energy - kept, 0)
  }
}

fn Morning.cancel_job(edit self, index: Size) {
  appliance = @appliances[index]
  if appliance.is_idle(@now()) {
    @home.cancel(appliance.name)
    _ = @appliances.remove(index)
  } else {
    expect @home.cancel(appliance.name) fails :already_released
  }
}

fn Morning.finish_early(edit self, index: Size) {
  if @appliances[index].finish(edit @home) { _ = @appliances.remove(index) }
}

// Anyone may miss a start that's jumped over, but setting the clock back costs nobody a place.
fn Morning.move_clock(edit self, minutes: Int) {
  @minute += minutes
  if minutes > 1 { @forget_promises() }

  @home.advance(Moment.from_seconds(@minute * 60))
  now = @now()
  for edit appliance in @appliances { appliance.see_time(now) }
}

fn Morning.check(edit self) {
  expect @home.jobs.map(job => job.name) == @appliances.map(appliance => appliance.name)
  for edit appliance in @appliances { appliance.check(@home) }

  // Only released runs can be over the limit, and only at a time before it was set.
  permitted = @appliances.flat_map(appliance => appliance.permitted())
  load = @expected_load()
  for i, watts in load {
    at = @now() + i
    expect watts <= @home.limit or (at < @limit_from and watts == watts_at(permitted, at))
  }

  // A watt-hour is twelve watt-intervals.
  report = energy.report(@home)
  expect report.grid_wh == (@bought(load) + 11) / 12
  expect report.grid_wh + report.solar_wh == (load.sum() + 11) / 12
  expect report.jobs_with_unplaced_work
    == @appliances.count(appliance => not appliance.was_promised)
}

fn Morning.play_minute(edit self, new_name: Name) {
  for edit appliance in @appliances { appliance.call_in(edit @home, edit @rng) }

  // These come after the calls, so that an appliance hears of them as late as it could.
  has_jobs = not @appliances.is_empty()
  match @rng.below(80) {
    0..=9 => @queue_job(new_name)
    10..=21 => @change_forecast()
    22..=23 => @change_limit()
    24..=27 if has_jobs => @move_deadline(@rng.below(@appliances.size))
    28 if has_jobs => @cancel_job(@rng.below(@appliances.size))
    29..=30 if has_jobs => @finish_early(@rng.below(@appliances.size))
    31..=46 if has_jobs and @has_new_charges => @change_charge(@rng.below(@appliances.size))
    else => {}
  }

  @check()
  now = @now()
  for appliance in @appliances.filter(appliance => appliance.is_done(now)) {
    if not appliance.finish(edit @home) { continue }
    @appliances.retain(other => other.name != appliance.name)
    @finished += 1
  }
}

fn Morning.play(edit self, is_clock_steady: Bool) {
  @home.set_limit(10)
  for turn in 0..240 {
    @play_minute("job-{turn}")
    @move_clock(match @rng.below(60) {
      0..=2 if not is_clock_steady => -1 - @rng.below(12)
      3 if not is_clock_steady => 2 + @rng.below(30)
      else => 1
    })
  }
}

test "appliances that do as they're told stay within the limit and meet their deadlines" {
  var morning = Morning { rng: random.new(each(0..300)) }
  morning.play(each(true, false))
  expect morning.finished > 0
}

test "chargers among them draw what they can, and get every watt-hour that isn't reported" {
  set_time_limit(5m)
  var morning = Morning { rng: random.new(each(0..150)), has_chargers: true }
  morning.play(each(true, false))

  // In a crowded morning, chargers that are short can take all of the power and never finish.
  expect morning.finished > 0 or morning.appliances.any(appliance => appliance.confirmed > 0)
}

test "chargers whose charges change get no watt-hour twice, and cost nobody else a place" {
  set_time_limit(5m)
  var morning = Morning { rng: random.new(each(0..150)), has_chargers: true, has_new_charges: true }
  morning.play(each(true, false))
  expect morning.finished > 0 or morning.appliances.any(appliance => appliance.confirmed > 0)
}
