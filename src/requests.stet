// Carries out requests, and words their replies. Nothing here waits or reads the clock.
import time
import ./access
import ./energy
import ./household { Household, is_sound }
import ./job_terms { keeps_place }
import ./jobs { Job }
import ./protocol { Command, Query }
import ./runs { Run }
import ./units { Interval }

// Whether the limit, the forecast and all jobs but the caller's are as they were, except that those
// jobs may have been replanned. None of them has lost its place, and none has been added.
spec fn leaves_others_alone(before: Household, after: Household, caller: Text) -> Bool {
  after.limit == before.limit
    and identical(after.forecast, before.forecast)
    and (every job in before.jobs {
      job.name == caller or any later in after.jobs { is_kept(job, later) }
    })
    and every later in after.jobs {
      later.name == caller or any job in before.jobs { is_kept(job, later) }
    }
}

spec fn is_kept(before: Job, after: Job) -> Bool {
  after == Job { ..before, plan: after.plan } and keeps_place(before, after)
}

pub fn run(edit home: Household, command: Command) -> Text {
  claim if is_sound(old home) { is_sound(home) }

  // Each command goes to its method just as it was read, and succeeds if that does.
  claim match command {
    :set_limit(limit) =>
      Household.set_limit(_, limit) called and succeeds == (Household.set_limit returned _)
    :forecast(start, profile) => Household.update_forecast(_, start, profile) called
      and succeeds == (Household.update_forecast returned _)
    :queue(name, deadline, work) =>
      Household.queue(_, name, deadline, work) called and succeeds == (Household.queue returned _)
    :set_deadline(name, deadline) => Household.set_deadline(_, name, deadline) called
      and succeeds == (Household.set_deadline returned _)
    :set_charge(name, charge) =>
      Household.set_charge(_, name, charge) called and succeeds == (Household.set_charge returned _)
    :cancel(name) => Household.cancel(_, name) called and succeeds == (Household.cancel returned _)
    :ask(name) => Household.ask(_, name) called and succeeds == (Household.ask returned _)
    :confirm_start(name, start) => Household.confirm_start(_, name, start) called
      and succeeds == (Household.confirm_start returned _)
    :complete(name) =>
      Household.complete(_, name) called and succeeds == (Household.complete returned _)
  }

  // Nothing that an appliance is allowed to send can harm the rest of the household.
  claim every caller: Text {
    if is_sound(old home) and caller != "controller" and access.allows(caller, :command(command)) {
      leaves_others_alone(old home, home, caller)
    }
  }

  match command {
    :set_limit(limit) => {
      home.set_limit(limit)
      "OK"
    }
    :forecast(start, profile) => {
      home.update_forecast(start, profile)
      "OK"
    }
    :queue(name, deadline, work) => {
      home.queue(name, deadline, work)
      "OK {status_text(home, home.job(name))}"
    }
    :set_deadline(name, deadline) => {
      home.set_deadline(name, deadline)
      "OK {status_text(home, home.job(name))}"
    }
    :set_charge(name, charge) => {
      home.set_charge(name, charge)
      "OK {status_text(home, home.job(name))}"
    }
    :cancel(name) => {
      home.cancel(name)
      "OK"
    }
    :ask(name) => {
      offer = home.ask(name) else return "OK {status_text(home, home.job(name))}"
      "OK go {run_text(home.job(name), offer)}"
    }
    :confirm_start(name, start) => {
      home.confirm_start(name, start)
      "OK"
    }
    :complete(name) => {
      home.complete(name)
      "OK"
    }
  }
}

pub fn answer(home: Household, query: Query) -> Text {
  match query {
    :limit => "OK {home.limit}"
    :jobs => listing(home.jobs.map(job => job_text(home, job)))
    :plan(name) => listing(plan_lines(home.job(name), home.now.interval))
    :report => report_text(energy.report(home))
  }
}

fn listing(lines: [Text]) -> Text {
  var reply = "OK {lines.size}"
  for line in lines { reply.add("\n{line}") }

  reply
}

fn report_text(report: energy.Report) -> Text {
  "OK grid_wh={report.grid_wh} solar_wh={report.solar_wh} unfit={report.jobs_with_unplaced_work}"
}

fn job_text(home: Household, job: Job) -> Text {
  "{job.name} {time_text(job.deadline)} {status_text(home, job)}"
}

fn plan_lines(job: Job, now: Interval) -> List<Text> {
  var lines = job.under_way(now).map(run => "started {run_text(job, run)}")
  if job.offer is some(run) { lines.push("offered {run_text(job, run)}") }
  lines + job.plan.map(run => "planned {run_text(job, run)}")
}

fn status_text(home: Household, job: Job) -> Text {
  status: Text = match home.status(job) {
    :waiting(start) => "waiting {time_text(start)}"
    :offered(start) => "offered {time_text(start)}"
    :running(end) => "running {time_text(end)}"
    :paused(resume) => "paused {time_text(resume)}"
    :finishing => "finishing"
    :unfit(obstacle) => "unfit {obstacle.name}"
  }

  short_wh = job.short_wh()
  if short_wh > 0 { "{status} short_wh={short_wh}" } else { status }
}

fn run_text(job: Job, run: Run) -> Text {
  span = "{time_text(run.start)} {time_text(run.end())}"
  if job.charge is none { span } else { "{span} {run.profile[0]}" }
}

fn time_text(interval: Interval) -> Text { time.Timestamp.of(units.start_of(interval)).text() }
