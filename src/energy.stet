// What the plan is expected to use, from the start of the current interval on.
import ./forecast { sun_at }
import ./household { Household }
import ./job_terms { missing_energy }
import ./jobs { Job }
import ./runs { Run, total_draw }
import ./schedule { total_load }
import ./units { horizon, watt_hours }

pub data Report {
  grid_wh: Int,
  solar_wh: Int,
  jobs_with_unplaced_work: Size,  // They're unfit or short. That work isn't in the other numbers.
}

// What the runs draw in the current interval and the week after it, in watt-intervals.
spec fn energy_used(home: Household) -> Int {
  range_list(0, horizon + 1).sum(i => total_load(home.jobs, home.now.interval + i))
}

// How much of that the forecast sun doesn't cover, taking each interval by itself.
spec fn energy_bought(home: Household) -> Int {
  range_list(0, horizon + 1).sum(i => {
    at = home.now.interval + i
    max(total_load(home.jobs, at) - sun_at(home.forecast, at), 0)
  })
}

pub fn report(home: Household) -> Report {
  // A watt-hour is twelve watt-intervals.
  claim result.grid_wh == energy_bought(home).ceil_div(12)
  claim result.grid_wh + result.solar_wh == energy_used(home).ceil_div(12)
  claim result.jobs_with_unplaced_work == home.jobs.count(job => {
    (job.plan.size == 0 and job.parts.size > 0) or missing_energy(job) > 0
  })

  // It never says that nothing is bought while something is, or gives an amount below zero.
  claim result.grid_wh > 0 or every i in 0..=horizon {
    total_load(home.jobs, home.now.interval + i) <= sun_at(home.forecast, home.now.interval + i)
  }

  claim result.grid_wh >= 0 and result.solar_wh >= 0

  load = runs.load_of(all_runs(home.jobs), home.now.interval, horizon + 1)
  sun = home.forecast.window(home.now.interval, load.size)
  grid_wh = watt_hours(forecast.grid_energy(load, sun))
  Report {
    grid_wh,
    solar_wh: watt_hours(load.sum()) - grid_wh,
    jobs_with_unplaced_work: home.jobs.count(job => job.has_unplaced_work()),
  }
}

fn all_runs(queue: [Job]) -> List<Run> {
  claim every at: Int { total_draw(result, at) == total_load(queue, at) }

  queue.flat_map(job => job.released() + job.plan)
}
