// What the plan is expected to use, from the start of the current interval on.
import ./forecast
import ./household { Household }
import ./runs
import ./units { horizon, interval_minutes }

pub data Report {
  grid_wh: Int,
  solar_wh: Int,
  unfit_jobs: Size,  // Their remaining work isn't in the plan, so it isn't in the other numbers.
}

pub fn report(home: Household) -> Report {
  all_runs = home.jobs.flat_map(job => job.released() + job.plan)
  load = runs.load_of(all_runs, home.now.interval, horizon + 1)
  sun = home.forecast.window(home.now.interval, load.size)
  grid_wh = watt_hours(forecast.grid_energy(load, sun))
  Report {
    grid_wh,
    solar_wh: watt_hours(load.sum()) - grid_wh,
    unfit_jobs: home.jobs.count(job => job.is_unfit()),
  }
}

// This rounds up, so that 0 means that nothing at all is bought.
fn watt_hours(watt_intervals: Int) -> Int { (watt_intervals * interval_minutes).ceil_div(60) }

expect [0, 1, 12, 13].map(n => watt_hours(n)) == [0, 1, 1, 2]
