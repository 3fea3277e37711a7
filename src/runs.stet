// A run is a stretch of time in which an appliance draws power without a pause.
import ./units { Interval, Profile, Watts }

pub data Run { start: Interval, profile: Profile }

// The first interval after the run.
pub fn Run.end(self) -> Interval { @start + @profile.size }

pub spec fn draw(run: Run, at: Int) -> Int {
  if run.start <= at < run.start + run.profile.size { run.profile[at - run.start] } else { 0 }
}

pub spec fn total_draw(runs: [Run], at: Int) -> Int {
  claim result >= 0

  runs.sum(run => draw(run, at))
}

// What the runs draw in all, in watt-intervals.
pub spec fn energy_of(runs: [Run]) -> Int {
  claim result >= 0

  runs.sum(run => run.profile.sum())
}

pub fn energy(runs: [Run]) -> Int {
  claim result == energy_of(runs)

  runs.sum(run => run.profile.sum())
}

// Returns what the runs draw together, in each of `size` intervals from `first` on.
pub fn load_of(runs: [Run], first: Interval, size: Size) -> List<Int> {
  claim result.size == size
  claim every i in 0..size { result[i] == total_draw(runs, first + i) }

  var load = List.filled(size, 0)
  for run in runs { add_run(edit load, first, run) }

  load
}

fn add_run(edit load: [Int], first: Interval, run: Run) {
  claim every i in 0..load.size { load[i] == (old load)[i] + draw(run, first + i) }

  offset = run.start - first
  for at in max(offset, 0)..min(offset + run.profile.size, load.size) {
    load[at] += run.profile[at - offset]
  }
}

// Whether the runs together stay within the limit, in every interval from `from` on.
pub fn are_within(runs: [Run], limit: Watts, from: Interval) -> Bool {
  claim result == every at: Int {
    if at >= from { total_draw(runs, at) <= limit }
  }

  for done, run in runs {
    // Every interval that counts, and in which an earlier run draws power, has been checked.
    invariant every at: Int {
      at < from or total_draw(runs[..done], at) == 0 or total_draw(runs, at) <= limit
    }

    if run.end() <= from { continue }
    first = max(run.start, from)
    load = load_of(runs, first, run.end() - first)
    if load.any(watts => watts > limit) { return false }
  }

  true
}

test "runs add up, and what's outside the window is left out" {
  runs = [
    Run { start: 9, profile: [1, 2, 3] },
    Run { start: 11, profile: [10] },
    Run { start: 13, profile: [100, 200] },
    Run { start: 50, profile: [7] },
  ]
  expect load_of(runs, 10, 4) == [2, 13, 0, 100]
}
