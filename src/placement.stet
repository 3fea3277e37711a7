// Finds a place for one task on a board, leaving the other tasks where they are.
//
// A task's slack is how long it could wait and still finish in time. Each part is delayed by some
// of that slack, and by no less than the part before it.
import ./board { Board, Task }
import ./runs { Run }
import ./units { Interval, Watts }

// How many intervals a job tries to leave before its deadline. It's time enough to try again after
// a start that goes unconfirmed, which costs two.
pub const margin = 3

// What's wrong with a place. Costs are compared field by field, so the worst fault comes first.
pub data Cost {
  taken: Int = 0,  // The energy that it takes from a flexible task that it's making way for.
  margin_used: Int = 0,
  grid: Int = 0,   // The energy that's bought, in watt-intervals.
  haste: Int = 0,  // How early the runs that buy are. They're better held, in case more sun comes.
  lag: Int = 0,    // How late the runs that the sun covers are.
}

pub Cost is Ordered

fn Cost.plus(self, other: Cost) -> Cost {
  Cost {
    taken: @taken + other.taken,
    margin_used: @margin_used + other.margin_used,
    grid: @grid + other.grid,
    haste: @haste + other.haste,
    lag: @lag + other.lag,
  }
}

pub fn margin_used(end: Interval, deadline: Interval) -> Int { max(end + margin - deadline, 0) }

fn slack_of(board: Board, task: Task) -> Int {
  min(task.deadline, board.end()) - task.earliest - task.parts.sum(part => part.size)
}

fn fits(board: Board, part: [Watts], start: Interval) -> Bool {
  load = board.load[start - board.first..]
  every i, watts in part { load[i] + watts <= board.limit or watts == 0 }
}

// Returns the plan that ends first, or none if the task doesn't fit.
pub fn soonest(board: Board, task: Task) -> List<Run>? {
  var plan = List<Run>(), start = task.earliest, slack = slack_of(board, task)
  for part in task.parts {
    while slack >= 0 and not fits(board, part, start) {
      start += 1
      slack -= 1
    }

    if slack < 0 { return none }
    plan.push(Run { start, profile: part })
    start += part.size
  }

  plan
}

// Returns the plan with the lowest cost, or none if the task doesn't fit. `sun` has an item for
// each interval on the board.
pub fn cheapest(board: Board, sun: [Watts], task: Task) -> List<Run>? {
  best_by(board, task, Cost {}, (so_far, part, start) => {
    so_far.plus(cost_of(board, sun, part, start, task.deadline))
  })
}

// Returns the plan that takes the least from what a flexible task could draw. Of those, it's the
// latest that keeps its margin, which leaves the early room to tasks that are due sooner.
pub fn aside_for(board: Board, task: Task, other: Task) -> List<Run>? {
  best_by(board, task, Cost {}, (so_far, part, start) => {
    var taken = 0
    for i, watts in part {
      left = board.limit - board.load[start + i - board.first]
      taken += other.usable(start + i, left) - other.usable(start + i, left - watts)
    }

    late = margin_used(start + part.size, task.deadline)
    so_far.plus(Cost { taken, margin_used: late, haste: board.end() - start })
  })
}

// Returns the plan whose power costs least at these prices. It may draw more than is `left`, but
// pays double for that. Both have an item for each interval on the board.
pub fn bid(board: Board, task: Task, left: [Int], prices: [Int]) -> List<Run>? {
  best_by(board, task, 0, (so_far, part, start) => {
    offset = start - board.first
    var price = so_far
    for i, watts in part {
      over = max(watts - max(left[offset + i], 0), 0)
      price += prices[offset + i] * (watts + over)
    }

    price
  })
}

// Returns the plan with the lowest total, which begins at `zero`. `add_part` adds what a part costs
// at a given start.
fn best_by<T: Ordered + Plain>(
  board: Board,
  task: Task,
  zero: T,
  add_part: fn(T, [Watts], Interval) -> T,
) -> List<Run>? {
  slack = slack_of(board, task)
  if slack < 0 { return none }

  // best[delay] is the lowest cost of the parts so far, if none is delayed by more than that.
  var best = List<T?>.filled(slack + 1, zero)

  // For each part, the starts at which it did better than at any earlier one.
  var better_starts = List<List<Interval>>(), undelayed = task.earliest
  for part in task.parts {
    var lowest: T? = none, starts = List<Interval>()
    for delay in 0..=slack {
      start = undelayed + delay
      if best[delay] is some(before) and fits(board, part, start) {
        cost = add_part(before, part, start)
        if lowest.map(other => cost < other) else true {
          lowest = cost
          starts.push(start)
        }
      }

      best[delay] = lowest
    }

    if lowest is none { return none }
    better_starts.push(starts)
    undelayed += part.size
  }

  trace_back(task, better_starts)
}

// Gives each part, from the last to the first, its best start that leaves room for those after it.
fn trace_back(task: Task, better_starts: [List<Interval>]) -> List<Run> {
  var plan = List<Run>(), until = task.deadline
  for i, part in reverse task.parts {
    start = better_starts[i].last_where(start => start + part.size <= until)
      else panic("a part's start is only recorded if the parts before it fit")
    plan.push(Run { start, profile: part })
    until = start
  }

  plan.reverse()
  plan
}

fn cost_of(board: Board, sun: [Watts], part: [Watts], start: Interval, deadline: Interval) -> Cost {
  offset = start - board.first
  var grid = 0
  for i, watts in part {
    spare = max(sun[offset + i] - board.load[offset + i], 0)
    grid += max(watts - spare, 0)
  }

  Cost {
    margin_used: margin_used(start + part.size, deadline),
    grid,
    haste: if grid > 0 { board.end() - start } else { 0 },
    lag: if grid == 0 { offset } else { 0 },
  }
}
