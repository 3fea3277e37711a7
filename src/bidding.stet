// Fits a tight queue in which several tasks have to give way together.
//
// Every task is planned in full on a draft, which may be over the limit. Each then plans again in
// turn, and the price of power rises wherever the draft is still over. So the tasks that can go
// elsewhere do, and push others on in their turn, until nothing is over or the rounds run out.
import ./board { Board, Goal, same_problem }
import ./budgets
import ./charging
import ./placement
import ./runs { Run }
import ./units { Interval }

// Bids can go round in a circle, so they're begun again with another task first.
const rounds_per_try = 100
const max_bidding_rounds = 300

// Returns a board on which each of these tasks meets its goal, and no other is booked.
pub fn fit_all(board: Board, goals: [Goal], max_work: Int) -> Board? {
  claim if result is some(fitted) { same_problem(fitted, board) }

  var fresh = board.emptied()
  rounds = budgets.rounds_within(max_work, board, goals, max_bidding_rounds)
  if rounds == 0 or is_overbooked(fresh, goals) { return none }

  // Tasks that aren't flexible go first, and then the chargers that are hardest to fit into a gap.
  var order = goals.sorted_by(goal => {
    task = board.tasks[goal.index]
    (task.is_flexible(), -(task.charge?.least else 0))
  })

  for done in 0..rounds by rounds_per_try {
    if find_plans(fresh, order, min(rounds - done, rounds_per_try)) is some(plans) {
      for goal in goals {
        if not fresh.book(goal.index, plans[goal.index]) { return none }
      }

      return fresh
    }

    order = order[1..] + order[..1]
  }

  none
}

// Whether more energy is due by some time than the limit allows until then, though each task is as
// late as it could be alone. That's why most work has no place, and no search could help.
fn is_overbooked(board: Board, goals: [Goal]) -> Bool {
  var due = List.filled(board.load.size, 0), earliest = board.end()
  for goal in goals {
    task = board.tasks[goal.index]
    earliest = min(earliest, task.earliest)
    for i, watts in latest_draw(board, goal) { due[i] += watts }
  }

  var spare = 0
  for i in earliest - board.first..due.size {
    spare += max(board.limit - board.load[i], 0) - due[i]
    if spare < 0 { return true }
  }

  false
}

fn latest_draw(board: Board, goal: Goal) -> List<Int> {
  task = board.tasks[goal.index]
  if not task.is_flexible() {
    profile = task.parts.flat_map(part => part)
    run = Run { start: min(task.deadline, board.end()) - profile.size, profile }
    return runs.load_of([run], board.first, board.load.size)
  }

  var powers = charging.rooms_of(board, task), wanted = charging.energy_for(task, goal.shortfall)
  for i in reverse 0..powers.size {
    powers[i] = min(powers[i], wanted)
    wanted -= powers[i]
  }

  powers
}

// Returns a plan for each task on this empty board.
fn find_plans(board: Board, order: [Goal], rounds: Int) -> List<List<Run>>? {
  var plans = copy board.plans, prices = List.filled(board.load.size, 1)

  // The power that the draft leaves in each interval, which is below zero where it's over.
  var left = board.load.map(watts => max(board.limit - watts, 0))
  for _ in 0..rounds {
    for goal in order {
      task = board.tasks[goal.index]
      add_draw(edit left, board.first, plans[goal.index], 1)
      plans[goal.index] = try if task.is_flexible() {
        charging.bid(board, task, charging.energy_for(task, goal.shortfall), left, prices)
      } else {
        placement.bid(board, task, left, prices)
      }

      add_draw(edit left, board.first, plans[goal.index], -1)
      for i, watts in left {
        if watts < 0 { prices[i] += 1 }
      }
    }

    if left.all(watts => watts >= 0) { return plans }
  }

  none
}

fn add_draw(edit powers: [Int], first: Interval, plan: [Run], sign: Int) {
  for run in plan {
    for i, watts in run.profile { powers[run.start - first + i] += sign * watts }
  }
}
