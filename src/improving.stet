// Moves tasks so that they keep their margins and follow the sun. No work loses its place.
import ./board { Board, Goal, keeps_places, same_problem, unplaced }
import ./booking { Aim, book }
import ./budgets
import ./forecast
import ./placement
import ./runs { Run }
import ./sharing
import ./units { Watts }

// ## Comparing whole plans

pub fn follow_sun(edit board: Board, sun: [Watts], by_priority: [Size]) {
  claim same_problem(board, old board)
  claim every i in by_priority { unplaced(board, i) <= unplaced(old board, i) }

  // The second pass lets the first tasks use the room that later ones left.
  for _ in 0..2 { move_each_to_cheapest(edit board, sun, by_priority) }

  // Moving one task at a time can't make two trade places, so also try starting afresh.
  energies = board.plans.map(plan => runs.energy(plan))
  largest_first = by_priority.sorted_by(i => -energies[i])
  try_afresh(edit board, sun, by_priority, :cheapest(sun))
  try_afresh(edit board, sun, largest_first, :cheapest(sun))
  try_afresh(edit board, sun, by_priority, :soonest)

  // Flexible tasks went last, but one that's due early may need sun that the others can do without.
  by_deadline = by_priority.sorted_by(i => board.tasks[i].deadline)
  if by_deadline != by_priority { try_afresh(edit board, sun, by_deadline, :cheapest(sun)) }

  // One flexible task alone never spreads out for another, whether to keep margins or to share sun.
  flexible = by_priority.filter(i => board.tasks[i].is_flexible())
  if flexible.size < 2 { return }
  try_shares(edit board, sun, flexible, List.filled(sun.size, board.limit))
  try_shares(edit board, sun, flexible, sun)
}

// Books the tasks again in this order, and keeps the result if they all fit and it's better.
fn try_afresh(edit board: Board, sun: [Watts], order: [Size], aim: Aim) {
  claim same_problem(board, old board)
  claim every i in order { unplaced(board, i) <= unplaced(old board, i) }

  to_beat = score(board, sun)
  if to_beat == (0, 0) { return }

  var fresh = board.emptied()
  for done, index in order {
    invariant every i in order[..done] { unplaced(fresh, i) <= unplaced(board, i) }

    if not book(edit fresh, board.goal_to_keep(index), aim) { return }
  }

  move_each_to_cheapest(edit fresh, sun, order.reversed())
  if score(fresh, sun) < to_beat { board = fresh }
}

// Books the flexible tasks again, each with a share of the power under the ceiling held for it.
// Keeps the result if they all fit and it's better.
fn try_shares(edit board: Board, sun: [Watts], flexible: [Size], ceiling: [Watts]) {
  claim keeps_places(old board, board)

  to_beat = score(board, sun)
  if to_beat == (0, 0) { return }

  goals = flexible.map(index => board.goal_to_keep(index))
  var fresh = copy board
  sharing.share_out(edit fresh, goals, ceiling)
  for goal in goals {
    fresh.unbook(goal.index)
    if not book(edit fresh, goal, :cheapest(sun)) { return }
  }

  if score(fresh, sun) < to_beat and fresh.keeps_all_of(board) { board = fresh }
}

// ## Settling one task at a time

const max_settling_rounds = 50

// Goes round the goals until none can do better. One that's met may move, and any other may take
// room that the moves have opened up.
pub fn settle(edit board: Board, sun: [Watts], goals: [Goal]) {
  claim keeps_places(old board, board)

  rounds = budgets.rounds_within(budgets.settling_work, board, goals, max_settling_rounds)
  var settled = 0
  for turn in 0..rounds * goals.size {
    if settled == goals.size { return }

    goal = goals[turn % goals.size]
    has_changed = if board.meets(goal) {
      move_if_better(edit board, sun, goal.index)
    } else {
      take_free_room(edit board, sun, goal)
    }

    settled = if has_changed { 1 } else { settled + 1 }
  }
}

// Returns whether the task got more of its goal. If so, it's in its cheapest place, since this may
// be its last turn.
fn take_free_room(edit board: Board, sun: [Watts], goal: Goal) -> Bool {
  claim keeps_places(old board, board)

  if not board.tasks[goal.index].is_flexible() { return book(edit board, goal, :cheapest(sun)) }

  // A flexible task may get just some of its goal, and topping up finds out how much.
  has_gained = sharing.top_up(edit board, goal)
  if has_gained { move_each_to_cheapest(edit board, sun, [goal.index]) }
  has_gained
}

// Moves a task if that lowers the score, or times it better at no cost, and returns whether it did.
// Any other move is undone, since those could go round in a circle.
fn move_if_better(edit board: Board, sun: [Watts], index: Size) -> Bool {
  claim keeps_places(old board, board)

  (before, to_beat) = (copy board.plans[index], score(board, sun))
  move_each_to_cheapest(edit board, sun, [index])
  is_better_timed = if board.tasks[index].is_flexible() {
    board.plans[index] != before and score(board, sun) == to_beat
  } else {
    start_times(board.plans[index]) > start_times(before)
  }

  if is_better_timed or score(board, sun) < to_beat { return true }

  board.rebook(index, before)
  false
}

fn start_times(runs: [Run]) -> List<Int> { runs.map(run => run.start) }

// ## Moves and scores

pub fn move_each_to_cheapest(edit board: Board, sun: [Watts], indexes: [Size]) {
  claim keeps_places(old board, board)

  for index in indexes {
    goal = board.goal_to_keep(index)
    board.unbook(index)
    if not book(edit board, goal, :cheapest(sun)) { panic("a task fits where it just was") }
  }
}

// How much of their margins the tasks use, and then what's bought from the grid. Lower is better.
fn score(board: Board, sun: [Watts]) -> (Int, Int) {
  var margin_used = 0
  for i, task in board.tasks {
    // How a flexible task's last minutes are cut into runs doesn't make it any later.
    counted = if task.is_flexible() { board.plans[i].last_items(1) } else { board.plans[i][..] }
    margin_used += counted.sum(run => placement.margin_used(run.end(), task.deadline))
  }

  (margin_used, forecast.grid_energy(board.load, sun))
}
