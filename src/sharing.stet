// Gets flexible tasks their energy. Unlike other tasks, they can get just some of it.
import ./board { Board, Goal, keeps_places, same_problem, Task }
import ./budgets
import ./charging
import ./placement
import ./units { Watts }

// Gives a flexible task as much of its goal as there's room for. Returns whether it gained any.
pub fn top_up(edit board: Board, goal: Goal) -> Bool {
  claim keeps_places(old board, board)

  (task, before) = (board.tasks[goal.index], copy board.plans[goal.index])
  board.unbook(goal.index)

  energy = min(charging.energy_for(task, goal.shortfall), charging.capacity(board, task))
  plan = charging.soonest(board, task, energy) else panic("there's room for that much")
  is_more = task.shortfall(plan) < task.shortfall(before)
  board.rebook(goal.index, if is_more { plan } else { before })
  is_more
}

// Which tasks move when room is being made.
type Movers =
  | helpful   // Just those that leave more room by moving.
  | harmless  // Also any that leave as much, since one of the others may need their place.

// Tops up a flexible task, and moves others out of its way while it's short and the budget lasts.
pub fn make_room(edit board: Board, goal: Goal, edit work_left: Int) {
  claim keeps_places(old board, board)

  _ = top_up(edit board, goal)
  for movers in Movers.all {
    if board.meets(goal) or work_left <= 0 { return }

    var trial = copy board
    trial.unbook(goal.index)
    clear_way(edit trial, goal, movers, edit work_left)
    _ = top_up(edit trial, goal)
    if trial.shortfall(goal.index) < board.shortfall(goal.index) { board = trial }
  }
}

// Books the flexible tasks again, on a board where the others have been rearranged. Returns whether
// every task then has a place for all that it had one for before.
pub fn restore(edit board: Board, before: Board, by_priority: [Size], max_work: Int) -> Bool {
  claim same_problem(board, old board)
  claim if result and same_problem(before, old board) { keeps_places(before, board) }

  flexible = by_priority.filter(i => board.tasks[i].is_flexible() and before.is_booked(i))
  for index in flexible { _ = board.book(index, before.plans[index]) }

  var work_left = max_work
  for index in flexible {
    goal = before.goal_to_keep(index)
    if not board.is_booked(index) { make_room(edit board, goal, edit work_left) }
    if not board.meets(goal) { return false }
  }

  board.keeps_all_of(before)
}

// Replaces these flexible tasks' plans with as much as they can get together, if they keep their
// margins and the whole load stays under the ceiling. That has an item for each interval.
pub fn share_out(edit board: Board, goals: [Goal], ceiling: [Watts]) {
  claim same_problem(board, old board)

  for goal in goals { board.unbook(goal.index) }

  taken = List.filled_by(ceiling.size, i => board.load[i] + max(board.limit - ceiling[i], 0))
  early = board.tasks.map(task => Task { ..task, deadline: task.deadline - placement.margin })
  var draft = Board(board.limit, board.first, taken, early)
  for goal in goals {
    var work_left = budgets.whole.share(goals.size).making_room_work
    make_room(edit draft, goal, edit work_left)
  }

  for goal in goals { board.rebook(goal.index, draft.plans[goal.index]) }
}

// The tasks that are due last move first, since they have the most places to go.
fn clear_way(edit board: Board, goal: Goal, movers: Movers, edit work_left: Int) {
  claim keeps_places(old board, board)

  wanting = copy board.tasks[goal.index]
  last_first = List
    .filled_by(board.tasks.size, i => Size(i))
    .filter(i => board.is_booked(i))
    .sorted_by(i => -board.tasks[i].deadline)

  for index in last_first {
    if movers is :helpful and board.plans[index][0].start >= wanting.deadline { continue }

    room = charging.capacity(board, wanting)
    if room >= charging.energy_for(wanting, goal.shortfall) or work_left <= 0 { return }
    work_left -= budgets.work_to_move(board, index)
    step_aside(edit board, index, wanting, if movers is :helpful { room + 1 } else { room })
  }
}

// Moves a task, if that leaves room for at least this much of the other's energy.
fn step_aside(edit board: Board, index: Size, other: Task, least_room: Int) {
  claim keeps_places(old board, board)

  (task, before) = (board.tasks[index], copy board.plans[index])
  board.unbook(index)
  found = if task.is_flexible() {
    charging.aside_for(board, task, charging.energy_for(task, task.shortfall(before)), other)
  } else {
    placement.aside_for(board, task, other)
  }

  is_better = found is some(plan)
    and task.shortfall(plan) <= task.shortfall(before)
    and board.book(index, plan)
    and charging.capacity(board, other) >= least_room
  if not is_better { board.rebook(index, before) }
}
