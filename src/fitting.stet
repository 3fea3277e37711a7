// Finds places for the work that has none, without looking at the sun. A task that isn't flexible
// is called fixed here: it may be moved, but its powers can't change.
import ./bidding
import ./board { Board, Goal, keeps_places, same_problem, Task }
import ./booking { book }
import ./budgets { Budget }
import ./charging
import ./placement
import ./reordering
import ./runs { Run }
import ./sharing

pub fn find_places(edit board: Board, by_priority: [Size], previous: [List<Run>]) {
  claim keeps_places(old board, board)

  goals = waiting_for_room(board, by_priority, previous)
  for goal in goals {
    find_place(edit board, by_priority, goal, budgets.whole.share(goals.size))
  }
}

// The work that has no place but would fit by itself. Work that has just lost its place goes first,
// so a flexible task can have two goals: what it had, and then the rest.
pub fn waiting_for_room(board: Board, by_priority: [Size], previous: [List<Run>]) -> List<Goal> {
  empty = board.emptied()
  var lost = List<Goal>(), never_placed = List<Goal>()
  for index in by_priority {
    (task, shortfall) = (board.tasks[index], board.shortfall(index))
    if shortfall == 0 { continue }

    alone = least_shortfall(empty, task)
    before = max(task.shortfall(previous[index]), alone)
    if before < shortfall { lost.push(Goal { index, shortfall: before }) }
    if alone < min(before, shortfall) { never_placed.push(Goal { index, shortfall: alone }) }
  }

  lost + never_placed
}

fn least_shortfall(board: Board, task: Task) -> Int {
  charge = task.charge else return task.shortfall(placement.soonest(board, task) else [])
  max(charge.unreleased_energy - charging.capacity(board, task), 0)
}

// Tries each way in turn until the goal is met, beginning with the one that disturbs the least.
fn find_place(edit board: Board, by_priority: [Size], goal: Goal, budget: Budget) {
  claim keeps_places(old board, board)

  if board.tasks[goal.index].is_flexible() {
    // It takes the room that there is, and then the others step aside one by one.
    var work_left = budget.making_room_work
    sharing.make_room(edit board, goal, edit work_left)
  } else {
    // It takes a gap if there is one, or else the flexible tasks have to fit in around it.
    if book(edit board, goal, :soonest) { return }
    fit_before_flexible(edit board, by_priority, goal, budget)
  }

  if not board.meets(goal) { fit_by_bidding(edit board, by_priority, goal, budget) }
}

// Lifts the flexible tasks, fits a fixed one, and puts them back. It changes nothing unless they
// all get back as much energy as they had.
fn fit_before_flexible(edit board: Board, by_priority: [Size], goal: Goal, budget: Budget) {
  claim keeps_places(old board, board)

  var trial = board_of_fixed_tasks(board, by_priority, goal, budget) else return
  if sharing.restore(edit trial, board, by_priority, budget.making_room_work) { board = trial }
}

// Returns a board with a place for this task, and for just the fixed ones that had one.
fn board_of_fixed_tasks(board: Board, by_priority: [Size], goal: Goal, budget: Budget) -> Board? {
  claim if result is some(trial) { same_problem(trial, board) }

  fixed = by_priority.filter(i => {
    not board.tasks[i].is_flexible() and (i == goal.index or board.is_booked(i))
  })

  // With the flexible tasks gone, there may be a gap without moving the others.
  if by_priority.any(i => board.tasks[i].is_flexible()) {
    var trial = board.emptied()
    for index in fixed { trial.rebook(index, board.plans[index]) }

    if book(edit trial, goal, :soonest) { return trial }
  }

  reordering.fit_all(board, fixed, budget.reordering_tries)
}

// Plans every task afresh, flexible or not. It changes nothing unless all of the work that had a
// place still has one.
fn fit_by_bidding(edit board: Board, by_priority: [Size], goal: Goal, budget: Budget) {
  claim keeps_places(old board, board)

  goals = by_priority
    .filter(i => i == goal.index or board.is_booked(i))
    .map(i => if i == goal.index { goal } else { board.goal_to_keep(i) })
  trial = bidding.fit_all(board, goals, budget.bidding_work) else return
  if trial.keeps_all_of(board) { board = trial }
}
