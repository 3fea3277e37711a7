// Finds places for the work that has none, without looking at the sun.
import ./bidding
import ./board { Board, Goal, keeps_places, same_problem, Task, unplaced }
import ./booking { book }
import ./budgets { Budget }
import ./charging
import ./placement
import ./runs { Run }
import ./sharing

// The work that has no place but would fit by itself. Work that has just lost its place goes first,
// so a flexible task can have two goals: what it had, and then the rest.
pub fn waiting_for_room(board: Board, by_priority: [Size], previous: [List<Run>]) -> List<Goal> {
  empty = board.emptied()
  var lost = List<Goal>(), never_placed = List<Goal>()
  for index in by_priority {
    (task, shortfall) = (board.tasks[index], board.shortfall(index))
    if shortfall == 0 { continue }

    alone = least_shortfall(empty, task)
    before = max(task.shortfall(previous[index]), alone)
    if before < shortfall { lost.push(Goal { index, shortfall: before }) }
    if alone < min(before, shortfall) { never_placed.push(Goal { index, shortfall: alone }) }
  }

  lost + never_placed
}

fn least_shortfall(board: Board, task: Task) -> Int {
  charge = task.charge else return task.shortfall(placement.soonest(board, task) else [])
  max(charge.energy - charging.capacity(board, task), 0)
}

pub fn find_places(edit board: Board, by_priority: [Size], previous: [List<Run>]) {
  claim keeps_places(old board, board)

  goals = waiting_for_room(board, by_priority, previous)
  for goal in goals {
    budget = budgets.whole.share(goals.size)
    if board.tasks[goal.index].is_flexible() {
      var work_left = budget.making_room_work
      sharing.make_room(edit board, goal, edit work_left)
    } else if not book(edit board, goal, :soonest) {
      rearrange_fixed(edit board, by_priority, goal, budget)
    }

    if board.shortfall(goal.index) > goal.shortfall {
      rearrange_all(edit board, by_priority, goal, budget)
    }
  }
}

fn rearrange_fixed(edit board: Board, by_priority: [Size], goal: Goal, budget: Budget) {
  claim keeps_places(old board, board)

  var trial = fit_among_fixed(board, by_priority, goal, budget) else return
  if sharing.restore(edit trial, board, by_priority, budget.making_room_work) { board = trial }
}

// Looks for a whole new plan that meets this goal, and keeps all the work that has a place.
fn rearrange_all(edit board: Board, by_priority: [Size], goal: Goal, budget: Budget) {
  claim keeps_places(old board, board)

  goals = by_priority
    .filter(i => i == goal.index or board.is_booked(i))
    .map(i => if i == goal.index { goal } else { board.goal_to_keep(i) })
  trial = bidding.fit_all(board, goals, budget.bidding_work) else return
  if trial.keeps_all_of(board) { board = trial }
}

// Returns a board with a place for this task, and for the others that had one and aren't flexible.
fn fit_among_fixed(board: Board, by_priority: [Size], goal: Goal, budget: Budget) -> Board? {
  claim if result is some(trial) { same_problem(trial, board) }

  var trial = board.emptied()
  wanted = by_priority.filter(i => {
    not board.tasks[i].is_flexible() and (i == goal.index or board.is_booked(i))
  })

  // With the flexible tasks gone, it may fit where the others are now.
  if by_priority.any(i => board.tasks[i].is_flexible()) {
    for index in wanted { trial.rebook(index, board.plans[index]) }

    if book(edit trial, goal, :soonest) { return trial }
    trial = board.emptied()
  }

  var search = Search { tries_left: budget.reordering_tries }
  if pack(edit trial, wanted, edit search) { return trial }
  search.may_jump.extend(wanted)
  if pack(edit trial, wanted, edit search) { trial } else { none }
}

type Search {
  tries_left: Int,
  // The tasks that may go out of turn. At first it's just those that have failed to fit, or the
  // budget would be spent on reordering tasks that are in nobody's way.
  may_jump: Set<Size> = Set(),
}

// Books all of these tasks, each as soon as it fits, or else none of them. It tries their own order
// first, and then others until the budget is spent.
fn pack(edit board: Board, indexes: [Size], edit search: Search) -> Bool {
  decreases indexes.size
  claim keeps_places(old board, board)
  claim if result {
    every i in indexes { unplaced(board, i) == 0 }
  }

  for at, next in indexes {
    if at > 0 and not search.may_jump.has(next) { continue }
    if search.tries_left <= 0 { return false }
    search.tries_left -= 1

    // If it doesn't fit now, it won't once others have been booked.
    if not book(edit board, Goal { index: next }, :soonest) {
      search.may_jump.add(next)
      return false
    }

    // allow(deep-input): There's one level for each task, and the size of the queue is limited.
    if pack(edit board, indexes[..at] + indexes[at + 1..], edit search) { return true }
    board.unbook(next)
  }

  indexes.is_empty()
}
