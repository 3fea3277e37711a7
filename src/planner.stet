// Plans all of the tasks together. Finding the best plan is NP-hard, so this is a bounded search.
import ./bidding
import ./board {
  Board, Goal, has_room, keeps_places, left_by, planned_draw, same_problem, suits, Task, unplaced,
}
import ./booking { Aim, book }
import ./budgets { Budget }
import ./charging
import ./forecast
import ./placement
import ./runs { Run, total_draw }
import ./sharing
import ./units { Watts }

const max_settling_rounds = 50

// Whether a task's last plan is still possible, beside the last plans of all the others.
pub spec fn can_stand(board: Board, previous: [List<Run>], index: Int) -> Bool {
  0 <= index < board.tasks.size == previous.size
    and suits(previous[index], board.tasks[index], board.first, board.first + board.load.size)
    and has_room(board, previous, previous[index])
}

spec fn is_blank(board: Board) -> Bool {
  every plan in board.plans { plan.is_empty() }
}

// Books the tasks on an empty board. `sun` has an item for each of its intervals. `previous` has
// each task's last plan, which is empty if it had none, and may no longer be possible.
pub fn plan(edit board: Board, sun: [Watts], previous: [List<Run>]) {
  proved require is_blank(board) and previous.size == board.tasks.size
  claim same_problem(board, old board)

  // No work loses its place to another task, or to the search for sun.
  claim every i in 0..previous.size {
    if can_stand(old board, previous, i) { unplaced(board, i) <= left_by(board, i, previous[i]) }
  }

  by_priority = List
    .filled_by(board.tasks.size, i => Size(i))
    .filter(i => board.shortfall(i) > 0)
    .sorted_by(i => (board.tasks[i].is_flexible(), board.tasks[i].deadline))

  // Deadlines come first, so places are found without looking at the sun.
  book_previous(edit board, by_priority, previous)
  find_places(edit board, by_priority, previous)
  placed = by_priority.filter(i => board.is_booked(i))
  follow_sun(edit board, sun, placed)

  // Moving tasks can open up room that the search for places missed.
  kept = placed.map(index => board.goal_to_keep(index))
  settle(edit board, sun, kept + waiting_for_room(board, by_priority, previous))
}

// ## Meeting deadlines

// The old plans go first, so that no task loses its place to another.
fn book_previous(edit board: Board, by_priority: [Size], previous: [List<Run>]) {
  proved require is_blank(board) and previous.size == board.tasks.size
  claim same_problem(board, old board)
  claim every i in by_priority {
    if can_stand(old board, previous, i) { board.plans[i] == previous[i] }
  }

  for done, index in by_priority {
    // Only old plans are booked, so one that fitted beside all of them fits beside these.
    invariant is_part_of(board.plans, previous)
    invariant every i in by_priority[..done] {
      if can_stand(old board, previous, i) { board.plans[i] == previous[i] }
    }

    proof if index < previous.size {
      part_draws_less(board.plans.with_item_at(index, previous[index]), previous)
    }

    _ = board.book(index, previous[index])
  }
}

spec fn is_part_of(plans: [List<Run>], all: [List<Run>]) -> Bool {
  plans.size == all.size and every i in 0..all.size { plans[i].is_empty() or plans[i] == all[i] }
}

proof fn part_draws_less(plans: [List<Run>], all: [List<Run>]) {
  require is_part_of(plans, all)
  claim every at: Int { planned_draw(plans, at) <= planned_draw(all, at) }
}

// The work that has no place but would fit by itself. Work that has just lost its place goes first,
// so a flexible task can have two goals: what it had, and then the rest.
fn waiting_for_room(board: Board, by_priority: [Size], previous: [List<Run>]) -> List<Goal> {
  empty = board.emptied()
  var lost = List<Goal>(), never_placed = List<Goal>()
  for index in by_priority {
    (task, shortfall) = (board.tasks[index], board.shortfall(index))
    if shortfall == 0 { continue }

    alone = least_shortfall(empty, task)
    before = max(task.shortfall(previous[index]), alone)
    if before < shortfall { lost.push(Goal { index, shortfall: before }) }
    if alone < min(before, shortfall) { never_placed.push(Goal { index, shortfall: alone }) }
  }

  lost + never_placed
}

fn least_shortfall(board: Board, task: Task) -> Int {
  charge = task.charge else return task.shortfall(placement.soonest(board, task) else [])
  max(charge.energy - charging.capacity(board, task), 0)
}

fn find_places(edit board: Board, by_priority: [Size], previous: [List<Run>]) {
  claim keeps_places(old board, board)

  goals = waiting_for_room(board, by_priority, previous)
  for goal in goals {
    budget = budgets.whole.share(goals.size)
    if board.tasks[goal.index].is_flexible() {
      var work_left = budget.making_room_work
      sharing.make_room(edit board, goal, edit work_left)
    } else if not book(edit board, goal, :soonest) {
      rearrange_fixed(edit board, by_priority, goal, budget)
    }

    if board.shortfall(goal.index) > goal.shortfall {
      rearrange_all(edit board, by_priority, goal, budget)
    }
  }
}

fn rearrange_fixed(edit board: Board, by_priority: [Size], goal: Goal, budget: Budget) {
  claim keeps_places(old board, board)

  var trial = fit_among_fixed(board, by_priority, goal, budget) else return
  if sharing.restore(edit trial, board, by_priority, budget.making_room_work) { board = trial }
}

// Looks for a whole new plan that meets this goal, and keeps all the work that has a place.
fn rearrange_all(edit board: Board, by_priority: [Size], goal: Goal, budget: Budget) {
  claim keeps_places(old board, board)

  goals = by_priority
    .filter(i => i == goal.index or board.is_booked(i))
    .map(i => if i == goal.index { goal } else { board.goal_to_keep(i) })
  trial = bidding.fit_all(board, goals, budget.bidding_work) else return
  if trial.keeps_all_of(board) { board = trial }
}

// Returns a board with a place for this task, and for the others that had one and aren't flexible.
fn fit_among_fixed(board: Board, by_priority: [Size], goal: Goal, budget: Budget) -> Board? {
  claim if result is some(trial) { same_problem(trial, board) }

  var trial = board.emptied()
  wanted = by_priority.filter(i => {
    not board.tasks[i].is_flexible() and (i == goal.index or board.is_booked(i))
  })

  // With the flexible tasks gone, it may fit where the others are now.
  if by_priority.any(i => board.tasks[i].is_flexible()) {
    for index in wanted { trial.rebook(index, board.plans[index]) }

    if book(edit trial, goal, :soonest) { return trial }
    trial = board.emptied()
  }

  var search = Search { tries_left: budget.reordering_tries }
  if pack(edit trial, wanted, edit search) { return trial }
  search.may_jump.extend(wanted)
  if pack(edit trial, wanted, edit search) { trial } else { none }
}

type Search {
  tries_left: Int,
  // The tasks that may go out of turn. At first it's just those that have failed to fit, or the
  // budget would be spent on reordering tasks that are in nobody's way.
  may_jump: Set<Size> = Set(),
}

// Books all of these tasks, each as soon as it fits, or else none of them. It tries their own order
// first, and then others until the budget is spent.
fn pack(edit board: Board, indexes: [Size], edit search: Search) -> Bool {
  decreases indexes.size
  claim keeps_places(old board, board)
  claim if result {
    every i in indexes { unplaced(board, i) == 0 }
  }

  for at, next in indexes {
    if at > 0 and not search.may_jump.has(next) { continue }
    if search.tries_left <= 0 { return false }
    search.tries_left -= 1

    // If it doesn't fit now, it won't once others have been booked.
    if not book(edit board, Goal { index: next }, :soonest) {
      search.may_jump.add(next)
      return false
    }

    // allow(deep-input): There's one level for each task, and the size of the queue is limited.
    if pack(edit board, indexes[..at] + indexes[at + 1..], edit search) { return true }
    board.unbook(next)
  }

  indexes.is_empty()
}

// ## Buying less from the grid

fn follow_sun(edit board: Board, sun: [Watts], by_priority: [Size]) {
  claim same_problem(board, old board)
  claim every i in by_priority { unplaced(board, i) <= unplaced(old board, i) }

  // The second pass lets the first tasks use the room that later ones left.
  for _ in 0..2 { move_each_to_cheapest(edit board, sun, by_priority) }

  // Moving one task at a time can't make two trade places, so also try starting afresh.
  energies = board.plans.map(plan => runs.energy(plan))
  largest_first = by_priority.sorted_by(i => -energies[i])
  try_afresh(edit board, sun, by_priority, :cheapest(sun))
  try_afresh(edit board, sun, largest_first, :cheapest(sun))
  try_afresh(edit board, sun, by_priority, :soonest)

  // Flexible tasks went last, but one that's due early may need sun that the others can do without.
  by_deadline = by_priority.sorted_by(i => board.tasks[i].deadline)
  if by_deadline != by_priority { try_afresh(edit board, sun, by_deadline, :cheapest(sun)) }

  // One flexible task alone never spreads out for another, whether to keep margins or to share sun.
  flexible = by_priority.filter(i => board.tasks[i].is_flexible())
  if flexible.size < 2 { return }
  try_shares(edit board, sun, flexible, List.filled(sun.size, board.limit))
  try_shares(edit board, sun, flexible, sun)
}

// Books the flexible tasks again, each with a share of the power under the ceiling held for it.
// Keeps the result if they all fit and it's better.
fn try_shares(edit board: Board, sun: [Watts], flexible: [Size], ceiling: [Watts]) {
  claim keeps_places(old board, board)

  to_beat = score(board, sun)
  if to_beat == (0, 0) { return }

  goals = flexible.map(index => board.goal_to_keep(index))
  var fresh = copy board
  sharing.share_out(edit fresh, goals, ceiling)
  for goal in goals {
    fresh.unbook(goal.index)
    if not book(edit fresh, goal, :cheapest(sun)) { return }
  }

  if score(fresh, sun) < to_beat and fresh.keeps_all_of(board) { board = fresh }
}

// Goes round the tasks until none can do better.
fn settle(edit board: Board, sun: [Watts], goals: [Goal]) {
  claim keeps_places(old board, board)

  rounds = budgets.rounds_within(budgets.settling_work, board, goals, max_settling_rounds)
  var settled = 0
  for turn in 0..rounds * goals.size {
    if settled == goals.size { return }
    settled = if improve(edit board, sun, goals[turn % goals.size]) { 1 } else { settled + 1 }
  }
}

// Returns whether the task got more of its goal, lowered the score by moving, or is better timed at
// no cost. Any other move is undone, since those could go round in a circle.
fn improve(edit board: Board, sun: [Watts], goal: Goal) -> Bool {
  claim keeps_places(old board, board)

  (index, is_flexible) = (goal.index, board.tasks[goal.index].is_flexible())
  if board.shortfall(index) > goal.shortfall {
    if not is_flexible { return book(edit board, goal, :cheapest(sun)) }
    if not sharing.top_up(edit board, goal) { return false }

    // Topping up doesn't look at the sun, and this may be the task's last turn.
    move_each_to_cheapest(edit board, sun, [index])
    return true
  }

  (before, to_beat) = (copy board.plans[index], score(board, sun))
  move_each_to_cheapest(edit board, sun, [index])
  is_better_timed = if is_flexible {
    board.plans[index] != before and score(board, sun) == to_beat
  } else {
    start_times(board.plans[index]) > start_times(before)
  }

  if is_better_timed or score(board, sun) < to_beat { return true }

  board.rebook(index, before)
  false
}

fn start_times(runs: [Run]) -> List<Int> { runs.map(run => run.start) }

// Books the tasks again in this order, and keeps the result if they all fit and it's better.
fn try_afresh(edit board: Board, sun: [Watts], order: [Size], aim: Aim) {
  claim same_problem(board, old board)
  claim every i in order { unplaced(board, i) <= unplaced(old board, i) }

  to_beat = score(board, sun)
  if to_beat == (0, 0) { return }

  var fresh = board.emptied()
  for done, index in order {
    invariant every i in order[..done] { unplaced(fresh, i) <= unplaced(board, i) }

    if not book(edit fresh, board.goal_to_keep(index), aim) { return }
  }

  move_each_to_cheapest(edit fresh, sun, order.reversed())
  if score(fresh, sun) < to_beat { board = fresh }
}

fn move_each_to_cheapest(edit board: Board, sun: [Watts], indexes: [Size]) {
  claim keeps_places(old board, board)

  for index in indexes {
    goal = board.goal_to_keep(index)
    board.unbook(index)
    if not book(edit board, goal, :cheapest(sun)) { panic("a task fits where it just was") }
  }
}

// How much of their margins the tasks use, and then what's bought from the grid. Lower is better.
fn score(board: Board, sun: [Watts]) -> (Int, Int) {
  var margin_used = 0
  for i, task in board.tasks {
    // How a flexible task's last minutes are cut into runs doesn't make it any later.
    counted = if task.is_flexible() { board.plans[i].last_items(1) } else { board.plans[i][..] }
    margin_used += counted.sum(run => placement.margin_used(run.end(), task.deadline))
  }

  (margin_used, forecast.grid_energy(board.load, sun))
}
