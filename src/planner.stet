// Plans all of the tasks together. Finding the best plan is NP-hard, so this is a bounded search.
import ./board { Board, has_place, has_room, keeps_places, planned_draw, same_problem, suits }
import ./forecast
import ./placement
import ./runs { Run, total_draw }
import ./units { Watts }

// How many placements one replan may try, to make room for the tasks that don't fit. Those that
// would fit by themselves share it equally. Trying every order of five tasks takes 325.
const search_budget = 4_000

// How many times one replan may go round the tasks at its end, and how much work that may take. The
// largest queue gets five rounds.
const max_rounds = 50
const settle_budget = 600_000_000

// Whether a task's last plan is still possible, beside the last plans of all the others.
pub spec fn can_stand(board: Board, previous: [List<Run>], index: Int) -> Bool {
  0 <= index < board.tasks.size == previous.size
    and suits(previous[index], board.tasks[index], board.first, board.first + board.load.size)
    and has_room(board, previous, previous[index])
}

spec fn is_blank(board: Board) -> Bool {
  every plan in board.plans { plan.is_empty() }
}

// Books the tasks on an empty board. `sun` has an item for each of its intervals. `previous` has
// each task's last plan, which is empty if it had none, and may no longer be possible.
pub fn plan(edit board: Board, sun: [Watts], previous: [List<Run>]) {
  proved require is_blank(board) and previous.size == board.tasks.size
  claim same_problem(board, old board)

  // No task loses its place to another, or to the search for sun.
  claim every i in 0..previous.size {
    if can_stand(old board, previous, i) { has_place(board, i) }
  }

  by_deadline = List
    .filled_by(board.tasks.size, i => Size(i))
    .filter(i => not board.tasks[i].parts.is_empty())
    .sorted_by(i => board.tasks[i].deadline)

  // Deadlines come first, so places are found without looking at the sun.
  book_previous(edit board, by_deadline, previous)
  find_places(edit board, by_deadline, previous)
  placed = by_deadline.filter(i => board.is_booked(i))
  follow_sun(edit board, sun, placed)

  // Moving tasks can open up room that the search for places missed.
  left_out = waiting_for_room(board, by_deadline, previous)
  settle(edit board, sun, placed + left_out)
}

// ## Meeting deadlines

// Whether the list has each task that has any work.
spec fn lists_all_work(board: Board, indexes: [Size]) -> Bool {
  every i in 0..board.tasks.size { board.tasks[i].parts.is_empty() or indexes.has(i) }
}

// The old plans go first, so that no task loses its place to another.
fn book_previous(edit board: Board, by_deadline: [Size], previous: [List<Run>]) {
  proved require is_blank(board) and previous.size == board.tasks.size
  claim same_problem(board, old board)
  claim every i in by_deadline {
    if can_stand(old board, previous, i) { has_place(board, i) }
  }

  for done, index in by_deadline {
    // Only old plans are booked, so one that fitted beside all of them fits beside these.
    invariant is_part_of(board.plans, previous)
    invariant every i in by_deadline[..done] {
      if can_stand(old board, previous, i) { has_place(board, i) }
    }

    proof if index < previous.size {
      part_draws_less(board.plans.with_item_at(index, previous[index]), previous)
    }

    _ = board.book(index, previous[index])
  }
}

spec fn is_part_of(plans: [List<Run>], all: [List<Run>]) -> Bool {
  plans.size == all.size and every i in 0..all.size { plans[i].is_empty() or plans[i] == all[i] }
}

proof fn part_draws_less(plans: [List<Run>], all: [List<Run>]) {
  require is_part_of(plans, all)
  claim every at: Int { planned_draw(plans, at) <= planned_draw(all, at) }
}

// The tasks that have no place but would fit by themselves. Those that have just lost one go first.
fn waiting_for_room(board: Board, by_deadline: [Size], previous: [List<Run>]) -> List<Size> {
  empty = board.emptied()
  by_deadline
    .filter(i => not board.is_booked(i) and placement.soonest(empty, board.tasks[i]) is not none)
    .sorted_by(i => previous[i].is_empty())
}

fn find_places(edit board: Board, by_deadline: [Size], previous: [List<Run>]) {
  proved require lists_all_work(board, by_deadline)
  claim keeps_places(old board, board)

  unplaced = waiting_for_room(board, by_deadline, previous)
  for index in unplaced {
    if book_soonest(edit board, index) { continue }

    var repacked = board.emptied(), search = Search { budget: search_budget / unplaced.size }
    wanted = by_deadline.filter(i => i == index or board.is_booked(i))
    if not pack(edit repacked, wanted, edit search) {
      search.may_jump.extend(wanted)
      if not pack(edit repacked, wanted, edit search) { continue }
    }

    board = repacked
  }
}

type Search {
  budget: Int,
  // The tasks that may go out of turn. At first it's just those that have failed to fit, or the
  // budget would be spent on reordering tasks that are in nobody's way.
  may_jump: Set<Size> = Set(),
}

// Books all of these tasks, each as soon as it fits, or else none of them. It tries their own order
// first, and then others until the budget is spent.
fn pack(edit board: Board, indexes: [Size], edit search: Search) -> Bool {
  decreases indexes.size
  claim keeps_places(old board, board)
  claim if result {
    every i in indexes { has_place(board, i) }
  }

  for at, next in indexes {
    if at > 0 and not search.may_jump.has(next) { continue }
    if search.budget <= 0 { return false }
    search.budget -= 1

    // If it doesn't fit now, it won't once others have been booked.
    if not book_soonest(edit board, next) {
      search.may_jump.add(next)
      return false
    }

    // allow(deep-input): There's one level for each task, and the size of the queue is limited.
    if pack(edit board, indexes[..at] + indexes[at + 1..], edit search) { return true }
    board.unbook(next)
  }

  indexes.is_empty()
}

fn book_soonest(edit board: Board, index: Size) -> Bool {
  claim keeps_places(old board, board) and (not result or has_place(board, index))

  found = placement.soonest(board, board.tasks[index]) else return false
  board.book(index, found)
}

// ## Buying less from the grid

fn follow_sun(edit board: Board, sun: [Watts], by_deadline: [Size]) {
  claim same_problem(board, old board)
  claim every i in by_deadline {
    if has_place(old board, i) { has_place(board, i) }
  }

  // The second pass lets the first tasks use the room that later ones left.
  for _ in 0..2 { move_each_to_cheapest(edit board, sun, by_deadline) }

  // Moving one task at a time can't make two trade places, so also try starting afresh.
  largest_first = by_deadline.sorted_by(i => -board.tasks[i].parts.sum(part => part.sum()))
  try_afresh(edit board, sun, by_deadline, :cheapest)
  try_afresh(edit board, sun, largest_first, :cheapest)
  try_afresh(edit board, sun, by_deadline, :soonest)
}

// Goes round the tasks until none can do better.
fn settle(edit board: Board, sun: [Watts], indexes: [Size]) {
  claim keeps_places(old board, board)

  var settled = 0
  for turn in 0..rounds_for(board, indexes) * indexes.size {
    if settled == indexes.size { return }
    settled = if improve(edit board, sun, indexes[turn % indexes.size]) { 1 } else { settled + 1 }
  }
}

// Returns whether the task got a place, lowered the score by moving, or is held longer at no cost.
// Any other move is undone, since those could go round in a circle.
fn improve(edit board: Board, sun: [Watts], index: Size) -> Bool {
  claim keeps_places(old board, board)

  if not board.is_booked(index) { return book_cheapest(edit board, sun, index) }

  (before, to_beat) = (copy board.plans[index], score(board, sun))
  move_each_to_cheapest(edit board, sun, [index])
  is_later = start_times(board.plans[index]) > start_times(before)
  if is_later or score(board, sun) < to_beat { return true }

  board.unbook(index)
  if not board.book(index, before) { panic("a task fits where it just was") }
  false
}

fn start_times(runs: [Run]) -> List<Int> { runs.map(run => run.start) }

// A round tries each interval of each task's work in each interval of the board.
fn rounds_for(board: Board, indexes: [Size]) -> Int {
  work = board.load.size * indexes.sum(i => board.tasks[i].parts.sum(part => part.size))
  if work * max_rounds <= settle_budget { max_rounds } else { settle_budget / work }
}

type FirstPlace = soonest | cheapest

// Books the tasks again in this order, and keeps the result if they all fit and it's better.
fn try_afresh(edit board: Board, sun: [Watts], order: [Size], first_place: FirstPlace) {
  claim same_problem(board, old board)
  claim every i in order {
    if has_place(old board, i) { has_place(board, i) }
  }

  to_beat = score(board, sun)
  if to_beat == (0, 0) { return }

  var fresh = board.emptied()
  for done, index in order {
    invariant every i in order[..done] { has_place(fresh, i) }

    is_booked = match first_place {
      :soonest => book_soonest(edit fresh, index)
      :cheapest => book_cheapest(edit fresh, sun, index)
    }

    if not is_booked { return }
  }

  move_each_to_cheapest(edit fresh, sun, order.reversed())
  if score(fresh, sun) < to_beat { board = fresh }
}

fn move_each_to_cheapest(edit board: Board, sun: [Watts], indexes: [Size]) {
  claim keeps_places(old board, board)

  for index in indexes {
    board.unbook(index)
    if not book_cheapest(edit board, sun, index) { panic("a task fits where it just was") }
  }
}

fn book_cheapest(edit board: Board, sun: [Watts], index: Size) -> Bool {
  claim keeps_places(old board, board) and (not result or has_place(board, index))

  found = placement.cheapest(board, sun, board.tasks[index]) else return false
  board.book(index, found)
}

// How much of their margins the tasks use, and then what's bought from the grid. Lower is better.
fn score(board: Board, sun: [Watts]) -> (Int, Int) {
  var margin_used = 0
  for i, task in board.tasks {
    margin_used += board.plans[i].sum(run => placement.margin_used(run.end(), task.deadline))
  }

  (margin_used, forecast.grid_energy(board.load, sun))
}
