// Plans all of the tasks together. Finding the best plan is NP-hard, so this is a bounded search.
import ./board { Board, has_room, left_by, planned_draw, same_problem, suits, unplaced }
import ./fitting
import ./improving
import ./runs { Run }
import ./units { Watts }

// Whether a task's last plan is still possible, beside the last plans of all the others.
pub spec fn can_stand(board: Board, previous: [List<Run>], index: Int) -> Bool {
  0 <= index < board.tasks.size == previous.size
    and suits(previous[index], board.tasks[index], board.first, board.first + board.load.size)
    and has_room(board, previous, previous[index])
}

spec fn is_blank(board: Board) -> Bool {
  every plan in board.plans { plan.is_empty() }
}

// Books the tasks on an empty board. `sun` has an item for each of its intervals. `previous` has
// each task's last plan, which is empty if it had none, and may no longer be possible.
pub fn plan(edit board: Board, sun: [Watts], previous: [List<Run>]) {
  proved require is_blank(board) and previous.size == board.tasks.size
  claim same_problem(board, old board)

  // No work loses its place to another task, or to the search for sun.
  claim every i in 0..previous.size {
    if can_stand(old board, previous, i) { unplaced(board, i) <= left_by(board, i, previous[i]) }
  }

  by_priority = List
    .filled_by(board.tasks.size, i => Size(i))
    .filter(i => board.shortfall(i) > 0)
    .sorted_by(i => (board.tasks[i].is_flexible(), board.tasks[i].deadline))

  // Deadlines come first, so places are found without looking at the sun.
  book_previous(edit board, by_priority, previous)
  fitting.find_places(edit board, by_priority, previous)
  placed = by_priority.filter(i => board.is_booked(i))
  improving.follow_sun(edit board, sun, placed)

  // Moving tasks can open up room that the search for places missed.
  kept = placed.map(index => board.goal_to_keep(index))
  improving.settle(edit board, sun, kept + fitting.waiting_for_room(board, by_priority, previous))
}

// The old plans go first, so that no task loses its place to another.
fn book_previous(edit board: Board, by_priority: [Size], previous: [List<Run>]) {
  proved require is_blank(board) and previous.size == board.tasks.size
  claim same_problem(board, old board)
  claim every i in by_priority {
    if can_stand(old board, previous, i) { board.plans[i] == previous[i] }
  }

  for done, index in by_priority {
    // Only old plans are booked, so one that fitted beside all of them fits beside these.
    invariant is_part_of(board.plans, previous)
    invariant every i in by_priority[..done] {
      if can_stand(old board, previous, i) { board.plans[i] == previous[i] }
    }

    proof if index < previous.size {
      part_draws_less(board.plans.with_item_at(index, previous[index]), previous)
    }

    _ = board.book(index, previous[index])
  }
}

spec fn is_part_of(plans: [List<Run>], all: [List<Run>]) -> Bool {
  plans.size == all.size and every i in 0..all.size { plans[i].is_empty() or plans[i] == all[i] }
}

proof fn part_draws_less(plans: [List<Run>], all: [List<Run>]) {
  require is_part_of(plans, all)
  claim every at: Int { planned_draw(plans, at) <= planned_draw(all, at) }
}
