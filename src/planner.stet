// Plans all of the tasks together. Finding the best plan is NP-hard, so this is a bounded search.
import ./board { Board }
import ./placement
import ./runs { Run }

// How many placements one replan may try, to make room for the tasks that don't fit. They share it
// equally. Trying every order of five tasks takes 325.
const search_budget = 4_000

// Books the tasks on an empty board. `previous` has each task's last plan, which is empty if it had
// none, and may no longer be possible.
pub fn plan(take board: Board, previous: [List<Run>]) -> Board {
  // The old plans go first, so that no task loses its place to another.
  by_deadline =
    List.filled_by(board.tasks.size, i => Size(i)).sorted_by(i => board.tasks[i].deadline)
  for index in by_deadline { _ = board.book(index, previous[index]) }

  // A task that has just missed its start goes before one that had no place.
  unplaced = by_deadline.filter(i => not board.is_booked(i)).sorted_by(i => previous[i].is_empty())
  for index in unplaced {
    if book_soonest(edit board, index) { continue }

    var repacked = board.emptied(), budget = search_budget / unplaced.size
    wanted = by_deadline.filter(i => i == index or board.is_booked(i))
    if pack(edit repacked, wanted, edit budget) { board = repacked }
  }

  board
}

// Books all of these tasks, each as soon as it fits, or else none of them. It tries their own order
// first, and then others until the budget is spent.
fn pack(edit board: Board, indexes: [Size], edit budget: Int) -> Bool {
  for next in indexes {
    if budget <= 0 { return false }
    budget -= 1

    // If it doesn't fit now, it won't once others have been booked.
    if not book_soonest(edit board, next) { return false }
    if pack(edit board, indexes.filter(index => index != next), edit budget) { return true }
    board.unbook(next)
  }

  indexes.is_empty()
}

fn book_soonest(edit board: Board, index: Size) -> Bool {
  found = placement.soonest(board, board.tasks[index]) else return false
  board.book(index, found)
}
