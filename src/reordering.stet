// Fits tasks by booking each as soon as it can run, and trying other orders if one is left out.
import ./board { Board, Goal, keeps_places, same_problem, unplaced }
import ./booking { book }

// Returns a board on which each of these tasks has a place, and no other is booked.
pub fn fit_all(board: Board, indexes: [Size], max_tries: Int) -> Board? {
  claim if result is some(fitted) { same_problem(fitted, board) }

  var fresh = board.emptied(), search = Search { tries_left: max_tries }
  if pack(edit fresh, indexes, edit search) { return fresh }

  search.may_jump.extend(indexes)
  if pack(edit fresh, indexes, edit search) { fresh } else { none }
}

type Search {
  tries_left: Int,
  // The tasks that may go out of turn. At first it's just those that have failed to fit, or the
  // budget would be spent on reordering tasks that are in nobody's way.
  may_jump: Set<Size> = Set(),
}

// Books all of these tasks, each as soon as it fits, or else none of them. It tries their own order
// first, and then others until the budget is spent.
fn pack(edit board: Board, indexes: [Size], edit search: Search) -> Bool {
  decreases indexes.size
  claim keeps_places(old board, board)
  claim if result {
    every i in indexes { unplaced(board, i) == 0 }
  }

  for at, next in indexes {
    if at > 0 and not search.may_jump.has(next) { continue }
    if search.tries_left <= 0 { return false }
    search.tries_left -= 1

    // If it doesn't fit now, it won't once others have been booked.
    if not book(edit board, Goal { index: next }, :soonest) {
      search.may_jump.add(next)
      return false
    }

    // allow(deep-input): There's one level for each task, and the size of the queue is limited.
    if pack(edit board, indexes[..at] + indexes[at + 1..], edit search) { return true }
    board.unbook(next)
  }

  indexes.is_empty()
}
