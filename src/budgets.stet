// How much searching one replan may do. It's counted and not timed, so that a plan is the same on
// any machine. A unit of work is trying one interval of a task in one interval of the board.
import ./board { Board, Goal }

// What each way of looking for a place may spend.
pub data Budget {
  reordering_tries: Int,  // Each books one task. Trying every order of five tasks takes 325.
  making_room_work: Int,  // For moving tasks out of the way of flexible ones.
  bidding_work: Int,
}

// The largest queues can't afford even one round of bidding.
pub const whole = Budget {
  reordering_tries: 4_000,
  making_room_work: 300_000_000,
  bidding_work: 50_000_000,
}

// An equal share, for one of this many goals.
pub fn Budget.share(self, count: Size) -> Budget {
  Budget {
    reordering_tries: @reordering_tries / count,
    making_room_work: @making_room_work / count,
    bidding_work: @bidding_work / count,
  }
}

// For going round the tasks at the end of a replan. The largest queue gets five rounds of it.
pub const settling_work = 600_000_000

// Moving a flexible task takes about as long as moving one that lasts this many intervals.
const flexible_length = 25

// A move tries each interval of the task in each interval of the board.
pub fn work_to_move(board: Board, index: Size) -> Int {
  task = board.tasks[index]
  board.load.size
    * if task.is_flexible() { flexible_length } else { task.parts.sum(part => part.size) }
}

// How many rounds this much work pays for, if a round moves each of these tasks once.
pub fn rounds_within(max_work: Int, board: Board, goals: [Goal], max_rounds: Int) -> Int {
  work = goals.sum(goal => work_to_move(board, goal.index))
  if work * max_rounds <= max_work { max_rounds } else { max_work / work }
}
