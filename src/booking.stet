// Books one task on a board, leaving the other tasks where they are.
import ./board { Board, Goal, keeps_places, Task, unplaced }
import ./charging
import ./placement
import ./runs { Run }
import ./units { Watts }

// Which of a task's possible plans is wanted. `sun` has an item for each interval on the board.
pub type Aim = soonest | cheapest(sun: [Watts])

// Books a task that has no plan. Returns false if there's no room to meet its goal.
pub fn book(edit board: Board, goal: Goal, aim: Aim) -> Bool {
  claim keeps_places(old board, board)
  claim if result { unplaced(board, goal.index) <= goal.shortfall }

  plan = best_plan(board, goal, aim) else return false
  board.tasks[goal.index].shortfall(plan) <= goal.shortfall and board.book(goal.index, plan)
}

fn best_plan(board: Board, goal: Goal, aim: Aim) -> List<Run>? {
  task = board.tasks[goal.index]
  if not task.is_flexible() {
    return match aim {
      :soonest => placement.soonest(board, task)
      :cheapest(sun) => placement.cheapest(board, sun, task)
    }
  }

  energy = charging.energy_for(task, goal.shortfall)
  match aim {
    :soonest => charging.soonest(board, task, energy)
    :cheapest(sun) => charging.cheapest(board, sun, task, energy)
  }
}
