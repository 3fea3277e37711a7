// Gets flexible tasks their energy. Unlike other tasks, they can keep or get just some of it.
import ./board { Board, Goal, keeps_places, planned_draw, Task }
import ./charging
import ./runs { Run }

// The last plans, without each flexible run that isn't possible beside all of them.
pub fn standing_runs(board: Board, previous: [List<Run>]) -> List<List<Run>> {
  var load = copy board.fixed_load
  for plan in previous {
    for run in plan { runs.add_run(edit load, board.first, run) }
  }

  List.filled_by(previous.size, i => {
    task = board.tasks[i]
    if not task.is_flexible() { return previous[i] }
    previous[i].filter(run => can_stay(board, load, task, run))
  })
}

fn can_stay(board: Board, load: [Int], task: Task, run: Run) -> Bool {
  max(task.earliest, board.first) <= run.start
    and run.end() <= min(task.deadline, board.end())
    and every at in run.start..run.end() { load[at - board.first] <= board.limit }
}

// Gives a flexible task as much of its goal as there's room for. Returns whether it gained any.
pub fn top_up(edit board: Board, goal: Goal) -> Bool {
  claim keeps_places(old board, board)

  task = board.tasks[goal.index]
  charge = task.charge else panic("only a flexible task is topped up")
  before = copy board.plans[goal.index]
  board.unbook(goal.index)

  energy = min(charge.energy - goal.shortfall, charging.capacity(board, task, charge))
  plan = charging.soonest(board, task, charge, energy) else panic("there's room for that much")
  is_more = task.shortfall(plan) < task.shortfall(before)
  if not board.book(goal.index, if is_more { plan } else { before }) {
    panic("a task fits in the room that was found for it")
  }

  is_more
}

// Moving a flexible task takes about as long as moving one with this many intervals of work.
const flexible_length = 100

// A move tries each interval of the task's work in each interval of the board.
pub fn work_to_move(board: Board, index: Size) -> Int {
  task = board.tasks[index]
  board.load.size
    * if task.is_flexible() { flexible_length } else { task.parts.sum(part => part.size) }
}
