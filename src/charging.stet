// Finds runs for one flexible task on a board, leaving the other tasks where they are.
import ./board { Board, Task }
import ./charges { Charge, max_run_length }
import ./draws { Slot }
import ./placement { margin }
import ./runs { Run }
import ./units { Interval, Watts }

// The most that the task could draw in each interval of the board.
fn rooms_of(board: Board, task: Task, charge: Charge) -> List<Int> {
  List.filled_by(board.load.size, i => {
    is_in_time = task.earliest <= board.first + i < task.deadline
    if is_in_time { charge.usable(board.limit - board.load[i]) } else { 0 }
  })
}

// The most energy that there's room for.
pub fn capacity(board: Board, task: Task, charge: Charge) -> Int {
  rooms_of(board, task, charge).sum()
}

// Returns the plan for this much energy that ends first, or none if there's no room for it all.
pub fn soonest(board: Board, task: Task, charge: Charge, energy: Int) -> List<Run>? {
  slots = rooms_of(board, task, charge).map(room => Slot { room, free: room })
  cut_into_runs(board.first, try draws.cheapest(slots, charge.least, energy))
}

// Returns the plan that leaves the most of the task's margin, and then buys the least. `sun` has an
// item for each interval on the board.
pub fn cheapest(board: Board, sun: [Watts], task: Task, charge: Charge, energy: Int) -> List<Run>? {
  var slots = List<Slot>(), total = 0
  for i, room in rooms_of(board, task, charge) {
    if total >= energy and board.first + i >= task.deadline - margin { break }
    slots.push(Slot { room, free: (sun[i] - board.load[i]).clamp(0, room) })
    total += room
  }

  cut_into_runs(board.first, try draws.cheapest(slots, charge.least, energy))
}

// `powers` has an item for each interval from `first` on.
fn cut_into_runs(first: Interval, powers: [Int]) -> List<Run> {
  var plan = List<Run>(), start = first
  for stretch in powers.chunks_by(watts => watts) {
    for piece in stretch.chunks(max_run_length) {
      if piece[0] > 0 {
        plan.push(Run { start, profile: piece.map(watts => Watts(watts)) })
      }

      start += piece.size
    }
  }

  plan
}
