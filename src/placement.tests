import random

fn cheapest_starts(parts: List<List<Watts>>, sun: [Watts]) -> List<Interval>? {
  task = Task { parts, earliest: 0, deadline: sun.size }
  board = Board(100, 0, List.filled(sun.size, 0), [task])
  (try cheapest(board, sun, task)).map(run => run.start)
}

test "a task takes the first sun that covers it" {
  expect cheapest_starts([[9, 2]], [0, 5, 9, 2, 9, 9, 0, 0, 0]) == [2]
}

test "with no sun, a task is held until only its margin is left" {
  expect cheapest_starts([[9, 2]], [0; 10]) == [5]
}

test "a task uses its margin only if it has to" {
  expect cheapest_starts([[9]], [0, 0, 0, 9, 9, 9]) == [2]
  expect cheapest_starts([[9, 9]], [0, 9, 9]) == [0]
  expect cheapest_starts([[9, 9]], [9]) is none
}

test "a task with several parts pauses for a cloud" {
  expect cheapest_starts([[9], [9], [9]], [0, 9, 0, 0, 9, 9, 0, 0, 0, 0]) == [1, 4, 5]
}

// ## A comparison with trying every plan

// Every plan that the board takes, among those that begin with `begun`.
fn all_plans(board: Board, begun: List<Run> = []) -> List<List<Run>> {
  part = board.tasks[0].parts.get(begun.size) else {
    var trial = copy board
    return if trial.book(0, begun) { [begun] } else { [] }
  }

  var plans = List<List<Run>>()
  for start in (begun.last()?.start else board.first)..board.end() {
    plans.append(all_plans(board, begun + [Run { start, profile: part }]))
  }

  plans
}

// How far the runs reach into the last three intervals, and what the whole house then buys.
fn faults_of(board: Board, sun: [Watts], plan: List<Run>) -> (Int, Int) {
  var booked = copy board, bought = 0
  expect booked.book(0, plan)
  for i, watts in booked.load { bought += max(watts - sun[i], 0) }

  (plan.sum(run => max(run.end() - (board.tasks[0].deadline - 3), 0)), bought)
}

test "the searches agree with trying every plan" {
  var rng = random.new(each(0..300))
  parts = List.filled_by(1 + rng.below(3), _ => {
    List.filled_by(1 + rng.below(3), _ => Watts(rng.below(4)))
  })

  task = Task { parts, earliest: 20 + rng.below(3), deadline: 25 + rng.below(10) }
  most_fixed = each(3, 5)  // A fixed load can be over the limit, once the clock has been set back.
  board = Board(4, 20, List.filled_by(12, _ => rng.below(most_fixed + 1)), [task])
  sun = List.filled_by(12, _ => Watts(rng.below(6)))

  plans = all_plans(board)
  expect cheapest(board, sun, task).map(plan => faults_of(board, sun, plan))
    == plans.map(plan => faults_of(board, sun, plan)).min()
  expect soonest(board, task) == plans.first()
}

// What each run buys, on a board that has no other load.
fn bought_by_each(plan: [Run], sun: [Watts]) -> List<Int> {
  plan.map(run => {
    List.filled_by(run.profile.size, i => max(run.profile[i] - sun[run.start + i], 0)).sum()
  })
}

test "no other plan holds the runs that buy for longer, at the same cost" {
  var rng = random.new(each(0..300))
  parts: List<List<Watts>> = List.filled_by(1 + rng.below(4), _ => [Watts(rng.below(6))])
  task = Task { parts, earliest: 0, deadline: 10 }
  board = Board(5, 0, [0; 10], [task])
  sun = List.filled_by(10, _ => Watts(2 + rng.below(2)))

  chosen = cheapest(board, sun, task) else panic("the task fits")
  (bought, faults) = (bought_by_each(chosen, sun), faults_of(board, sun, chosen))
  for other in all_plans(board) {
    if bought_by_each(other, sun) != bought or faults_of(board, sun, other) != faults { continue }

    is_any_sooner = any i, energy in bought { energy > 0 and other[i].start < chosen[i].start }
    is_any_later = any i, energy in bought { energy > 0 and other[i].start > chosen[i].start }
    expect is_any_sooner or not is_any_later
  }
}
