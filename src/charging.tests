const charger = Charge { unreleased_energy: 1_000, least: 10, most: 50 }

// The limit is 60 W, and the task may run from interval 1 until the end of the load.
fn board_with(fixed_load: [Int]) -> Board {
  task = Task { parts: [], earliest: 1, deadline: fixed_load.size, charge: charger }
  Board(60, 0, fixed_load, [task])
}

fn powers_of(plan: List<Run>?, size: Size) -> List<Int>? { runs.load_of(try plan, 0, size) }

fn cheapest_powers(energy: Int, fixed_load: [Int], sun: [Watts]) -> List<Int>? {
  board = board_with(fixed_load)
  powers_of(cheapest(board, sun, board.tasks[0], energy), sun.size)
}

test "a run lasts while the power stays the same, for up to three intervals" {
  expect cut_into_runs(7, [0, 5, 5, 5, 5, 6, 0, 6]) == [
    Run { start: 8, profile: [5, 5, 5] },
    Run { start: 11, profile: [5] },
    Run { start: 12, profile: [6] },
    Run { start: 14, profile: [6] },
  ]
}

test "there's no room where less than the least power is left" {
  board = board_with([0, 0, 50, 51, 70, 20])
  expect capacity(board, board.tasks[0]) == 100
  expect powers_of(soonest(board, board.tasks[0], 75), 6) == [0, 50, 10, 0, 0, 15]
  expect soonest(board, board.tasks[0], 101) is none
}

test "only the sun that others leave is taken" {
  expect cheapest_powers(45, [0, 20, 5, 0, 0, 0, 0], [40, 40, 40, 0, 0, 0, 0])
    == [0, 20, 25, 0, 0, 0, 0]
}

test "the margin is used only as far as it has to be, however sunny it is" {
  sun: List<Watts> = [0, 0, 0, 50, 50, 50]
  expect cheapest_powers(100, [0; 6], sun) == [0, 50, 50, 0, 0, 0]
  expect cheapest_powers(120, [0; 6], sun) == [0, 20, 50, 50, 0, 0]
  expect cheapest_powers(250, [0; 6], sun) == [0, 50, 50, 50, 50, 50]
  expect cheapest_powers(251, [0; 6], sun) is none
}
