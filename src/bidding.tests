import ./board { Task }
import ./charges { Charge }

fn flexible(energy: Int, deadline: Interval) -> Task {
  charge = Charge { unreleased_energy: energy, least: 2, most: 8 }
  Task { parts: [], earliest: 1, deadline, charge }
}

// Under a limit of 10, there's room for just 30 of the first task's energy. That takes all of the
// power but 2 in the last interval, where it's alone.
fn crowded_board(energy: Int) -> Board {
  Board(10, 0, [0; 7], [
    flexible(energy, 7),
    flexible(20, 4),
    Task { parts: [[4], [4]], earliest: 1, deadline: 6 },
  ])
}

fn goals(shortfall: Int = 0) -> List<Goal> {
  [Goal { index: 0, shortfall }, Goal { index: 1 }, Goal { index: 2 }]
}

test "tasks that need all of the power get it, and one that may be short is no shorter" {
  shortfall = each(0, 5)
  fitted = fit_all(crowded_board(30 + shortfall), goals(shortfall), 1_000_000)
  expect fitted?.load == [0, 10, 10, 10, 10, 10, 8]
}

test "there's no search without a budget for one round" {
  expect fit_all(crowded_board(1), goals(), 0) is none
}

test "a queue is overbooked as soon as it needs more energy than there's room for" {
  expect not is_overbooked(crowded_board(30), goals())
  expect is_overbooked(crowded_board(31), goals())
}
