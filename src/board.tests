// The limit is 100 W in intervals 10 to 15, and 60 W of it is taken in interval 12.
fn new_board() -> Board {
  task = Task { parts: [[50], [40]], earliest: 11, deadline: 15 }
  Board(100, 10, [0, 0, 60, 0, 0, 0], [task, task])
}

fn plan_at(first: Interval, second: Interval) -> List<Run> {
  [Run { start: first, profile: [50] }, Run { start: second, profile: [40] }]
}

test "plans may reach the limit but not pass it, and unbooking frees their power" {
  var board = new_board()
  expect not board.book(0, plan_at(12, 13))
  expect board.book(0, plan_at(11, 12))
  expect not board.book(1, plan_at(11, 12))
  expect board.book(1, plan_at(11, 14))
  expect board.load == [0, 100, 100, 0, 40, 0]

  board.unbook(0)
  expect board.load == [0, 50, 60, 0, 40, 0]
  expect not board.is_booked(0) and board.is_booked(1)
}

test "a plan is refused if it's early, late, out of order, overlapping or incomplete" {
  var board = new_board()
  expect not board.book(0, plan_at(10, 11))
  expect not board.book(0, plan_at(14, 15))
  expect not board.book(0, plan_at(14, 13))
  expect not board.book(0, plan_at(13, 13))
  expect not board.book(0, [Run { start: 11, profile: [50] }])
  expect not board.book(0, [Run { start: 11, profile: [50] }, Run { start: 13, profile: [1] }])
  expect board == new_board()
}

// The task wants 100 watt-intervals, at 20 to 50 W, on the same board.
fn flexible_board() -> Board {
  charge = Charge { unreleased_energy: 100, least: 20, most: 50 }
  Board(100, 10, [0, 0, 60, 0, 0, 0], [Task { parts: [], earliest: 11, deadline: 15, charge }])
}

fn runs_from(start: Interval, profiles: [Profile]) -> List<Run> {
  var plan = List<Run>()
  for profile in profiles {
    plan.push(Run { start: plan.last()?.end() else start, profile })
  }

  plan
}

test "a flexible task may get some of its energy, all of it, or a little more" {
  var board = flexible_board()
  (plan, shortfall) = each(
    (runs_from(11, [[20]]), 80),
    (runs_from(13, [[50, 50]]), 0),
    (runs_from(11, [[33, 33, 33], [20]]), 0),
  )

  expect board.shortfall(0) == 100
  expect board.book(0, plan) and board.shortfall(0) == shortfall
}

test "a flexible task gets no run that its charger can't draw, and no needless energy" {
  var board = flexible_board()
  expect not board.book(0, runs_from(11, [[19]]))
  expect not board.book(0, runs_from(11, [[51]]))
  expect not board.book(0, runs_from(11, [[20, 21]]))
  expect not board.book(0, runs_from(11, [[]]))
  expect not board.book(0, runs_from(11, [[20, 20, 20, 20]]))
  expect not board.book(0, runs_from(11, [[40, 40, 40]]))
  expect not board.book(0, runs_from(12, [[41]]))
  expect not board.book(0, runs_from(14, [[20, 20]]))
  expect not board.book(0, runs_from(11, [[20]]) + runs_from(11, [[20]]))
  expect board == flexible_board()
}
