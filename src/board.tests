// The limit is 100 W in intervals 10 to 15, and 60 W of it is taken in interval 12.
fn new_board() -> Board {
  task = Task { parts: [[50], [40]], earliest: 11, deadline: 15 }
  Board(100, 10, [0, 0, 60, 0, 0, 0], [task, task])
}

fn plan_at(first: Interval, second: Interval) -> List<Run> {
  [Run { start: first, profile: [50] }, Run { start: second, profile: [40] }]
}

test "plans may reach the limit but not pass it, and unbooking frees their power" {
  var board = new_board()
  expect not board.book(0, plan_at(12, 13))
  expect board.book(0, plan_at(11, 12))
  expect not board.book(1, plan_at(11, 12))
  expect board.book(1, plan_at(11, 14))
  expect board.load == [0, 100, 100, 0, 40, 0]

  board.unbook(0)
  expect board.load == [0, 50, 60, 0, 40, 0]
  expect not board.is_booked(0) and board.is_booked(1)
}

test "a plan is refused if it's early, late, out of order, overlapping or incomplete" {
  var board = new_board()
  expect not board.book(0, plan_at(10, 11))
  expect not board.book(0, plan_at(14, 15))
  expect not board.book(0, plan_at(14, 13))
  expect not board.book(0, plan_at(13, 13))
  expect not board.book(0, [Run { start: 11, profile: [50] }])
  expect not board.book(0, [Run { start: 11, profile: [50] }, Run { start: 13, profile: [1] }])
  expect board == new_board()
}
