import random
import ./board { Goal, Task }
import ./booking
import ./charges { Charge }
import ./placement
import ./units { Interval, Profile }

// ## Making tasks and planning them

const limit = 10

// A task that draws the same power throughout, and can't be paused.
fn steady(watts: Watts, length: Size, deadline: Interval) -> Task {
  Task { parts: [List.filled(length, watts)], earliest: 0, deadline }
}

fn flexible(energy: Int, least: Watts, most: Watts, deadline: Interval) -> Task {
  flexible_with(Charge { unreleased_energy: energy, least, most }, deadline)
}

fn flexible_with(charge: Charge, deadline: Interval) -> Task {
  Task { parts: [], earliest: 0, deadline, charge }
}

fn run_at(start: Interval, profile: Profile) -> Run { Run { start, profile } }

// This sun, and then none until interval 30.
fn day_with(sun: [Watts]) -> List<Watts> { List.filled_by(30, i => sun.get(i) else 0) }

// Plans the tasks on a board that's as long as the sun. The first few had these plans before.
fn planned(
  tasks: [Task],
  previous: [List<Run>] = [],
  sun: [Watts] = [0; 30],
  power: Watts = limit,
) -> Board {
  var board = Board(power, 0, List.filled(sun.size, 0), tasks)
  plan(edit board, sun, List.filled_by(tasks.size, i => previous.get(i) else List<Run>()))
  board
}

fn starts(board: Board) -> List<Interval?> { board.plans.map(runs => runs.first()?.start) }

fn shortfalls(board: Board) -> List<Int> {
  List.filled_by(board.tasks.size, i => board.shortfall(i))
}

fn random_sun(edit rng: random.Rng, size: Size, most: Int) -> List<Watts> {
  List.filled_by(size, _ => Watts(rng.below(most + 1)))
}

// ## A slow model of what each task could buy

fn bought(board: Board, sun: [Watts]) -> Int {
  List.filled_by(sun.size, i => max(board.load[i] - sun[i], 0)).sum()
}

// What each start would add to the energy that's bought, for a task of one part. It has only the
// starts that are within the limit and keep the task's margin.
fn prices_of(board: Board, sun: [Watts], index: Size) -> Map<Interval, Int> {
  var others = copy board.load, prices = Map<Interval, Int>()
  for run in board.plans[index] {
    for i, watts in run.profile { others[run.start + i] -= watts }
  }

  part = board.tasks[index].parts[0]
  for start in 0..=board.tasks[index].deadline - 3 - part.size {
    if any i, watts in part { others[start + i] + watts > board.limit } { continue }

    var price = 0
    for i, watts in part {
      shortfall = others[start + i] - sun[start + i]
      price += max(shortfall + watts, 0) - max(shortfall, 0)
    }

    prices[start] = price
  }

  prices
}

// The least that could be bought in all if this flexible task alone moved, and kept its energy and
// its margin. It tries every power in every interval.
fn least_bought_by_charging(others: Board, sun: [Watts], task: Task, energy: Int) -> Int? {
  charge = task.charge else panic("the task is flexible")

  // For each amount of energy so far, the least that it adds to what's bought.
  var prices = Map.of_pairs([(0, 0)])
  for at in 0..task.deadline - 3 {
    (spare, earlier) = (max(sun[at] - others.load[at], 0), copy prices)
    for watts in charge.least..=min(charge.most, limit - others.load[at]) {
      for drawn, paid in earlier {
        (total, price) = (min(drawn + watts, energy), paid + max(watts - spare, 0))
        prices[total] = min(price, prices.get(total) else price)
      }
    }
  }

  bought(others, sun) + (try prices.get(energy))
}

// No task could buy less from the grid by moving alone, and still keep its margin.
fn expect_none_could_buy_less(board: Board, sun: [Watts]) {
  for i, task in board.tasks {
    if not board.is_booked(i) { continue }

    var others = copy board
    others.unbook(i)
    cheapest = if task.charge is some(charge) {
      least_bought_by_charging(others, sun, task, charge.unreleased_energy - board.shortfall(i))
    } else {
      prices_of(board, sun, i).values().min().map(price => bought(others, sun) + price)
    }

    if cheapest is some(least) { expect bought(board, sun) <= least }
  }
}

// ## Tasks of one part

test "a task moves over for one with a tighter deadline" {
  board = planned([steady(10, 2, 4), steady(10, 2, 2)], [[run_at(0, [10, 10])]])
  expect starts(board) == [2, 0]
}

test "a new task can't take the only place of an older one" {
  board = planned([steady(10, 3, 4), steady(10, 2, 2)], [[run_at(0, [10, 10, 10])]])
  expect starts(board) == [0, none]
}

test "a task that missed its start goes before one that never had a place" {
  board = planned([steady(10, 3, 4), steady(10, 2, 2)], [[run_at(-1, [10, 10, 10])]])
  expect starts(board) == [0, none]
}

test "a task that can never fit doesn't hold up the others" {
  board = planned([steady(11, 1, 1), steady(5, 9, 2), steady(10, 3, 3)])
  expect starts(board) == [none, none, 0]
}

test "two tasks take turns in sun that covers only one" {
  board = planned([steady(4, 2, 20), steady(4, 2, 20)], sun: day_with([0, 0, 5, 5, 5, 5]))
  expect starts(board) == [2, 4]
}

test "a task gives up the morning's sun to one that can't wait for the afternoon's" {
  sun = day_with([0, 0, 9, 9, 0, 0, 0, 0, 0, 0, 9, 9])
  board = planned([steady(9, 2, 20), steady(9, 2, 8)], [[run_at(2, [9, 9])]], sun)
  expect starts(board) == [10, 2]
}

test "a small task leaves the strongest sun to a large one" {
  board = planned([steady(3, 1, 19), steady(9, 1, 20)], [[run_at(1, [3])]], day_with([0, 9, 0, 3]))
  expect starts(board) == [3, 1]
}

test "a task that's held for its deadline doesn't push another into its margin" {
  board = planned([steady(9, 6, 14), steady(9, 6, 18)], [[run_at(5, [9; 6])]])
  expect starts(board) == [3, 9]
}

// Tries every start for every task.
fn can_all_fit(tasks: [Task], load: [Int]) -> Bool {
  task = tasks.first() else return true
  for start in task.earliest..=task.deadline - task.parts[0].size {
    var trial = copy load
    for i, watts in task.parts[0] { trial[start + i] += watts }

    if trial.all(watts => watts <= limit) and can_all_fit(tasks[1..], trial) { return true }
  }

  false
}

// Tasks that can't be in another's way, since they draw nothing or could never fit.
type Bystanders = nobody | harmless | hopeless

fn random_bystanders(edit rng: random.Rng, kind: Bystanders) -> List<Task> {
  match kind {
    :nobody => []
    :harmless => List.filled_by(7, _ => steady(0, 1 + rng.below(4), 4 + rng.below(20)))
    :hopeless => List.filled_by(95, i => steady(limit + i % 2, 2, if i % 2 == 0 { 1 } else { 20 }))
  }
}

test "five steady tasks all get a place whenever that's possible, whoever stands by" {
  var rng = random.new(each(0..1000))
  tasks = List.filled_by(5, _ => steady(2 + rng.below(7), 1 + rng.below(4), 4 + rng.below(6)))
  bystanders = random_bystanders(edit rng, each(Bystanders.all))
  previous: List<List<Run>> = bystanders.map(task => [run_at(0, task.parts[0])])
  board = planned(bystanders + tasks, previous)
  expect starts(board).last_items(5).all(start => start is not none) == can_all_fit(tasks, [0; 10])
}

test "no task could buy less from the grid by moving, and still keep its margin" {
  var rng = random.new(each(0..500))
  tasks = List.filled_by(6, _ => steady(2 + rng.below(7), 1 + rng.below(4), 10 + rng.below(20)))
  sun = random_sun(edit rng, 30, 9)
  expect_none_could_buy_less(planned(tasks, sun: sun), sun)
}

// ## Busy days

// Tasks of up to an hour, which are due in eight to twelve hours.
fn random_day(edit rng: random.Rng, count: Size) -> List<Task> {
  List.filled_by(count, _ => steady(1 + rng.below(30), 1 + rng.below(12), 96 + rng.below(48)))
}

// This seed's day needs over 500 moves to settle. When the search stopped at that many, task 91 was
// left buying one watt-interval more than it had to.
test "in a full queue, a task that could buy less by moving is moved" {
  var rng = random.new(305)
  tasks = random_day(edit rng, 100)
  sun = random_sun(edit rng, 144, 149)
  board = planned(tasks, sun: sun, power: 150)

  var moved = copy board
  improving.move_each_to_cheapest(edit moved, sun, [91])
  expect bought(moved, sun) == bought(board, sun)
}

test "however many tasks there are, none could buy less by moving" {
  var rng = random.new(each(0..400))
  tasks = random_day(edit rng, each(10, 40, 100))
  sun = random_sun(edit rng, 144, 149)
  board = planned(tasks, sun: sun, power: 150)
  expect every i, task in tasks {
    board.is_booked(i) and board.plans[i][0].end() <= task.deadline - 3
  }

  expect_none_could_buy_less(board, sun)
}

test "a task that has to buy is held until the last of its cheapest starts" {
  var rng = random.new(each(0..100))
  tasks = random_day(edit rng, each(10, 40, 100))
  most_sun = each(0, 20, 150)
  sun = random_sun(edit rng, 144, most_sun)
  board = planned(tasks, sun: sun, power: 150)
  for i, runs in board.plans {
    prices = prices_of(board, sun, i)
    paid = prices.get(runs[0].start) else panic("there's room for each task to keep its margin")
    expect paid == 0 or prices.all((start, price) => start <= runs[0].start or price > paid)
  }
}

// ## Crowded hours

// A few tasks that barely fit, if at all. Each changes its draw once, and about half may pause.
fn random_crowd(edit rng: random.Rng, count: Size) -> List<Task> {
  List.filled_by(count, _ => {
    (first, second) = (Watts(2 + rng.below(7)), Watts(rng.below(9)))
    profile = List.filled(1 + rng.below(6), first) + List.filled(rng.below(5), second)
    part_size = if rng.below(2) == 0 { 3 } else { profile.size }
    parts = profile.chunks(part_size).map(chunk => copy chunk)
    Task { parts, earliest: 0, deadline: profile.size + rng.below(14) }
  })
}

test "with no sun, no run that draws power could start later and keep its margin" {
  var rng = random.new(each(0..300))
  board = planned(random_crowd(edit rng, each(3..=6)), sun: [0; 24])
  for i, runs in board.plans {
    for k, run in runs {
      if run.profile.sum() == 0 { continue }
      for start in run.start + 1..=board.tasks[i].deadline - 3 - run.profile.size {
        var moved = copy board, later = copy runs
        later[k].start = start
        moved.unbook(i)
        expect not moved.book(i, later)
      }
    }
  }
}

test "no task is left out of a plan that has room for it" {
  var rng = random.new(each(0..1500))
  tasks = random_crowd(edit rng, each(4..=6))
  board = planned(tasks, sun: random_sun(edit rng, 24, 3))
  for i, task in tasks {
    expect board.is_booked(i) or placement.soonest(board, task) is none
  }
}

// ## Flexible tasks

test "a flexible task comes after the others, though it's due first, and gets what's left" {
  board = planned([flexible(30, 2, 10, 3), steady(6, 4, 4)])
  expect board.plans == [[run_at(0, [4, 4, 4])], [run_at(0, [6, 6, 6, 6])]]
}

test "of two flexible tasks, the one that's due first gets its energy first" {
  expect shortfalls(planned([flexible(30, 2, 10, 4), flexible(25, 2, 10, 3)])) == [15, 0]
}

test "a flexible task keeps its energy from a newer task, even if it's short" {
  board = planned([flexible(50, 2, 10, 3), steady(6, 3, 3)], [[run_at(0, [10, 10, 10])]])
  expect shortfalls(board) == [20, 1]
}

test "energy that missed its start goes before a new task, and energy that had no place after" {
  previous: List<List<Run>> = [[run_at(-1, [5, 5]), run_at(1, [5, 5])]]
  expect shortfalls(planned([flexible(40, 2, 10, 3), steady(4, 3, 3)], previous)) == [10, 1]
  expect shortfalls(planned([flexible(40, 2, 10, 3), steady(10, 1, 3)], previous)) == [20, 0]
}

test "under a lower limit, a flexible task comes after the others that have lost their places" {
  tasks = [flexible(8, 4, 10, 3), steady(4, 1, 1), steady(4, 1, 2), steady(4, 1, 3)]
  four: List<Run> = [run_at(0, [4])]
  board = planned(tasks, [[run_at(0, [4]), run_at(2, [4])], four, four, four], power: 6)
  expect shortfalls(board) == [8, 0, 0, 0]
}

test "a flexible task leaves the sun that another needs whole, and takes the rest" {
  sun = day_with([0, 8, 8, 4, 4, 4, 4])
  board = planned([flexible(16, 2, 10, 20), steady(8, 2, 21)], [[run_at(1, [8, 8])]], sun: sun)
  expect board.load[..7] == [0, 8, 8, 4, 4, 4, 4]
}

test "a flexible task that's due early gets the morning's sun" {
  sun = day_with([0, 9, 9, 0, 0, 0, 0, 0, 0, 0, 9, 9, 9, 9])
  board = planned([steady(9, 3, 20), steady(9, 1, 20), flexible(18, 2, 10, 8)], sun: sun)
  expect board.plans[2] == [run_at(1, [9, 9])]
}

test "flexible tasks spread out, to share sun that neither could use up in half the time" {
  first_most = each(4, 7)
  tasks = [flexible(24, 1, first_most, 20), flexible(24, 1, each(3, 4), 20)]
  expect planned(tasks, sun: day_with([6; 8])).load[..8] == [6; 8]
}

test "flexible tasks spread out, so that each keeps its margin" {
  board = planned([flexible(40, 1, 8, 11), flexible(40, 1, each(5, 6), 11)])
  expect board.load[..11] == [10, 10, 10, 10, 10, 10, 10, 10, 0, 0, 0]
}

// ## Making room

test "a task leaves the sun, so that a flexible one gets its energy" {
  board = planned(
    [steady(6, 3, 20), flexible(40, 2, 10, 4)],
    [[run_at(0, [6, 6, 6])]],
    sun: day_with([9; 4]),
  )
  expect shortfalls(board) == [0, 0]
}

test "a task that can't give a flexible one more room isn't moved for it" {
  board = planned([steady(6, 2, 9), flexible(99, 2, 10, 9)], [[run_at(2, [6, 6])]])
  expect board.plans[0] == [run_at(2, [6, 6])] and shortfalls(board) == [0, 21]
}

test "a task moves on, so that another can take its place and leave room for a flexible one" {
  tasks = [steady(10, 2, 4), flexible(20, 2, 10, 20), flexible(20, 2, 10, 2)]
  board = planned(tasks, [[run_at(0, [10, 10])], [run_at(2, [10, 10])]])
  expect shortfalls(board) == [0, 0, 0]
}

test "three flexible tasks take turns at power that's enough for two" {
  expect shortfalls(planned(List.filled(3, flexible(20, 5, 5, 6)))) == [0, 0, 0]
}

test "a flexible task leaves enough for another's least power, so that none goes unused" {
  expect shortfalls(planned(List.filled(2, flexible(30, 3, 9, 6)))) == [0, 0]
}

// Every plan that's within the limit, for a task of one part.
fn all_starts(task: Task) -> List<List<Run>> {
  part = task.parts[0]
  List.filled_by(max(task.deadline - part.size + 1, 0), start => [run_at(start, part)])
}

// The most energy that the flexible task can get beside the other, wherever that one starts.
fn most_beside(other: Task, charge: Charge, deadline: Interval) -> Int? {
  all_starts(other)
    .map(placed => {
      rooms = runs.load_of(placed, 0, deadline).map(watts => limit - watts)
      rooms.sum(room => if room < charge.least { 0 } else { min(room, charge.most) })
    })
    .max()
}

fn random_task(edit rng: random.Rng) -> Task {
  part = List.filled_by(1 + rng.below(6), _ => Watts(rng.below(11)))
  Task { parts: [part], earliest: 0, deadline: 6 + rng.below(8) }
}

fn random_charge(edit rng: random.Rng, most_energy: Int) -> Charge {
  least = 1 + rng.below(6)
  Charge { unreleased_energy: 1 + rng.below(most_energy), least, most: least + rng.below(6) }
}

// `least_short` is the least that the car could be short of, if the other task has a place.
type Pair { other: Task, car: Task, least_short: Int }

fn random_pair(edit rng: random.Rng) -> Pair {
  other = random_task(edit rng)
  (charge, deadline) = (random_charge(edit rng, 80), 1 + rng.below(12))
  most = most_beside(other, charge, deadline) else panic("the other task fits")
  least_short = max(charge.unreleased_energy - most, 0)
  Pair { other, car: flexible_with(charge, deadline), least_short }
}

test "beside one other task, a flexible one gets all the energy that any plan could give it" {
  var rng = random.new(each(0..500))
  Pair { other, car, least_short } = random_pair(edit rng)
  board = planned([other, car], sun: random_sun(edit rng, 14, 10))
  expect shortfalls(board) == [0, least_short]
}

test "a flexible task makes room for a newer one exactly when it would lose no energy" {
  var rng = random.new(each(0..500))
  Pair { other, car, least_short } = random_pair(edit rng)
  sun = random_sun(edit rng, 14, 10)
  alone = planned([car], sun: sun)
  board = planned([car, other], alone.plans, day_with(sun))
  expect board.shortfall(0) == alone.shortfall(0)
  expect board.is_booked(1) == (least_short <= alone.shortfall(0))
}

// ## Spare sun, however a task came by its place

fn random_mix(edit rng: random.Rng) -> List<Task> {
  List.filled_by(2 + rng.below(3), _ => {
    if rng.below(3) == 0 { return random_task(edit rng) }
    deadline = 4 + rng.below(11)
    flexible_with(random_charge(edit rng, 40), deadline)
  })
}

test "whichever tasks get their places only in the last pass, none could buy less by moving" {
  var rng = random.new(each(0..1000))
  (tasks, sun) = (random_mix(edit rng), random_sun(edit rng, 14, 10))
  goals = List.filled_by(tasks.size, index => Goal { index })
  var board = Board(limit, 0, [0; 14], tasks)
  for goal in goals {
    if rng.below(2) == 0 { _ = booking.book(edit board, goal, :soonest) }
  }

  improving.settle(edit board, sun, goals)
  expect_none_could_buy_less(board, sun)
}

test "after a whole replan of tasks of any kind, none could buy less by moving" {
  var rng = random.new(each(0..1000))
  (tasks, sun) = (random_mix(edit rng), random_sun(edit rng, 14, 10))
  expect_none_could_buy_less(planned(tasks, sun: sun), sun)
}
