import random
import ./board { Goal, Task }
import ./booking
import ./charges { Charge }
import ./placement
import ./units { Interval, Profile }

const limit = 10

// A task that draws the same power throughout, and can't be paused.
fn steady(watts: Watts, length: Size, deadline: Interval) -> Task {
  Task { parts: [List.filled(length, watts)], earliest: 0, deadline }
}

// Plans tasks of one part each, of which the first few had a start before.
fn starts_of(tasks: [Task], previous: [Interval] = [], sun: [Watts] = []) -> List<Interval?> {
  old_plans = List.filled_by(tasks.size, i => {
    start = previous.get(i) else return List<Run>()
    [Run { start, profile: tasks[i].parts[0] }]
  })

  var board = Board(limit, 0, [0; 30], tasks)
  plan(edit board, List.filled_by(30, i => sun.get(i) else 0), old_plans)
  board.plans.map(runs => runs.first()?.start)
}

test "a task moves over for one with a tighter deadline" {
  expect starts_of([steady(10, 2, 4), steady(10, 2, 2)], [0]) == [2, 0]
}

test "a new task can't take the only place of an older one" {
  expect starts_of([steady(10, 3, 4), steady(10, 2, 2)], [0]) == [0, none]
}

test "a task that missed its start goes before one that never had a place" {
  expect starts_of([steady(10, 3, 4), steady(10, 2, 2)], [-1]) == [0, none]
}

test "a task that can never fit doesn't hold up the others" {
  expect starts_of([steady(11, 1, 1), steady(5, 9, 2), steady(10, 3, 3)]) == [none, none, 0]
}

test "two tasks take turns in sun that covers only one" {
  expect starts_of([steady(4, 2, 20), steady(4, 2, 20)], sun: [0, 0, 5, 5, 5, 5]) == [2, 4]
}

test "a task gives up the morning's sun to one that can't wait for the afternoon's" {
  sun: List<Watts> = [0, 0, 9, 9, 0, 0, 0, 0, 0, 0, 9, 9]
  expect starts_of([steady(9, 2, 20), steady(9, 2, 8)], [2], sun) == [10, 2]
}

test "a small task leaves the strongest sun to a large one" {
  expect starts_of([steady(3, 1, 19), steady(9, 1, 20)], [1], [0, 9, 0, 3]) == [3, 1]
}

test "a task that's held for its deadline doesn't push another into its margin" {
  expect starts_of([steady(9, 6, 14), steady(9, 6, 18)], [5]) == [3, 9]
}

// Tries every start for every task.
fn can_all_fit(tasks: [Task], load: [Int]) -> Bool {
  task = tasks.first() else return true
  for start in task.earliest..=task.deadline - task.parts[0].size {
    var trial = copy load
    for i, watts in task.parts[0] { trial[start + i] += watts }

    if trial.all(watts => watts <= limit) and can_all_fit(tasks[1..], trial) { return true }
  }

  false
}

// Tasks that can't be in another's way, since they draw nothing or could never fit.
type Bystanders = nobody | harmless | hopeless

fn random_bystanders(edit rng: random.Rng, kind: Bystanders) -> List<Task> {
  match kind {
    :nobody => []
    :harmless => List.filled_by(7, _ => steady(0, 1 + rng.below(4), 4 + rng.below(20)))
    :hopeless => List.filled_by(95, i => steady(limit + i % 2, 2, if i % 2 == 0 { 1 } else { 20 }))
  }
}

test "five steady tasks all get a place whenever that's possible, whoever stands by" {
  var rng = random.new(each(0..1000))
  tasks = List.filled_by(5, _ => steady(2 + rng.below(7), 1 + rng.below(4), 4 + rng.below(6)))
  bystanders = random_bystanders(edit rng, each(Bystanders.all))
  starts = starts_of(bystanders + tasks, List.filled(bystanders.size, 0))
  expect starts.last_items(5).all(start => start is not none) == can_all_fit(tasks, [0; 10])
}

fn bought(board: Board, sun: [Watts]) -> Int {
  List.filled_by(sun.size, i => max(board.load[i] - sun[i], 0)).sum()
}

test "no task could buy less from the grid by moving, and still keep its margin" {
  var rng = random.new(each(0..500))
  tasks = List.filled_by(6, _ => steady(2 + rng.below(7), 1 + rng.below(4), 10 + rng.below(20)))
  sun = List.filled_by(30, _ => Watts(rng.below(10)))
  var board = Board(limit, 0, [0; 30], tasks)
  plan(edit board, sun, List.filled(6, List<Run>()))

  for i, task in tasks {
    for start in 0..=task.deadline - 3 - task.parts[0].size {
      var moved = copy board
      moved.unbook(i)
      if moved.book(i, [Run { start, profile: task.parts[0] }]) {
        expect bought(moved, sun) >= bought(board, sun)
      }
    }
  }
}

// ## Busy days

// Tasks of up to an hour, which are due in eight to twelve hours.
fn random_day(edit rng: random.Rng, count: Size) -> List<Task> {
  List.filled_by(count, _ => steady(1 + rng.below(30), 1 + rng.below(12), 96 + rng.below(48)))
}

fn planned(tasks: [Task], power: Watts, sun: [Watts]) -> Board {
  var board = Board(power, 0, List.filled(sun.size, 0), tasks)
  plan(edit board, sun, List.filled(tasks.size, List<Run>()))
  board
}

// What each start would add to the energy that's bought, for a task of one part. It has only the
// starts that are within the limit and keep the task's margin.
fn prices_of(board: Board, sun: [Watts], index: Size) -> Map<Interval, Int> {
  var others = copy board.load, prices = Map<Interval, Int>()
  for run in board.plans[index] {
    for i, watts in run.profile { others[run.start + i] -= watts }
  }

  part = board.tasks[index].parts[0]
  for start in 0..=board.tasks[index].deadline - 3 - part.size {
    if any i, watts in part { others[start + i] + watts > board.limit } { continue }

    var price = 0
    for i, watts in part {
      shortfall = others[start + i] - sun[start + i]
      price += max(shortfall + watts, 0) - max(shortfall, 0)
    }

    prices[start] = price
  }

  prices
}

test "in a full queue, a task that could buy less by moving is moved" {
  var rng = random.new(305)
  tasks = random_day(edit rng, 100)
  sun = List.filled_by(144, _ => Watts(rng.below(150)))
  board = planned(tasks, 150, sun)

  var moved = copy board
  improving.move_each_to_cheapest(edit moved, sun, [91])
  expect bought(moved, sun) == bought(board, sun)
}

test "however many tasks there are, none could buy less by moving" {
  var rng = random.new(each(0..400))
  tasks = random_day(edit rng, each(10, 40, 100))
  sun = List.filled_by(144, _ => Watts(rng.below(150)))
  board = planned(tasks, 150, sun)
  for i, runs in board.plans {
    prices = prices_of(board, sun, i)
    expect prices.get(runs[0].start) == prices.values().min()
  }
}

test "a task that has to buy is held until the last of its cheapest starts" {
  var rng = random.new(each(0..100))
  tasks = random_day(edit rng, each(10, 40, 100))
  most_sun = each(0, 20, 150)
  sun = List.filled_by(144, _ => Watts(rng.below(most_sun + 1)))
  board = planned(tasks, 150, sun)
  for i, runs in board.plans {
    prices = prices_of(board, sun, i)
    paid = prices.get(runs[0].start) else panic("there's room for each task to keep its margin")
    expect paid == 0 or prices.all((start, price) => start <= runs[0].start or price > paid)
  }
}

// ## Crowded hours

// A few tasks that barely fit, if at all. Each changes its draw once, and about half may pause.
fn random_crowd(edit rng: random.Rng, count: Size) -> List<Task> {
  List.filled_by(count, _ => {
    (first, second) = (Watts(2 + rng.below(7)), Watts(rng.below(9)))
    profile = List.filled(1 + rng.below(6), first) + List.filled(rng.below(5), second)
    part_size = if rng.below(2) == 0 { 3 } else { profile.size }
    parts = profile.chunks(part_size).map(chunk => copy chunk)
    Task { parts, earliest: 0, deadline: profile.size + rng.below(14) }
  })
}

test "with no sun, no run that draws power could start later and keep its margin" {
  var rng = random.new(each(0..300))
  board = planned(random_crowd(edit rng, each(3..=6)), limit, [0; 24])
  for i, runs in board.plans {
    for k, run in runs {
      if run.profile.sum() == 0 { continue }
      for start in run.start + 1..=board.tasks[i].deadline - 3 - run.profile.size {
        var moved = copy board, later = copy runs
        later[k].start = start
        moved.unbook(i)
        expect not moved.book(i, later)
      }
    }
  }
}

test "no task is left out of a plan that has room for it" {
  var rng = random.new(each(0..1500))
  tasks = random_crowd(edit rng, each(4..=6))
  board = planned(tasks, limit, List.filled_by(24, _ => Watts(rng.below(4))))
  for i, task in tasks {
    expect board.is_booked(i) or placement.soonest(board, task) is none
  }
}

// ## Flexible tasks

fn flexible(energy: Int, least: Watts, most: Watts, deadline: Interval) -> Task {
  Task {
    parts: [],
    earliest: 0,
    deadline,
    charge: Charge { unreleased_energy: energy, least, most },
  }
}

// Plans the tasks, of which the first few had these plans before.
fn replanned(
  tasks: [Task],
  previous: [List<Run>],
  power: Watts = limit,
  sun: [Watts] = [],
) -> Board {
  var board = Board(power, 0, [0; 30], tasks)
  old_plans = List.filled_by(tasks.size, i => previous.get(i) else List<Run>())
  plan(edit board, List.filled_by(30, i => sun.get(i) else 0), old_plans)
  board
}

fn shortfalls(board: Board) -> List<Int> {
  List.filled_by(board.tasks.size, i => board.shortfall(i))
}

fn run_at(start: Interval, profile: Profile) -> Run { Run { start, profile } }

test "a flexible task comes after the others, though it's due first, and gets what's left" {
  board = replanned([flexible(30, 2, 10, 3), steady(6, 4, 4)], [])
  expect board.plans == [[run_at(0, [4, 4, 4])], [run_at(0, [6, 6, 6, 6])]]
}

test "of two flexible tasks, the one that's due first gets its energy first" {
  expect shortfalls(replanned([flexible(30, 2, 10, 4), flexible(25, 2, 10, 3)], [])) == [15, 0]
}

test "a flexible task keeps its energy from a newer task, even if it's short" {
  board = replanned([flexible(50, 2, 10, 3), steady(6, 3, 3)], [[run_at(0, [10, 10, 10])]])
  expect shortfalls(board) == [20, 1]
}

test "energy that missed its start goes before a new task, and energy that had no place after" {
  previous: List<List<Run>> = [[run_at(-1, [5, 5]), run_at(1, [5, 5])]]
  expect shortfalls(replanned([flexible(40, 2, 10, 3), steady(4, 3, 3)], previous)) == [10, 1]
  expect shortfalls(replanned([flexible(40, 2, 10, 3), steady(10, 1, 3)], previous)) == [20, 0]
}

test "under a lower limit, a flexible task comes after the others that have lost their places" {
  tasks = [flexible(8, 4, 10, 3), steady(4, 1, 1), steady(4, 1, 2), steady(4, 1, 3)]
  four: List<Run> = [run_at(0, [4])]
  board = replanned(tasks, [[run_at(0, [4]), run_at(2, [4])], four, four, four], power: 6)
  expect shortfalls(board) == [8, 0, 0, 0]
}

test "a flexible task leaves the sun that another needs whole, and takes the rest" {
  sun: List<Watts> = [0, 8, 8, 4, 4, 4, 4]
  board = replanned([flexible(16, 2, 10, 20), steady(8, 2, 21)], [[run_at(1, [8, 8])]], sun: sun)
  expect board.load[..7] == [0, 8, 8, 4, 4, 4, 4]
}

test "a flexible task that's due early gets the morning's sun" {
  sun: List<Watts> = [0, 9, 9, 0, 0, 0, 0, 0, 0, 0, 9, 9, 9, 9]
  board = replanned([steady(9, 3, 20), steady(9, 1, 20), flexible(18, 2, 10, 8)], [], sun: sun)
  expect board.plans[2] == [run_at(1, [9, 9])]
}

test "flexible tasks spread out, to share sun that neither could use up in half the time" {
  first_most = each(4, 7)
  tasks = [flexible(24, 1, first_most, 20), flexible(24, 1, each(3, 4), 20)]
  expect replanned(tasks, [], sun: [6; 8]).load[..8] == [6; 8]
}

test "flexible tasks spread out, so that each keeps its margin" {
  board = replanned([flexible(40, 1, 8, 11), flexible(40, 1, each(5, 6), 11)], [])
  expect board.load[..11] == [10, 10, 10, 10, 10, 10, 10, 10, 0, 0, 0]
}

// ## Making room

test "a task leaves the sun, so that a flexible one gets its energy" {
  board =
    replanned([steady(6, 3, 20), flexible(40, 2, 10, 4)], [[run_at(0, [6, 6, 6])]], sun: [9; 4])
  expect shortfalls(board) == [0, 0]
}

test "a task that can't give a flexible one more room isn't moved for it" {
  board = replanned([steady(6, 2, 9), flexible(99, 2, 10, 9)], [[run_at(2, [6, 6])]])
  expect board.plans[0] == [run_at(2, [6, 6])] and shortfalls(board) == [0, 21]
}

test "a task moves on, so that another can take its place and leave room for a flexible one" {
  tasks = [steady(10, 2, 4), flexible(20, 2, 10, 20), flexible(20, 2, 10, 2)]
  board = replanned(tasks, [[run_at(0, [10, 10])], [run_at(2, [10, 10])]])
  expect shortfalls(board) == [0, 0, 0]
}

test "three flexible tasks take turns at power that's enough for two" {
  expect shortfalls(replanned(List.filled(3, flexible(20, 5, 5, 6)), [])) == [0, 0, 0]
}

test "a flexible task leaves enough for another's least power, so that none goes unused" {
  expect shortfalls(replanned(List.filled(2, flexible(30, 3, 9, 6)), [])) == [0, 0]
}

// Every plan that's within the limit, for a task of one part.
fn all_starts(task: Task) -> List<List<Run>> {
  part = task.parts[0]
  List.filled_by(max(task.deadline - part.size + 1, 0), start => [run_at(start, part)])
}

// The most energy that the flexible task can get beside the other, wherever that one starts.
fn most_beside(other: Task, charge: Charge, deadline: Interval) -> Int? {
  all_starts(other)
    .map(placed => {
      rooms = runs.load_of(placed, 0, deadline).map(watts => limit - watts)
      rooms.sum(room => if room < charge.least { 0 } else { min(room, charge.most) })
    })
    .max()
}

fn random_task(edit rng: random.Rng) -> Task {
  part = List.filled_by(1 + rng.below(6), _ => Watts(rng.below(11)))
  Task { parts: [part], earliest: 0, deadline: 6 + rng.below(8) }
}

fn random_charge(edit rng: random.Rng, most_energy: Int) -> Charge {
  least = 1 + rng.below(6)
  Charge { unreleased_energy: 1 + rng.below(most_energy), least, most: least + rng.below(6) }
}

test "beside one other task, a flexible one gets all the energy that any plan could give it" {
  var rng = random.new(each(0..500))
  other = random_task(edit rng)
  (charge, deadline) = (random_charge(edit rng, 80), 1 + rng.below(12))
  car = Task { parts: [], earliest: 0, deadline, charge }
  most = most_beside(other, charge, deadline) else panic("the other task fits")

  board = planned([other, car], limit, List.filled_by(14, _ => Watts(rng.below(11))))
  expect shortfalls(board) == [0, max(charge.unreleased_energy - most, 0)]
}

test "a flexible task makes room for a newer one exactly when it would lose no energy" {
  var rng = random.new(each(0..500))
  other = random_task(edit rng)
  (charge, deadline) = (random_charge(edit rng, 80), 1 + rng.below(12))
  car = Task { parts: [], earliest: 0, deadline, charge }
  most = most_beside(other, charge, deadline) else panic("the other task fits")

  sun = List.filled_by(14, _ => Watts(rng.below(11)))
  alone = planned([car], limit, sun)
  board = replanned([car, other], alone.plans, sun: sun)
  expect board.shortfall(0) == alone.shortfall(0)
  expect board.is_booked(1) == (most >= charge.unreleased_energy - alone.shortfall(0))
}

// ## Spare sun, however a task came by its place

// The least that could be bought in all if this flexible task alone moved, and kept its energy and
// its margin. It tries every power in every interval.
fn least_bought_by_charging(others: Board, sun: [Watts], task: Task, energy: Int) -> Int? {
  charge = task.charge else panic("the task is flexible")

  // For each amount of energy so far, the least that it adds to what's bought.
  var prices = Map.of_pairs([(0, 0)])
  for at in 0..task.deadline - 3 {
    (spare, earlier) = (max(sun[at] - others.load[at], 0), copy prices)
    for watts in charge.least..=min(charge.most, limit - others.load[at]) {
      for drawn, paid in earlier {
        (total, price) = (min(drawn + watts, energy), paid + max(watts - spare, 0))
        prices[total] = min(price, prices.get(total) else price)
      }
    }
  }

  bought(others, sun) + (try prices.get(energy))
}

fn expect_none_could_buy_less(board: Board, sun: [Watts]) {
  for i, task in board.tasks {
    if not board.is_booked(i) { continue }

    var others = copy board
    others.unbook(i)
    cheapest = if task.charge is some(charge) {
      least_bought_by_charging(others, sun, task, charge.unreleased_energy - board.shortfall(i))
    } else {
      prices_of(board, sun, i).values().min().map(price => bought(others, sun) + price)
    }

    if cheapest is some(least) { expect bought(board, sun) <= least }
  }
}

fn random_mix(edit rng: random.Rng) -> List<Task> {
  List.filled_by(2 + rng.below(3), _ => {
    if rng.below(3) == 0 { return random_task(edit rng) }
    Task {
      parts: [],
      earliest: 0,
      deadline: 4 + rng.below(11),
      charge: random_charge(edit rng, 40),
    }
  })
}

test "whichever tasks get their places only in the last pass, none could buy less by moving" {
  var rng = random.new(each(0..1000))
  (tasks, sun) = (random_mix(edit rng), List.filled_by(14, _ => Watts(rng.below(11))))
  goals = List.filled_by(tasks.size, index => Goal { index })
  var board = Board(limit, 0, [0; 14], tasks)
  for goal in goals {
    if rng.below(2) == 0 { _ = booking.book(edit board, goal, :soonest) }
  }

  improving.settle(edit board, sun, goals)
  expect_none_could_buy_less(board, sun)
}

test "after a whole replan of tasks of any kind, none could buy less by moving" {
  var rng = random.new(each(0..1000))
  (tasks, sun) = (random_mix(edit rng), List.filled_by(14, _ => Watts(rng.below(11))))
  expect_none_could_buy_less(planned(tasks, limit, sun), sun)
}
