// The board on which a plan is worked out. A search may propose any runs for a task, and the board
// takes only those that do its work in time and stay within the power limit.
import ./charges { Charge, is_charged_by }
import ./runs { energy_of, load_of, Run, total_draw }
import ./units { Interval, Profile, Watts }

// The work that a job has left, which the planner is free to move.
pub data Task {
  parts: List<Profile>,  // Each is run without a pause, and they're run in order.
  earliest: Interval,
  deadline: Interval,
  charge: Charge? = none,  // A flexible task has this in place of parts.
}

pub fn Task.is_flexible(self) -> Bool { @charge is not none }

// The most that a flexible task could draw in an interval, if this much power were left there.
pub fn Task.usable(self, at: Interval, watts: Int) -> Int {
  if @earliest <= at < @deadline and @charge is some(charge) { charge.usable(watts) } else { 0 }
}

// How much of the work the plan leaves out: a number of parts, or else of watt-intervals.
pub spec fn left_out(plan: [Run], parts: [Profile], charge: Charge?) -> Int {
  if charge is some(wanted) {
    max(wanted.unreleased_energy - energy_of(plan), 0)
  } else {
    parts.size - plan.size
  }
}

pub fn Task.shortfall(self, plan: [Run]) -> Int {
  claim result == left_out(plan, @parts, @charge)

  charge = @charge else return @parts.size - plan.size
  max(charge.unreleased_energy - runs.energy(plan), 0)
}

// Whether the plan runs each of the parts, or else some or all of the charge, one run after
// another, and ends by the deadline.
pub spec fn does_work(plan: [Run], parts: [Profile], charge: Charge?, deadline: Int) -> Bool {
  (if charge is some(wanted) { is_charged_by(wanted, plan) } else { runs_each(plan, parts) })
    and every i in 0..plan.size { plan[i].start + plan[i].profile.size <= deadline }
    and every i in 1..plan.size {
      plan[i - 1].start + plan[i - 1].profile.size <= plan[i].start
    }
}

spec fn runs_each(plan: [Run], parts: [Profile]) -> Bool {
  plan.size == parts.size and every i in 0..plan.size { plan[i].profile == parts[i] }
}

// Whether the plan does the task's work, in the task's own time and in `from..until`.
pub spec fn suits(plan: [Run], task: Task, from: Int, until: Int) -> Bool {
  does_work(plan, task.parts, task.charge, min(task.deadline, until))
    and every run in plan { run.start >= max(task.earliest, from) }
}

pub spec fn planned_draw(plans: [List<Run>], at: Int) -> Int {
  plans.sum(plan => total_draw(plan, at))
}

pub type Board {
  pub readonly limit: Watts,
  pub readonly first: Interval,        // The interval that the two loads begin with.
  pub readonly fixed_load: List<Int>,  // The power of runs that can't be moved.
  pub readonly load: List<Int>,        // The same, with all of the plans added.
  pub readonly tasks: List<Task>,
  pub readonly plans: List<List<Run>>,  // A task's plan is empty until it's booked.
}
  claim @load.size == @fixed_load.size and @plans.size == @tasks.size
  claim every i in 0..@load.size {
    @load[i] == @fixed_load[i] + planned_draw(@plans, @first + i)
  }
  claim every i in 0..@load.size { @load[i] <= max(@limit, @fixed_load[i]) }
  claim every at: Int {
    @first <= at < @first + @load.size or planned_draw(@plans, at) == 0
  }
  claim every i, plan in @plans {
    plan.is_empty() or suits(plan, @tasks[i], @first, @first + @load.size)
  }

// Whether two boards differ in nothing but what's booked on them.
pub spec fn same_problem(a: Board, b: Board) -> Bool {
  a.limit == b.limit and a.first == b.first and a.fixed_load == b.fixed_load and a.tasks == b.tasks
}

// A task, and how much of its work may be left without a place.
pub data Goal { index: Size, shortfall: Int = 0 }

// How much of a task's work this plan would leave out.
pub spec fn left_by(board: Board, index: Int, plan: [Run]) -> Int {
  task = board.tasks.get(index) else return 0
  left_out(plan, task.parts, task.charge)
}

// How much of a task's work has no place.
pub spec fn unplaced(board: Board, index: Int) -> Int {
  plan = board.plans.get(index) else return 0
  left_by(board, index, plan)
}

// Whether all of the work that had a place still has one, though it may have moved.
pub spec fn keeps_places(before: Board, after: Board) -> Bool {
  same_problem(before, after)
    and every i in 0..before.tasks.size { unplaced(after, i) <= unplaced(before, i) }
}

// Whether all of `plans` together are within the limit, wherever `plan` draws power.
pub spec fn has_room(board: Board, plans: [List<Run>], plan: [Run]) -> Bool {
  every i in 0..board.fixed_load.size {
    total_draw(plan, board.first + i) == 0
      or board.fixed_load[i] + planned_draw(plans, board.first + i) <= board.limit
  }
}

pub fn Board.new(limit: Watts, first: Interval, fixed_load: [Int], tasks: [Task]) -> Board {
  plans = List.filled(tasks.size, List<Run>())
  Board { limit, first, fixed_load, load: fixed_load, tasks, plans }
}

pub fn Board.emptied(self) -> Board { Board(@limit, @first, @fixed_load, @tasks) }

// The first interval that's off the board.
pub fn Board.end(self) -> Interval { @first + @load.size }

pub fn Board.is_booked(self, index: Size) -> Bool { not @plans[index].is_empty() }

pub fn Board.shortfall(self, index: Size) -> Int { @tasks[index].shortfall(@plans[index]) }

pub fn Board.meets(self, goal: Goal) -> Bool { @shortfall(goal.index) <= goal.shortfall }

// The goal of keeping as much of a task's work as has a place now.
pub fn Board.goal_to_keep(self, index: Size) -> Goal {
  Goal { index, shortfall: @shortfall(index) }
}

// Whether each task has a place for as much as it had one for before.
pub fn Board.keeps_all_of(self, before: Board) -> Bool {
  claim if result and same_problem(before, self) { keeps_places(before, self) }

  every i in 0..before.tasks.size { @shortfall(i) <= before.shortfall(i) }
}

// Gives a task this plan, or returns false if the plan would break a rule.
pub fn Board.book(edit self, index: Size, take plan: List<Run>) -> Bool {
  require index < @plans.size and @plans[index].is_empty()
  spec wanted = (old @plans).with_item_at(index, old plan)
  claim result
    == (suits(old plan, @tasks[index], @first, @first + @load.size)
      and has_room(self, wanted, old plan))
  claim same_problem(self, old self) and @plans == if result { wanted } else { old @plans }

  task = @tasks[index]
  if not is_valid(plan, task, max(task.earliest, @first), min(task.deadline, @end())) {
    return false
  }

  added = load_of(plan, @first, @load.size)
  load = List.filled_by(@load.size, i => @load[i] + added[i])

  // The fixed load alone can be over the limit, if the clock was set back to before it was lowered.
  if any i, watts in added { watts > 0 and load[i] > @limit } { return false }

  @load = load
  @plans[index] = plan
  true
}

pub fn Board.unbook(edit self, index: Size) {
  removed = load_of(@plans[index], @first, @load.size)
  @load = List.filled_by(@load.size, i => @load[i] - removed[i])
  @plans[index] = []
}

// Gives a task a plan that's known to fit, in place of any that it has.
pub fn Board.rebook(edit self, index: Size, take plan: List<Run>) {
  claim same_problem(self, old self) and @plans == (old @plans).with_item_at(index, old plan)

  @unbook(index)
  if not plan.is_empty() and not @book(index, plan) { panic("a task fits where it had room") }
}

fn is_valid(plan: [Run], task: Task, from: Interval, until: Interval) -> Bool {
  claim result
    == (does_work(plan, task.parts, task.charge, until) and every run in plan { run.start >= from })
  claim if result {
    every at: Int { from <= at < until or total_draw(plan, at) == 0 }
  }

  is_right_work = if task.charge is some(charge) {
    charge.accepts(plan)
  } else {
    plan.size == task.parts.size and every i, run in plan { run.profile == task.parts[i] }
  }

  is_right_work
    and plan.all(run => from <= run.start and run.end() <= until)
    and every i in 1..plan.size { plan[i - 1].end() <= plan[i].start }
}
