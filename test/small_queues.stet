// Counts how often the planner leaves work out of small queues that are known to fit. Each is built
// around a plan that leaves little or no power unused, and is queued in every order.
//
// The argument is how many of each shape to try, which was 5000 for README.md's figures.
import random
import /src/charges { ChargeRequest }
import /src/household { Household }
import /src/jobs { Mode, Work }
import /src/units { Interval, Name, Profile, Watts }

data Shape { chargers: Size, others: Size }

const shapes = [
  Shape { chargers: 1, others: 1 },
  Shape { chargers: 2, others: 0 },
  Shape { chargers: 0, others: 3 },
  Shape { chargers: 1, others: 2 },
  Shape { chargers: 2, others: 1 },
  Shape { chargers: 3, others: 0 },
  Shape { chargers: 1, others: 3 },
  Shape { chargers: 2, others: 2 },
  Shape { chargers: 3, others: 2 },
]

data Chore { name: Name, deadline: Interval, work: Work }

data Queue { limit: Watts, sun: Profile, chores: List<Chore> }

fn pick(edit rng: random.Rng, choices: [Int]) -> Int { choices[rng.below(choices.size)] }

// Takes power from `left` for a job that isn't flexible. Returns none if that's too little.
fn plant_fixed(edit rng: random.Rng, edit left: List<Int>, name: Name) -> Chore? {
  length = 3 + rng.below(left.size / 2)
  (first, second) = (pick(edit rng, [2000, 3000, 3500, 4500]), pick(edit rng, [200, 1000, 2000]))
  change_at = if rng.below(2) == 0 { length } else { 1 + rng.below(length) }
  profile = List.filled_by(length, i => Watts(if i < change_at { first } else { second }))

  mode = Mode.all[rng.below(2)]
  var at = 1 + rng.below(left.size - length), trial = copy left
  for part in profile.chunks(if mode is :pausable { 3 } else { length }) {
    if mode is :pausable and rng.below(4) == 0 { at += rng.below(12) }
    for watts in part {
      if at >= trial.size or trial[at] < watts { return none }
      trial[at] -= watts
      at += 1
    }
  }

  left = trial
  Chore { name, deadline: at + pick(edit rng, [0, 2, 6, 18]), work: :fixed(mode, profile) }
}

// Takes power from `left` for a charger, in stretches. In each it draws nothing, some, or all that
// it can. The last one that's planted takes all that it can throughout.
fn plant_charger(edit rng: random.Rng, edit left: List<Int>, name: Name, is_last: Bool) -> Chore? {
  least = pick(edit rng, [1400, 1400, 4200])
  most = max(pick(edit rng, [3600, 7200, 7200, 11_000]), least)
  deadline = left.size - rng.below(left.size / 2)

  var energy = 0, wanted = most
  for at in 1..deadline {
    if not is_last and rng.below(8) == 0 {
      wanted = pick(edit rng, [0, least + rng.below(most - least + 1), most])
    }

    watts = min(wanted, left[at])
    if watts < least { continue }
    left[at] -= watts
    energy += watts
  }

  watt_hours = energy * pick(edit rng, [100, 99, 95]) / 100 / 12
  if watt_hours == 0 { return none }
  request = ChargeRequest { total_energy: 12 * watt_hours, least, most }
  Chore { name, deadline, work: :flexible(request) }
}

// The plan lasts two to twelve hours, from interval 1.
fn plant_queue(edit rng: random.Rng, shape: Shape) -> Queue? {
  limit = pick(edit rng, [6000, 7200, 9000, 11_000])
  var left = List.filled(25 + rng.below(121), limit), chores = List<Chore>()
  for n in 0..shape.others {
    chores.push(try plant_fixed(edit rng, edit left, "other-{n}"))
  }

  for n in 0..shape.chargers {
    chores.push(try plant_charger(edit rng, edit left, "car-{n}", n == shape.chargers - 1))
  }

  (dawn, strength) = (rng.below(left.size), pick(edit rng, [0, 0, 3000, 6000]))
  sun = List.filled_by(left.size, at => Watts(if at < dawn { 0 } else { strength }))
  Queue { limit, sun, chores }
}

// Whether everything has a place, once the chores have been added to this household in any order.
fn fits_in_every_order(home: Household, chores: [Chore]) -> Bool {
  if home.jobs.any(job => job.has_unplaced_work()) { return false }

  for i, chore in chores {
    var next = copy home
    next.queue(chore.name, chore.deadline, chore.work)

    // allow(deep-input): There's one level for each chore.
    if not fits_in_every_order(next, chores[..i] + chores[i + 1..]) { return false }
  }

  true
}

fn is_missed(shape: Shape, seed: Int) -> Bool {
  var rng = random.new(seed)
  loop {
    queue = plant_queue(edit rng, shape) else continue
    var home = Household()
    home.set_limit(queue.limit)
    home.update_forecast(0, queue.sun)
    return not fits_in_every_order(home, queue.chores)
  }
}

fn main() {
  count = Env.args().first()?.to_int() else 200
  var most_missed = 0
  for shape in shapes {
    missed = List.filled_by(count, seed => is_missed(shape, seed)).count(is_miss => is_miss)
    Log.line("{shape.chargers} chargers and {shape.others} others: missed {missed} of {count}")
    most_missed = max(most_missed, missed)
  }

  if most_missed > count / 200 {
    panic("over one in 200 queues of some shape had work left out")
  }
}
