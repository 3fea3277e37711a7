// Finds runs for one flexible task on a board, leaving the other tasks where they are.
import ./board { Board, Task }
import ./charges { Charge, max_run_length }
import ./draws { Slot }
import ./placement { margin }
import ./runs { Run }
import ./units { Interval, Watts }

// The most that the task could draw in each interval of the board.
pub fn rooms_of(board: Board, task: Task) -> List<Int> {
  List.filled_by(board.load.size, i => task.usable(board.first + i, board.limit - board.load[i]))
}

// The most energy that there's room for.
pub fn capacity(board: Board, task: Task) -> Int { rooms_of(board, task).sum() }

fn charge_of(task: Task) -> Charge { task.charge else panic("the task is flexible") }

// The energy that a plan needs, if it's to leave no more than this much out.
pub fn energy_for(task: Task, shortfall: Int) -> Int {
  charge_of(task).unreleased_energy - shortfall
}

// Returns the plan for this much energy that ends first, or none if there's no room for it all.
pub fn soonest(board: Board, task: Task, energy: Int) -> List<Run>? {
  slots = rooms_of(board, task).map(room => Slot { room, free: room })
  cut_into_runs(board.first, try draws.cheapest(slots, charge_of(task).least, energy))
}

// Returns the plan that leaves the most of the task's margin, and then buys the least. `sun` has an
// item for each interval on the board.
pub fn cheapest(board: Board, sun: [Watts], task: Task, energy: Int) -> List<Run>? {
  var slots = List<Slot>(), total = 0
  for i, room in rooms_of(board, task) {
    if total >= energy and board.first + i >= task.deadline - margin { break }
    slots.push(Slot { room, free: (sun[i] - board.load[i]).clamp(0, room) })
    total += room
  }

  cut_into_runs(board.first, try draws.cheapest(slots, charge_of(task).least, energy))
}

// Returns the plan that takes the least from what another flexible task could draw. Of those, it's
// the latest, which leaves the early room to tasks that are due sooner.
pub fn aside_for(board: Board, task: Task, energy: Int, other: Task) -> List<Run>? {
  (rooms, theirs) = (rooms_of(board, task), rooms_of(board, other))

  // Power is free if the other can't use it. Where it can, try to leave it at least its least.
  var slots = List.filled_by(rooms.size, i => {
    if theirs[i] == 0 { return Slot { room: rooms[i], free: rooms[i] } }
    left = board.limit - board.load[i]
    room = task.usable(board.first + i, left - charge_of(other).least)
    Slot { room, free: min(left - theirs[i], room) }
  })

  // If that's not enough, take over as few intervals as possible, and fill those.
  var total = slots.sum(slot => slot.room), by_gain = List.filled_by(rooms.size, i => Size(i))
  by_gain.sort_by_int(i => slots[i].room - rooms[i])
  for i in by_gain {
    if total >= energy { break }
    total += rooms[i] - slots[i].room
    slots[i] = Slot { room: rooms[i], free: rooms[i] }
  }

  backward = try draws.cheapest(slots.reversed(), charge_of(task).least, energy)
  cut_into_runs(board.first, backward.reversed())
}

// Returns a plan that uses what's `left`. If that's too little, it takes more where that costs
// least at these prices. Both have an item for each interval on the board.
pub fn bid(board: Board, task: Task, energy: Int, left: [Int], prices: [Int]) -> List<Run>? {
  (rooms, least) = (rooms_of(board, task), charge_of(task).least)
  var slots = List.filled_by(rooms.size, i => {
    Slot { room: task.usable(board.first + i, left[i]), free: left[i].clamp(0, rooms[i]) }
  })

  // Rank the intervals as if each were the only one taken, and then take them until it has enough.
  var lacking = energy - slots.sum(slot => slot.room)
  var by_price =
    List.filled_by(rooms.size, i => Size(i)).filter(i => lacking > 0 and slots[i].room < rooms[i])
  by_price.sort_by_int(i => {
    price_of_gain(slots[i], room_to_gain(slots[i], lacking, least, rooms[i]), prices[i])
  })

  for i in by_price {
    if lacking <= 0 { break }
    gain = room_to_gain(slots[i], lacking, least, rooms[i])
    lacking -= gain
    slots[i].room += gain
  }

  for edit slot in slots { slot.free = min(slot.free, slot.room) }

  cut_into_runs(board.first, try draws.cheapest(slots, least, energy))
}

// The room to add to a slot. It's what the task lacks, as far as its range of power allows.
fn room_to_gain(slot: Slot, lacking: Int, least: Int, most: Int) -> Int {
  (slot.room + lacking).clamp(least, most) - slot.room
}

// What 100 W of that gain costs. Only the power that's over what's left is paid for. So what's left
// under the task's least, though it's no use by itself, makes an interval cheaper to take.
fn price_of_gain(slot: Slot, gain: Int, price: Int) -> Int {
  percent_paid_for = 100 * (slot.room + gain - slot.free) / gain
  price * percent_paid_for
}

// `powers` has an item for each interval from `first` on.
fn cut_into_runs(first: Interval, powers: [Int]) -> List<Run> {
  var plan = List<Run>(), start = first
  for stretch in powers.chunks_by(watts => watts) {
    for piece in stretch.chunks(max_run_length) {
      if piece[0] > 0 {
        plan.push(Run { start, profile: piece.map(watts => Watts(watts)) })
      }

      start += piece.size
    }
  }

  plan
}
