// Chooses what a flexible job draws in each interval, so as to buy as little as it can.
//
// Once the intervals are chosen, their best powers are plain. So the search is for the intervals,
// and it's the job's least power that makes that hard, since each one that's used draws that much.

// What one interval offers a job, in watts.
pub data Slot {
  room: Int,  // The most that it may draw. That's 0, or else no less than its least.
  free: Int,  // How much of the room costs nothing.
}

// Returns a power for each slot. It takes what's free as early as it can, and buys as late as it
// can. The powers add up to `energy`, unless a little more is cheaper or all that's possible. It
// returns none if there's no room for that much.
pub fn cheapest(slots: [Slot], least: Int, energy: Int) -> List<Int>? {
  if energy > slots.sum(slot => slot.room) { return none }

  order = by_preference(slots, least)
  count = count_needed(slots, order, least, energy)
  var best = fill(slots, order[..count], least, energy)
  if waste(slots, best) == (max(energy - slots.sum(slot => slot.free), 0), energy) { return best }

  // The last slot's least power is more than was left to draw, so try doing with one slot fewer.
  for weights in [slots.map(slot => slot.free), slots.map(slot => slot.room)] {
    fewer = exchange(order, count - 1, weights, energy) else continue
    other = fill(slots, fewer, least, energy)
    if waste(slots, other) < waste(slots, best) { best = other }
  }

  best
}

// What's bought, and then what's drawn in all. Lower is better.
fn waste(slots: [Slot], powers: [Int]) -> (Int, Int) {
  var bought = 0
  for i, watts in powers { bought += max(watts - slots[i].free, 0) }

  (bought, powers.sum())
}

// The slots that have room. Those that can run for free come first, from the earliest on. The
// others follow by how much is free, and then from the latest back.
fn by_preference(slots: [Slot], least: Int) -> List<Size> {
  usable = List.filled_by(slots.size, i => Size(i)).filter(i => slots[i].room > 0)
  var others = usable.filter(i => slots[i].free < least).reversed()
  others.sort_by_int(i => -slots[i].free)
  usable.filter(i => slots[i].free >= least) + others
}

// How many slots it takes, in this order, to reach the energy.
fn count_needed(slots: [Slot], order: [Size], least: Int, energy: Int) -> Size {
  var count = 0, total = 0
  while total < energy and order.get(count) is some(i) and slots[i].free > 0 {
    total += max(slots[i].free, least)
    count += 1
  }

  // The rest is bought from the end back, in new slots or on top of what's free.
  for slot in reverse slots {
    if total >= energy { break }
    if slot.free > 0 {
      total += slot.room - max(slot.free, least)
    } else if slot.room > 0 {
      total += slot.room
      count += 1
    }
  }

  count
}

// The best powers that use just these slots.
fn fill(slots: [Slot], chosen: [Size], least: Int, energy: Int) -> List<Int> {
  var powers = List.filled(slots.size, 0), left = energy - chosen.size * least
  for i in chosen { powers[i] = least }
  for i, slot in slots { raise(edit powers[i], slot.free, edit left) }
  for i, slot in reverse slots { raise(edit powers[i], slot.room, edit left) }

  powers
}

fn raise(edit watts: Int, ceiling: Int, edit left: Int) {
  added = min(ceiling - watts, left)
  if watts == 0 or added <= 0 { return }

  watts += added
  left -= added
}

// Returns `count` slots whose weights add up to at least `wanted`, or none if no such slots do. It
// starts with the first in the order, and swaps the lightest of them for heavier ones.
fn exchange(order: [Size], count: Size, weights: [Int], wanted: Int) -> List<Size>? {
  var chosen = copy order[..count], gap = wanted - chosen.sum(i => weights[i])
  if gap <= 0 { return chosen }

  ranks = List.filled_by(order.size, rank => Size(rank))
  by_rank = order.map(i => weights[i])
  var lightest = ranks[..count].reversed(), heaviest = copy ranks[count..]
  lightest.sort_by_int(rank => by_rank[rank])
  heaviest.sort_by_int(rank => -by_rank[rank])

  for n in 0..min(lightest.size, heaviest.size) {
    gain = by_rank[heaviest[n]] - by_rank[lightest[n]]
    if gain < gap {
      chosen[lightest[n]] = order[heaviest[n]]
      gap -= gain
      continue
    }

    // One more swap is enough, so make the one that strays least from the order.
    dropped = try lightest[n..].filter(rank => by_rank[heaviest[n]] - by_rank[rank] >= gap).max()
    added = try heaviest[n..].filter(rank => by_rank[rank] - by_rank[dropped] >= gap).min()
    chosen[dropped] = order[added]
    return chosen
  }

  none
}
