import random

// The job draws 14 to 72 W, and nothing else is in its way.
fn powers_for(energy: Int, sun: [Int]) -> List<Int>? {
  cheapest(sun.map(watts => Slot { room: 72, free: min(watts, 72) }), 14, energy)
}

test "the first sun is taken, at whatever power it gives" {
  expect powers_for(130, [0, 20, 90, 0, 50, 50]) == [0, 20, 72, 0, 38, 0]
}

test "what the sun doesn't cover is bought as late as it can be" {
  expect powers_for(130, [30, 0, 0, 0]) == [30, 0, 28, 72]
  expect powers_for(150, [0, 30, 30, 30]) == [0, 30, 48, 72]
}

test "a remainder that's under the least power borrows from its neighbor" {
  expect powers_for(61, [30, 30, 30]) == [30, 17, 14]
  expect powers_for(73, [0, 0, 0]) == [0, 14, 59]
}

test "a small remainder is bought on top of the sun, if a run of its own would buy more" {
  expect powers_for(61, [30, 30, 0, 0]) == [30, 31, 0, 0]
}

test "sun that's weaker than the least power is topped up, the strongest first" {
  expect powers_for(28, [10, 12, 10, 10, 0]) == [0, 14, 0, 14, 0]
}

test "the energy is exact if any sun allows that, and otherwise a little over" {
  expect powers_for(30, [14, 14, 14, 16, 50]) == [14, 0, 0, 16, 0]
  expect powers_for(30, [14, 14, 14, 14, 14]) == [14, 14, 14, 0, 0]
  expect powers_for(1, [0, 0]) == [0, 14]
}

// ## A comparison with trying every plan

// The least that any powers buy, and then draw, if they reach the energy.
fn least_waste(slots: [Slot], least: Int, energy: Int) -> (Int, Int)? {
  slot = slots.first() else return if energy <= 0 { (0, 0) } else { none }
  var best = least_waste(slots[1..], least, energy)
  for watts in least..=slot.room {
    (bought, drawn) = least_waste(slots[1..], least, energy - watts) else continue
    found = (bought + max(watts - slot.free, 0), drawn + watts)
    if best.map(other => found < other) else true { best = found }
  }

  best
}

test "no powers buy less, or come nearer the energy for the same price" {
  var rng = random.new(each(0..1500))
  (least, is_crowded) = (1 + rng.below(5), each(false, true))
  most = least + rng.below(4)
  slots = List.filled_by(1 + rng.below(5), i => {
    room = if is_crowded { least + rng.below(most - least + 1) } else { most }
    if i > 0 and rng.below(6) == 0 { return Slot { room: 0, free: 0 } }
    Slot { room, free: min(rng.below(most + 2), room) * min(rng.below(4), 1) }
  })

  energy = 1 + rng.below(slots.sum(slot => slot.room))
  powers = cheapest(slots, least, energy) else panic("there's room")
  var bought = 0
  for i, watts in powers {
    expect watts == 0 or least <= watts <= slots[i].room
    bought += max(watts - slots[i].free, 0)
  }

  expect energy <= powers.sum() < energy + least
  expect (bought, powers.sum()) == least_waste(slots, least, energy)
}
