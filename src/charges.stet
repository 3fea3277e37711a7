// A flexible job asks for an amount of energy, and leaves its times and powers to the planner.
import server/store
import ./runs { energy_of, Run }
import ./units { interval_minutes, Watts }

// The longest that a flexible job keeps one power without asking again, in intervals.
pub const max_run_length = 15 / interval_minutes

// What a QUEUE or a CHARGE asks for, over the whole job. Energy is in watt-intervals.
pub data ChargeRequest { total_energy: Int, least: Watts, most: Watts }
  where total_energy > 0 and 1 <= least <= most

// What's left of a request for the planner to place.
pub data Charge {
  // The total, less the started and offered runs. It's below zero if they're over the total, so
  // that an offer that lapses gives back only what's still wanted.
  unreleased_energy: Int,
  least: Watts,
  most: Watts,
} where 1 <= least <= most

pub Charge is store.Row { unreleased_energy as "energy" }

pub fn ChargeRequest.left_after(self, released_energy: Int) -> Charge {
  Charge { unreleased_energy: @total_energy - released_energy, least: @least, most: @most }
}

// The most that it can draw of this much power.
pub fn Charge.usable(self, watts: Int) -> Int {
  if watts < @least { 0 } else { min(watts, @most) }
}

// Whether the run has the shape of a flexible job's: it has one power, and lasts 5 to 15 minutes.
pub spec fn is_charging_run(run: Run) -> Bool {
  1 <= run.profile.size <= 3 and every watts in run.profile { watts == run.profile[0] }
}

// Whether it also has a power that this charger can draw.
pub spec fn is_charging_run_in_range(run: Run, charge: Charge) -> Bool {
  is_charging_run(run) and every watts in run.profile { charge.least <= watts <= charge.most }
}

// Whether the charger can draw each run, and any excess is less than an interval at its least.
pub spec fn is_charged_by(charge: Charge, plan: [Run]) -> Bool {
  (every run in plan { is_charging_run_in_range(run, charge) })
    and energy_of(plan) < charge.unreleased_energy + charge.least
}

// Even the smallest run is too much for a charge that needs no more energy.
pub proof fn plan_needs_energy(charge: Charge, plan: [Run]) {
  claim if is_charged_by(charge, plan) and plan.size > 0 { charge.unreleased_energy > 0 }
}

pub fn Charge.accepts(self, plan: [Run]) -> Bool {
  claim result == is_charged_by(self, plan)

  plan.all(run => @can_draw(run)) and runs.energy(plan) < @unreleased_energy + @least
}

pub fn Charge.can_draw(self, run: Run) -> Bool {
  claim result == is_charging_run_in_range(run, self)

  first = run.profile.first() else return false
  run.profile.size <= max_run_length
    and @least <= first <= @most
    and run.profile.all(watts => watts == first)
}
