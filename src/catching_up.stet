// Brings the saved household up to the clock. Until an interval's first change is saved, that takes
// a replan, so the latest result is remembered and requests share it.
import ./household { Household }
import ./schedule { Now }

// A saved household, and the same one as it stands at some moment.
pub type CatchUp { saved: Household = Household(), pub readonly home: Household = Household() }

// Of a moment, advancing looks only at its `Now`, which changes twice in each interval.
fn CatchUp.is_for(self, saved: Household, moment: Moment) -> Bool {
  @home.now == Now(moment) and @saved == saved
}

// Returns the saved household as it stands at this moment. It replans only if this one won't do.
pub fn CatchUp.advanced(self, saved: Household, moment: Moment) -> Household {
  if @is_for(saved, moment) { return @home }

  var home = copy saved
  home.advance(moment)
  home
}

type Memory { latest: Frozen<CatchUp> = Frozen.of(CatchUp {}) }

fn Memory.get(self) -> Frozen<CatchUp> { @latest }

fn Memory.set(edit self, take latest: Frozen<CatchUp>) { @latest = latest }

shared port Latest = Memory { get, set }

default Latest = Memory {}

// This doesn't wait, so no other request can begin the same replan before it's remembered.
pub fn catch_up(saved: Household, moment: Moment) -> Frozen<CatchUp> {
  latest = Latest.get()
  if latest.is_for(saved, moment) { return latest }

  Latest.set(Frozen.of(CatchUp { saved, home: latest.advanced(saved, moment) }))
  Latest.get()
}
