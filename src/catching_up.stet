// Brings the saved household up to the clock. Until an interval's first change is saved, that takes
// a replan, so the last catch-up is remembered and requests share it.
import ./household { Household }
import ./schedule { Now }

// A saved household, and the same one as it stands at some moment. Both are frozen, so handing this
// to a request copies neither.
pub type CatchUp {
  saved: Frozen<Household> = Frozen.of(Household()),
  pub readonly home: Frozen<Household> = Frozen.of(Household()),
}

// Returns the catch-up for this household and moment, and remembers it. This doesn't wait, so no
// other request can begin the same replan meanwhile.
pub fn CatchUp.remembered(saved: Household, moment: Moment) -> CatchUp {
  last = LastCatchUp.get()
  if last.is_for(saved, moment) { return last }

  home = last.reuse_or_redo(saved, moment)
  LastCatchUp.set(CatchUp { saved: Frozen.of(saved), home: Frozen.of(home) })
  LastCatchUp.get()
}

// Returns the saved household as it stands at this moment.
pub fn CatchUp.reuse_or_redo(self, saved: Household, moment: Moment) -> Household {
  if @is_for(saved, moment) { return @home }

  var home = copy saved
  home.advance(moment)
  home
}

// Of a moment, advancing looks only at its `Now`, which changes twice in each interval.
fn CatchUp.is_for(self, saved: Household, moment: Moment) -> Bool {
  @home.now == Now(moment) and @saved.value == saved
}

// The replan is done outside this port, since a panic inside it would end the whole server.
shared port LastCatchUp = CatchUp { get, set }

default LastCatchUp = CatchUp {}

fn CatchUp.get(self) -> CatchUp { self }

fn CatchUp.set(edit self, take other: CatchUp) { self = other }
