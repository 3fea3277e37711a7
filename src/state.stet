// The saved household, and the only ways to read and change it.
import server/rules
import server/saved_state
import server/store
import ./household { Household }
import ./rejection { Rejection }

// The household is one value and not a table of jobs, since a replan reads and may move them all.
pub type State { household: Household = Household() }

pub State is store.Tables

pub State is saved_state.Stored {
  // Household's methods keep its rules.
  fn rules(_before: State, _after: State, edit _tx: saved_state.Tx) {}
}

pub const database = saved_state.Database<State>.new()

// Returns the household as it stands now. This saves nothing, so it works when the disk is full.
pub fn current() -> Household {
  var home = database.state().household
  home.advance(Clock.now())
  home
}

// Returns once the edits are on disk. If `apply` fails, they're discarded.
pub fn change<T: Copy + Owned>(
  apply: pure fn(edit Household) -> T fails Rejection uses nothing,
) -> T {
  database.change(rules.no_caller(), (state, tx) => {
    state.household.advance(tx.now)
    apply(edit state.household)
  })
}
