// The saved household, and the only ways to read and change it.
import server/rules
import server/saved_state
import server/store
import ./household { Household }
import ./rejection { Rejection }

// The household is one value and not a table of jobs, since a replan reads and may move them all.
pub type State { household: Household = Household() }

pub State is store.Tables

pub State is saved_state.Stored {
  // Household's methods keep its rules.
  fn rules(_before: State, _after: State, edit _tx: saved_state.Tx) {}
}

pub const database = saved_state.Database<State>.new()

pub fn current() -> Household { database.state().household }

// Returns once the edits are on disk. If `apply` fails, they're discarded.
pub fn change<T: Copy + Owned>(
  apply: pure fn(edit Household) -> T fails Rejection uses nothing,
) -> T {
  database.change(rules.no_caller(), (state, _) => apply(edit state.household))
}
