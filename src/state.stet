// The saved household, and the only ways to read and change it.
import tasks
import server/rules
import server/saved_state
import server/store
import ./catching_up { CatchUp }
import ./household { Household }
import ./rejection { Rejection }
import ./units

// The household is one value and not a table of jobs, since a replan reads and may move them all.
pub type State { household: Household = Household() }

pub State is store.Tables

pub State is saved_state.Stored {
  // Household's methods keep its rules.
  fn rules(_before: State, _after: State, edit _tx: saved_state.Tx) {}
}

pub const database = saved_state.Database<State>.new()

// Returns the household as it stands now. This saves nothing, so it works when the disk is full.
pub fn current() -> Frozen<Household> {
  CatchUp.remembered(database.state().household, Clock.now()).home
}

// Returns once the edits are on disk. If `apply` fails, they're discarded.
pub fn change<T: Copy + Owned>(
  apply: pure fn(edit Household) -> T fails Rejection uses nothing,
) -> T {
  // Catch up before the change, since nothing can be remembered from inside it. A change that's
  // refused or can't be saved would otherwise throw its replan away.
  caught_up = CatchUp.remembered(database.state().household, Clock.now())
  database.change(rules.no_caller(), (state, tx) => {
    // That's stale if another change was saved, or the clock moved on, while this one waited.
    var home = caught_up.reuse_or_redo(state.household, tx.now)
    value = apply(edit home)
    log_newly_unplaced(state.household, home, edit tx)

    // Most calls are from appliances that are told to wait, and those needn't wear out the disk.
    if home == state.household { tx.rollback() } else { state.household = home }
    value
  })
}

fn log_newly_unplaced(before: Household, after: Household, edit tx: saved_state.Tx) {
  for job in after.jobs {
    if job.has_unplaced_work()
        and not before.jobs.any(was => was.name == job.name and was.has_unplaced_work()) {
      tx.log_after_commit("the job {job.name} doesn't fit before its deadline, and is being kept")
    }
  }
}

// Saves a replan as each interval begins, so that a job's trouble is logged even if nobody calls.
pub fn keep_up_to_date() {
  while tasks.sleep(time_to_next_interval(Clock.now())) is :woke {
    if database.state().household.jobs.is_empty() { continue }
    change(_ => {}) catch e { Log.line("can't save the new plan: {e}") }
  }
}

fn time_to_next_interval(now: Moment) -> Duration {
  units.start_of(units.interval_at(now) + 1) - now
}
