// Everything that the server knows about the household, and each way in which that can change.
import server/store
import ./units { Watts }

pub type Household {
  pub readonly limit: Watts = 0,  // Nothing may draw power until the controller sets this.
}

pub Household is store.Row

pub fn Household.new() -> Household { Household {} }

pub fn Household.set_limit(edit self, limit: Watts) { @limit = limit }
