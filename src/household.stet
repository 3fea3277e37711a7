// Everything that the server knows about the household, and each way in which that can change.
import server/store
import ./forecast { Forecast }
import ./units { Interval, Watts }

pub type Household {
  pub readonly limit: Watts = 0,  // Nothing may draw power until the controller sets this.
  pub readonly forecast: Forecast = Forecast(),
  pub readonly now: Interval = 0,
}

pub Household is store.Row

pub fn Household.new() -> Household { Household {} }

// Brings the household up to this moment. Call it before anything else.
pub fn Household.advance(edit self, moment: Moment) { @now = units.interval_at(moment) }

pub fn Household.set_limit(edit self, limit: Watts) { @limit = limit }

pub fn Household.update_forecast(edit self, start: Interval, profile: [Watts]) {
  @forecast.update(@now, start, profile)
}
