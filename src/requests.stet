// Carries out requests, and words their replies. Nothing here waits or reads the clock.
import ./household { Household }
import ./protocol { Command, Query }

pub fn run(edit home: Household, command: Command) -> Text {
  match command {
    :set_limit(limit) => {
      home.set_limit(limit)
      "OK"
    }
    :forecast(start, profile) => {
      home.update_forecast(start, profile)
      "OK"
    }
  }
}

pub fn answer(home: Household, query: Query) -> Text {
  match query {
    :limit => "OK {home.limit}"
  }
}
