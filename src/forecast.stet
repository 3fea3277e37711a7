// The solar power that's expected to be spare in each interval.
import server/store
import ./rejection { Rejection }
import ./units { horizon, Interval, Profile, Watts }

pub type Forecast { watts: Map<Interval, Watts> = Map() }

pub Forecast is store.Row

pub fn Forecast.new() -> Forecast { Forecast {} }

// No sun is counted on where nothing has been forecast.
pub spec fn sun_at(forecast: Forecast, at: Int) -> Int { forecast.watts.get(at) else 0 }

// Whether `after` has the profile from `start` on, and is otherwise as before, for the coming week.
pub spec fn is_updated(
  before: Forecast,
  after: Forecast,
  now: Interval,
  start: Interval,
  profile: [Watts],
) -> Bool {
  every at: Int {
    if now <= at <= now + horizon {
      sun_at(after, at)
        == if start <= at < start + profile.size { profile[at - start] } else { sun_at(before, at) }
    }
  }
}

pub fn Forecast.window(self, first: Interval, size: Size) -> Profile {
  claim result.size == size
  claim every at: Int {
    if first <= at < first + size { result[at - first] == sun_at(self, at) }
  }

  List.filled_by(size, i => @watts.get(first + i) else 0)
}

// Replaces just the intervals that `profile` covers, so that a passing cloud can be sent by itself.
pub fn Forecast.update(edit self, now: Interval, start: Interval, profile: [Watts]) {
  claim succeeds == (start + profile.size <= now + 1 + horizon)
  claim if succeeds {
    is_updated(old self, self, now, start, profile)
  } else {
    identical(self, old self)
  }

  if start + profile.size - 1 > now + horizon { fail Rejection.too_far }
  for offset, watts in profile { @watts[start + offset] = watts }

  @watts.retain((interval, _) => now <= interval <= now + horizon)
}

// The energy that a load needs beyond the sun's, in watt-intervals. Sun that goes unused in one
// interval is no help in another.
pub fn grid_energy(load: [Int], sun: [Watts]) -> Int {
  require load.size == sun.size
  claim result == range_list(0, load.size).sum(i => max(load[i] - sun[i], 0))

  var total = 0
  for i, watts in load { total += max(watts - sun[i], 0) }

  total
}

expect grid_energy([5, 5, 0], [2, 9, 9]) == 3

test "an update keeps the intervals around it, and forgets the past" {
  var forecast = Forecast()
  forecast.update(10, 10, [100, 200, 300, 400])
  forecast.update(11, 12, [5])
  expect forecast.window(10, 5) == [0, 200, 5, 400, 0]
}

test "a forecast may reach to the horizon and no further" {
  var forecast = Forecast()
  forecast.update(10, 10 + horizon, [100])
  expect forecast.update(10, 10 + horizon, [7, 7]) fails :too_far
  expect forecast.window(10 + horizon, 2) == [100, 0]
}
