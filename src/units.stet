// The quantities that the server works in. Their ranges are checked where they're read.

pub type Watts = Int where 0 <= it <= 1_000_000

// Time is planned in five-minute intervals, which are numbered from the start of 1970.
pub type Interval = Int

// Power over time, with one item for each interval.
pub type Profile = List<Watts>

// An appliance's name, which its job goes by too.
pub type Name = Text where is_name(it)

fn is_name(text: Str) -> Bool {
  1 <= text.size <= 64 and text.bytes.all(c => c is 'a'..='z' | '0'..='9' | '-' | '_')
}

pub const interval_minutes = 5
const interval_seconds = interval_minutes * 60

// Energy is counted in watt-intervals, and shown in watt-hours.
pub const intervals_per_hour = 60 / interval_minutes

// This rounds up, so that 0 means none at all.
pub fn watt_hours(watt_intervals: Int) -> Int { watt_intervals.ceil_div(intervals_per_hour) }

expect [0, 1, 12, 13].map(n => watt_hours(n)) == [0, 1, 1, 2]

// How many intervals the server looks ahead, after the current one. It's a week.
pub const horizon = 7 * 24 * 60 / interval_minutes

pub fn interval_at(moment: Moment) -> Interval { moment.seconds().floor_div(interval_seconds) }

pub fn start_of(interval: Interval) -> Moment { Moment.from_seconds(interval * interval_seconds) }

expect interval_at(start_of(7) + 299s) == 7 and interval_at(start_of(7) + 300s) == 8
expect interval_at(Moment.epoch() - 1ms) == -1
