// Parses a line into a request. README.md lists the commands.
import time
import ./rejection { Rejection }
import ./units { horizon, Interval, interval_minutes, Profile, Watts }

pub type Request = query(Query) | command(Command)

pub type Query = | limit

pub type Command = set_limit(Watts) | forecast(start: Interval, profile: Profile)

pub fn parse(line: [u8]) -> Request {
  text = line.utf8() else fail Rejection.unknown_command
  words = text.words().list()
  match words {
    ["LIMIT"] => :query(:limit)
    ["LIMIT", watts] => :command(:set_limit(parse_watts(watts)))
    ["FORECAST", start, ..] =>
      :command(:forecast(parse_interval_start(start), parse_profile(words[2..], horizon)))
    [word, ..] if is_command(word) => fail Rejection.bad_arguments
    else => fail Rejection.unknown_command
  }
}

fn is_command(word: Str) -> Bool { word is "LIMIT" | "FORECAST" }

fn parse_watts(word: Str) -> Watts {
  number = word.parse_digits(10) else fail Rejection.bad_watts
  Watts.of(number) else fail Rejection.bad_watts
}

fn parse_time(word: Str) -> Moment { time.parse(word) else fail Rejection.bad_time }

fn parse_interval_start(word: Str) -> Interval {
  moment = parse_time(word)
  interval = units.interval_at(moment)
  if units.start_of(interval) != moment { fail Rejection.bad_time }
  interval
}

// Each step is like 2000x15, which is 2,000 W for 15 minutes.
fn parse_profile(steps: [Str], max_intervals: Size) -> Profile {
  if steps.is_empty() { fail Rejection.bad_arguments }

  var profile = List<Watts>()
  for step in steps {
    (watts, rest) = step.cut('x')
    minutes = rest?.parse_digits(10) else fail Rejection.bad_step
    if minutes == 0 or minutes % interval_minutes != 0 { fail Rejection.bad_step }

    intervals = minutes / interval_minutes
    if intervals > max_intervals - profile.size { fail Rejection.too_long }
    profile.grow_by(intervals, parse_watts(watts))
  }

  profile
}
