// Parses a line into a request. README.md lists the commands.
import time
import ./charges { ChargeRequest }
import ./jobs { Mode, Work }
import ./rejection { Rejection }
import ./units { horizon, Interval, interval_minutes, intervals_per_hour, Name, Profile, Watts }

const max_watt_hours = 1_000_000

pub type Request = query(Query) | command(Command)

pub type Query = limit | jobs | plan(Name) | report

pub type Command =
  | set_limit(Watts)
  | forecast(start: Interval, profile: Profile)
  | queue(name: Name, deadline: Interval, work: Work)
  | set_deadline(name: Name, deadline: Interval)
  | set_charge(name: Name, charge: ChargeRequest)
  | cancel(Name)
  | ask(Name)
  | confirm_start(name: Name, start: Interval)
  | complete(Name)

pub fn parse(line: [u8]) -> Request {
  text = line.utf8() else fail Rejection.unknown_command
  words = text.words().list()
  match words {
    ["LIMIT"] => :query(:limit)
    ["LIMIT", watts] => :command(:set_limit(parse_watts(watts)))
    ["FORECAST", start, ..] =>
      :command(:forecast(parse_interval_start(start), parse_profile(words[2..], horizon)))
    ["QUEUE", name, deadline, mode, ..] =>
      :command(:queue(parse_name(name), parse_deadline(deadline), parse_work(mode, words[4..])))
    ["DEADLINE", name, deadline] =>
      :command(:set_deadline(parse_name(name), parse_deadline(deadline)))
    ["CHARGE", name, ..] => :command(:set_charge(parse_name(name), parse_charge(words[2..])))
    ["CANCEL", name] => :command(:cancel(parse_name(name)))
    ["ASK", name] => :command(:ask(parse_name(name)))
    ["STARTED", name, start] =>
      :command(:confirm_start(parse_name(name), parse_interval_start(start)))
    ["DONE", name] => :command(:complete(parse_name(name)))
    ["JOBS"] => :query(:jobs)
    ["PLAN", name] => :query(:plan(parse_name(name)))
    ["REPORT"] => :query(:report)
    [word, ..] if is_command(word) => fail Rejection.bad_arguments
    else => fail Rejection.unknown_command
  }
}

fn is_command(word: Str) -> Bool {
  word is "LIMIT" | "FORECAST" | "QUEUE" | "DEADLINE" | "CANCEL" | "JOBS" | "PLAN" | "ASK"
    | "STARTED" | "DONE" | "REPORT" | "CHARGE"
}

fn parse_name(word: Str) -> Name { Name.of(word) else fail Rejection.bad_name }

fn parse_work(mode: Str, values: [Str]) -> Work {
  if mode == "flexible" { return :flexible(parse_charge(values)) }
  :fixed(parse_mode(mode), parse_profile(values, jobs.max_length))
}

fn parse_charge(values: [Str]) -> ChargeRequest {
  [energy_word, least_word, most_word] = values else fail Rejection.bad_arguments
  watt_hours = energy_word.parse_digits(10) else fail Rejection.bad_energy
  if not (1 <= watt_hours <= max_watt_hours) { fail Rejection.bad_energy }

  (least, most) = (parse_watts(least_word), parse_watts(most_word))
  if not (1 <= least <= most) { fail Rejection.bad_watts }

  total_energy = watt_hours * intervals_per_hour
  if total_energy > most * jobs.max_length { fail Rejection.too_long }
  ChargeRequest { total_energy, least, most }
}

fn parse_mode(word: Str) -> Mode { Mode.from_name(word) else fail Rejection.bad_arguments }

fn parse_watts(word: Str) -> Watts {
  number = word.parse_digits(10) else fail Rejection.bad_watts
  Watts.of(number) else fail Rejection.bad_watts
}

fn parse_time(word: Str) -> Moment { time.parse(word) else fail Rejection.bad_time }

// This rounds down, so that a job is never planned to end after the time that was given.
fn parse_deadline(word: Str) -> Interval { units.interval_at(parse_time(word)) }

fn parse_interval_start(word: Str) -> Interval {
  moment = parse_time(word)
  interval = units.interval_at(moment)
  if units.start_of(interval) != moment { fail Rejection.bad_time }
  interval
}

// Each step is like 2000x15, which is 2,000 W for 15 minutes.
fn parse_profile(steps: [Str], max_intervals: Size) -> Profile {
  if steps.is_empty() { fail Rejection.bad_arguments }

  var profile = List<Watts>()
  for step in steps {
    (watts, rest) = step.cut('x')
    minutes = rest?.parse_digits(10) else fail Rejection.bad_step
    if minutes == 0 or minutes % interval_minutes != 0 { fail Rejection.bad_step }

    intervals = minutes / interval_minutes
    if intervals > max_intervals - profile.size { fail Rejection.too_long }
    profile.grow_by(intervals, parse_watts(watts))
  }

  profile
}
