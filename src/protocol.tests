test "steps become a power for each interval" {
  expect parse("FORECAST 1970-01-01T02:00:00+01:00 300x10 0x5 20x5")
    == :command(:forecast(12, [300, 300, 0, 20]))
}

test "a step lasts a whole number of intervals" {
  step = each("300", "300x", "300x0", "300x7", "300x-5", "300x5x5", "300x99999999999999999999")
  expect parse("FORECAST 1970-01-01T01:00:00Z {step}") fails :bad_step
}

expect parse("FORECAST 1970-01-01T01:00:00Z") fails :bad_arguments
expect parse("FORECAST 1970-01-01T01:00:01Z 300x5") fails :bad_time
expect parse("FORECAST noon 300x5") fails :bad_time
expect parse("FORECAST 1970-01-01T01:00:00Z 1000001x5") fails :bad_watts
expect parse("FORECAST 1970-01-01T01:00:00Z 1x10080") is :command(_)
expect parse("FORECAST 1970-01-01T01:00:00Z 1x10080 1x5") fails :too_long
expect parse("FORECAST 1970-01-01T01:00:00Z 1x5 1x9223372036854775805") fails :too_long

expect parse("QUEUE car 1970-01-01T01:04:59Z pausable 7x5")
  == :command(:queue("car", 12, :fixed(:pausable, [7])))

type StepLength = Int where 1 <= it <= 12
type Steps = List<(Watts, StepLength)> where it.size < 48  // With one more, they can last two days.

test "a job is read as it was sent" (mode: Mode, first: (Watts, StepLength), more: Steps) {
  var line = "QUEUE car 1970-01-01T01:04:59Z {mode.name}", profile = List<Watts>()
  for (watts, length) in [first] + more {
    line.add(" {watts}x{length * 5}")
    for _ in 0..length { profile.push(watts) }
  }

  expect parse(line) == :command(:queue("car", 12, :fixed(mode, profile)))
}

expect parse([0xff]) fails :unknown_command
expect parse("QUEUE Car 1970-01-01T01:00:00Z pausable 7x5") fails :bad_name
expect parse("QUEUE car 1970-01-01T01:00:00Z sometimes 7x5") fails :bad_arguments
expect parse("QUEUE car 1970-01-01T01:00:00Z pausable") fails :bad_arguments
expect parse("QUEUE car 1970-01-01T01:00:00Z pausable 7x2885") fails :too_long
expect parse("CANCEL") fails :bad_arguments

fn parse_flexible(values: Str) -> Request {
  parse("QUEUE car 1970-01-01T01:00:00Z flexible {values}")
}

const nine_kwh = ChargeRequest { total_energy: 108_000, least: 1400, most: 7200 }

expect parse_flexible("9000 1400 7200") == :command(:queue("car", 12, :flexible(nine_kwh)))

test "a flexible job may ask for anything up to the limits" {
  expect parse_flexible(each("1 1 1", "48000 1000 1000", "1000000 1000000 1000000")) is :command(_)
}

test "a flexible job is refused for the first thing that's wrong with it" {
  for values in ["", "9000 1400", "0 0", "9000 1400 7200 1", "2000x30"] {
    expect parse_flexible(values) fails :bad_arguments
  }

  for energy in ["0", "1000001", "-1", "+1", "1.5", "99999999999999999999"] {
    expect parse_flexible("{energy} {each("1400 7200", "0 x")}") fails :bad_energy
  }

  for powers in ["0 7200", "0 0", "7200 1400", "2 1", "x 1", "1 -1", "1 1000001"] {
    expect parse_flexible("9000 {powers}") fails :bad_watts
  }

  expect parse_flexible("48001 1000 1000") fails :too_long
}

expect parse("CHARGE car 9000 1400 7200") == :command(:set_charge("car", nine_kwh))

expect parse("CHARGE") fails :bad_arguments

fn rejection_of(line: Str) -> Rejection? {
  _ = parse(line) catch e { return e }
  none
}

test "a new charge is checked as a new flexible job is" {
  name = each("car", "Car")
  energy = each("", "0", "48000", "48001", "1000001")
  values = "{energy} {each("", "0", "1000", "1001")} {each("", "x", "1000", "1000 1")}"
  expect rejection_of("CHARGE {name} {values}")
    == rejection_of("QUEUE {name} 1970-01-01T01:00:00Z flexible {values}")
}
