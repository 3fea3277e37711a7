import ./times
import ./units { Name, Watts }

// Sends a request at a time of day, and returns the reply.
fn Household.at(edit self, time_of_day: Str, request: Str) -> Text {
  @advance(times.moment_at(time_of_day))
  times.shorten(match protocol.parse(times.lengthen(request)) {
    :query(query) => answer(self, query)
    :command(command) => run(edit self, command)
  })
}

// The limit is 5 kW, and 3 kW of sun is spare from 11:00 to 15:00.
fn home_with_sun_from_eleven() -> Household {
  var home = Household()
  expect home.at("08:00", "LIMIT 5000") == "OK"
  expect home.at("08:00", "FORECAST 11:00 3000x240") == "OK"
  home
}

// The limit is 9 kW, and nothing has been forecast.
fn home_without_forecast() -> Household {
  var home = Household()
  expect home.at("08:00", "LIMIT 9000") == "OK"
  home
}

// It's 08:00, the limit is 9 kW, and this much sun is spare from 10:00 to 14:00.
fn home_with_sun_from_ten(watts: Int) -> Household {
  var home = home_without_forecast()
  expect home.at("08:00", "FORECAST 10:00 {watts}x240") == "OK"
  home
}

// ## Planning

test "jobs wait for the sun, and are replanned when clouds arrive" {
  var home = home_with_sun_from_eleven()
  expect home.at("08:00", "QUEUE dishes 18:00 continuous 2000x60") == "OK waiting 11:00"
  expect home.at("08:00", "QUEUE heater 19:04 continuous 3000x60") == "OK waiting 12:00"
  expect home.at("10:00", "FORECAST 11:00 200x90") == "OK"
  expect home.at("10:00", "JOBS") == "OK 2\ndishes 18:00 waiting 12:30\nheater 19:00 waiting 13:30"
}

test "a job that's due before the sun is up is planned in time regardless" {
  var home = home_with_sun_from_eleven()
  expect home.at("08:00", "QUEUE dishes 10:30 continuous 2000x60") == "OK waiting 09:15"
}

test "jobs that take turns are all held, so the first can still use sun that's forecast later" {
  var home = Household()
  for (name, deadline) in [("heater", "11:40"), ("dryer", "13:40"), ("car", "15:40")] {
    _ = home.at("08:00", "QUEUE {name} {deadline} continuous 3000x120")
  }

  expect home.at("08:00", "LIMIT 5000") == "OK"
  expect home.at("08:01", "ASK heater") == "OK waiting 09:25"
  expect home.at("08:30", "FORECAST 09:00 3000x480") == "OK"
  expect home.at("08:30", "REPORT") == "OK grid_wh=0 solar_wh=18000 unfit=0"
}

test "a job is held for more sun, though there's already enough for its later steps" {
  var home = home_with_sun_from_eleven()
  expect home.at("08:00", "FORECAST 08:00 200x600") == "OK"
  mode = each("continuous", "pausable")
  expect home.at("08:00", "QUEUE washer 16:00 {mode} 2000x30 200x60") == "OK waiting 14:15"
}

test "a pausable job is planned around a cloud" {
  var home = home_with_sun_from_eleven()
  expect home.at("08:00", "FORECAST 11:15 0x60") == "OK"
  expect home.at("08:00", "QUEUE car 18:00 pausable 3000x35") == "OK waiting 11:00"
  expect home.at("08:00", "PLAN car")
    == "OK 3\nplanned 11:00 11:15\nplanned 12:15 12:30\nplanned 12:30 12:35"
}

test "a job that doesn't fit is reported and kept, and gets a place once there is one" {
  var home = home_with_sun_from_eleven()
  expect home.at("08:00", "QUEUE car 18:00 pausable 7000x60") == "OK unfit too_much_power"
  expect home.at("08:00", "QUEUE dishes 09:00 continuous 100x60") == "OK unfit too_little_time"
  expect home.at("08:00", "QUEUE heater 09:30 continuous 4000x60") == "OK waiting 08:15"
  expect home.at("08:00", "QUEUE dryer 09:30 continuous 4000x60") == "OK unfit no_room"

  // The sun covers only some of the car's draw, so it's held until the last hour of sun.
  expect home.at("08:00", "LIMIT 7000") == "OK"
  expect home.at("08:00", "DEADLINE dishes 18:00") == "OK waiting 11:00"
  expect home.at("08:00", "CANCEL heater") == "OK"
  expect home.at("08:00", "JOBS")
    == "OK 3\ncar 18:00 waiting 14:00\ndishes 18:00 waiting 11:00\ndryer 09:30 waiting 08:15"
}

test "no job fits until the limit has been set" {
  var home = Household()
  expect home.at("08:00", "QUEUE dishes 18:00 continuous 2000x60") == "OK unfit too_much_power"
  expect home.at("08:00", "REPORT") == "OK grid_wh=0 solar_wh=0 unfit=1"
  expect home.at("08:00", "LIMIT 2000") == "OK"
  expect home.at("08:00", "ASK dishes") == "OK waiting 16:45"
  expect home.at("08:00", "REPORT") == "OK grid_wh=2000 solar_wh=0 unfit=0"
}

test "jobs that are in nobody's way don't cost the car its place" {
  var home = Household()
  expect home.at("08:00", "LIMIT 5100") == "OK"
  for n in 0..each(0, 6) {
    _ = home.at("08:00", "QUEUE lamp-{n} 22:00 continuous 10x30")
  }

  // All three fit only if the oven goes first.
  _ = home.at("08:00", "QUEUE heater 10:35 continuous 3000x30")
  _ = home.at("08:00", "QUEUE oven 10:35 continuous 4000x60")
  expect home.at("08:00", "QUEUE car 11:05 continuous 2000x120") == "OK waiting 09:05"
}

test "a job gets the room that's left once the others have been held back" {
  var home = Household()
  _ = home.at("08:00", "QUEUE heater 09:15 continuous 2500x40")
  _ = home.at("08:00", "QUEUE pump 09:00 pausable 2500x40")
  _ = home.at("08:00", "QUEUE car 09:25 pausable 2500x45")
  expect home.at("08:00", "LIMIT 5000") == "OK"
  expect home.at("08:01", "ASK car") == "OK go 08:05 08:20"
}

test "a job that draws exactly the limit isn't said to draw too much" {
  var home = home_with_sun_from_eleven()
  expect home.at("08:00", "QUEUE heater 09:05 continuous 5000x60") == "OK waiting 08:05"
  expect home.at("08:00", "QUEUE dryer 09:05 continuous 5000x60") == "OK unfit no_room"
}

test "a job whose appliance never calls is kept after its deadline" {
  var home = home_with_sun_from_eleven()
  expect home.at("08:00", "QUEUE dishes 18:00 continuous 2000x60") == "OK waiting 11:00"
  expect home.at("11:00", "JOBS") == "OK 1\ndishes 18:00 waiting 11:05"
  expect home.at("23:00", "JOBS") == "OK 1\ndishes 18:00 unfit too_little_time"
}

test "a new start needs two minutes' notice, but one that's already planned stands" {
  var home = home_with_sun_from_eleven()
  expect home.at("11:02:59", "QUEUE dishes 12:05 continuous 100x60") == "OK waiting 11:05"
  expect home.at("11:03", "QUEUE heater 18:00 continuous 100x60") == "OK waiting 11:10"
  expect home.at("11:03", "PLAN dishes") == "OK 1\nplanned 11:05 12:05"
}

test "a deadline may be far in the past or the future" {
  var home = home_with_sun_from_eleven()
  expect home.at("08:00", "QUEUE a 0000-01-01T00:00:00Z pausable 1x5") == "OK unfit too_little_time"
  expect home.at("08:00", "QUEUE b 9999-12-31T23:59:59Z pausable 1x5") == "OK waiting 11:00"
  expect home.at("20:00", "JOBS")
    == "OK 2\na 0000-01-01T00:00 unfit too_little_time\nb 9999-12-31T23:55 waiting 2027-06-08T20:00"
}

test "an appliance has one job at a time, and a household has a hundred" {
  var home = home_with_sun_from_eleven()
  for n in 0..100 { _ = home.at("08:00", "QUEUE lamp-{n} 08:30 continuous 1x5") }

  expect home.at("08:00", "QUEUE lamp-0 18:00 continuous 1x5") fails :already_queued
  expect home.at("08:00", "QUEUE dishes 18:00 continuous 1x5") fails :queue_full
  expect home.at("08:00", "CANCEL dishes") fails :no_such_job
}

test "a name has up to 64 characters, and no dot" {
  var home = home_without_forecast()
  longest = "a".repeat(64)
  expect home.at("08:00", "QUEUE {longest} 18:00 continuous 1x5") == "OK waiting 17:40"
  expect home.at("08:00", "REPORT") == "OK grid_wh=1 solar_wh=0 unfit=0"
  expect home.at("08:00", "QUEUE {longest}a 18:00 continuous 1x5") fails :bad_name
  expect home.at("08:00", "QUEUE a.b 18:00 continuous 1x5") fails :bad_name
}

// ## Permissions

// The dishwasher has permission to run from 11:00 to 12:00, and the heater is planned after it.
fn home_with_dishes_offered() -> Household {
  var home = home_with_sun_from_eleven()
  expect home.at("08:00", "QUEUE dishes 18:00 continuous 3000x60") == "OK waiting 11:00"
  expect home.at("08:00", "QUEUE heater 19:00 continuous 3000x60") == "OK waiting 12:00"
  expect home.at("10:54:59", "ASK dishes") == "OK waiting 11:00"
  expect home.at("10:55", "ASK dishes") == "OK go 11:00 12:00"
  home
}

test "an appliance asks, starts and finishes, and may repeat a call whose reply was lost" {
  var home = home_with_dishes_offered()
  expect home.at("10:59:59", "ASK dishes") == "OK go 11:00 12:00"
  expect home.at("11:04:59", "STARTED dishes 11:00") == "OK"
  expect home.at("11:06", "STARTED dishes 11:00") == "OK"
  expect home.at("11:59", "ASK dishes") == "OK running 12:00"
  expect home.at("12:00", "ASK dishes") == "OK finishing"
  expect home.at("12:01", "DONE dishes") == "OK"
  expect home.at("12:01", "DONE dishes") fails :no_such_job
}

test "a job can't start or finish without permission" {
  var home = home_with_dishes_offered()
  expect home.at("10:56", "STARTED heater 12:00") fails :no_permission
  expect home.at("10:56", "DONE heater") fails :not_started
}

test "an unconfirmed start lapses, and the waiting jobs are replanned" {
  var home = home_with_dishes_offered()
  expect home.at("11:00", "ASK dishes") == "OK offered 11:00"
  expect home.at("11:05", "STARTED dishes 11:00") fails :no_permission
  expect home.at("11:05", "JOBS") == "OK 2\ndishes 18:00 waiting 12:10\nheater 19:00 waiting 11:10"
}

test "a job whose only permission lapsed can't finish, and runs again unless it's canceled" {
  var home = home_without_forecast()
  expect home.at("08:00", "FORECAST 08:00 3000x240") == "OK"
  expect home.at("08:00", "QUEUE dishes 18:00 continuous 2000x60") == "OK waiting 08:05"
  expect home.at("08:00", "ASK dishes") == "OK go 08:05 09:05"
  expect home.at("09:05", "DONE dishes") fails :not_started
  if each(true, false) {
    expect home.at("09:05", "ASK dishes") == "OK go 09:10 10:10"
  } else {
    expect home.at("09:05", "CANCEL dishes") == "OK"
    expect home.at("09:05", "ASK dishes") fails :no_such_job
  }
}

test "a job that's held to the last can lose one start and still meet its deadline" {
  var home = home_with_sun_from_eleven()
  expect home.at("08:00", "QUEUE dishes 10:30 continuous 2000x60") == "OK waiting 09:15"
  expect home.at("09:10", "ASK dishes") == "OK go 09:15 10:15"
  expect home.at("09:20", "ASK dishes") == "OK go 09:25 10:25"
  expect home.at("09:20", "STARTED dishes 09:15") fails :no_permission
  expect home.at("09:30", "ASK dishes") == "OK unfit too_little_time"
}

test "a job that loses its start is reported if another has taken the power in its spare time" {
  var home = home_with_sun_from_eleven()
  expect home.at("08:00", "QUEUE dishes 10:30 continuous 3000x60") == "OK waiting 09:15"
  expect home.at("08:00", "QUEUE washer 11:00 continuous 1000x60 3000x30") == "OK waiting 09:15"
  expect home.at("09:10", "ASK dishes") == "OK go 09:15 10:15"
  expect home.at("09:10", "ASK washer") == "OK go 09:15 10:45"
  expect home.at("09:10", "STARTED washer 09:15") == "OK"
  expect home.at("09:20", "ASK dishes") == "OK unfit no_room"
}

test "a job whose permission has lapsed goes before one that never had a place" {
  var home = home_with_sun_from_eleven()
  expect home.at("10:55", "QUEUE dishes 12:20 continuous 3000x60") == "OK waiting 11:00"
  expect home.at("10:55", "ASK dishes") == "OK go 11:00 12:00"
  expect home.at("10:55", "QUEUE heater 12:10 continuous 3000x60") == "OK unfit no_room"
  expect home.at("11:05", "JOBS") == "OK 2\ndishes 12:20 waiting 11:10\nheater 12:10 unfit no_room"
}

test "a released job stays put through clouds, an urgent job and the controller's changes" {
  var home = home_with_dishes_offered()
  stage = each("offered", "started")
  if stage == "started" { expect home.at("11:00", "STARTED dishes 11:00") == "OK" }

  expect home.at("11:01", "FORECAST 11:00 0x120") == "OK"
  expect home.at("11:01", "QUEUE car 11:45 pausable 2001x15") == "OK unfit no_room"
  expect home.at("11:01", "LIMIT 2999") fails :already_released
  expect home.at("11:01", "LIMIT 3000") == "OK"
  expect home.at("11:01", "DEADLINE dishes 11:55") fails :already_released
  expect home.at("11:01", "CANCEL dishes") fails :already_released
  expect home.at("11:01", "PLAN dishes") == "OK 1\n{stage} 11:00 12:00"
}

// The dishwasher has started. It heats from 12:05 to 12:35, and then draws 200 W until 13:35.
fn home_with_dishes_started() -> Household {
  var home = Household()
  expect home.at("12:00", "LIMIT 7000") == "OK"
  expect home.at("12:00", "QUEUE dishes 13:35 continuous 2000x30 200x60") == "OK waiting 12:05"
  expect home.at("12:00", "ASK dishes") == "OK go 12:05 13:35"
  expect home.at("12:00", "STARTED dishes 12:05") == "OK"
  home
}

test "power that has already been drawn doesn't count against a new limit" {
  var home = home_with_dishes_started()
  expect home.at("13:00", "LIMIT 1500") == "OK"
}

test "a clock that's set back to before a lowered limit costs no job its place" {
  var home = home_with_dishes_started()
  expect home.at("12:00", "QUEUE heater 18:00 continuous 1000x60") == "OK waiting 16:45"
  expect home.at("12:35", "LIMIT 1500") == "OK"
  expect home.at("12:34:59", "ASK heater") == "OK waiting 16:45"

  // The dishwasher is over the limit until 12:35, so nothing joins it, however sunny that time is.
  expect home.at("12:10", "FORECAST 12:10 9000x60") == "OK"
  expect home.at("12:10", "QUEUE lamp 18:00 continuous 1x5") == "OK waiting 12:35"
  expect home.at("12:10", "PLAN dishes") == "OK 1\nstarted 12:05 13:35"
  expect home.at("12:10", "LIMIT") == "OK 1500"
}

test "finishing early frees the power for the next job" {
  var home = home_with_dishes_offered()
  expect home.at("11:00", "STARTED dishes 11:00") == "OK"
  expect home.at("11:30", "DONE dishes") == "OK"
  expect home.at("11:30", "ASK heater") == "OK go 11:35 12:35"
}

test "a pausable job runs on without a gap, and pauses when clouds arrive" {
  var home = home_with_sun_from_eleven()
  expect home.at("10:55", "QUEUE car 18:00 pausable 3000x40") == "OK waiting 11:00"
  expect home.at("10:55", "ASK car") == "OK go 11:00 11:15"
  expect home.at("10:55", "STARTED car 11:00") == "OK"
  expect home.at("11:10", "ASK car") == "OK go 11:15 11:30"
  expect home.at("11:10", "STARTED car 11:15") == "OK"
  expect home.at("11:10", "ASK car") == "OK running 11:30"

  expect home.at("11:20", "FORECAST 11:20 0x100") == "OK"
  expect home.at("11:25", "ASK car") == "OK running 11:30"
  expect home.at("11:30", "ASK car") == "OK paused 13:00"
  expect home.at("12:55", "ASK car") == "OK go 13:00 13:10"
}

test "a pausable job that stops fitting finishes its run, and is kept" {
  var home = home_with_sun_from_eleven()
  expect home.at("10:55", "QUEUE car 18:00 pausable 3000x30") == "OK waiting 11:00"
  expect home.at("10:55", "ASK car") == "OK go 11:00 11:15"
  expect home.at("10:55", "STARTED car 11:00") == "OK"
  expect home.at("11:00", "DEADLINE car 11:25") == "OK unfit too_little_time"
  expect home.at("11:00", "PLAN car") == "OK 1\nstarted 11:00 11:15"
  expect home.at("11:00", "DEADLINE car 11:30") == "OK running 11:15"
}

test "a pausable job that falls behind is unfit, and goes on if its deadline is put back" {
  var home = home_without_forecast()
  expect home.at("08:00", "QUEUE heater 12:00 pausable 3000x120") == "OK waiting 09:45"
  expect home.at("09:40", "ASK heater") == "OK go 09:45 10:00"
  expect home.at("09:40", "STARTED heater 09:45") == "OK"
  expect home.at("09:55", "ASK heater") == "OK go 10:00 10:15"
  expect home.at("09:55", "STARTED heater 10:00") == "OK"

  expect home.at("10:30", "ASK heater") == "OK unfit too_little_time"
  expect home.at("10:30", "DEADLINE heater 12:05") == "OK paused 10:35"
  expect home.at("10:30", "REPORT") == "OK grid_wh=4500 solar_wh=0 unfit=0"
}

test "a run that's over isn't listed or confirmed again, and doesn't stop a cancellation" {
  var home = home_with_sun_from_eleven()
  expect home.at("10:55", "QUEUE car 18:00 pausable 3000x30") == "OK waiting 11:00"
  expect home.at("10:55", "ASK car") == "OK go 11:00 11:15"
  expect home.at("10:55", "STARTED car 11:00") == "OK"
  expect home.at("11:14:59", "CANCEL car") fails :already_released
  expect home.at("11:14:59", "STARTED car 11:00") == "OK"

  expect home.at("11:15", "PLAN car") == "OK 1\nplanned 11:20 11:35"
  expect home.at("11:15", "STARTED car 11:00") fails :no_permission
  expect home.at("11:15", "DEADLINE car 11:10") fails :already_released
  expect home.at("11:15", "DEADLINE car 11:15") == "OK unfit too_little_time"
  expect home.at("11:15", "CANCEL car") == "OK"
}

test "a clock that's wrongly set far back loses nothing and releases nothing" {
  var home = home_with_dishes_offered()
  expect home.at("11:00", "STARTED dishes 11:00") == "OK"
  home.advance(Moment.epoch())
  expect home.ask("heater") is none
  expect home.at("11:10", "JOBS") == "OK 2\ndishes 18:00 running 12:00\nheater 19:00 waiting 12:00"
}

test "a job whose place is over a week ahead of a wrong clock is reported until that's put right" {
  var home = home_with_sun_from_eleven()
  expect home.at("10:55", "QUEUE car 18:00 pausable 3000x30") == "OK waiting 11:00"
  expect home.at("10:55", "ASK car") == "OK go 11:00 11:15"
  expect home.at("10:55", "STARTED car 11:00") == "OK"
  home.advance(Moment.epoch())
  expect home.status(home.job("car")) == :unfit(:no_room)
  expect home.at("11:05", "PLAN car") == "OK 2\nstarted 11:00 11:15\nplanned 11:15 11:30"
}

test "after a clock that was wrongly past both deadlines, the earlier one gets the only place" {
  var home = home_with_sun_from_eleven()
  expect home.at("08:00", "QUEUE dishes 09:45 continuous 3000x60") == "OK waiting 08:30"
  expect home.at("08:00", "QUEUE heater 09:30 continuous 3000x60") == "OK unfit no_room"
  expect home.at("20:00", "ASK dishes") == "OK unfit too_little_time"
  expect home.at("08:05", "JOBS") == "OK 2\ndishes 09:45 unfit no_room\nheater 09:30 waiting 08:15"
}

// ## Energy

test "the report follows the forecast, counts what's left to run, and leaves out unfit jobs" {
  var home = home_with_dishes_offered()
  expect home.at("10:55", "REPORT") == "OK grid_wh=0 solar_wh=6000 unfit=0"
  expect home.at("11:00", "STARTED dishes 11:00") == "OK"
  expect home.at("11:00", "FORECAST 11:00 1000x240") == "OK"
  expect home.at("11:00", "REPORT") == "OK grid_wh=4000 solar_wh=2000 unfit=0"
  expect home.at("11:30", "QUEUE car 18:00 pausable 9000x60") == "OK unfit too_much_power"
  expect home.at("11:30", "REPORT") == "OK grid_wh=3000 solar_wh=1500 unfit=1"
}

test "jobs that run together don't count the same sun twice" {
  var home = home_with_sun_from_eleven()
  expect home.at("10:55", "QUEUE dishes 12:00 continuous 2000x60") == "OK waiting 11:00"
  expect home.at("10:55", "QUEUE heater 12:00 continuous 2000x60") == "OK waiting 11:00"
  expect home.at("10:55", "REPORT") == "OK grid_wh=1000 solar_wh=3000 unfit=0"
}

// ## Flexible jobs

// The lines for this many runs of 15 minutes, from that hour on.
fn quarters(hour: Int, count: Size, watts: Int) -> Text {
  times = List.filled_by(count + 1, n => "{(hour + n / 4).zero_pad(2)}:{(n % 4 * 15).zero_pad(2)}")
  List.filled_by(count, n => "planned {times[n]} {times[n + 1]} {watts}").join("\n")
}

test "a flexible job takes the first sun, at the sun's power" {
  var home = home_with_sun_from_ten(3000)
  expect home.at("08:00", "QUEUE car 18:00 flexible 9000 1400 7200") == "OK waiting 10:00"
  expect home.at("08:00", "PLAN car") == "OK 12\n{quarters(10, 12, 3000)}"
  expect home.at("08:00", "REPORT") == "OK grid_wh=0 solar_wh=9000 unfit=0"
}

test "a flexible job buys the rest as late as it can" {
  var home = home_with_sun_from_ten(3000)
  expect home.at("08:00", "QUEUE car 18:00 flexible 15000 1400 7200") == "OK waiting 10:00"
  expect home.at("08:00", "PLAN car")
    == "OK 18\n{quarters(10, 16, 3000)}\nplanned 17:20 17:35 7200\nplanned 17:35 17:45 7200"
  expect home.at("08:00", "REPORT") == "OK grid_wh=3000 solar_wh=12000 unfit=0"
}

test "a flexible job draws its least in sun that's weaker than that" {
  var home = home_with_sun_from_ten(1000)
  expect home.at("08:00", "QUEUE car 18:00 flexible 2800 1400 7200") == "OK waiting 12:00"
  expect home.at("08:00", "PLAN car") == "OK 8\n{quarters(12, 8, 1400)}"
  expect home.at("08:00", "REPORT") == "OK grid_wh=800 solar_wh=2000 unfit=0"
}

test "a flexible job that needs very little gets one run at its least, and then finishes" {
  var home = home_with_sun_from_ten(0)
  expect home.at("08:00", "QUEUE car 18:00 flexible 100 1400 7200") == "OK waiting 17:40"
  expect home.at("08:00", "PLAN car") == "OK 1\nplanned 17:40 17:45 1400"
  expect home.at("17:35", "ASK car") == "OK go 17:40 17:45 1400"
  expect home.at("17:35", "STARTED car 17:40") == "OK"
  expect home.at("17:45", "ASK car") == "OK finishing"
  expect home.at("17:45", "DONE car") == "OK"
}

test "a flexible job that's short of time gets what there is, and is reported" {
  var home = home_with_sun_from_ten(0)
  expect home.at("23:00", "QUEUE car 2027-06-02T07:00:00Z flexible 57600 1400 7200")
    == "OK waiting 23:05 short_wh=600"
  expect home.at("23:00", "REPORT") == "OK grid_wh=57000 solar_wh=0 unfit=1"
  expect home.at("23:00", "ASK car") == "OK go 23:05 23:20 7200"
  expect home.at("23:00", "JOBS") == "OK 1\ncar 2027-06-02T07:00 offered 23:05 short_wh=600"
  expect home.at("23:00", "DEADLINE car 2027-06-02T07:05:00Z") == "OK offered 23:05"
  expect home.at("23:00", "REPORT") == "OK grid_wh=57600 solar_wh=0 unfit=0"
}

test "a flexible job with no planned run says why, and rounds up what it's short of" {
  var home = home_with_sun_from_ten(0)
  expect home.at("08:00", "QUEUE a 08:05 flexible 5 9001 9001")
    == "OK unfit too_much_power short_wh=5"
  expect home.at("08:00", "QUEUE b 08:05 flexible 5 9000 9001")
    == "OK unfit too_little_time short_wh=5"
  expect home.at("08:00", "QUEUE c 08:10 flexible 700 1 7999") == "OK waiting 08:05 short_wh=34"
  expect home.at("08:00", "QUEUE d 08:10 flexible 5 1002 1002") == "OK unfit no_room short_wh=5"
  expect home.at("08:00", "ASK c") == "OK go 08:05 08:10 7999"
  expect home.at("08:00", "ASK c") == "OK go 08:05 08:10 7999"
  expect home.at("08:05", "ASK c") == "OK unfit too_little_time short_wh=34"
}

test "a released run keeps its power through clouds, and counts only if it's confirmed" {
  var home = home_with_sun_from_ten(3000)
  _ = home.at("08:00", "QUEUE car 18:00 flexible 9000 1400 7200")
  expect home.at("09:55", "ASK car") == "OK go 10:00 10:15 3000"
  is_confirmed = each(true, false)
  if is_confirmed { expect home.at("09:55", "STARTED car 10:00") == "OK" }

  expect home.at("09:55", "FORECAST 10:00 0x240") == "OK"
  stage = if is_confirmed { "started" } else { "offered" }
  expect home.at("10:04", "PLAN car").lines()[1] == "{stage} 10:00 10:15 3000"
  expect home.at("10:04", "LIMIT 2999") fails :already_released

  _ = home.at("10:05", "JOBS")
  expect runs.energy(home.job("car").plan) == 12 * if is_confirmed { 8250 } else { 9000 }
}

// The limit is 7,200 W, there's no sun, and the car has asked for this much by 10:05.
fn home_with_urgent_car(watt_hours: Int) -> Household {
  var home = Household()
  expect home.at("08:00", "LIMIT 7200") == "OK"
  expect home.at("08:00", "QUEUE car 10:05 flexible {watt_hours} 1400 7200") == "OK waiting 08:20"
  home
}

fn Household.powers_of(self, name: Name) -> List<Watts> {
  @job(name).plan.flat_map(run => run.profile)
}

test "a flexible job lowers its power to make room for another" {
  var home = home_with_urgent_car(10400)
  expect home.at("08:00", "QUEUE dishes 10:05 continuous 2000x120") == "OK waiting 08:05"
  expect home.at("08:00", "JOBS") == "OK 2\ncar 10:05 waiting 08:05\ndishes 10:05 waiting 08:05"
  expect home.powers_of("car") == List.filled(24, Watts(5200))
}

test "two chargers make room for a heater, in whichever order the three are queued" {
  var home = home_without_forecast()
  var lines: List<Text> = [
    "QUEUE car 14:05 flexible 18800 1400 7200",
    "QUEUE van 12:05 flexible 26600 1400 7200",
    "QUEUE heater 13:35 pausable 3000x120",
  ]
  while not lines.is_empty() { _ = home.at("08:00", lines.remove(each(0..lines.size))) }

  expect home.at("08:00", "REPORT") == "OK grid_wh=51400 solar_wh=0 unfit=0"
}

test "a flexible job gives up no energy for a newer job" {
  var home = home_with_urgent_car(10500)
  expect home.at("08:00", "QUEUE dishes 10:05 continuous 2000x120") == "OK unfit no_room"
  expect home.at("08:00", "ASK car") == "OK waiting 08:20"
}

test "a lower limit costs the flexible job its energy first, and a higher one gives it back" {
  var home = home_with_urgent_car(10400)
  dishes = "dishes 10:05 waiting 08:05"
  _ = home.at("08:00", "QUEUE dishes 10:05 continuous 2000x120")

  expect home.at("08:00", "LIMIT 5000") == "OK"
  expect home.at("08:00", "JOBS") == "OK 2\ncar 10:05 waiting 08:05 short_wh=4400\n{dishes}"
  expect home.powers_of("car") == List.filled(24, Watts(3000))

  expect home.at("08:00", "LIMIT 3000") == "OK"
  expect home.at("08:00", "JOBS") == "OK 2\ncar 10:05 unfit no_room short_wh=10400\n{dishes}"

  expect home.at("08:00", "LIMIT 7200") == "OK"
  expect home.at("08:00", "JOBS") == "OK 2\ncar 10:05 waiting 08:05\n{dishes}"
}

test "when both have missed their start, the flexible job comes after the other" {
  var home = Household()
  expect home.at("08:00", "LIMIT 7200") == "OK"
  expect home.at("08:00", "QUEUE dishes 09:30 continuous 2000x60") == "OK waiting 08:15"
  expect home.at("08:00", "QUEUE car 09:30 flexible 9000 1400 7200")
    == "OK waiting 08:05 short_wh=800"
  expect home.at("08:25", "JOBS")
    == "OK 2\ndishes 09:30 waiting 08:30\ncar 09:30 waiting 08:30 short_wh=3800"
}

test "a charger that has just got a place takes the sun that's spare" {
  var home = Household()
  expect home.at("08:00", "LIMIT 6000") == "OK"
  _ = home.at("08:00", "QUEUE van 14:30 flexible 8000 4200 4200")
  _ = home.at("08:00", "QUEUE truck 15:00 flexible 30000 4200 11000")
  _ = home.at("08:00", "QUEUE car 11:00 flexible 2000 1400 11000")
  expect home.at("08:00", "FORECAST 09:00 6000x390") == "OK"
  expect home.at("08:00", "REPORT") == "OK grid_wh=4084 solar_wh=35966 unfit=0"
  expect home.at("08:00", "ASK car") == "OK waiting 08:50"
}

// ## Changing a charge

// The car has asked for this much by 18:00, and 3 kW of sun is spare from 10:00 to 14:00.
fn home_with_car_awaiting_sun(watt_hours: Int = 9000) -> Household {
  var home = home_with_sun_from_ten(3000)
  expect home.at("08:00", "QUEUE car 18:00 flexible {watt_hours} 1400 7200") == "OK waiting 10:00"
  home
}

// The same, once the car has permission for its first 750 Wh.
fn home_with_car_offered(watt_hours: Int = 9000) -> Household {
  var home = home_with_car_awaiting_sun(watt_hours)
  expect home.at("09:55", "ASK car") == "OK go 10:00 10:15 3000"
  home
}

test "a charge can be raised and lowered, and its job keeps its deadline and its position" {
  var home = home_with_car_awaiting_sun()
  expect home.at("08:00", "CHARGE car 15000 1400 7200") == "OK waiting 10:00"
  expect home.at("08:00", "REPORT") == "OK grid_wh=3000 solar_wh=12000 unfit=0"
  expect home.at("08:00", "CHARGE car 6000 1400 7200") == "OK waiting 10:00"
  expect home.at("08:00", "PLAN car") == "OK 8\n{quarters(10, 8, 3000)}"
  expect home.at("08:00", "REPORT") == "OK grid_wh=0 solar_wh=6000 unfit=0"

  expect home.at("08:00", "QUEUE dishes 09:30 continuous 2000x60") == "OK waiting 08:15"
  expect home.at("08:00", "CHARGE car 9000 1400 7200") == "OK waiting 10:00"
  expect home.at("08:00", "JOBS") == "OK 2\ncar 18:00 waiting 10:00\ndishes 09:30 waiting 08:15"
}

test "a charger that's turned down buys what it can no longer take from the sun" {
  var home = home_with_car_awaiting_sun()
  expect home.at("08:00", "CHARGE car 9000 1400 2000") == "OK waiting 10:00"
  expect home.at("08:00", "PLAN car")
    == "OK 18\n{quarters(10, 16, 2000)}\nplanned 17:15 17:30 2000\nplanned 17:30 17:45 2000"
  expect home.at("08:00", "REPORT") == "OK grid_wh=1000 solar_wh=8000 unfit=0"
}

test "a job that's finishing goes on if it's given more energy" {
  var home = home_with_car_offered(750)
  expect home.at("09:55", "STARTED car 10:00") == "OK"
  expect home.at("10:20", "ASK car") == "OK finishing"
  expect home.at("10:20", "CHARGE car 1750 1400 2000") == "OK paused 10:25"
  expect home.at("10:20", "PLAN car") == "OK 2\nplanned 10:25 10:40 2000\nplanned 10:40 10:55 2000"
}

test "a total that the car has already had ends its charge, and all that it had still counts" {
  var home = home_with_car_offered()
  expect home.at("09:55", "STARTED car 10:00") == "OK"
  expect home.at("10:05", "CHARGE car {each(1, 750)} 1400 2000") == "OK running 10:15"
  expect home.at("10:05", "PLAN car") == "OK 1\nstarted 10:00 10:15 3000"
  expect home.at("10:20", "ASK car") == "OK finishing"
  expect home.at("10:20", "CHARGE car 1000 1400 7200") == "OK paused 10:25"
  expect home.at("10:20", "PLAN car") == "OK 1\nplanned 10:25 10:30 3000"
}

test "an offer counts toward a new total until it lapses" {
  var home = home_with_car_offered()
  (total, beside_offer) = each((12000, 11250), (500, 0))
  expect home.at("09:56", "CHARGE car {total} 1400 7200") == "OK offered 10:00"
  expect runs.energy(home.job("car").plan) == 12 * beside_offer
  expect home.at("10:05", "JOBS") == "OK 1\ncar 18:00 waiting 10:10"
  expect runs.energy(home.job("car").plan) == 12 * total
}

test "an offer is repeated only while its power is in the charger's range" {
  var home = home_with_car_offered()
  expect home.at("09:56", "CHARGE car 9000 {each("1400 2999", "3001 7200")}") == "OK offered 10:00"
  expect home.at("09:56", "ASK car") == "OK offered 10:00"
  expect home.at("09:57", "CHARGE car 9000 3000 3000") == "OK offered 10:00"
  expect home.at("09:57", "ASK car") == "OK go 10:00 10:15 3000"
}

test "an offer that's outside the new range holds its power until it's confirmed or lapses" {
  var home = home_with_car_offered()
  expect home.at("09:56", "CHARGE car 9000 1400 2000") == "OK offered 10:00"
  expect home.at("09:56", "LIMIT 2999") fails :already_released
  if each(true, false) {
    expect home.at("09:57", "STARTED car 10:00") == "OK"
    expect home.at("10:10", "ASK car") == "OK go 10:15 10:30 2000"
  } else {
    expect home.at("10:05", "ASK car") == "OK go 10:10 10:25 2000"
  }
}

test "a narrower range can leave a job short" {
  var home = home_with_sun_from_ten(0)
  _ = home.at("08:00", "QUEUE car 10:05 flexible 7200 1400 7200")
  expect home.at("08:00", "CHARGE car 7200 1400 3000") == "OK waiting 08:05 short_wh=1200"
  expect home.at("08:00", "REPORT") == "OK grid_wh=6000 solar_wh=0 unfit=1"
  expect home.at("08:00", "CHARGE car 6000 1400 3000") == "OK waiting 08:05"
  expect home.at("08:00", "REPORT") == "OK grid_wh=6000 solar_wh=0 unfit=0"
  expect home.at("08:00", "CHARGE car 6000 9001 9001") == "OK unfit too_much_power short_wh=6000"
}

test "a job that had no place gets only the room that a smaller charge doesn't need" {
  var home = home_with_urgent_car(10500)
  expect home.at("08:00", "QUEUE dishes 10:05 continuous 2000x120") == "OK unfit no_room"
  expect home.at("08:00", "CHARGE car 10401 1000 7200") == "OK waiting 08:20"
  expect home.at("08:00", "ASK dishes") == "OK unfit no_room"
  expect home.at("08:00", "CHARGE car 10400 1000 7200") == "OK waiting 08:05"
  expect home.at("08:00", "ASK dishes") == "OK go 08:05 10:05"
}

test "added energy takes no job's place, and comes after another job that had none" {
  var home = home_with_sun_from_ten(0)
  (least, status) = each((1400, "waiting 08:05"), (7200, "unfit no_room"))
  _ = home.at("08:00", "QUEUE car 10:05 flexible 7200 {least} 7200")
  expect home.at("08:00", "QUEUE dishes 10:05 continuous 2000x120") == "OK {status}"
  expect home.at("08:00", "CHARGE car 18000 1400 {each(7100, 9000)}")
    == "OK waiting 08:05 short_wh=4000"
  expect home.at("08:00", "ASK dishes") == "OK go 08:05 10:05"
}

test "added energy can move another job out of the sun, and into its spare minutes" {
  var home = Household()
  expect home.at("08:00", "LIMIT 7200") == "OK"
  expect home.at("08:00", "FORECAST 09:00 2000x60") == "OK"
  expect home.at("08:00", "QUEUE dishes 12:00 continuous 2000x60") == "OK waiting 09:00"
  _ = home.at("08:00", "QUEUE car 11:00 flexible 5000 1400 7200")

  expect home.at("08:00", "CHARGE car 21000 1400 7200") == "OK waiting 08:05"
  expect home.at("08:00", "JOBS") == "OK 2\ndishes 12:00 waiting 11:00\ncar 11:00 waiting 08:05"
  expect home.at("08:00", "REPORT") == "OK grid_wh=21000 solar_wh=2000 unfit=0"
}

test "a charge that's refused changes nothing" {
  var home = home_with_car_awaiting_sun()
  before = copy home
  expect home.at("08:00", "CHARGE car 9000") fails :bad_arguments
  expect home.at("08:00", "CHARGE car 0 1400 7200") fails :bad_energy
  expect home.at("08:00", "CHARGE car 9000 7200 1400") fails :bad_watts
  expect home.at("08:00", "CHARGE car 48001 1000 1000") fails :too_long
  expect home.at("08:00", "CHARGE bike 500 100 200") fails :no_such_job
  expect home == before

  _ = home.at("08:00", "QUEUE dishes 18:00 {each("continuous", "pausable")} 2000x60")
  with_dishes = copy home
  expect home.at("08:00", "CHARGE dishes 2000 1000 2000") fails :not_flexible
  expect home == with_dishes
}

test "a smaller charge doesn't hold up a DONE" {
  var home = home_with_car_offered(750)
  expect home.at("09:55", "STARTED car 10:00") == "OK"
  expect home.at("10:05", "CHARGE car 500 1400 2000") == "OK running 10:15"
  expect home.at("10:05", "DONE car") == "OK"
}

test "a higher total holds up a DONE until an ASK, though the car's run already covers it" {
  var home = home_with_car_offered(750)
  expect home.at("09:55", "STARTED car 10:00") == "OK"
  expect home.at("10:05", "CHARGE car 500 1400 7200") == "OK running 10:15"
  expect home.at("10:05", "CHARGE car 700 1400 7200") == "OK running 10:15"
  expect home.at("10:05", "DONE car") fails :charge_changed
  expect home.at("10:05", "ASK car") == "OK running 10:15"
  expect home.at("10:05", "DONE car") == "OK"
}

test "a car that hasn't started is told so, though its charge was raised" {
  var home = home_with_car_awaiting_sun(750)
  expect home.at("08:00", "CHARGE car 6000 1400 7200") == "OK waiting 10:00"
  expect home.at("08:00", "DONE car") fails :not_started
}
