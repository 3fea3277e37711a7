import ./times

// Sends a request at a time of day, and returns the reply.
fn Household.at(edit self, time_of_day: Str, request: Str) -> Text {
  @advance(times.moment_at(time_of_day))
  times.shorten(match protocol.parse(times.lengthen(request)) {
    :query(query) => answer(self, query)
    :command(command) => run(edit self, command)
  })
}

// The limit is 5 kW, and 3 kW of sun is spare from 11:00 to 15:00.
fn sunny_home() -> Household {
  var home = Household()
  expect home.at("08:00", "LIMIT 5000") == "OK"
  expect home.at("08:00", "FORECAST 11:00 3000x240") == "OK"
  home
}

// ## Planning

test "jobs wait for the sun, and are replanned when clouds arrive" {
  var home = sunny_home()
  expect home.at("08:00", "QUEUE dishes 18:00 continuous 2000x60") == "OK waiting 11:00"
  expect home.at("08:00", "QUEUE heater 19:04 continuous 3000x60") == "OK waiting 12:00"
  expect home.at("10:00", "FORECAST 11:00 200x90") == "OK"
  expect home.at("10:00", "JOBS") == "OK 2\ndishes 18:00 waiting 12:30\nheater 19:00 waiting 13:30"
}

test "a job that's due before the sun is up is planned in time regardless" {
  var home = sunny_home()
  expect home.at("08:00", "QUEUE dishes 10:30 continuous 2000x60") == "OK waiting 09:15"
}

test "a pausable job is planned around a cloud" {
  var home = sunny_home()
  expect home.at("08:00", "FORECAST 11:15 0x60") == "OK"
  expect home.at("08:00", "QUEUE car 18:00 pausable 3000x35") == "OK waiting 11:00"
  expect home.at("08:00", "PLAN car")
    == "OK 3\nplanned 11:00 11:15\nplanned 12:15 12:30\nplanned 12:30 12:35"
}

test "a job that doesn't fit is reported and kept, and gets a place once there is one" {
  var home = sunny_home()
  expect home.at("08:00", "QUEUE car 18:00 pausable 7000x60") == "OK unfit too_much_power"
  expect home.at("08:00", "QUEUE dishes 09:00 continuous 100x60") == "OK unfit too_little_time"
  expect home.at("08:00", "QUEUE heater 09:30 continuous 4000x60") == "OK waiting 08:15"
  expect home.at("08:00", "QUEUE dryer 09:30 continuous 4000x60") == "OK unfit no_room"

  // The sun covers only some of the car's draw, so it's held until the last hour of sun.
  expect home.at("08:00", "LIMIT 7000") == "OK"
  expect home.at("08:00", "DEADLINE dishes 18:00") == "OK waiting 11:00"
  expect home.at("08:00", "CANCEL heater") == "OK"
  expect home.at("08:00", "JOBS")
    == "OK 3\ncar 18:00 waiting 14:00\ndishes 18:00 waiting 11:00\ndryer 09:30 waiting 08:15"
}

test "a job whose appliance never calls is kept after its deadline" {
  var home = sunny_home()
  expect home.at("08:00", "QUEUE dishes 18:00 continuous 2000x60") == "OK waiting 11:00"
  expect home.at("11:00", "JOBS") == "OK 1\ndishes 18:00 waiting 11:05"
  expect home.at("23:00", "JOBS") == "OK 1\ndishes 18:00 unfit too_little_time"
}

test "a new start needs two minutes' notice, but one that's already planned stands" {
  var home = sunny_home()
  expect home.at("11:02:59", "QUEUE dishes 12:05 continuous 100x60") == "OK waiting 11:05"
  expect home.at("11:03", "QUEUE heater 18:00 continuous 100x60") == "OK waiting 11:10"
  expect home.at("11:03", "PLAN dishes") == "OK 1\nplanned 11:05 12:05"
}

test "a deadline may be far in the past or the future" {
  var home = sunny_home()
  expect home.at("08:00", "QUEUE a 0000-01-01T00:00:00Z pausable 1x5") == "OK unfit too_little_time"
  expect home.at("08:00", "QUEUE b 9999-12-31T23:59:59Z pausable 1x5") == "OK waiting 11:00"
  expect home.at("20:00", "JOBS")
    == "OK 2\na 0000-01-01T00:00 unfit too_little_time\nb 9999-12-31T23:55 waiting 2027-06-08T20:00"
}

test "an appliance has one job at a time, and a household has a hundred" {
  var home = sunny_home()
  for n in 0..100 { _ = home.at("08:00", "QUEUE lamp-{n} 08:30 continuous 1x5") }

  expect home.at("08:00", "QUEUE lamp-0 18:00 continuous 1x5") fails :already_queued
  expect home.at("08:00", "QUEUE dishes 18:00 continuous 1x5") fails :queue_full
  expect home.at("08:00", "CANCEL dishes") fails :no_such_job
}
