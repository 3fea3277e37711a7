// These tests run the real main on a simulated network, disk and clock.
import tasks
import server/scenarios {
  becomes_true, checkpoint, close, kill, move_clock, power_loss, send_sigterm, set_disk_fault,
  start, wait, write_bytes,
}
import ./times

with scenarios

// ## Talking to the server

fn token_of(caller: Str) -> Text { "the-test-token-of-{caller}" }

fn set_clock(time_of_day: Str) {
  move_clock(times.moment_at(time_of_day) - Moment.from_ms(checkpoint().at))
}

// The server starts at 10:55.
fn with_server(scenario: fn()) {
  tokens = ["controller", "dishes", "heater", "car"].map(name => "{name}:{token_of(name)}")
  tokens_setting = "TOKENS={tokens.join(",")}"
  scenarios.run(
    main,
    autostart: false,
    settings: [tokens_setting, "--listen=127.0.0.1:8090"],
    () => {
      set_clock("10:55")
      start([])
      scenario()
    },
  )
}

// Sends a request on a new connection, signed in as `caller`. Returns the reply, which is empty if
// there wasn't one.
fn send(caller: Str, request: Str) -> Text {
  is_signed_in = send_line(caller, "AUTH {token_of(caller)}") == "OK"
  reply = if is_signed_in { send_line(caller, request) } else { "" }
  close(caller)
  reply
}

// This leaves the named connection open.
fn send_line(connection: Str, line: Str) -> Text {
  reply = write_bytes(connection, "{times.lengthen(line)}\n", 10s)
  times.shorten(reply.bytes().utf8_lossy().trim_end())
}

// What the controller can see of the limit, the jobs and the forecast.
fn summary() -> Text {
  ["LIMIT", "JOBS", "REPORT"].map(request => send("controller", request)).join(", ")
}

fn watt_hours_planned_for_car() -> Int {
  var watt_seconds = 0
  for line in send("car", "PLAN car").lines() {
    ["planned", from, until, watts] = line.words().list() else continue
    length = times.moment_at(until) - times.moment_at(from)
    watt_seconds += length.seconds() * (watts.to_int() else panic("a run's power is a number"))
  }

  watt_seconds / 3600
}

// ## Households to begin with

fn queue_dishes_for_eleven() {
  expect send("controller", "LIMIT 5000") == "OK"
  expect send("controller", "FORECAST 11:00 3000x240") == "OK"
  expect send("controller", "QUEUE dishes 12:15 continuous 3000x60") == "OK waiting 11:00"
}

// The dishwasher has permission, and the heater waits for the sun that's left after it.
fn queue_two_jobs() {
  queue_dishes_for_eleven()
  expect send("dishes", "ASK dishes") == "OK go 11:00 12:00"
  expect send("heater", "QUEUE heater 18:00 continuous 3000x60") == "OK waiting 12:00"
}

// It's 08:00, and the car has asked for this much of the sun that's spare from 10:00.
fn queue_car_for_ten(watt_hours: Int = 9000) {
  set_clock("08:00")
  expect send("controller", "LIMIT 9000") == "OK"
  expect send("controller", "FORECAST 10:00 3000x240") == "OK"
  expect send("car", "QUEUE car 18:00 flexible {watt_hours} 1400 7200") == "OK waiting 10:00"
}

// It's 09:55, and the car has permission for its first 750 Wh.
fn offer_car_its_first_run(watt_hours: Int = 9000) {
  queue_car_for_ten(watt_hours)
  set_clock("09:55")
  expect send("car", "ASK car") == "OK go 10:00 10:15 3000"
}

// The car has also confirmed that run, which is all that it needs if it asked for 750 Wh.
fn start_car(watt_hours: Int = 9000) {
  offer_car_its_first_run(watt_hours)
  expect send("car", "STARTED car 10:00") == "OK"
}

// ## Connections

test "a line that isn't a command closes the connection, and the lines after it aren't run" {
  with_server(() => {
    reply = write_bytes("confused", "AUTH {token_of("controller")}\r\nHELLO\nLIMIT 5\n", 1s)
    expect reply.bytes() == "OK\nERR unknown_command\n"
    expect reply.is_closed()
    expect send("controller", "LIMIT") == "OK 0"
  })
}

test "a line that's too long is refused" {
  with_server(() => {
    expect send("controller", "LIMIT {"0".repeat(40_000)}") == "ERR line_too_long"
  })
}

test "a silent client is kept for ten minutes, and then closed without a word" {
  with_server(() => {
    expect send_line("car", "AUTH {token_of("car")}") == "OK"
    expect send_line("car", "ASK car") == "ERR no_such_job"

    // An empty write only listens.
    after_nine = write_bytes("car", "", 9m)
    expect after_nine.bytes().is_empty() and not after_nine.is_closed()
    after_eleven = write_bytes("car", "", 2m)
    expect after_eleven.bytes().is_empty() and after_eleven.is_closed()
  })
}

test "a shutdown doesn't wait for an idle client" {
  with_server(() => {
    expect send_line("idle", "AUTH {token_of("car")}") == "OK"
    since = checkpoint()
    send_sigterm()
    expect since.exit_codes() == [0]
    expect checkpoint().at - since.at < 1000
  })
}

// ## Who may do what

test "a stranger is turned away before anything is run" {
  with_server(() => {
    for first_line in ["LIMIT 5", "AUTH", "AUTH controller", "AUTH {token_of("stranger")}"] {
      reply = write_bytes(first_line, "{first_line}\nLIMIT 5\n", 5s)
      expect reply.bytes() == "ERR denied\n"
      expect reply.is_closed()
    }

    expect send("controller", "LIMIT") == "OK 0"
  })
}

test "an appliance can act only on its own job" {
  with_server(() => {
    queue_dishes_for_eleven()
    for request in ["LIMIT", "LIMIT 1", "FORECAST 11:00 0x60", "JOBS", "REPORT"] {
      expect send("heater", request) == "ERR forbidden"
    }

    for command in ["ASK", "PLAN", "DONE", "CANCEL"] {
      expect send("heater", "{command} dishes") == "ERR forbidden"
    }

    expect send("heater", "STARTED dishes 11:00") == "ERR forbidden"
    expect send("heater", "DEADLINE dishes 23:00") == "ERR forbidden"
    expect send("heater", "QUEUE car 18:00 pausable 1x5") == "ERR forbidden"
    expect send("controller", "JOBS") == "OK 1\ndishes 12:15 waiting 11:00"
  })
}

test "the car can change its own charge, and the dishwasher can't" {
  with_server(() => {
    queue_car_for_ten()
    expect send("dishes", "CHARGE car 9000 1400 2000") == "ERR forbidden"
    expect send("controller", "REPORT") == "OK grid_wh=0 solar_wh=9000 unfit=0"
    expect send("car", "CHARGE car 9000 1400 2000") == "OK waiting 10:00"
    expect send("controller", "REPORT") == "OK grid_wh=1000 solar_wh=8000 unfit=0"
  })
}

// ## The limit

test "the limit survives a power cut" {
  with_server(() => {
    expect send("controller", "LIMIT") == "OK 0"
    expect send("controller", "LIMIT 7000") == "OK"
    expect send("controller", "LIMIT -1") == "ERR bad_watts"

    power_loss()
    start([])
    expect send("controller", "LIMIT") == "OK 7000"
  })
}

test "a new limit has to cover just what the released runs have yet to draw together" {
  with_server(() => {
    set_clock("12:00")
    expect send("controller", "LIMIT 7000") == "OK"
    expect send("controller", "QUEUE dishes 13:35 continuous 2000x30 200x60") == "OK waiting 12:05"
    expect send("controller", "QUEUE heater 18:00 continuous 3000x60") == "OK waiting 16:45"
    expect send("controller", "ASK dishes") == "OK go 12:05 13:35"
    expect send("controller", "LIMIT 1500") == "ERR already_released"
    expect send("controller", "STARTED dishes 12:05") == "OK"

    set_clock("12:34:59")
    expect send("controller", "LIMIT 1500") == "ERR already_released"
    expect send("controller", "LIMIT") == "OK 7000"

    set_clock("12:35")
    expect send("controller", "LIMIT 1500") == "OK"
    expect send("controller", "PLAN dishes") == "OK 1\nstarted 12:05 13:35"
    expect send("controller", "JOBS")
      == "OK 2\ndishes 13:35 running 13:35\nheater 18:00 unfit too_much_power"
    expect send("controller", "REPORT") == "OK grid_wh=200 solar_wh=0 unfit=1"

    set_clock("13:00")
    expect send("controller", "LIMIT 199") == "ERR already_released"
    expect send("controller", "LIMIT 200") == "OK"

    power_loss()
    start([])
    expect send("controller", "LIMIT") == "OK 200"
    expect send("controller", "STARTED dishes 12:05") == "OK"
    expect send("controller", "PLAN dishes") == "OK 1\nstarted 12:05 13:35"
    expect send("controller", "LIMIT 7000") == "OK"
    expect send("controller", "JOBS")
      == "OK 2\ndishes 13:35 running 13:35\nheater 18:00 waiting 16:45"

    set_clock("14:00")
    expect send("controller", "DONE dishes") == "OK"
    expect send("controller", "QUEUE dishes 15:05 continuous 2000x15 200x30 1800x15")
      == "OK waiting 14:05"
    expect send("controller", "QUEUE washer 15:05 continuous 2100x15 250x45") == "OK waiting 14:05"
    for name in ["dishes", "washer"] {
      expect send("controller", "ASK {name}") == "OK go 14:05 15:05"
      expect send("controller", "STARTED {name} 14:05") == "OK"
    }

    // They draw 450 W now, but will draw 2,050 W from 14:50.
    set_clock("14:20")
    expect send("controller", "LIMIT 2049") == "ERR already_released"
    expect send("controller", "LIMIT 2050") == "OK"
  })
}

// ## The clock

test "a job that stops fitting is logged once, though nobody calls" {
  with_server(() => {
    queue_dishes_for_eleven()
    since = checkpoint()
    wait(40m)
    expect since.log_lines().count(line => line.contains("doesn't fit before its deadline")) == 1
  })
}

test "an offer lapses while the server is down" {
  with_server(() => {
    queue_dishes_for_eleven()
    expect send("dishes", "ASK dishes") == "OK go 11:00 12:00"
    power_loss()
    move_clock(10m)
    start([])
    expect send("controller", "ASK dishes") == "OK go 11:10 12:10"
  })
}

test "a started run keeps its power though the clock was wrongly past its end for a while" {
  with_server(() => {
    queue_two_jobs()
    expect send("dishes", "STARTED dishes 11:00") == "OK"

    // The machine restarts with its clock nine hours fast, and that's soon put right.
    power_loss()
    set_clock("20:05")
    start([])
    expect send("heater", "ASK heater") == "OK unfit too_little_time"

    set_clock("11:10")
    expect send("heater", "ASK heater") == "OK waiting 12:00"
    expect send("dishes", "PLAN dishes") == "OK 1\nstarted 11:00 12:00"
    expect send("controller", "LIMIT 2999") == "ERR already_released"
  })
}

// ## Charging

test "a flexible job's confirmed run and the rest of its energy survive clouds and a power cut" {
  with_server(() => {
    start_car()
    expect send("heater", "QUEUE dishes 18:00 flexible 9000 1400 7200") == "ERR forbidden"
    expect send("controller", "FORECAST 10:00 0x240") == "OK"
    power_loss()
    start([])

    // The planned runs add up to 8,250 Wh.
    expect send("car", "PLAN car").lines() == [
      "OK 7",
      "started 10:00 10:15 3000",
      "planned 16:35 16:40 5400",
      "planned 16:40 16:55 7200",
      "planned 16:55 17:10 7200",
      "planned 17:10 17:25 7200",
      "planned 17:25 17:40 7200",
      "planned 17:40 17:45 7200",
    ]
    expect send("controller", "LIMIT 2999") == "ERR already_released"
  })
}

test "what the car has had counts toward a new total, through a repeat and a power cut" {
  with_server(() => {
    start_car()
    set_clock("10:05")
    for _ in 0..2 {
      expect send("controller", "CHARGE car 12000 1400 7200") == "OK running 10:15"
      expect watt_hours_planned_for_car() == 11_250
    }

    power_loss()
    start([])
    expect watt_hours_planned_for_car() == 11_250
  })
}

test "a DONE that crosses a larger charge is refused, through a repeat and a crash" {
  with_server(() => {
    start_car(750)
    set_clock("10:15")
    expect send("car", "ASK car") == "OK finishing"
    for _ in 0..2 {
      expect send("controller", "CHARGE car 20000 1400 7200") == "OK paused 10:20"
      expect send("car", "DONE car") == "ERR charge_changed"
      expect watt_hours_planned_for_car() == 19_250
    }

    kill()
    start([])
    expect send("car", "DONE car") == "ERR charge_changed"
    expect send("car", "CANCEL car") == "OK"
  })
}

test "once the car has asked again, its DONE is taken, through a repeat and a crash" {
  with_server(() => {
    start_car(750)
    set_clock("10:05")
    for request in ["CHARGE car 6000 1400 7200", "ASK car", "CHARGE car 6000 1400 7200"] {
      expect send("car", request) == "OK running 10:15"
    }

    kill()
    start([])
    expect send("car", "DONE car") == "OK"
  })
}

test "a DONE still waits if the total is lowered again, and the controller's ASK ends the wait" {
  with_server(() => {
    start_car(750)
    set_clock("10:05")
    expect send("controller", "CHARGE car 6000 1400 7200") == "OK running 10:15"
    expect send("controller", "CHARGE car 750 1400 7200") == "OK running 10:15"
    expect send("car", "PLAN car") == "OK 1\nstarted 10:00 10:15 3000"
    expect send("car", "DONE car") == "ERR charge_changed"

    expect send("controller", "ASK car") == "OK running 10:15"
    expect send("car", "DONE car") == "OK"
  })
}

// ## Callers at the same time

test "of jobs that are queued at once for the last place, just one is released" {
  with_server(() => {
    expect send("controller", "LIMIT 5000") == "OK"
    replies = simulate(only: [], () => tasks.map(["dishes", "heater", "car"], name => {
      _ = send(name, "QUEUE {name} 12:00 continuous 3000x60")
      send(name, "ASK {name}")
    }))

    expect replies.sorted() == ["OK go 11:00 12:00", "OK unfit no_room", "OK unfit no_room"]
  })
}

test "when two chargers are queued at once, no power is given to both" {
  with_server(() => {
    expect send("controller", "LIMIT 6000") == "OK"
    replies = simulate(only: [], () => tasks.map(["heater", "car"], name => {
      send(name, "QUEUE {name} 12:00 flexible 4000 1400 7200")
    }))

    expect replies.sorted() == ["OK waiting 11:00 short_wh=2000", "OK waiting 11:05"]
    expect send("controller", "REPORT") == "OK grid_wh=6000 solar_wh=0 unfit=1"
  })
}

test "when the limit is lowered as an appliance asks, only one of them succeeds" {
  with_server(() => {
    queue_dishes_for_eleven()
    replies = simulate(only: [], () => {
      tasks.all(() => send("controller", "LIMIT 1000"), () => send("dishes", "ASK dishes"))
    })

    expect replies is ("OK", "OK unfit too_much_power")
      | ("ERR already_released", "OK go 11:00 12:00")
  })
}

test "when a job is canceled as its appliance asks, only one of them succeeds" {
  with_server(() => {
    queue_dishes_for_eleven()
    replies = simulate(only: [], () => {
      tasks.all(() => send("controller", "CANCEL dishes"), () => send("dishes", "ASK dishes"))
    })

    expect replies is ("OK", "ERR no_such_job") | ("ERR already_released", "OK go 11:00 12:00")
  })
}

test "when a charge is changed twice as the car asks, its run is counted once" {
  with_server(() => {
    queue_car_for_ten()
    set_clock("09:55")
    change = "CHARGE car 12000 1400 2000"
    replies = simulate(
      only: [],
      () => tasks.all(
        () => send("controller", change),
        () => (send("car", "ASK car"), send("car", change)),
      ),
    )

    (by_controller, (asked, by_car)) = replies
    expect by_car == "OK offered 10:00"
    expect (by_controller, asked, watt_hours_planned_for_car()) is (
      "OK waiting 10:00",
      "OK go 10:00 10:15 2000",
      11_500,
    ) | ("OK offered 10:00", "OK go 10:00 10:15 3000", 11_250)
  })
}

test "when a charge is raised as the car finishes, only one of them succeeds" {
  with_server(() => {
    start_car(750)
    set_clock("10:15")
    replies = simulate(only: [], () => {
      tasks.all(
        () => send("controller", "CHARGE car 20000 1400 7200"),
        () => send("car", "DONE car"),
      )
    })

    expect replies is ("OK paused 10:20", "ERR charge_changed") | ("ERR no_such_job", "OK")
  })
}

// Work takes no time here, so a slow disk stands in for slow replans. The cancellation shows how
// many of the car's commands went ahead of it.
test "however many connections an appliance uses, others wait for just one of its commands" {
  connections = List.filled_by(each(2, 20), n => "car-{n}")
  with_server(() => {
    expect send("controller", "LIMIT 5000") == "OK"
    expect send("car", "QUEUE car 18:00 continuous 3000x60") == "OK waiting 16:45"
    expect send_line("controller", "AUTH {token_of("controller")}") == "OK"
    for name in connections { expect send_line(name, "AUTH {token_of("car")}") == "OK" }

    set_disk_fault(:slow(500ms))
    (replies, canceled) = tasks.all(
      () => tasks.map_index(connections.size, n => {
        send_line(connections[n], "DEADLINE car {19 + n % 4}:00")
      }),
      () => {
        wait(100ms)
        send_line("controller", "CANCEL car")
      },
    )

    expect canceled == "OK"
    expect replies.count(reply => reply.starts_with("OK waiting")) == 1
    expect replies.count(reply => reply == "ERR no_such_job") == connections.size - 1
  })
}

// ## A full or slow disk

test "a permission that can't be saved isn't given, and reads go on" {
  with_server(() => {
    queue_dishes_for_eleven()
    set_disk_fault(:full)
    expect send("dishes", "ASK dishes") == "ERR down"
    expect send("dishes", "PLAN dishes") == "OK 1\nplanned 11:00 12:00"

    set_disk_fault(:ok)
    expect send("dishes", "ASK dishes") == "OK go 11:00 12:00"
  })
}

test "reads keep up with the clock while no new plan can be saved" {
  with_server(() => {
    queue_dishes_for_eleven()
    expect send("dishes", "ASK dishes") == "OK go 11:00 12:00"
    set_disk_fault(:full)
    wait(10m)
    expect send("dishes", "PLAN dishes") == "OK 1\nplanned 11:10 12:10"
  })
}

test "a read isn't answered from an earlier replan, once that start has too little notice" {
  with_server(() => {
    queue_dishes_for_eleven()
    set_disk_fault(:full)
    for (time_of_day, plan) in [("11:00", "11:05 12:05"), ("11:03", "11:10 12:10")] {
      set_clock(time_of_day)
      expect send("dishes", "ASK dishes") == "ERR down"
      plans = tasks.map(["dishes", "controller"], caller => send(caller, "PLAN dishes"))
      expect plans == List.filled(2, "OK 1\nplanned {plan}")
    }

    set_disk_fault(:ok)
    expect send("dishes", "DEADLINE dishes 12:05") == "OK unfit too_little_time"
    expect send("dishes", "PLAN dishes") == "OK 0"
  })
}

test "a read doesn't wait for the same caller's change to reach the disk" {
  with_server(() => {
    queue_dishes_for_eleven()
    expect send_line("reader", "AUTH {token_of("dishes")}") == "OK"
    set_disk_fault(:slow(2s))
    replies = tasks.all(
      () => send("dishes", "ASK dishes"),
      () => {
        wait(500ms)
        send_line("reader", "PLAN dishes")
      },
    )

    expect replies == ("OK go 11:00 12:00", "OK 1\nplanned 11:00 12:00")
  })
}

// ## Failures partway through a change

// This runs many times, with a crash, a power cut or a bad disk at each write and sync in turn.
test "whatever fails, the job is kept, and so is each step that was confirmed" {
  with_server(() => {
    queue_dishes_for_eleven()
    (asked, confirmed) = simulate(() => {
      (send("dishes", "ASK dishes"), send("dishes", "STARTED dishes 11:00"))
    })

    // After a crash, the server may still be starting.
    expect becomes_true(10s, () => send("controller", "LIMIT") == "OK 5000")

    plan = send("controller", "PLAN dishes")
    steps_saved =
      ["planned", "offered", "started"].find_where(stage => plan == "OK 1\n{stage} 11:00 12:00")
    steps_confirmed = if confirmed == "OK" { 2 } else if asked.starts_with("OK go") { 1 } else { 0 }
    expect steps_saved is some(saved) and saved >= steps_confirmed
  })
}

test "whatever fails, a change is saved whole or not at all, and is saved if it was confirmed" {
  (dishes, heater) = ("dishes 12:15 offered 11:00", "heater 18:00 waiting 12:00")
  (request, changed) = each(
    ("LIMIT 4000", "OK 4000, OK 2\n{dishes}\n{heater}, OK grid_wh=0 solar_wh=6000 unfit=0"),
    (
      "FORECAST 11:00 0x30",
      "OK 5000, OK 2\n{dishes}\n{heater}, OK grid_wh=1500 solar_wh=4500 unfit=0",
    ),
    (
      "QUEUE car 18:00 pausable 1200x5",
      "OK 5000, OK 3\n{dishes}\n{heater}\ncar 18:00 waiting 13:00, OK grid_wh=0 solar_wh=6100 unfit=0",
    ),
    (
      "DEADLINE dishes 13:00",
      "OK 5000, OK 2\ndishes 13:00 offered 11:00\n{heater}, OK grid_wh=0 solar_wh=6000 unfit=0",
    ),
    ("CANCEL heater", "OK 5000, OK 1\n{dishes}, OK grid_wh=0 solar_wh=3000 unfit=0"),
    (
      "DONE dishes",
      "OK 5000, OK 1\nheater 18:00 waiting 11:00, OK grid_wh=0 solar_wh=3000 unfit=0",
    ),
  )

  with_server(() => {
    queue_two_jobs()
    unchanged = summary()
    reply = simulate(() => send("controller", request))
    power_loss()
    start([])
    if reply.starts_with("OK") {
      expect summary() == changed
    } else {
      expect [unchanged, changed].has(summary())
    }
  })
}

test "whatever fails, a new charge is saved if it was confirmed, and is safe to send again" {
  with_server(() => {
    offer_car_its_first_run()
    reply = simulate(() => send("car", "CHARGE car 12000 1400 7200"))
    power_loss()
    start([])

    planned = watt_hours_planned_for_car()
    expect planned == 11_250 or (planned == 8250 and not reply.starts_with("OK"))
    expect send("car", "CHARGE car 12000 1400 7200") == "OK offered 10:00"
    expect watt_hours_planned_for_car() == 11_250
  })
}

// A repeat changes nothing and so writes nothing, but its OK still says that the start is saved.
test "a repeated confirmation gets OK only once the first is on disk" {
  with_server(() => {
    queue_two_jobs()
    replies = simulate(() => {
      tasks.map(["dishes", "controller"], caller => send(caller, "STARTED dishes 11:00"))
    })

    power_loss()
    start([])
    plan = send("controller", "PLAN dishes")
    expect plan == "OK 1\nstarted 11:00 12:00"
      or (plan == "OK 1\noffered 11:00 12:00" and not replies.has("OK"))
  })
}
