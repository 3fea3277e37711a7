# Sunshine Chore Queue

This server helps a household to run its dishwasher, water heater and car charger on spare solar power. It holds each appliance's job until the forecast sun can cover it, and releases it in time for its deadline even if the sun doesn't come. A home controller sends it the forecasts and the household's power limit, and each appliance asks it for permission to run. They all talk to it over TCP, a line at a time.

It's proved that the plan stays within the power limit, that a started run never moves, that no run is planned past its deadline, and that a job which doesn't fit is kept. That the planner finds room and follows the sun is only tested, and so is surviving a crash. [What's proved](#whats-proved) has the details.

## Running it
This example washes the dishes. Run all of it in one bash shell, from the top of the project. It needs `stet`, `openssl` and GNU `date`.

Build the server and start it, with a token for the controller and another for the dishwasher. It keeps its queue in the folder `data`.

    stet build
    CONTROLLER_TOKEN=$(openssl rand -hex 16)
    DISHES_TOKEN=$(openssl rand -hex 16)
    TOKENS=controller:$CONTROLLER_TOKEN,dishes:$DISHES_TOKEN \
      tmp/main --listen 127.0.0.1:7070 --data data &
    sleep 1

The controller sets a limit of 7,000 W, and forecasts 3,000 W of spare sun for four hours. Then it queues the dishes, which draw 2,000 W for 30 minutes and 200 W for 60 more. Each comment shows a reply.

    hours_ahead() { date -u -d "+$1 hours" +%Y-%m-%dT%H:00:00Z; }
    send() { echo "$2" >&"$1"; read -r reply <&"$1"; echo "$reply"; }

    exec 3<>/dev/tcp/127.0.0.1/7070
    send 3 "AUTH $CONTROLLER_TOKEN"                                     # OK
    send 3 "LIMIT 7000"                                                 # OK
    send 3 "FORECAST $(hours_ahead 0) 3000x240"                         # OK
    send 3 "QUEUE dishes $(hours_ahead 12) continuous 2000x30 200x60"   # OK waiting START
    send 3 "REPORT"                                # OK grid_wh=0 solar_wh=1200 unfit=0

The dishwasher signs in with its own token, and asks until it's told to go. The sun is already out, so that takes about two minutes at most. Then it confirms its start. A real one would run from that start to that end before it sent `DONE`, but this one finishes early.

    exec 4<>/dev/tcp/127.0.0.1/7070
    send 4 "AUTH $DISHES_TOKEN"                                         # OK
    while send 4 "ASK dishes"; [[ $reply == "OK waiting"* ]]; do
      sleep 10
    done                                                                # OK go START END
    read -r _ _ start end <<<"$reply"
    send 4 "STARTED dishes $start"                                      # OK
    send 4 "DONE dishes"                                                # OK

A car charger can vary its power, so it's queued as a *flexible* job. This one asks for 4,000 Wh, at anything from 1,200 W to 7,200 W, and then for 6,000 Wh in all. The last line stops the server.

    send 3 "QUEUE car $(hours_ahead 12) flexible 4000 1200 7200"        # OK waiting START
    send 3 "CHARGE car 6000 1200 7200"                                  # OK waiting START
    send 3 "REPORT"                                # OK grid_wh=0 solar_wh=6000 unfit=0
    send 3 "CANCEL car"                                                 # OK
    kill $!

### Names and tokens
`TOKENS` is a list of `name:token` pairs, separated by commas. The name `controller` may do anything. Any other name is an appliance, which may act only on the job that has its name.

A job's name has 1 to 64 characters, which may be `a` to `z`, digits, `-` and `_`. An appliance with any other name can sign in, but can't have a job.

A token has 1 to 1,019 bytes, with no whitespace, commas or quotes, and no two may be the same. Make each one from 16 random bytes, as above. One that's shorter than 16 bytes works, but the server logs a warning. Connections aren't encrypted, so keep the server on a home network that you trust.

## The protocol
A request is one line of words, and its reply is `OK …` or `ERR word`. A listing is `OK n` and then n lines. Times are RFC 3339, and are planned in five-minute intervals. A *step* such as `2000x30` is 2,000 W for 30 minutes, and its minutes are a multiple of five. A job goes by its appliance's name, so an appliance has one job at a time.

| Request | What it does | Reply |
|-|-|-|
| `AUTH token` | Signs in. It has to be the first line. | `OK` |
| `QUEUE name deadline mode step…` | Adds a job. The mode is `continuous` or `pausable`. The deadline is rounded down to five minutes. | `OK status` |
| `QUEUE name deadline flexible wh least most` | Adds a job that needs 1 to 1,000,000 watt-hours. In each interval it draws nothing, or from `least` to `most` watts. | `OK status` |
| `DEADLINE name deadline` | Moves a job's deadline. | `OK status` |
| `CHARGE name wh least most` | Gives a flexible job a new total energy and range of power, which are checked as in `QUEUE`. Its started and offered runs stay as they are, and count toward the total. A job of another mode gets `ERR not_flexible`. | `OK status` |
| `CANCEL name` | Removes a job that isn't running or offered. | `OK` |
| `ASK name` | Asks for permission to run. | `OK go start end`, or `OK status` |
| `STARTED name start` | Confirms the permission with that start. | `OK` |
| `DONE name` | Confirms completion, even if it's early, and removes the job. A job that has never confirmed a start, and has no permission now, gets `ERR not_started`. That includes one whose only permission lapsed. Otherwise, once a `CHARGE` raises its total, it gets `ERR charge_changed` until there has been an `ASK` for it, whoever sends each. | `OK` |
| `PLAN name` | Lists a job's runs that aren't over. | lines of `started`, `offered` or `planned`, then `start end` |

These requests are for the controller alone:

| Request | What it does | Reply |
|-|-|-|
| `LIMIT watts` | Sets the power that the jobs may share. It's 0 until it's set. It gets `ERR already_released` only if the started and offered runs together draw more than that, in the current interval or a later one. | `OK` |
| `LIMIT` | Shows it. | `OK watts` |
| `FORECAST start step…` | Sets the spare solar power from the start of an interval on. Other times keep their forecast, which is no sun at first. | `OK` |
| `JOBS` | Lists the jobs. | lines of `name deadline status` |
| `REPORT` | Shows the energy that the plan has yet to use, and how many jobs it leaves out, wholly or in part. | `OK grid_wh=n solar_wh=n unfit=n` |

A job's status is one of these:

| Status | Meaning |
|-|-|
| `waiting start`, `paused start` | Its first or next run is planned for then, but may move. |
| `offered start` | It has permission, and hasn't confirmed its start. |
| `running end` | It has confirmed a run that lasts until then. |
| `finishing` | Its time is up, and it hasn't sent `DONE`. A flexible job goes on if `CHARGE` gives it more energy. |
| `unfit reason` | It doesn't fit before its deadline, because of `too_much_power`, `too_little_time` or `no_room`. It's logged, kept, and tried again at each replan. |

A flexible job's run has one power and lasts up to 15 minutes. Its watts come last, in `OK go start end watts` and in each line of `PLAN`. If there's no room for all of its energy, it gets what there is, and its status ends with ` short_wh=n` for the rest, rounded up. Its status is `unfit` only while it has energy left and no planned run.

### What an appliance does
1. Send `ASK` at least once a minute. The reply is `go` during the five minutes before the start.
2. Send `STARTED`, and run from that start to that end. A permission lapses if it isn't confirmed within five minutes after its start, and its power goes to other jobs. So an appliance that can't stop should get its `OK` before it switches on.
3. If it's pausable or flexible, each permission is for at most 15 minutes. Keep asking while it runs, and pause when there's no next one. A flexible run is drawn at the watts that came with it. If a `CHARGE` puts those out of range, `ASK` doesn't repeat that permission, though it holds its power and can still be confirmed until it lapses.
4. Send `DONE`. On `ERR charge_changed`, go back to `ASK`, since more energy is wanted. After that `ASK`, an early `DONE` is trusted like any other: it removes the job, and the energy that was left isn't reported.
5. If it ran without an `OK` for its `STARTED`, and its `DONE` then gets `ERR not_started`, send `CANCEL` before any more `ASK`s. The server has no record of that run, and would tell it to run again.

### Errors
A request that gets one of these errors has changed nothing.

| `ERR` | Meaning |
|-|-|
| `forbidden` | An appliance named another's job, or made a request that's for the controller. |
| `bad_arguments` | There are too many words or too few, or the mode is unknown. |
| `bad_name` | The name isn't 1 to 64 of `a` to `z`, digits, `-` and `_`. |
| `bad_time` | The time isn't RFC 3339, or it's a start that falls partway through a five-minute interval. |
| `bad_step` | The step has no `x`, or its minutes aren't a positive multiple of five. |
| `bad_watts` | A power isn't a whole number from 0 to 1,000,000, or `least` is 0 or more than `most`. |
| `bad_energy` | The energy isn't a whole number from 1 to 1,000,000. |
| `too_long` | The job would take over 48 hours, even at its most power if it's flexible, or the forecast lasts over a week. |
| `too_far` | The forecast ends more than a week after the current interval does. |
| `no_such_job` | No job has that name. A finished job is forgotten, so a repeated `DONE` gets this too. |
| `already_queued` | That appliance already has a job. |
| `queue_full` | There are 100 jobs already. |
| `not_flexible` | `CHARGE` named a job of another mode. |
| `already_released` | The `LIMIT` is too low for the started and offered runs, the `DEADLINE` is before one of them ends or ended, or the job to `CANCEL` is offered or running. |
| `no_permission` | The start in `STARTED` was never offered, its permission has lapsed, or its run is over. |
| `not_started` | The job in `DONE` has never confirmed a start, and has no permission now. |
| `charge_changed` | The job in `DONE` has had its total raised, and there has been no `ASK` for it since. |

The server closes the connection after each of the errors below. It also closes one that has been idle for ten minutes, without sending anything.

| `ERR` | Meaning |
|-|-|
| `denied` | The first line wasn't `AUTH` with a known token. |
| `busy` | The server has too many connections, or that address has tried too many wrong tokens. Try again later. |
| `unknown_command` | The line doesn't begin with a request's word, in capitals, or it's a second `AUTH`. |
| `line_too_long` | The line is over 32,768 bytes, or over 1,024 if it's the first. |

`ERR down` means that the server had trouble saving. After that, or after no reply, a change may or may not have been saved, and it's safe to send it again.

## How it plans
Waiting jobs are replanned as each interval begins, and whenever the forecast, the limit or the queue changes. The planner first fits the jobs before their deadlines. Then it tries to leave each 15 minutes to spare, which is enough to retry a lost start if the power is still free, and then to buy as little as it can from the grid. What has to be bought is held as late as it can be, in case more sun is forecast. Its search is bounded, so it can miss the best plan, and `no_room` means only that it found none.

A flexible job takes sun as early as it can, and buys as late as it can. It changes its times and powers to make room for another job, if it loses no energy by that, and it comes after the others when they compete for room. Its runs add up to its energy, or where its least power gets in the way, to less than five minutes at that power more. Energy that a `CHARGE` adds takes no other job's place, and a narrower range can leave the job itself short.

It takes up to 100 jobs of up to 48 hours, which for a flexible job is at its most power, and looks a week ahead. A replan takes a few milliseconds for ten jobs in a day, and 5 to 8 seconds and 35 MB at those limits. A full queue of flexible jobs takes up to 3 seconds. While work is left out of a small queue, looking for room can add a tenth of a second. However many queries one caller sends, another's `ASK` waits for no more than a few replans.

### What the search can miss
test/small_queues.stet builds queues around a known plan of two to twelve hours, in which the chargers leave little or no power unused. It counts a miss if work is left out in any of the orders in which the jobs can be queued. These are the misses in 5,000 of each shape, without and with the planner's last resort, in which all of the jobs bid for power.

| Chargers | Other jobs | Without | With |
|-|-|-|-|
| 1 | 1 | 0 | 0 |
| 2 | 0 | 0 | 0 |
| 0 | 3 | 0 | 0 |
| 1 | 2 | 16 | 1 |
| 2 | 1 | 165 | 0 |
| 3 | 0 | 98 | 2 |
| 1 | 3 | 37 | 1 |
| 2 | 2 | 415 | 2 |
| 3 | 2 | 668 | 7 |

So it can still miss with just three jobs, mostly where a charger's high least power leaves very few ways to fit. Bidding gets fewer rounds as the queue grows or more jobs are left out, and none in the largest queues. It also looks only for all of a job's work, so a charger that has to be short may be shorter than it need be. Whatever is missed is reported, kept and tried again.

## What's proved
These hold for a household (src/household.stet) that starts out empty, through any sequence of changes. A run is *released* once it's offered or started. A job has a *place* while its remaining work is planned. Keeping a place doesn't mean keeping its times: it may move out of the sun, or right up to the deadline.

**Power**
- Started, offered and planned runs together never exceed the limit, in the interval in which it was set or any later one. If the clock goes back to before then, no load is added where the limit is exceeded.
- A new limit is accepted exactly when it covers the started and offered runs from the current interval on.

**Jobs**
- A job is taken whether or not it fits, unless its name is in use or there are 100 already. It has the deadline and the work that it was queued with. That's one run if it can't be paused, runs of 15 minutes and a last one that may be shorter if it's pausable, and an energy and a range of power if it's flexible.
- It keeps exactly that work through offers, lapses and replans, until each run is confirmed. Only its own `CHARGE` changes its work, only its own `DEADLINE` moves its deadline, and only its own `CANCEL` or `DONE` removes it.
- An offered run stays where it is until it's confirmed, it lapses or its job is done. It has lapsed once its first interval is over. A started run stays where it is for as long as its job is kept, whatever the clock does.
- A job's status is unfit exactly when it has work left and no plan.

**Flexible jobs**
- Each run that's planned, offered or started has one power, and lasts 5 to 15 minutes. That power is from the job's least to its most while the run is planned, and whenever `ASK` gives it. Only a later `CHARGE` can leave a released run out of range.
- What's reported as short is exactly the energy that was asked for, less that of the confirmed, offered and planned runs, rounded up. Those runs are never over by as much as five minutes at the least power, unless a `CHARGE` left the released ones that far over, and then none is planned.
- Neither a forecast nor a newer job makes one any shorter. It can get shorter only by asking for more, or in the five ways that a job can lose its place, below.
- After a `CHARGE`, the job asks for exactly that total and range. Its plan is only for what its confirmed and offered runs leave of the total, and is empty if they leave nothing.
- A `CHARGE` with the total and range that the job already has changes nothing but plans, whatever has been released since they were set.
- From a `CHARGE` that raises a job's total until the next `ASK` for that job, `DONE` is refused. Nothing else begins that wait, or ends it while the job is kept.

**Deadlines**
- A job's plan covers all of its remaining work, or some of it if the job is flexible. Its runs are in order, and come after the current interval and its released runs. No run ends after the deadline.
- A job that has a place keeps one through forecasts, newer jobs, a higher limit and whatever other appliances do. It can lose it in just five ways:
  - It misses a start, by not asking for it or not confirming it.
  - Its own deadline is moved to before its plan ends.
  - The limit is lowered below the planned load where it runs.
  - The clock is set back so far that its plan ends over a week ahead.
  - Its own `CHARGE` leaves its plan out of range, or with too much energy.
- An appliance that asks when its next run is due, with no unconfirmed permission, gets that run. It gets it again if it asks again before the start, unless a `CHARGE` has put it out of range, and never gets permission for any other interval than the next.

**Commands and the report**
- `FORECAST`, `DEADLINE`, `CHARGE`, `STARTED`, `CANCEL` and `DONE` are each accepted exactly when they're valid, and take effect. Apart from that they change only plans. A command that's refused changes nothing.
- The report's energy is what the runs draw in the current interval and the week after it, and its grid energy is what the forecast leaves uncovered in each interval. Its count of jobs that are unfit or short is exact.

**Who may do what** (src/talk.stet, src/access.stet and src/requests.stet)
- No request is carried out until the library has accepted the connection's token, and then only if that token's name may make it. The controller may make any, and an appliance just those that name its own job.
- Nothing that an appliance may send changes the limit or the forecast, adds or removes another's job, or takes another's place. Of another's job, it can change only the planned times, and a flexible one's planned powers. It can also take room that a later job would need. Appliances share one plan, so its own planned times can tell it something about the others.

### Where the proofs stop
- They begin with a parsed request, and end before its reply is put together. They take it that the store gives back the household that was saved, that a replan which requests share is still the right one, and that the library checks tokens rightly.
- They're about the runs on record, and not what an appliance really draws. A confirmed run counts in full, and a lapsed one not at all.
- The planner's search isn't proved. Each place that it proposes is checked at run time against the limit, the deadline and a flexible job's powers and energy. So is each rearranged plan, for work that would lose its place, and the proofs rest on that check.
- When the search lifts a job to move it, that it finds a place again is checked on every call. If it didn't, the request would end in a panic and save nothing, and in the replan that begins each interval, the server would stop.
- Nothing is proved about a call that panics or runs out of time.

### What's only tested
Tests check these things, and no proof covers them:
- The planner finds a place for a job that has none, and the right job goes first. The plan follows the sun, and what has to be bought is held back.
- A flexible job gets as much energy as there's room for, makes room for others, and is over its energy only where its least power gets in the way. Its runs are cut only where they have to be, and its released runs don't overlap each other.
- A `CHARGE` for less energy leaves the job no shorter, if the new range still covers its planned powers.
- An appliance that calls every minute hears of its start in time, and another's many connections or queries keep it waiting for no more than a few replans.
- Requests are parsed rightly, including their watt-hours and times, and values that are out of bounds are refused.
- Replies show the right jobs, runs and numbers. They give the right status and reason, of which only whether a job is unfit is proved.
- The household is brought up to the clock before each request, even when requests share one replan. Confirmed changes survive a crash.

src/household.tests plays 600 random mornings against the appliances' own records, with clouds, lost starts, new limits and deadlines, canceled jobs, early finishes and a clock that jumps both ways. It plays 300 more in which half of the jobs are flexible, and another 300 in which their charges change too.

## The code
A request passes through these modules in src/, from the top down.

| Modules | What they do |
|-|-|
| main, talk | They start the server and handle its connections. |
| protocol, access, rejection | They parse a line, decide who may send it, and name the errors. |
| state, catching_up | They save the household, and bring it up to the clock. |
| requests, energy | They carry out a request, and work out its reply. |
| household, jobs, charges, forecast | They hold the state and its rules. Nothing in them waits. |
| job_terms | It defines the terms in which claims speak of a job. |
| schedule | It turns the jobs into tasks for the planner. |
| planner | It books the old plans, and then calls fitting and improving. |
| fitting | It finds places for the work that has none. `find_place` shows the order in which it looks. |
| improving | It moves tasks to keep their spare minutes and follow the sun. |
| sharing, reordering, bidding | They move several tasks, to make room for a flexible one, to try another order, or as a last resort. |
| booking, placement, charging, draws | They find one task's runs. The last two are for a flexible task. |
| board, budgets | They check each plan that the search proposes, and bound the search. |
| runs, units | They define runs, times and powers. |

A module's tests are in its own file, or beside it in a .tests file. `stet test --scripts` runs them and the scripts in test/, and `stet prove` proves the claims.
