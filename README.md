# Sunshine Chore Queue

A TCP server that holds household appliance jobs until forecast solar power can cover them, and releases each in time for its deadline regardless.

## Running it
    stet build
    export TOKEN=$(openssl rand -hex 16)
    TOKENS=controller:$TOKEN tmp/main --listen 127.0.0.1:7070 --data data

`TOKENS` is a list of `name:token` pairs, separated by commas. The name `controller` may do anything. Any other name is an appliance, which may act only on its own job. Connections aren't encrypted, so keep the server on a home network that you trust.

With the same `TOKEN` set, this bash script forecasts four hours of sun that begin in about three hours, and queues the dishwasher:

    hours_ahead() { date -u -d "+$1 hours" +%Y-%m-%dT%H:00:00Z; }
    exec 3<>/dev/tcp/127.0.0.1/7070
    printf '%s\n' "AUTH $TOKEN" "LIMIT 7000" "FORECAST $(hours_ahead 3) 1500x240" \
      "QUEUE dishes $(hours_ahead 12) continuous 2000x30 200x60" REPORT >&3
    head -n 5 <&3

The last two replies are `OK waiting` with the planned start, and `OK grid_wh=250 solar_wh=950 unfit=0`.

A car charger can vary its power, so it's queued as a *flexible* job. This asks for 4,000 Wh, at anything from 1,200 W to 7,200 W:

    printf '%s\n' "CANCEL dishes" "QUEUE car $(hours_ahead 12) flexible 4000 1200 7200" \
      "PLAN car" REPORT >&3
    head -n 15 <&3

It's planned at the sun's own 1,500 W, in eleven lines such as `planned start end 1500`, and the report is `OK grid_wh=0 solar_wh=4000 unfit=0`.

If a longer trip comes up, `CHARGE car 6000 1200 7200` makes that 6,000 Wh in all, counting whatever the car has had by then.

## The protocol
A request is one line of words, and its reply is `OK …` or `ERR word`. A listing is `OK n` and then n lines. Times are RFC 3339, and are planned in five-minute intervals. A *step* such as `2000x30` is 2,000 W for 30 minutes, and its minutes are a multiple of five. A job goes by its appliance's name, so an appliance has one job at a time.

| Request | What it does | Reply |
|-|-|-|
| `AUTH token` | Signs in. It has to be the first line. | `OK` |
| `QUEUE name deadline mode step…` | Adds a job. The mode is `continuous` or `pausable`. The deadline is rounded down to five minutes. | `OK status` |
| `QUEUE name deadline flexible wh least most` | Adds a job that needs 1 to 1,000,000 watt-hours. In each interval it draws nothing, or from `least` to `most` watts. | `OK status` |
| `DEADLINE name deadline` | Moves a job's deadline. | `OK status` |
| `CHARGE name wh least most` | Gives a flexible job a new total energy and range of power, which are checked as in `QUEUE`. Its started and offered runs stay as they are, and count toward the total. A job of another mode gets `ERR not_flexible`. | `OK status` |
| `CANCEL name` | Removes a job that isn't running or offered. | `OK` |
| `ASK name` | Asks for permission to run. | `OK go start end`, or `OK status` |
| `STARTED name start` | Confirms the permission with that start. | `OK` |
| `DONE name` | Confirms completion, even if it's early, and removes the job. A job that has had no permission gets `ERR not_started`. Otherwise, once a `CHARGE` raises its total, it gets `ERR charge_changed` until there has been an `ASK` for it, whoever sends each. | `OK` |
| `PLAN name` | Lists a job's runs that aren't over. | lines of `started`, `offered` or `planned`, then `start end` |

These are for the controller alone:

| Request | What it does | Reply |
|-|-|-|
| `LIMIT watts` | Sets the power that the jobs may share. It's 0 until it's set. It gets `ERR already_released` only if the started and offered runs together draw more than that, in the current interval or a later one. | `OK` |
| `LIMIT` | Shows it. | `OK watts` |
| `FORECAST start step…` | Sets the spare solar power from the start of an interval on. Other times keep their forecast, which is no sun at first. | `OK` |
| `JOBS` | Lists the jobs. | lines of `name deadline status` |
| `REPORT` | Shows the energy that the plan has yet to use, and how many jobs it leaves out, wholly or in part. | `OK grid_wh=n solar_wh=n unfit=n` |

| Status | Meaning |
|-|-|
| `waiting start`, `paused start` | Its first or next run is planned for then, but may move. |
| `offered start` | It has permission, and hasn't confirmed its start. |
| `running end` | It has confirmed a run that lasts until then. |
| `finishing` | Its time is up, and it hasn't sent `DONE`. A flexible job goes on if `CHARGE` gives it more energy. |
| `unfit reason` | It doesn't fit before its deadline, because of `too_much_power`, `too_little_time` or `no_room`. It's logged, kept, and tried again at each replan. |

A flexible job's run has one power and lasts up to 15 minutes. Its watts come last, in `OK go start end watts` and in each line of `PLAN`. If there's no room for all of its energy, it gets what there is, and its status ends with ` short_wh=n` for the rest, rounded up. Its status is `unfit` only while it has energy left and no planned run.

src/rejection.stet lists the errors for a rejected request, which changes nothing. After `ERR down` or no reply, a change may or may not have been saved, and it's safe to send it again. The connection is closed after `denied`, `busy`, `unknown_command` and `line_too_long`, and after ten idle minutes.

### What an appliance does
1. Send `ASK` at least once a minute. The reply is `go` during the five minutes before the start.
2. Send `STARTED`, and run from that start to that end. A permission lapses if it isn't confirmed within five minutes after its start, and its power goes to other jobs. So an appliance that can't stop should get its `OK` before it switches on.
3. If it's pausable or flexible, each permission is for at most 15 minutes. Keep asking while it runs, and pause when there's no next one. A flexible run is drawn at the watts that came with it. If a `CHARGE` puts those out of range, `ASK` doesn't repeat that permission, though it holds its power and can still be confirmed until it lapses.
4. Send `DONE`. On `ERR charge_changed`, go back to `ASK`, since more energy is wanted. After that `ASK`, an early `DONE` is trusted like any other: it removes the job, and the energy that was left isn't reported.

### How it plans
Waiting jobs are replanned as each interval begins, and whenever the forecast, the limit or the queue changes. The planner first fits the jobs before their deadlines. Then it tries to leave each 15 minutes to spare, which is enough to retry a lost start if the power is still free, and then to buy as little as it can from the grid. What has to be bought is held as late as it can be, in case more sun is forecast. Its search is bounded, so it can miss the best plan, and `no_room` means only that it found none.

A flexible job takes sun as early as it can, and buys as late as it can. It changes its times and powers to make room for another job, if it loses no energy by that, and it comes after the others when they compete for room. Its runs add up to its energy, or where its least power gets in the way, to less than five minutes at that power more. Energy that a `CHARGE` adds takes no other job's place, and a narrower range can leave the job itself short.

It takes up to 100 jobs of up to 48 hours, which for a flexible job is at its most power, and looks a week ahead. A replan takes a few milliseconds for ten jobs in a day, and 5 to 8 seconds and 35 MB at those limits. A full queue of flexible jobs takes up to 3 seconds. While work is left out of a small queue, looking for room can add a tenth of a second. However many queries one caller sends, another's `ASK` waits for no more than a few replans.

### What the search can miss
test/small_queues.stet builds queues around a known plan of two to twelve hours, in which the chargers leave little or no power unused. It counts a miss if work is left out in any of the orders in which the jobs can be queued. These are the misses in 5,000 of each shape, without and with the planner's last resort, in which all of the jobs bid for power.

| Chargers | Other jobs | Without | With |
|-|-|-|-|
| 1 | 1 | 0 | 0 |
| 2 | 0 | 0 | 0 |
| 0 | 3 | 0 | 0 |
| 1 | 2 | 16 | 1 |
| 2 | 1 | 165 | 0 |
| 3 | 0 | 98 | 2 |
| 1 | 3 | 37 | 1 |
| 2 | 2 | 415 | 2 |
| 3 | 2 | 668 | 7 |

So it can still miss with just three jobs, mostly where a charger's high least power leaves very few ways to fit. Bidding gets fewer rounds as the queue grows or more jobs are left out, and none in the largest queues. It also looks only for all of a job's work, so a charger that has to be short may be shorter than it need be. Whatever is missed is reported, kept and tried again.

## What's proved
These hold for a household (src/household.stet) that starts out empty, through any sequence of changes. A run is *released* once it's offered or started. A job has a *place* while its remaining work is planned. Keeping a place doesn't mean keeping its times: it may move out of the sun, or right up to the deadline.

**Power**
- Started, offered and planned runs together never exceed the limit, in the interval in which it was set or any later one. If the clock goes back to before then, no load is added where the limit is exceeded.
- A new limit is accepted exactly when it covers the started and offered runs from the current interval on.

**Jobs**
- A job is taken whether or not it fits, unless its name is in use or there are 100 already. It has the deadline and the work that it was queued with. That's one run if it can't be paused, runs of 15 minutes and a last one that may be shorter if it's pausable, and an energy and a range of power if it's flexible.
- It keeps exactly that work through offers, lapses and replans, until each run is confirmed. Only its own `CHARGE` changes its work, only its own `DEADLINE` moves its deadline, and only its own `CANCEL` or `DONE` removes it.
- An offered run stays where it is until it's confirmed, it lapses or its job is done. It has lapsed once its first interval is over. A started run stays where it is for as long as its job is kept, whatever the clock does.
- A job's status is unfit exactly when it has work left and no plan.

**Flexible jobs**
- Each run that's planned, offered or started has one power, and lasts 5 to 15 minutes. That power is from the job's least to its most while the run is planned, and whenever `ASK` gives it. Only a later `CHARGE` can leave a released run out of range.
- What's reported as short is exactly the energy that was asked for, less that of the confirmed, offered and planned runs, rounded up. Those runs are never over by as much as five minutes at the least power, unless a `CHARGE` left the released ones that far over, and then none is planned.
- Neither a forecast nor a newer job makes one any shorter. It can get shorter only by asking for more, or in the five ways that a job can lose its place, below.
- After a `CHARGE`, the job asks for exactly that total and range. Its plan is only for what its confirmed and offered runs leave of the total, and is empty if they leave nothing.
- A `CHARGE` with the total and range that the job already has changes nothing but plans, whatever has been released since they were set.
- From a `CHARGE` that raises a job's total until the next `ASK` for that job, `DONE` is refused. Nothing else begins that wait, or ends it while the job is kept.

**Deadlines**
- A job's plan covers all of its remaining work, or some of it if the job is flexible. Its runs are in order, and come after the current interval and its released runs. No run ends after the deadline.
- A job that has a place keeps one through forecasts, newer jobs, a higher limit and whatever other appliances do. It can lose it in just five ways:
  - It misses a start, by not asking for it or not confirming it.
  - Its own deadline is moved to before its plan ends.
  - The limit is lowered below the planned load where it runs.
  - The clock is set back so far that its plan ends over a week ahead.
  - Its own `CHARGE` leaves its plan out of range, or with too much energy.
- An appliance that asks when its next run is due, with no unconfirmed permission, gets that run. It gets it again if it asks again before the start, unless a `CHARGE` has put it out of range, and never gets permission for any other interval than the next.

**Commands and the report**
- `FORECAST`, `DEADLINE`, `CHARGE`, `STARTED`, `CANCEL` and `DONE` are each accepted exactly when they're valid, and take effect. Apart from that they change only plans. A command that's refused changes nothing.
- The report's energy is what the runs draw in the current interval and the week after it, and its grid energy is what the forecast leaves uncovered in each interval. Its count of jobs that are unfit or short is exact.

**Who may do what** (src/talk.stet, src/access.stet and src/requests.stet)
- No request is carried out until the library has accepted the connection's token, and then only if that token's name may make it. The controller may make any, and an appliance just those that name its own job.
- Nothing that an appliance may send changes the limit or the forecast, adds or removes another's job, or takes another's place. Of another's job, it can change only the planned times, and a flexible one's planned powers. It can also take room that a later job would need. Appliances share one plan, so its own planned times can tell it something about the others.

### Where the proofs stop
- They begin with a parsed request, and end before its reply is put together. They take it that the store gives back the household that was saved, that a replan which requests share is still the right one, and that the library checks tokens rightly.
- They're about the runs on record, and not what an appliance really draws. A confirmed run counts in full, and a lapsed one not at all.
- The planner's search isn't proved. Each place that it proposes is checked at run time against the limit, the deadline and a flexible job's powers and energy. So is each rearranged plan, for work that would lose its place, and the proofs rest on that check.
- When the search lifts a job to move it, that it finds a place again is checked on every call. If it didn't, the request would end in a panic and save nothing, and in the replan that begins each interval, the server would stop.
- Nothing is proved about a call that panics or runs out of time.

### What's only tested
- That the planner finds a place for a job that has none, which job goes first, that the plan follows the sun, and that what has to be bought is held back.
- That a flexible job gets as much energy as there's room for, makes room for others, and is over its energy only where its least power gets in the way. Also that its runs are cut only where they have to be, and that its released runs don't overlap each other.
- That a `CHARGE` for less energy leaves the job no shorter, if the new range still covers its planned powers.
- That an appliance which calls every minute hears of its start in time, and that another's many connections or queries keep it waiting for no more than a few replans.
- Parsing, which includes reading watt-hours and times, and refusing values that are out of bounds.
- That replies show the right jobs, runs and numbers, and which status or reason a job has, beyond whether it's unfit.
- That the household is brought up to the clock before each request, even when requests share one replan, and that confirmed changes survive a crash.

src/household.tests plays 600 random mornings against the appliances' own records, with clouds, lost starts, new limits and deadlines, canceled jobs, early finishes and a clock that jumps both ways. It plays 300 more in which half of the jobs are flexible, and another 300 in which their charges change too.

## The code
- **main, talk, state, catching_up** start the server, handle connections, save the household and bring it up to the clock.
- **protocol, access, requests** parse a line, decide who may send it, and word its reply.
- **household, jobs, charges, forecast, energy** hold the state and its rules. Nothing in them waits.
- **schedule, planner, placement, bidding, board, runs** make the plan.
- **sharing, charging, draws** find a flexible job's room, its runs and its powers.
