# Reviews

## 2027-01-06, at a6631c8: no bug found

### What was tried
On the built server:
- Odd numbers, spacing and dates from year 0 to 9999, a line cut off by a hang-up, a stranger, and another appliance's token.
- Eight connections racing `CHARGE` with `ASK`, then a kill and a restart. A second server on the same data through a link, and each data file cut short. It kept the job or refused to start.
- Eight full queues, most of which mix flexible jobs with others. The slowest replan took 3.7 s.

Through a caller of the same request code that sets the clock, which isn't committed:
- 1,500 random mornings with about 15,000 `CHARGE`s, lost starts, clouds, limits and deadlines. Each was checked against the appliances' own records for the limit, deadlines, range and energy, and for room left unused beside a short job.
- 20,000 single flexible jobs against the exact best answer. None bought or drew more than it had to.
- 8,000 sunny days, looking for a job that could buy less by moving, or a repeated `CHARGE` that plans more than was asked for. There was none.
- 45,000 queues of two or three jobs, built around a known plan. Every pair fitted. Gaps 4 and 6 came from these.

### Gaps for the owner to decide
README.md or NOTES.md allows each of these, but each could hurt a user. The worst is first. Times are short for RFC 3339, and each case starts with an empty queue at 08:00:00, a limit of 9,000 W and no sun.

1. **A `DONE` that crosses a `CHARGE` drops the added energy, with no report.** With 3,000 W of sun from 10:00, `QUEUE car 18:00 flexible 750 1400 7200` confirms its one run. At 10:15 its `ASK` gets `OK finishing`. The controller's `CHARGE car 20000 1400 7200` gets `OK paused 10:20`, and then the car's `DONE` gets `OK`. The job is gone with 19,250 Wh undelivered, and the report has `unfit=0`. `DONE` may be early, so the server can't tell this from a full battery. Should it be refused or logged if the car hasn't asked since the `CHARGE`?
2. **A larger `CHARGE` can take all of another job's spare minutes.** Send `LIMIT 7200`, `FORECAST 09:00 2000x60`, `QUEUE dishes 12:00 continuous 2000x60` and `QUEUE car 11:00 flexible 5000 1400 7200`. `CHARGE car 21000 1400 7200` moves the dishes from 09:00 to 11:00. If that one start is lost, they're `unfit too_little_time`. Is that wanted, given that a slightly short charge is better than unwashed dishes?
3. **Turning the charger down during an offer can leave the car short, though the reply shows no shortfall.** This is the open question in NOTES.md. After `QUEUE car 09:05 flexible 7200 1400 7200`, `ASK car` gets `OK go 08:05 08:20 7200`. At 08:01, `CHARGE car 4000 1400 3000` gets `OK offered 08:05`. A car that can't draw 7,200 W any more has to let that lapse. It starts at 08:15 with `short_wh=1500`, where starting at 08:05 would have left it 1,000 Wh short.
4. **The search can miss a place with only three jobs.** After `QUEUE car 14:05 flexible 18800 1400 7200` and `QUEUE van 12:05 flexible 26600 1400 7200`, `QUEUE heater 13:35 pausable 3000x120` is `unfit no_room`. Queued in the opposite order, all three fit. It left work out of 59 of 5,000 tight queues of two cars and one other job, and 3 of 10,000 with one car and two others.
5. **A `CHARGE` can't always be undone.** Send `LIMIT 7200`, `QUEUE car 10:05 flexible 14400 1400 7200` and `QUEUE dishes 10:05 continuous 2000x60`, which is unfit. `CHARGE car 14400 1400 3000` gives the dishes a place, so `CHARGE car 14400 1400 7200`, sent at once, gets `short_wh=2000`.
6. **Two jobs can buy what the sun could cover, if both would have to move.** After `FORECAST 10:00 3000x120 4000x120 1000x120`, `QUEUE dishes 18:00 continuous 2000x120` and `QUEUE car 18:00 flexible 10000 1400 7200`, the report has `grid_wh=584`. With the dishes at 12:00 and the car from 10:00, it would be 0. This happened in 44 of 5,000 such pairs, and cost at most 667 Wh.

## 2027-01-06, at 0f8a0f7: two bugs

Times are short for RFC 3339.

### Bug 1: one appliance's queries can cost another its place
Seen on the built server. It takes a large queue.

**Input.** The controller sets up the first queue in test/largest.stet, with the jobs named `j0` to `j99`:
- Job n is due in a week, and is pausable if n is even and continuous if not. It has 576 steps of five minutes, and step i draws `i * 7919 % (5000 + n)` watts.
- The forecast has 2,016 such steps, of `i * 7919 % 1000000` watts. Then comes `LIMIT 1000000`.

At 16:38, it sends `CANCEL j99` and `QUEUE dishes 17:45 continuous 2000x60`, which gets `OK waiting 16:45`. The appliance `j0` signs in on 150 connections. At 16:40:00.3, just after an interval has begun, it sends one `PLAN j0` on each. At 16:40:00.5 the dishwasher, already signed in with its own token, sends `ASK dishes`.

**Right answer.** `OK go 16:45 17:45`, within seconds. The same run without the `PLAN`s got that in 2 s. Rule 4 says that a job with a place is released in time. README.md says that it keeps its place through "whatever other appliances do", and that "another's many connections don't keep it waiting".

**What it did.** The reply took 374 s, and was `OK unfit too_little_time`. The dishwasher asked in time, and doesn't get to run.

With 30 connections, another appliance's `ASK` waited 79 s. After a restart in a later interval than the last save, the `PLAN`s need no exact timing, and only have to come before the first command. There 30 connections held an `ASK` for 80 s, and 30 `PLAN`s sent together on one connection held it for 50 s.

### Bug 2: a flexible job that has just got a place can buy what spare sun would cover
Seen on the built server, and through a caller that sets the clock.

**Input.** At 08:00:00, with an empty queue:

    LIMIT 6000
    QUEUE van 14:30 flexible 8000 4200 4200
    QUEUE truck 15:00 flexible 30000 4200 11000
    QUEUE car 11:00 flexible 2000 1400 11000
    FORECAST 09:00 6000x390

The car is `unfit no_room` until the forecast. After it, the van draws 4,200 W from 08:05 to 10:00, and the truck starts at 10:00.

**Right answer.** That leaves 1,800 W of sun spare from 09:00 to 10:00, well before the car's deadline. By rule 5 the car should use it, which it can without moving any other job. It would start at 08:50 and buy about 233 Wh, and the report would be `OK grid_wh=4084 solar_wh=35966 unfit=0`. Sending the same `FORECAST` again gives just that. This queue is far below the size at which NOTES.md lets the search run out.

**What it did.** The car is planned at 1,800 W from 08:05 to 09:00 and 1,400 W until 09:15, so it buys 1,650 of its 2,000 Wh. The report is `OK grid_wh=5500 solar_wh=34550 unfit=0`. `ASK car` gets `OK go 08:05 08:20 1800`, which no later replan can take back.

It's rare. It happened in 5 of 150,000 crowded queues of three or four jobs whose forecast came last.

### What else was tried
On the built server, with nothing found:
- Deadlines with offsets, fractions and lower-case letters, and offsets that cross year 0 or 9999. Those last are refused, and so is a leap second.
- Data saved by the build from before flexible jobs, which loads. That build refuses the newer data, and doesn't drop it.
- Writes that fail for a while. Changes got `ERR down`, queries went on, and saving then resumed and survived a kill.
- 1,000 requests sent at once, with CR LF and a half-closed connection.

Through a caller of the same request code that sets the clock, which isn't committed:
- 27,000 sequences of jobs, forecasts, limits and deadlines, and 446,000 crowded queues whose forecast came first. Many chargers had a least of 4,200 W. No flexible or continuous job could buy less by moving, and no continuous job was unfit beside a gap.
- Three full queues with more work than room, through missed starts and a lower limit. The slowest replan took 1.4 s.

### More gaps for the owner to decide
README.md or NOTES.md allows each of these. Each case starts with an empty queue at 08:00:00, a limit of 9,000 W and no sun.

1. **A pausable job that falls a few minutes behind loses all of its remaining work.** `QUEUE heater 12:00 pausable 3000x120` is held until 09:45. The heater confirms two runs, and then can't call from 10:10 to 10:30. It's `unfit too_little_time`, and gets 30 of its 120 minutes, though 85 more would fit. Should it get what there's time for, as a flexible job does?
2. **Dishes can be washed twice if a `STARTED` is lost.** After `FORECAST 08:00 3000x240` and `QUEUE dishes 18:00 continuous 2000x60`, `ASK dishes` gets `OK go 08:05 09:05`. Say it runs without waiting for the `OK`, against README.md's advice, and its `STARTED` never arrives. At 09:05 its `DONE` gets `ERR not_started`, and its next `ASK` gets `OK go 09:10 10:10`. Should `DONE` be taken after a lapsed permission?
