# Reviews

## 2027-01-06, at a6631c8: no bug found

### What was tried
On the built server:
- Odd numbers, spacing and dates from year 0 to 9999, a line cut off by a hang-up, a stranger, and another appliance's token.
- Eight connections racing `CHARGE` with `ASK`, then a kill and a restart. A second server on the same data through a link, and each data file cut short. It kept the job or refused to start.
- Eight full queues, most of which mix flexible jobs with others. The slowest replan took 3.7 s.

Through a caller of the same request code that sets the clock, which isn't committed:
- 1,500 random mornings with about 15,000 `CHARGE`s, lost starts, clouds, limits and deadlines. Each was checked against the appliances' own records for the limit, deadlines, range and energy, and for room left unused beside a short job.
- 20,000 single flexible jobs against the exact best answer. None bought or drew more than it had to.
- 8,000 sunny days, looking for a job that could buy less by moving, or a repeated `CHARGE` that plans more than was asked for. There was none.
- 45,000 queues of two or three jobs, built around a known plan. Every pair fitted. Gaps 4 and 6 came from these.

### Gaps for the owner to decide
README.md or NOTES.md allows each of these, but each could hurt a user. The worst is first. Times are short for RFC 3339, and each case starts with an empty queue at 08:00:00, a limit of 9,000 W and no sun.

1. **A `DONE` that crosses a `CHARGE` drops the added energy, with no report.** With 3,000 W of sun from 10:00, `QUEUE car 18:00 flexible 750 1400 7200` confirms its one run. At 10:15 its `ASK` gets `OK finishing`. The controller's `CHARGE car 20000 1400 7200` gets `OK paused 10:20`, and then the car's `DONE` gets `OK`. The job is gone with 19,250 Wh undelivered, and the report has `unfit=0`. `DONE` may be early, so the server can't tell this from a full battery. Should it be refused or logged if the car hasn't asked since the `CHARGE`?
2. **A larger `CHARGE` can take all of another job's spare minutes.** Send `LIMIT 7200`, `FORECAST 09:00 2000x60`, `QUEUE dishes 12:00 continuous 2000x60` and `QUEUE car 11:00 flexible 5000 1400 7200`. `CHARGE car 21000 1400 7200` moves the dishes from 09:00 to 11:00. If that one start is lost, they're `unfit too_little_time`. Is that wanted, given that a slightly short charge is better than unwashed dishes?
3. **Turning the charger down during an offer can leave the car short, though the reply shows no shortfall.** This is the open question in NOTES.md. After `QUEUE car 09:05 flexible 7200 1400 7200`, `ASK car` gets `OK go 08:05 08:20 7200`. At 08:01, `CHARGE car 4000 1400 3000` gets `OK offered 08:05`. A car that can't draw 7,200 W any more has to let that lapse. It starts at 08:15 with `short_wh=1500`, where starting at 08:05 would have left it 1,000 Wh short.
4. **The search can miss a place with only three jobs.** After `QUEUE car 14:05 flexible 18800 1400 7200` and `QUEUE van 12:05 flexible 26600 1400 7200`, `QUEUE heater 13:35 pausable 3000x120` is `unfit no_room`. Queued in the opposite order, all three fit. It left work out of 59 of 5,000 tight queues of two cars and one other job, and 3 of 10,000 with one car and two others.
5. **A `CHARGE` can't always be undone.** Send `LIMIT 7200`, `QUEUE car 10:05 flexible 14400 1400 7200` and `QUEUE dishes 10:05 continuous 2000x60`, which is unfit. `CHARGE car 14400 1400 3000` gives the dishes a place, so `CHARGE car 14400 1400 7200`, sent at once, gets `short_wh=2000`.
6. **Two jobs can buy what the sun could cover, if both would have to move.** After `FORECAST 10:00 3000x120 4000x120 1000x120`, `QUEUE dishes 18:00 continuous 2000x120` and `QUEUE car 18:00 flexible 10000 1400 7200`, the report has `grid_wh=584`. With the dishes at 12:00 and the car from 10:00, it would be 0. This happened in 44 of 5,000 such pairs, and cost at most 667 Wh.
