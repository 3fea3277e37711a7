# Notes

## Rules that must always hold
1. From the current interval on, my started, offered and planned runs together never exceed the household's power limit. If the clock goes back to before a lowered limit, the limit and the released runs both stand, and no load is added where it's exceeded.
2. A started run is never moved, even by a new limit. For a job that can't be paused, that's the whole job.
3. A job that can't fit before its deadline is reported and kept, and is never given a run that ends after it. Only finishing or canceling a job removes it, and a `DONE` never removes one whose total was raised since its last `ASK`.
4. Work that has a place in the plan is released in time to finish by its deadline, sun or no sun. Neither clouds nor a newer job can leave a job without a place, or my car shorter of energy.
5. A job doesn't buy from the grid when moving it would let spare sun cover it in good time, even in the replan that first gives it a place.
6. What the server has confirmed survives a crash or a power cut.
7. An appliance can't change another's job, the forecast or the limit, and a stranger can't do anything.
8. A limit that covers all that released runs still have to draw is always accepted.
9. My charger is never told to draw less than its least or more than its most.
10. Every watt-hour I asked for is confirmed, offered, planned or reported as short, and none is counted twice. So a `CHARGE` never plans again what my car has already had, and sending it twice asks for no more than sending it once.
11. However many queries one appliance sends, another that asks in time gets its permission in time.

The exceptions to rule 4 are the five ways to lose a place that README.md lists. A clock that was wrongly ahead counts as a missed start. Work that loses its place is planned again within the week, or reported and kept.

Rule 5 is kept by a search that goes round the jobs up to 50 times at each replan. A queue with more than about 500 hours of work may get fewer rounds, and the largest gets five, which it could use up.

## Other rules
- The limit and the forecast are what's left for the queued jobs. The controller allows for the rest of the house.
- The plan trusts a job's declared draw, and reuses its power once that draw has ended.
- When not every job fits, work with a place keeps it, work that has just lost its place comes next, and then work that had none. Within each group, flexible jobs come after the others, and then the earlier deadline wins. A slightly short charge is better than unwashed dishes.
- A flexible job that loses the place of some runs loses its whole place. What it had a place for, and still wants, is in the second of those groups. Energy that it was already short of, or that a `CHARGE` adds, is in the last.
- A job's 15 spare minutes hold no power. Another job may take it, so one lost start can leave the first job unfit.
- Other jobs move for a flexible job's energy if they keep their places, even out of the sun or into their spare minutes.
- Among equally cheap places, a run that the sun covers takes the first, and any other takes the last. If a job has both kinds, holding comes first. A replan that frees an earlier place may leave a covered run where it is.
- Sun that's weaker than a flexible job's least means buying, so it takes the strongest of that, and the last among equals.
- A flexible job's plan is over its energy only where no exact plan was found that leaves as much time to spare and buys as little.
- A job isn't given a new start that's less than two minutes away.
- A pausable job that stops fitting partway through finishes its released runs, and is then kept as unfit.
- A deadline in the past is taken, and its job is unfit.
- A job that's due after the coming week is planned within that week, and moves later as time passes. While that week has no room for it, it's unfit.
- Callers take turns, one command and one query each, however many connections they have. A query shows the household as it stands now, and never waits for the disk.
- A `DONE` waits for an `ASK` after a higher total even if the released runs already cover that total. A `CANCEL` doesn't wait.
- The report counts the whole of the current interval, and rounds grid energy up to a watt-hour.
- A forecast drops what earlier ones said of the past, or of more than a week ahead. If the clock comes round to those times, they have no sun.
- The server follows the machine's clock, backward as well as forward. If the clock goes back to before the end of a started run, that run holds its power again.
