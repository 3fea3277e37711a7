# Notes

## Open questions for the owner
- **May the planner miss a place that exists?** It tries jobs in different orders, each as soon as it fits, and doesn't search for plans in which one pauses to let another in. On tight queues of four jobs, some pausable, it missed about one in 80 of those that could all fit. With a limit of 5,000 W at 08:00, an example is `continuous 1500x35` by 08:45, `pausable 2500x40` by 09:05 and `pausable 2000x35` by 09:00. The last is reported and kept, as the spec says. An exact search would find these, but only for small queues.
- **Should a job's 15 spare minutes hold its power too?** They're only time, so another job may take the power then, and one lost start can leave the first job unfit. Holding the power would make a retry safe, but fewer jobs would fit.
- **Should a job get its place back after the clock was wrongly ahead?** A clock that passes its deadline counts as a missed start. Once that's put right, the job competes with those that never had a place, and a newer one with an earlier deadline can win. The alternative is to save which jobs have ever had a place, and put those first.
- **What if the clock is set back to before the limit was lowered?** An interval that was over then counts again, and released runs alone may exceed the limit in it. Rule 1 can't be kept there without changing a released run or the limit. So both stand, no load is added to that interval, and waiting jobs are planned around it.
- **What if the clock is set back so far that a job's place is more than a week ahead?** The planner looks only a week ahead, so rule 4 can't be kept for that job. It's replanned within the week, or reported and kept if it doesn't fit there, as when it has to follow a run that has started. It's tried again once the clock is put right.

## Rules that must always hold
1. From the current interval on, my started, offered and planned runs together never exceed the household's power limit.
2. Once a job has started and can't be paused, it's never moved.
3. A job that can't fit before its deadline is reported and kept. It's never given a run that ends after its deadline. Only finishing or canceling a job removes it.
4. A job that has a place in the plan is released in time to finish by its deadline, sun or no sun. Neither clouds nor a newer job can leave it without a place.
5. A job doesn't buy from the grid when moving it would let spare sun cover it in good time.
6. What the server has confirmed survives a crash or a power cut.
7. An appliance can't change another's job, the forecast or the limit, and a stranger can't do anything.
8. A limit that covers all that released runs still have to draw is always accepted.
9. Changing the limit never moves a started run or removes a job.

A job can still lose its place, and is then reported, if it misses its start, its deadline is brought forward or the limit is lowered. Rule 5 is kept by a search that goes round the jobs up to 50 times at each replan. A queue with more than about 500 hours of work may get fewer rounds, and the largest gets five, which it could use up.

## Other rules
- The limit and the forecast are what's left for the queued jobs. The controller allows for the rest of the house.
- The plan trusts a job's declared draw, and reuses its power once that draw has ended or its permission has lapsed.
- When not every job fits, those with a place keep it, those that have just lost theirs come next, and then those that had none. Within each group, the earlier deadline wins.
- Among equally cheap places, a run that the sun covers takes the first, and any other takes the last, in case the forecast improves. If a job has both kinds, holding comes first. A replan that frees an earlier place may leave a covered run where it is.
- A job isn't given a new start that's less than two minutes away.
- A pausable job that stops fitting partway through finishes its released runs, and is then kept as unfit.
- A deadline in the past is taken, and its job is unfit. But one that's before the end of a released run is refused, even if that run is over. A job that's due after the coming week is planned within that week, and moves later as time passes. While that week has no room for it, it's unfit.
- Callers take turns, one command each, however many connections they have. Queries don't wait for a turn.
- A finished job is forgotten, so a repeated `DONE` gets `ERR no_such_job`.
- The report counts the whole of the current interval, and rounds grid energy up to a watt-hour.
- A forecast drops what earlier ones said of the past, or of more than a week ahead. If the clock comes round to those times, they have no sun.
- The server follows the machine's clock, backward as well as forward. A started run is remembered until its job is removed, so if the clock goes back to before its end, it holds its power again.
