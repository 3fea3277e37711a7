# Notes

## Open questions for the owner
None.

## Rules that must always hold
1. From the current interval on, my started, offered and planned runs together never exceed the household's power limit. If the clock goes back to before a lowered limit, the limit and the released runs both stand, and no load is added where it's exceeded.
2. Once a job has started and can't be paused, it's never moved.
3. A job that can't fit before its deadline is reported and kept. It's never given a run that ends after its deadline. Only finishing or canceling a job removes it.
4. A job that has a place in the plan is released in time to finish by its deadline, sun or no sun. Neither clouds nor a newer job can leave it without a place.
5. A job doesn't buy from the grid when moving it would let spare sun cover it in good time, even in the replan that first gives it a place.
6. What the server has confirmed survives a crash or a power cut.
7. An appliance can't change another's job, the forecast or the limit, and a stranger can't do anything.
8. A limit that covers all that released runs still have to draw is always accepted.
9. Changing the limit never moves a started run or removes a job.
10. My charger is never told to draw less than its least or more than its most.
11. Every watt-hour I asked for is confirmed, offered, planned or reported as short, and none is counted twice.
12. Neither clouds nor a newer job can make my car shorter of energy.
13. Energy that my car has already had is never planned again because I changed its charge.
14. Sending the same `CHARGE` twice asks for no more energy than sending it once.
15. However many queries one appliance sends, another that asks in time gets its permission in time.
16. A `DONE` never removes a job whose total was raised since its last `ASK`.

Rule 4 has exceptions. A job can still lose its place, and is then reported, if it misses its start, its deadline is brought forward or the limit is lowered. A clock that was wrongly ahead counts as a missed start. If the clock goes back so far that a place is over a week ahead, the job is replanned within the week, or reported and kept. A flexible job's energy can lose its place in the same ways, and also if its own `CHARGE` leaves a planned run outside the new range.

Rule 5 is kept by a search that goes round the jobs up to 50 times at each replan. A queue with more than about 500 hours of work may get fewer rounds, and the largest gets five, which it could use up.

## Other rules
- The limit and the forecast are what's left for the queued jobs. The controller allows for the rest of the house.
- The plan trusts a job's declared draw, and reuses its power once that draw has ended or its permission has lapsed.
- When not every job fits, those with a place keep it, those that have just lost theirs come next, and then those that had none. Within each group, flexible jobs come after the others, and then the earlier deadline wins. The energy that a flexible job was already short of is in the last group.
- A flexible job that loses the place of some runs loses its whole place, and a job of another mode that lost its place at the same time goes first. A slightly short charge is better than unwashed dishes.
- Energy that a `CHARGE` adds competes for room like energy that the job was already short of. What it had a place for, and still wants, goes before any work that had none.
- A `CHARGE` leaves started and offered runs as they are, even at a power outside the new range, and they count in full toward the new total. If they already reach it, nothing more is planned. An offer stops counting if it lapses.
- An unconfirmed permission outside a `CHARGE`'s new range holds its power, and can be confirmed until it lapses, but `ASK` doesn't repeat it.
- The search is bounded, and may miss a place that exists, or room for some of a flexible job's energy.
- A job's 15 spare minutes hold no power. Another job may take it, so one lost start can leave the first job unfit.
- Among equally cheap places, a run that the sun covers takes the first, and any other takes the last, in case the forecast improves. If a job has both kinds, holding comes first. A replan that frees an earlier place may leave a covered run where it is.
- A flexible job changes its times and powers to make room for another job, if it loses no energy by that. Other jobs move for its energy too, if they keep their places, even out of the sun or into their spare minutes.
- A flexible job takes sun as early as it can, and buys as late as it can. Sun that's weaker than its least means buying, so it takes the strongest of that, and the last among equals.
- A flexible job's runs add up to its energy. They're over, by less than five minutes at its least, only where no exact plan was found that leaves as much time to spare and buys as little. After a `CHARGE`, the runs that were already released can be over by more.
- A job isn't given a new start that's less than two minutes away.
- A pausable job that stops fitting partway through finishes its released runs, and is then kept as unfit.
- A deadline in the past is taken, and its job is unfit. But one that's before the end of a released run is refused, even if that run is over. A job that's due after the coming week is planned within that week, and moves later as time passes. While that week has no room for it, it's unfit.
- Callers take turns, one command and one query each, however many connections they have. A query shows the household as it stands now, and never waits for the disk.
- The wait for an `ASK` after a higher total begins even if the released runs already cover that total. A `CHARGE` with the same total or a lower one neither begins nor ends it, and it doesn't hold up a `CANCEL`.
- A finished job is forgotten, so a repeated `DONE` gets `ERR no_such_job`.
- The report counts the whole of the current interval, and rounds grid energy up to a watt-hour.
- A forecast drops what earlier ones said of the past, or of more than a week ahead. If the clock comes round to those times, they have no sun.
- The server follows the machine's clock, backward as well as forward. A started run is remembered until its job is removed, so if the clock goes back to before its end, it holds its power again.
