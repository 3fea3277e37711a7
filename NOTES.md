# Notes

## Open questions for the owner
- **Should a job that can't meet its deadline run late anyway?** The spec says that it's "reported and kept", so it gets no permission until there's room or its deadline is moved. A car that's five minutes short of time therefore doesn't charge at all.
- **What about an appliance that draws power outside its permission?** The plan trusts the draw that a job declared. Its power is planned for others once that draw has ended, even with no confirmed completion, and once a start has gone unconfirmed. Holding it for longer would let one lost message make other jobs late.
- **Does the rest of the house count?** The server sees only its jobs. So the limit is taken as the power that they may share, and a forecast as the solar power that's spare for them.

## Rules that must always hold
1. My planned loads never add up to more than the household's power limit, in any interval.
2. Once a job has started and can't be paused, it's never moved.
3. A job that can't fit before its deadline is reported and kept. Only finishing or canceling a job removes it.
4. A job that has a place in the plan is released in time to finish by its deadline, sun or no sun. Neither clouds nor a newer job can leave it without a place.
5. A job doesn't buy from the grid when moving it would let spare sun cover it in good time.
6. What the server has confirmed survives a crash or a power cut.
7. An appliance can't change another's job, the forecast or the limit, and a stranger can't do anything.
