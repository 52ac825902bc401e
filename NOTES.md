# Notes

## Open questions about the spec
- **What is the reset procedure?** SPEC.md only calls it explicit. Here an operator declares the section empty, and then a train has to sweep it: in by one head, and wholly out by another. At a junction one route is enough, so the other legs rest on the operator's word. Should every leg be swept?
- **What does a section show at power-up?** Here it's disturbed, since a train may already stand in it.
- **Is a head healthy just after a wheel has left it?** A train that passes a dead sensor looks like wheels that roll on and back, and a sensor that dies under a wheel can count it falsely. So here the sections beside a head stay occupied after every wheel, even one that counted nothing, until the head's next self-test has passed. That delays each clear by one quiet spell.

## Rules that must always hold
1. A section is clear only when its counts balance exactly, and all its heads are healthy and uncovered.
2. A wheel that passes a head counts once, in its direction, however it rocks on the way. One that rolls partway on and back counts nothing.
3. A disturbed section stays disturbed until an explicit reset procedure finishes.
4. A head that fails disturbs the sections on both sides of it.
5. Neither drift nor a test pulse hides a wheel, and a test pulse is never counted as one.
6. The work for a sample is constant, whatever the size of the layout.

## Other rules
- A section is disturbed if more axles leave it than came in. It keeps the first cause of a disturbance, and goes on counting.
- A head is faulty if it misses one answer, if both sensors change in the same sample, or if a level is 4095 or more, or 400 or more below the baseline. So is one whose baseline would leave 500 to 1500, as when it starts under a wheel.
- A head is faulty if three of its tests are interrupted by what looks like a wheel, with no test passed between them, and no wheel seen in a sample that had no pulse.
- A faulty head counts nothing until it's restarted. Restarting any head disturbs the sections on both sides, and keeps its totals.
- If a sensor drifts up by 250 or more while a wheel stands on it, it stays covered after the wheel has gone, until it drifts back or its head is restarted.
- A head is faulty if drift could account for a covered sensor's level, and the other sensor changes or is in the same doubt, since wheels could then pass uncounted. Drift can't account for a level above 1600, or for a rise that's faster than one count in 1,024 polls.
- A reset may be begun on any section whose heads are ready, even one that's occupied, since that's how a miscount is mended.
- A fault, a restart or a negative count ends a reset. So does a second train that comes in by another head before the sweep has wholly crossed, and so does a sweep whose axles leave by two different heads. A sweep that wholly backs out can try again, even if part of it had passed the far head.
- A sweep is over when the count is back at zero, so where a section fits between two of a train's axles, the ones ahead of that gap are the sweep. The section then stays swept while other trains pass.
- A layout's section numbers have no gaps, and no head has the same section on both sides.
