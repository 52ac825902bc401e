# Notes

## Open questions about the spec
- Is a wheel's step over two lost answers still a fault where it looks just like drift? A wheel that has stood on one sensor for some 50,000 polls or more, and then creeps over its outer edge, gives the levels of an empty sensor that's drifting back. Rule 12 forbids a fault for those, so the head follows that step, and miscounts nothing.

## Rules that must always hold
1. A section is clear only when its counts balance exactly, and all its heads are healthy and uncovered.
2. A wheel that passes a head counts once, in its direction, however it rocks on the way. One that rolls partway on and back counts nothing.
3. A disturbed section stays disturbed until an explicit reset procedure finishes.
4. A head that fails disturbs the sections on both sides of it.
5. Neither drift nor a self-test hides a wheel from a sensor that passes its test, within README.md's limits, and a test pulse is never counted as one.
6. The work for a sample is constant, whatever the size of the layout or the record, and allocates nothing.
7. A sensor that's too weak to pass its self-test makes its head faulty. Neither a weak pulse nor noise within README.md's limit shows as an occupation.
8. Replaying every entry of the record from power-up gives exactly the statuses, counts, modes, conditions and totals that the driver reports after each poll or call.
9. No entry is ever altered, or lost without its reader being told.
10. The record never shows a state that the bench couldn't have seen by asking.
11. A head that loses more answers in a row than its allowance is faulty.
12. Drift and noise within README.md's limits never make a working head faulty when no wheel is near it, whatever the quiet spell, and whichever answers are lost within the allowance. The limits below on drift under a wheel still apply.
13. Lost answers never let a train that rolls steadily past get a nearly dead sensor through its self-test, within README.md's limit on how close its axles are.
14. A section's status and count, and how far its reset has got, never depend on how its heads are numbered, given the same readings.

## Other rules
- Every section is disturbed at power-up, since a train may already stand in it.
- A head is untested after every wheel, even one that counted nothing, and its sections stay occupied until it passes its next test.
- One route sweeps a junction, and `finish_reset` takes no number of axles. The other legs, the far end of a dead end and the sweep's having left all rest on the operator's word.
- A head may be covered for any length of time, since trains stop on heads.
- A wheel that lingers at a sensor's edge may cause a false fault. One that leaves a working sensor's edge just as it's pulsed doesn't.
- A section keeps the first cause of a disturbance, and goes on counting. Among the causes of one poll, which it names, and which head, may go by number.
- The allowance is 0, 1 or 2, and 0 by default. Each head has its own run of lost answers, which any answer or a restart ends.
- A lost answer within the allowance disturbs no section and ends no reset. The head's calibration, quiet spell and test all wait for its next answer, and a pulse whose answer was lost is sent again.
- A test has lost an answer if that was in any poll from its first pulse to its end. A ready head stays ready in the second round, and each extra pulse has to reach the threshold like any other.
- Drift goes on while answers are lost or a sensor is pulsed, so its next plain answer makes up for those polls.
- A head is `faulty(skipped_step)` if either sensor has changed after two lost answers, since one step can't be told from three the other way. By rule 12, it isn't if there may have been no wheel at all: drift could account for the covered level, the level has moved by 201 or less, and the other sensor is uncovered.
- After lost answers, a covered sensor that drift could account for may have gained or lost a wheel if its level has moved by over 200. The head is `faulty(masked_by_drift)` if such a change would have been a skipped step.
- A head is faulty if both sensors change from one answer to the next, or if a level is 4095 or more, or 400 or more below the baseline. So is one whose baseline would leave 500 to 1500, as when it starts under a wheel.
- A head is faulty if three of its tests are interrupted by what looks like a wheel, with no test passed between them, and no wheel seen in a sample that had no pulse. An interruption that drift could account for doesn't count.
- A sensor that fails its test has the fault `no_response`, however it fell short. One with under about 70% of its gain fails, and one with under 90% may, if it's noisy or the stricter test applies.
- A faulty head counts nothing until it's restarted. Restarting any head disturbs the sections on both sides, and keeps its totals.
- If a sensor drifts down by about 200 or more while a wheel stands on it, its head becomes faulty once the wheel has gone. Noise comes off that figure, and so does any lag that the baseline already had, which under steady drift is as much as the noise again, plus what it missed under earlier wheels.
- A level that's 150 or more above the baseline is never followed. So a sensor that drifts up by that much under a wheel still counts, but follows no more drift until it has come back or its head is restarted. If it goes on rising at the full rate, the baseline is left behind once that rise, its noise and its lag add up to 150.
- If a sensor drifts up by 250 or more while a wheel stands on it, it stays covered after the wheel has gone, until it drifts back or its head is restarted.
- A head is faulty if drift could account for a covered sensor's level, and the other sensor changes or is in the same doubt, since wheels could then pass uncounted. Drift can't account for a level above 1600, or for a rise that's faster than one count in 1,024 polls.
- A reset may be begun on any section whose heads are ready, even one that's occupied, since that's how a miscount is mended.
- A fault, a restart or a negative count ends a reset. So does a second train that comes in by another head before the sweep has wholly crossed, and so does a sweep whose axles leave by two different heads. A sweep that wholly backs out can try again, even if part of it had passed the far head.
- At a junction, a sweep isn't split if its only axle beyond one leg comes back in the same poll as another leaves by a different one.
- A swept section stays swept while other trains pass.
- A layout's section numbers have no gaps, and no head has the same section on both sides.
- A status that changes in a poll, and is changed back by a call before the next, dates from that poll. One that changes and changes back within a poll keeps its date.
