# Notes

README.md explains the terms that are used here.

## Rules that must always hold
1. A section is clear only when its counts balance exactly, and all its heads are healthy and uncovered.
2. A wheel that passes a head counts once, in its direction, however it rocks on the way. One that rolls partway on and back counts nothing.
3. A disturbed section stays disturbed until an explicit reset procedure finishes.
4. A head that's found faulty disturbs the sections on both sides of it. A sensor that sticks at a wheel's level isn't found faulty, and only leaves those sections occupied.
5. A head that loses more answers in a row than its allowance is faulty.
6. A sensor that's too weak to pass its self-test makes its head faulty. Lost answers never let a train that rolls steadily past get a nearly dead sensor through that test, if its axles are 620 mm apart or more. The one exception is a sensor whose pulses and noise move its level by 300 or more, and that rests so far above its baseline that a pulse reaches the threshold with no wheel's help.
7. Neither drift nor a self-test hides a wheel from a sensor that passes its test, within README.md's limits.
8. A test pulse is never counted as a wheel. Neither a weak pulse nor noise within README.md's limit shows as an occupation.
9. Drift and noise within README.md's limits never make a working head faulty when no wheel is near it, whatever the quiet spell, and whichever answers are lost within the allowance. The limits below on drift under a wheel still apply.
10. A section's status and count, and how far its reset has got, never depend on how its heads are numbered, given the same readings.
11. Replaying every entry of the record from power-up gives exactly the statuses, counts, modes, conditions and totals that the driver reports after each poll or call, and never a state that the bench couldn't have seen by asking.
12. No entry is ever altered, or lost without its reader being told.
13. The work for a sample is constant, whatever the size of the layout or the record, and allocates nothing.

## Other rules

### Sections and resets
- A section keeps the first cause of a disturbance, and goes on counting. Among the causes of one poll, which it names, and which head, may go by number.
- A reset may be begun on a section that's occupied, since that's how a miscount is mended.
- A fault, a restart or a negative count ends a reset. So does a second train that comes in by another head before the sweep has wholly crossed.
- A sweep that wholly backs out can try again, even if part of it had passed the far head.
- At a junction, a sweep isn't split if its only axle beyond one leg comes back in the same poll as another leaves by a different one.
- If a gap between a sweep's axles is within about a poll's travel of the section's length, or three polls' with lost answers, noise and timing decide whether the section is empty between them. If it is on the way in, the axles ahead of the gap are the whole sweep, even if the train then backs out. If it only is as the train backs out, the sweep is split.
- A swept section stays swept while other trains pass.
- A status that one call changes, and another changes back with no poll between, dates from the latest poll. One that changes and changes back within a poll keeps its date. `status_since` gives that date even if its entry has been dropped.

### Faults
- A faulty head counts nothing until it's restarted.
- A head is faulty if both sensors change from one answer to the next, or if a level is 4095 or more, or 400 or more below the baseline. So is one whose baseline would leave 500 to 1500, as when it starts under a wheel.
- A sensor that fails its test has the fault `no_response`, however it fell short.
- A head is `faulty(crosstalk)` if three of its tests are interrupted by what looks like a wheel, with no test passed between them, and no wheel seen in a sample that had no pulse. An interruption that drift could account for doesn't count.
- A wheel that leaves a working sensor's edge just as it's pulsed causes no fault.

### Drift
- A sample moves a baseline toward the level by 1/1,024 of a count, and as much again for each lost answer or pulse just before it, but never past the level. The baseline holds still under its own pulse, under a wheel, and if the level is 150 or more above it.
- If a sensor drifts down by about 200 or more while a wheel stands on it, its head becomes faulty once the wheel has gone. Noise comes off that figure, and so does any lag that the baseline already had, which under steady drift is as much as the noise again, plus what it missed under earlier wheels.
- If it drifts up by 150 or more, it still counts, but follows no more drift until it has come back or its head is restarted. If it goes on rising at the full rate, the baseline is left behind once that rise, its noise and its lag add up to 150.
- If it drifts up by 250 or more, it stays covered after the wheel has gone, until it drifts back or its head is restarted.
- A head is `faulty(masked_by_drift)` if drift could account for a covered sensor's level, and the other sensor changes or is in the same doubt, since wheels could then pass uncounted. Drift can't account for a level above 1600, or for a rise that's faster than one count in 1,024 polls.

### Lost answers
- A test has lost an answer if that was in any poll from its first pulse to its end. A ready head stays ready in the second round, and each extra pulse has to reach the threshold like any other.
- After lost answers, a covered sensor that drift could account for may have gained or lost a wheel if its level has moved by over 201. The head is `faulty(masked_by_drift)` if such a change would have been a skipped step.
- By rule 9, a change over lost answers is no skipped step if there may have been no wheel at all: drift could account for the covered level, the level has moved by 201 or less, and the other sensor is uncovered. A wheel that has stood on one sensor for some 50,000 polls or more, and then creeps over its outer edge, gives just those levels. The head follows that step too, and miscounts nothing.

### The record
An `Entry` has a `number`, a `poll` and a `what`, and is shown as `NUMBER poll POLL WHAT`. Entries and polls are numbered from 1, with no gaps. An operator's call, and what it changes, have the latest poll's number, or 0 before any.

| `what` | When it's made | How it's shown |
|-|-|-|
| `:axle(head, direction)` | An axle is counted. | `head 0 axle forward` |
| `:condition(head, condition, reading)` | A head's condition changes. Only a fault has a reading: the levels that caused it, pulse included, unless the head didn't answer. | `head 0 covered`, `head 0 faulty(skipped_step) read 2600 2600` |
| `:section(section, state)` | Its `status`, `axles` or `mode` changes. The state has all three. | `section 0 occupied 2 counting` |
| `:restart(head)`, `:begin(section, refusal)`, `:finish(section, refusal)` | Every such call, even if it changes nothing. | `restart 0 done`, `begin 0 refused head_not_ready` |

A poll's entries for heads come first, by number, with a head's axle before its condition. Those for sections follow, by number, one for each section that differs from before the poll. A call's own entry comes before its changes, which are in the same order.

The record has room for at least one entry. Neither a reset nor a restart empties it, or starts any numbering again.
