# axles

A driver for simulated trackside wheel sensors, as a Stet package. It counts axles into and out of sections of track, junctions included, and reports each section as **clear**, **occupied** or **disturbed**. It follows sensor drift, copes with wheels that rock on a head, tests each head between trains, and keeps a record of what changed and when. The heads are invented, so this is for a test bench, and not for a real railway.

## Using it
Add the package with `stet add PATH_TO_THIS_FOLDER track/axles`. This program watches one section, on the simulated rig that comes with it:

```stet
import track/axles { Driver, Wiring }
import track/axles/rig { Mount, Rig, Train }

fn main() {
  // Head 0 leads into section 0, and head 1 leads out of it, 20 m further on.
  var driver = Driver.new([Wiring { ahead: 0 }, Wiring { behind: 0 }])
  var rig = Rig.new(2)
  route = [Mount { head: 0, at: 0 }, Mount { head: 1, at: 20_000 }]
  wagon = rig.add_train(Train { route, axles: [0, 3000], front: -1000 })

  // Every section starts disturbed. Let the heads test themselves, and then reset it.
  rig.wait(edit driver, 10_000)
  driver.begin_reset(0)
  rig.roll(edit driver, wagon, 30_000)
  rig.wait(edit driver, 10_000)
  driver.finish_reset(0)
  Console.print(driver.status(0).name)  // clear

  rig.roll(edit driver, wagon, -15_000)
  Console.print("{driver.status(0).name}, {driver.axles(0)} axles")  // occupied, 2 axles
}
```

For a longer story, with a junction, a rocking wheel and a dead sensor, run `stet run demo/main.stet`. To sample heads of your own, implement the port `Heads`, and call `with Heads = edit yours { driver.poll() }` at a steady rate.

| Call | What it does |
|-|-|
| `Driver.new(layout, quiet_spell, record_size, allowance)` | Takes the sections behind and ahead of each head. A junction is a section that three or more heads name. |
| `poll()` | Samples every head once. |
| `status(section)`, `axles(section)` | Clear, occupied or disturbed, and the count. |
| `mode(section)` | Why it's disturbed, or how far its reset has got. |
| `condition(head)`, `totals(head)` | Ready, covered, untested or faulty (and why), and its axles in each direction. |
| `restart_head(head)`, `begin_reset(section)`, `finish_reset(section)` | The reset procedure. |
| `entries_after(seen)` | The record's later entries, and how many of those were dropped. |
| `poll_count()`, `status_since(section)` | The number of polls so far, and the poll in which the status last changed, even if that entry has been dropped. It's 0 until the first change. |

### The reset procedure
1. Mend each faulty head, and call `restart_head` with no wheel over it. Poll until the section's heads are ready.
2. Make sure that the section is empty, and call `begin_reset`.
3. Run a train in by one head and wholly out by another, or back out if the section has only one head. If its axles leave by two different heads, begin again.
4. When the whole train has left and the heads are ready again, call `finish_reset`.

Axles that are counted in the same poll are simultaneous, so the heads' numbers make no difference. If one comes in as another leaves, the section wasn't empty in between. If more leave in a poll than the section held before it, it's disturbed by a negative count, whatever came in.

Counts in different polls are taken in their order, and a sweep is over once a poll ends with the count at zero. So **sweep with a train whose gaps between axles are well short of the section's length.** If a gap is within about a poll's travel of that length, or three polls' with lost answers, then noise and timing decide whether the section is empty between those two axles:
- If it is on the way in, the axles ahead of the gap are the whole sweep. The section is `swept`, even if the train then backs out.
- If it only is as the train backs out, the reset ends as `split_sweep`, and has to be begun again.

### Riding out lost answers
By default, one lost answer makes a head `faulty(no_answer)`. To let each head lose one or two in a row, as often as it likes, give the driver an *allowance*:

```stet
var driver = Driver.new(layout, allowance: 2)
```

The allowance is 0, 1 or 2. Any other is a compile error, or a panic if it's only known at run time, so check a number from outside with `Allowance.of(n)`. Any answer ends a head's run, and so does restarting it.

A lost answer within the allowance disturbs no section and ends no reset. The head's calibration, quiet spell and test wait for its next answer, and a lost pulse is sent again. So where this page counts the polls of a quiet spell or a test, it means those that the head answered. Drift is reckoned over all polls.

**A test that loses an answer has a second round,** since a wheel that came and went unseen would look just like a pulse. Once both sensors have passed, they're pulsed in turn again, b first, until each has had three good pulses in all. A pulse that rises by under 300 starts that sensor's three again. The round takes 5 answers, and if 20 aren't enough, the head is faulty with `no_response`.

The driver never guesses what a wheel did meanwhile:
- **A ready head is `untested` until its next answer,** since a wheel may have arrived. For those one or two polls a clear section is occupied, and a reset can't be begun or finished. The record shows both changes.
- **A wheel may take one step over one lost answer, and none over two.** Otherwise the head is `faulty(skipped_step)`: "a, lost, lost, gone" could be a wheel that rolled back, or one that passed. So on the rig, single losses are ridden out at up to 35 mm a poll, but a double one under a moving wheel can be a fault at any speed. If drift may be hiding such a step, the fault is `masked_by_drift`. But a change that drift and noise alone could have made, with no wheel on the head, isn't taken for a step.

### Following the record
Each reader keeps the number of the last entry that it has seen, starting from 0. Reading changes nothing, so a display and a log can each go at their own pace. Add this to the program above, with `var seen = 0` in `main`, and call `follow(driver, edit seen)` whenever you like:

```stet
fn follow(driver: Driver, edit seen: Int) {
  excerpt = driver.entries_after(seen)
  if excerpt.dropped > 0 { Console.print("{excerpt.dropped} entries were dropped") }
  for entry in excerpt.entries {
    Console.print("{entry}")  // 1 poll 5004 head 0 ready
    seen = entry.number
  }
}
```

An `Entry` has a `number`, a `poll` and a `what`, and is shown as `NUMBER poll POLL WHAT`. Entries and polls are numbered from 1, with no gaps. An operator's call, and what it changes, have the latest poll's number, or 0 before any.

| `what` | When it's made | How it's shown |
|-|-|-|
| `:axle(head, direction)` | An axle is counted. | `head 0 axle forward` |
| `:condition(head, condition, reading)` | A head's condition changes. Only a fault has a reading: the levels that caused it, pulse included, unless the head didn't answer. | `head 0 covered`, `head 0 faulty(skipped_step) read 2600 2600` |
| `:section(section, state)` | Its `status`, `axles` or `mode` changes. The state has all three. | `section 0 occupied 2 counting` |
| `:restart(head)`, `:begin(section, refusal)`, `:finish(section, refusal)` | Every such call, even if it changes nothing. | `restart 0 done`, `begin 0 refused head_not_ready` |

A poll's entries for heads come first, by number, with a head's axle before its condition. Those for sections follow, by number, one for each section that differs from before the poll. A call's own entry comes before its changes, which are in the same order.

The record keeps the latest `record_size` entries: 1 or more, and 4,096 by default. `Driver.new` takes the memory for all of them, at 48 bytes each. Neither a reset nor a restart empties it, or starts any numbering again.

### The heads
Each has two overlapping sensors, a and b, that give 12-bit levels. A wheel that goes forward covers a, then both, then b.

| | |
|-|-|
| Resting level | 500 to 1500, noise included. The baseline follows drift of up to one count in 1,024 polls if noise is 70 or less, whatever the quiet spell. With noise of up to 100, it follows half that rate, so long as the noise is evenly spread, as the rig's is. It holds still under a wheel, and only makes up for that once the drift slows. |
| A wheel | Adds about 1600. A sensor is covered at 400 over its baseline, and released below 250. |
| A long stand | Each sensor has a *floor*, the lowest that it could now read with no wheel. That's about 200 under its baseline, falls as fast as drift may while a wheel could be on it, down to 500, and comes back when the head passes a test. The thresholds are measured from no more than 751 above the floor, so after a long stand they can be as low as 1651 and 1501. |
| The self-test | After each `quiet_spell` polls with no wheel (5,000 by default), a and then b get a pulse of about 600 for one poll. Each has to reach the threshold for a wheel, or the head is faulty. A sensor passes by a pulse that is 400 above both the poll before it and the poll after. Until it has, it's pulsed every other poll, and after ten pulses the head is faulty. A ready head stays ready meanwhile. So a test takes 3 polls, or up to 21, unless it loses an answer. |
| A stricter test | Where a weak sensor could be hiding a wheel, 400 isn't enough. A pulse has to add 530 to a level above 1500, and to any level, 200 plus two fifths of its height above the floor. |
| Polling | Each of a wheel's three steps has to be sampled. On the rig that allows 70 mm a poll, and 360 km/h is 10 mm a poll at 10,000 polls a second. |

A head is untested after every wheel, so **a section clears `quiet_spell + 2` polls after its last wheel has left**, or up to 18 polls later if pulses have to be repeated. A quiet head is tested every `quiet_spell + 3` polls, or up to 18 more. A lost answer in the test adds its second round to those.

### Limits
- If both sensors of a quiet head stop responding, nothing shows until its next test. Any other failure that mends itself between two tests, or a wheel that passes wholly between two polls, may not be noticed at all.
- If one sensor of a quiet head stops responding, a wheel at over 55 mm a poll can cross the other during two lost answers. That too only shows at the next test.
- A head may be covered for any length of time, and isn't tested meanwhile. So a sensor that jumps high can hide a train if it later recovers.
- A wheel that lands on a nearly dead sensor in the very poll of its pulse, and jumps back in the next, can pass one test for it. With noise near 100, so can one that rolls past at close to 70 mm a poll, in a test that loses no answer.
- A test that loses an answer can only be passed for a nearly dead sensor by three wheels or more, each of which is on it for a pulse, and further off for the answers before and after. A train that keeps time with the pulses like that gives the very levels of a working sensor. On the rig, at up to 70 mm a poll, its axles have to be under 620 mm apart. They can be further apart only if pulses and noise move the sensor's level by 300 or more, and it rests so far above its baseline that a pulse reaches the threshold with no wheel's help.
- Crosstalk that outlasts its pulse can't be told from a rocking wheel, so it may leave its sections occupied, and not disturbed.
- A wheel that lingers at a sensor's edge can cause a false fault, most of all if the sensor is weak or rests near 1500. At 1499 or 1500, so can one that rolls steadily past.
- After a long stand, a working sensor that rests high can fail its next test, if noise shrinks all ten pulses. A sensor that has drifted down and weakened under a wheel can give exactly the same levels, so passing it would hide that wheel.
- A baseline starts at its sensor's first level. So noise in that one sample can make a slightly weak sensor fail its first tests.

## What's proved
These rules rest on the assumptions under "Where the proofs stop", which also says what a *working head* is.

**Sections**
- A layout is only refused if a head has the same section on both sides, or its section numbers have a gap.
- A section is clear exactly when it isn't disturbed, its count is zero and all of its heads are ready. It's disturbed if more axles leave it in a poll than it held before that poll, whatever came in.
- Every section starts disturbed, and is disturbed while one of its heads is faulty. Nothing but `finish_reset` ends a disturbance, and only for that section, once it's marked as swept, with a count of zero and its heads ready. It's never refused then.
- Nothing but `begin_reset` begins a reset, and it's refused just when one of the section's heads isn't ready.
- A section is marked as swept just when, at the end of a poll in a reset, all the axles that came in by one head have left by one other head, or have backed out of a section with one head. Where the section fits between two axles, that's only the front of the train.

**Counting**
- In each poll, every head is sampled once, with the pulse that it asked for, and takes one step on its own reading. An axle that it counts goes into its total for that direction, and each section's count changes by exactly what its heads count in and out.
- Whatever its levels, a head that's calibrated and isn't faulty follows a wheel a step at a time, by which sensors are covered. It counts an axle just when the wheel leaves by the side that it didn't come from, and in that direction.
- However wheels rock over a working head, each answer leaves it covered just when a wheel is over it. Between wheels, its count is the number that really passed. That holds until it becomes faulty, which takes one of these:
  - It loses too many answers in a row.
  - A wheel moves two steps over one lost answer, or any step over two.
  - Wheels have interrupted three of its tests, and have twice touched it for just one answer.
  - A wheel has stayed on it for 200,000 polls, and a sensor has read 1600 or less under a wheel.
  - Wheels and pulses have taken up 100,000 polls before it was ready again, and a sensor's resting level plus six times the head's noise is over 1500.
- However sensors with 75% of their gain or more drift, even under a standing or rocking wheel, a head that's ready has no wheel over it, and its count is the number that really passed. It may become faulty instead, or stay covered with no wheel there.
- If a head sees the first wheel to reach one of its sensors, it's never ready while that wheel stands there, however weak the sensor is and however it drifts. For later wheels, that's only proved at 75% gain or more.
- Restarting a head keeps its totals, disturbs the sections beside it, and changes no other head or section. A reset changes no head.
- The driver's work for a sample allocates nothing, its entries included.

**Lost answers**
- A head that loses more answers in a row than its allowance is faulty. The allowance is the one that `Driver.new` was given, or 0.
- A lost answer within the allowance counts no axle, is no fault, and leaves the head to carry on from where it was. The head isn't ready meanwhile. Any answer ends the run.
- A working head that no wheel has come near since it started is faulty just when it has lost too many in a row.
- Take a head with full pulses, of which one sensor drifts in any way, and has had any wheels on it, while the other rests. If it survives its first answer after they've gone, it can then only become faulty by losing too many answers, or by a `sensor` fault. Such a fault is possible after drift under a wheel, as NOTES.md says.
- The rules on a working head, drift and a weak or broken sensor hold with any allowance, whichever answers are lost. Their deadlines count only the polls that the head answers, so with an allowance of 2 they can take three times as long. A test has a second round just if its first has lost an answer.
- Take a sensor so weak that pulses and noise move its level by under 400. However wheels move, it takes three of them to get it through a test that loses an answer. If that's under 300, one of them also has to reach it within six polls of when the one before was nearest.

**The record**
- Replaying every entry from power-up gives exactly the statuses, counts, modes, conditions and totals that the driver reports after each poll or call. It also gives each `status_since`.
- Entries are numbered from 1 with no gaps, each has the number of the latest poll when it was made, and none is ever altered. Each poll adds one to `poll_count`, and nothing else changes it.
- A reader gets each later entry as it was made, oldest first, or else that entry is counted as dropped. Just those before the latest `record_size` are dropped.

**Sensors and the self-test**
- A head isn't ready if it didn't answer, or if it read 1900 or more (2500 under a pulse), however far its thresholds have moved.
- A sensor is covered and released at just the levels given above, once 600 is subtracted for any pulse.
- A sample moves a baseline toward the level by 1/1,024 of a count, and as much again for each lost answer or pulse just before it, but never past the level. The baseline holds still under its own pulse, under a wheel, and if the level is 150 or more above it.
- Take a head with full pulses and noise of up to 70, that no wheel has come near since it started. However it drifts, it's never covered, and it's faulty just when it has lost too many answers in a row. Once it has been ready, no answer leaves it untested. That holds with any quiet spell.
- A test begins after `quiet_spell` polls with no wheel or test, and follows the steps given above. Only a test that both sensors pass makes a head ready, and only a wheel or a fault undoes that, apart from the polls whose answers are lost. The quiet spell is the one that `Driver.new` was given, or 5,000.
- Take a head that no wheel comes near, and that's working except for pulses of any weakness. It's ready or faulty `quiet_spell + 22` polls after it starts, or 20 later if it has lost an answer. Once it has been ready, no answer leaves it covered or untested.
- If either sensor sticks at any level, its head isn't ready `quiet_spell + 22` polls later, or at any time after that while it's stuck.
- If a sensor is so weak that pulses and noise move its level by under 400, its head isn't ready from `quiet_spell + 42` polls on. That holds while a wheel stands on it, or only arrives, or only leaves, at any speed. A wheel that arrives and then leaves can pass a test for it, if that test loses no answer.
- No pulse is sent while a head is covered, and no axle is counted in a pulsed sample.

### Where the proofs stop
- A *working head* has sensors that rest at 600 to 1400, and stay within 100 of that, noise and drift together. A wheel adds 600 to 1900, and a pulse adds 600. In the 200,000 and 100,000 polls above, a lost answer counts as the next one that came.
- In the rules on a working head and on drift, a wheel is either on a sensor or off it. Its gradual edges are only tested, and a wheel that lingers at one can make even a working head faulty. Where those rules give a count, the head starts with no wheel over it, and a wheel takes at most one step a poll, answered or not.
- The rules on drift are for sensors that rest anywhere from 500 to 1500, move by up to one count in 1,024 polls and have noise of up to 100, unless they say 70. In the first under "Counting", a wheel adds 1200 to 1900 and a pulse 450 to 600. In the second, a wheel adds a steady amount, which is at least 2.6 times what a pulse does. Weaker wheels are only tested, such as one on the very middle of the rig's head, and so is one that creeps on as slowly as drift.
- The rules for a working head, drift and a weak or broken sensor are proved of one head's run of samples, in proved.stet. It's a separate claim that each poll takes every head through one such step.
- A sweep is judged on counts. If it pushes out a forgotten wagon, of any length, the section shows as swept and empty once as many axles have left as the sweep has, while some are still inside. Only the operator's `finish_reset` says that it has left.
- Nothing is proved about your own `Heads`, or about what happens between polls.

## What's only tested
- That a head keeps counting through a long drift, that crosstalk is found, and that each fault and disturbance is given the right name.
- That no section is disturbed and no reset ended without a reason, as by a lost answer within the allowance, and that a sweep that backs out can try again.
- That a section's status, count and stage of reset don't depend on how its heads are numbered (tests/ties.tests).
- That the driver agrees with a plain version on generated steps, resets and lost answers included (tests/model.tests).
- That a head with noise of up to 100 follows drift at half the rate (test/idle_drift.stet). That's a matter of odds, since a long enough run of high noise would leave the baseline behind.
- That a head with no wheel follows drift of 900 while it loses two answers in three, or two before each pulse (tests/lost_answers.tests).
- That no train with axles 620 mm apart or more rolls a nearly dead sensor through a test that loses answers, on the rig (test/lossy_self_test.stet).
- The order of a poll's or a call's entries, that each call has one, that no entry repeats a state or shows one from the middle of a poll, a fault's levels, the lines, and the record's default size (tests/record.tests). All but the last are also compared with a plain record that asks about everything after each poll and call (tests/plain_record.tests).
- That a section with an axle in it is never clear while a train shunts over noisy heads, even if answers are lost, or one sensor weakens or dies, within the limits above. Nor do single lost answers disturb a section at 35 mm a poll (tests/safety.tests).
- That a head on the rig is right or faulty after drift under a standing wheel, and that a long stand alone, or with drift of 100, doesn't make it faulty (test/standing_wheel.stet).
- That a head ends up ready once a sensor that rose by 200 to 400 under a wheel has drifted back, whatever is lost meanwhile (test/drift_back.stet).
- That a weak head on the rig is right or faulty after drift under a wheel (test/weak_drift.stet), that a sensor with 90% gain and noise of 100 passes test after test, and that a head which rests at 1450 survives a long stand, unless its baseline follows a wheel's edge out of range (test/weak_sensors.stet).
- That a sensor which weakens under a standing wheel fails its test, and that a working one can give the same levels, which is why it may fail after a long stand (proved.tests, test/weak_sensors.stet).
- Just how the floor moves. It's only proved to be low enough for the rules on drift, and high enough for the rule on a working head.
- That the work for a sample, a status, a reset or reading an entry is constant. test/constant_work.stet, which `stet test --scripts` runs, fails if any of those takes over five times as long with 2,000 heads and room for 2,000 entries as with 4 of each.
- The rig itself, and that trains which stand on it don't slow it down (test/many_trains.stet).

A head or section number that's out of range is checked at run time, and panics.

A sample takes 10 to 20 ns, with 10 heads or 100,000. To measure that, run `stet build bench/main.stet -o tmp/bench && tmp/bench`.
