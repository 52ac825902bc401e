# axles

This Stet package shows whether a stretch of track is empty, by counting the wheels that go into it and come out. It's a driver for trackside wheel sensors, and comes with a *rig* that simulates the sensors and the trains. The sensors are invented, so it's for a test bench, and not for a real railway.

The track is divided into *sections*, with a counting *head* at each way in or out. A *poll* samples every head once. The driver reports a section as **clear** if it's known to be empty, as **occupied** if a wheel is or may be in it, and as **disturbed** if its count can't be trusted until an operator resets it.

## A first program
Make a project with `stet new use tool`, and in its folder run `stet add PATH_TO_THIS_FOLDER track/axles`. Then put this in src/main.stet:

```stet
import track/axles { Driver, Wiring }
import track/axles/rig { Mount, Rig, Train }

fn main() {
  // Head 0 leads into section 0, and head 1 leads out of it, 20 m further on.
  var driver = Driver.new([Wiring { ahead: 0 }, Wiring { behind: 0 }])
  var rig = Rig.new(2)
  route = [Mount { head: 0, at: 0 }, Mount { head: 1, at: 20_000 }]
  wagon = rig.add_train(Train { route, axles: [0, 3000], front: -1000 })

  // Every section starts disturbed. Let the heads test themselves, and then reset it.
  rig.wait(edit driver, 10_000)
  driver.begin_reset(0)
  rig.roll(edit driver, wagon, 30_000)
  rig.wait(edit driver, 10_000)
  driver.finish_reset(0)
  Console.print(driver.status(0).name)  // clear

  rig.roll(edit driver, wagon, -15_000)
  Console.print("{driver.status(0).name}, {driver.axles(0)} axles")  // occupied, 2 axles
}
```

The rig's distances are in millimeters. `stet run src/main.stet` prints:

```
clear
occupied, 2 axles
```

For a longer story, with a junction, a rocking wheel and a dead sensor, run `stet run demo/main.stet` in this folder. To sample heads of your own, implement the port `Heads`, and call `with Heads = edit yours { driver.poll() }` at a steady rate.

## How a head works
A head has two overlapping sensors, a and b, and *answers* each poll with a 12-bit *level* from each. A wheel raises the level of a sensor that it *covers*. One that goes forward covers a, then both, then b, and is counted as an axle when it leaves.

The level at which a sensor rests may slowly *drift*. So the driver keeps an estimate of that level, the *baseline*, and measures its thresholds from there. A head's first answer *calibrates* it, by setting both baselines.

A dead sensor looks like empty track, so each head tests itself between trains. It first waits for a *quiet spell*, which is `quiet_spell` polls with no wheel, or 5,000 by default. It then gives a and b a *pulse* each, in that order. A pulse raises a level for one poll, and a working sensor shows it as it would a wheel.

A head is **covered** while it has a wheel. It's **untested** when it starts and after every wheel, and is **ready** once it has passed a test. If it fails one, or gives an answer that no working head could, it's **faulty** until it's restarted.

A section is only clear while all its heads are ready. So **a section clears `quiet_spell + 2` polls after its last wheel has left.** A quiet head is tested again every `quiet_spell + 3` polls, and stays ready meanwhile. Either can take up to 18 polls more if pulses have to be repeated.

### The figures
| | |
|-|-|
| Resting level | A sensor rests at 500 to 1500, noise included. |
| Drift | The baseline follows up to one count in 1,024 polls if noise is 70 or less. With noise of up to 100 it follows half that rate, if the noise is evenly spread, as the rig's is. It holds still under a wheel, and only makes up for that once the drift slows. |
| A wheel | It adds about 1600. A sensor is covered at 400 over its baseline, and released below 250. |
| Speed | Each of a wheel's three steps has to be sampled. On the rig that allows 70 mm a poll, and 360 km/h is 10 mm a poll at 10,000 polls a second. |
| A pulse | It adds about 600, and has to reach the threshold for a wheel, or the head is faulty. It's *good* if it's 400 above both the poll before it and the poll after. |
| A test | Each sensor is pulsed every other poll until it has had a good pulse, and after ten pulses the head is faulty. So a test takes 3 polls, or up to 21. |
| Gain | A sensor's *gain* is how much of a wheel or a pulse it shows. One with under about 70% fails its test. It's *nearly dead* if pulses and noise move its level by under 400. |
| A long stand | Each sensor has a *floor*, the lowest that it could now read with no wheel. That's about 200 under its baseline. It falls as fast as drift may while a wheel could be on it, down to 500, and comes back when the head passes a test. The thresholds are measured from no more than 751 above the floor, so they can be as low as 1651 and 1501. |
| A stricter test | Where a weak sensor could be hiding a wheel, 400 isn't enough. A good pulse has to add 530 to a level above 1500, and to any level, 200 plus two fifths of its height above the floor. |

## The driver's calls
| Call | What it does |
|-|-|
| `Driver.new(layout, quiet_spell, record_size, allowance)` | Takes the sections behind and ahead of each head. A junction is a section that three or more heads name. |
| `poll()`, `poll_count()` | Samples every head once, or gives the number of polls so far. |
| `status(section)`, `axles(section)` | Gives the section's status, or its count. |
| `status_since(section)` | Gives the poll in which its status last changed, or 0 if it never has. |
| `mode(section)` | Says why it's disturbed, or how far its reset has got. |
| `condition(head)`, `totals(head)` | Says whether the head is ready, covered, untested or faulty (and why), or gives its axles in each direction. |
| `restart_head(head)`, `begin_reset(section)`, `finish_reset(section)` | Takes a step of the reset procedure. |
| `entries_after(seen)` | Reads the record of what has changed. |

A head or section number that's out of range panics. A sample takes about 15 ns with up to 1,000 heads, and can take twice that or more with 100,000. To measure it, run `stet build bench/main.stet -o tmp/bench && tmp/bench`.

### Resetting a section
Every section starts disturbed, since a train may already stand in it. It's disturbed again if its count goes negative, or if one of its heads is faulty or restarted. To reset a section:

1. Mend each faulty head, and call `restart_head` with no wheel over it. Poll until the section's heads are ready.
2. Make sure that the section is empty, and call `begin_reset`, which sets its count to zero.
3. Run a train in by one head and wholly out by another, or back out if the section has only one head. That train is the *sweep*, and the section is then *swept*. If its axles leave by two different heads, the sweep is *split*, and you have to begin again.
4. When the whole train has left and the heads are ready again, call `finish_reset`.

Axles that are counted in the same poll are simultaneous. If one comes in as another leaves, the section wasn't empty in between. A sweep is over once a poll ends with the count at zero, so **sweep with a train whose gaps between axles are well short of the section's length.**

### Riding out lost answers
By default, one lost answer makes a head `faulty(no_answer)`. To let each head lose one or two in a row, as often as it likes, give the driver an *allowance*, as in `Driver.new(layout, allowance: 2)`. It has to be 0, 1 or 2, so check a number from outside with `Allowance.of(n)`, or the call may panic. Any answer ends a head's run of losses, and so does a restart.

A lost answer within the allowance disturbs no section and ends no reset. The head's calibration, quiet spell and test wait for its next answer, and a lost pulse is sent again. So where this page counts the polls of a quiet spell or a test, it means those that the head answered. Drift is reckoned over all polls.

The driver never guesses what a wheel did meanwhile:
- **A ready head is untested until its next answer.** For those polls a clear section is occupied, and a reset can't be begun or finished.
- **A wheel may take one step over one lost answer, and none over two.** Otherwise the head is `faulty(skipped_step)`, since the wheel could have gone either way. So on the rig, single losses are ridden out at up to 35 mm a poll, but a double one under a moving wheel can be a fault at any speed. NOTES.md says how drift affects this.
- **A test that loses an answer has a second round,** since a wheel that came and went unseen would look just like a pulse. Once both sensors have passed, they're pulsed in turn again, b first, until each has had three good pulses in all. A pulse that rises by under 300 starts that sensor's three again. The round adds 5 answers, and if 20 aren't enough, the head is faulty.

### Following the record
The driver keeps a *record*, with an entry for each change. A reader remembers the number of the last entry that it has seen, starting from 0. Reading changes nothing, so a display and a log can each go at their own pace. Add this to the program above, with `var seen = 0` in `main`, and call `follow(driver, edit seen)` whenever you like:

```stet
fn follow(driver: Driver, edit seen: Int) {
  excerpt = driver.entries_after(seen)
  if excerpt.dropped > 0 { Console.print("{excerpt.dropped} entries were dropped") }
  for entry in excerpt.entries {
    Console.print("{entry}")  // 1 poll 5004 head 0 ready
    seen = entry.number
  }
}
```

There's an entry for each axle, each change to a head's condition or to a section's status, count or mode, and each step of the reset procedure, even one that's refused. NOTES.md gives their lines and order. The record keeps the latest `record_size` entries, or 4,096 by default, and `Driver.new` takes 48 bytes for each.

## Limits

### When a section can be clear with an axle in it
A reset rests on the operator's word:
- **A wagon is forgotten where the sweep doesn't go.** One route sweeps a junction, and a sweep needn't reach the far end of a dead end. `begin_reset` drops the count of a wagon on a branch, so the section clears, and is only disturbed once that wagon rolls out.
- **The sweep pushes out a forgotten wagon.** The section shows as swept and empty once as many axles have left as the sweep has, and `finish_reset` is accepted while some are still inside.

A head can also miss a wheel:
- **A wheel passes wholly between two polls.**
- **Both sensors of a quiet head stop responding.** Nothing shows until its next test, and a failure that mends itself between two tests may never be noticed.
- **One sensor stops responding, and a wheel crosses the other during two lost answers.** That takes over 55 mm a poll, and shows at the next test.
- **A sensor jumps high, and recovers after a train has passed.** A head may be covered for any length of time, and isn't tested meanwhile.
- **A wheel passes one test for a nearly dead sensor.** It can do so by landing in the very poll of a pulse and jumping back in the next. With noise near 100, it can also do so by rolling past at close to 70 mm a poll.
- **A train passes such a test even though it loses an answer.** That takes three wheels or more that keep time with the pulses, and so give the very levels of a working sensor. On the rig, at up to 70 mm a poll, their axles have to be under 620 mm apart. NOTES.md gives the one exception.

### When a head can be misjudged
- A sensor that sticks at a wheel's level leaves its sections occupied, with no fault. So may *crosstalk*, in which one sensor shows the other's pulse, if it outlasts that pulse.
- A wheel that lingers at a sensor's edge can cause a false fault, most of all if the sensor is weak or rests near 1500. At 1499 or 1500, so can one that rolls steadily past.
- A sensor with well over 70% of its gain can fail, if it's noisy or the stricter test applies. A baseline starts at its sensor's first level, noise and all. With noise of 100 from power-up, 57 of 200 heads at 90% gain, and 7 of 200 at 95%, weren't ready after 150,000 polls.
- After a long stand, even a sensor with full gain can fail its next test, if it rests high and noise shrinks all ten pulses. One that has drifted down and weakened under a wheel can give exactly the same levels, so passing it would hide that wheel.

## What's proved
SPEC.md's three rules are proved, within the assumptions under "Where the proofs stop":

1. **A section is clear only when its counts balance exactly and all its heads are healthy and uncovered.** It's clear just when it isn't disturbed, its count is zero and all its heads are ready. Its count changes by exactly what its heads count in and out.
2. **A wheel that rolls partway on and back counts nothing.** After its first answer, a head that isn't faulty follows a wheel a step at a time, by which sensors are covered. It counts an axle just when the wheel leaves by the side that it didn't come from, and in that direction.
3. **A disturbed section stays disturbed until an explicit reset procedure finishes.** Nothing but `finish_reset` ends a disturbance, and only for that section. It's accepted just when the section is swept, its count is zero and its heads are ready.

The rules below are proved too. Those on one head hold whichever answers are lost within the allowance, and their deadlines count only the polls that it answers.

**Sections and resets**
- A layout is only refused if a head has the same section on both sides, or its section numbers have a gap.
- A section is disturbed at the start, while one of its heads is faulty, and if more axles leave it in a poll than it held before, whatever came in.
- Nothing but `begin_reset` begins a reset, and it's refused just when one of the section's heads isn't ready. A reset changes no head.
- A section becomes swept just when, at the end of a poll in a reset, all the axles that came in by one head have left by one other, or have backed out of a section with one head. Where the section fits between two axles, that's only the front of the train.
- Restarting a head keeps its totals, disturbs the sections beside it, and changes no other head or section.

**Counting**
- In each poll, every head is sampled once, with the pulse that it asked for, and any axle that it counts goes into its totals. That work allocates nothing.
- However wheels rock over a working head, each answer leaves it covered just when a wheel is over it, and between wheels its count is right. That holds until it becomes faulty, which takes one of these:
  - It loses too many answers in a row, or a wheel moves two steps over one lost answer, or any step over two.
  - Wheels have interrupted three of its tests, and have twice touched it for just one answer.
  - A wheel has stayed on it for 200,000 polls, and a sensor has read 1600 or less under a wheel.
  - Wheels and pulses have taken up 100,000 polls before it was ready again, and a sensor's resting level plus six times the head's noise is over 1500.
- However sensors with 75% gain or more drift, even under a wheel, a ready head has no wheel over it, and its count is right. It may become faulty instead, or stay covered.
- If a head sees the first wheel to reach one of its sensors, it's never ready while that wheel stands there, however weak the sensor is and however it drifts.

**Sensors and the self-test**
- A sensor is covered and released at just the levels given above, its baseline moves as NOTES.md says, and a test follows just the steps given above. Only a test that both sensors pass makes a head ready.
- A head isn't ready if it read 1900 or more (2500 under a pulse). No pulse is sent while it's covered, and no axle is counted in a pulsed sample.
- With full pulses and noise of up to 70, no drift covers a head that no wheel has come near, or undoes its test, or makes it faulty.
- Suppose that one sensor has drifted under wheels while the other rested, and both have full pulses. If the head survives its first answer after the wheels have gone, only a `sensor` fault or too many lost answers can make it faulty.
- However weak the pulses of an otherwise working head are, with no wheel it's ready or faulty `quiet_spell + 22` polls after it starts, or 20 later if it has lost an answer. Once it has been ready, no answer leaves it covered or untested.
- While a sensor is stuck at any level, its head isn't ready from `quiet_spell + 22` polls on.
- If a sensor is nearly dead, its head isn't ready from `quiet_spell + 42` polls on. That holds while a wheel stands on it, or only arrives, or only leaves.

**Lost answers**
- A head that loses more answers in a row than its allowance is faulty. A loss within the allowance only keeps it from being ready until its next answer.
- It takes three wheels to get a nearly dead sensor through a test that loses an answer. If pulses and noise move its level by under 300, one of them also has to reach it within six polls of when the one before was nearest.

**The record**
- Replaying every entry from power-up gives exactly the statuses, counts, modes, conditions, totals and `status_since` that the driver reports after each poll or call.
- Entries are numbered with no gaps, are dated to the latest poll, and are never altered. A reader gets each later entry, oldest first, unless it's older than the latest `record_size`, and is then counted as dropped.

### Where the proofs stop
- A *working head* has sensors that rest at 600 to 1400, and stay within 100 of that, noise and drift together. A wheel adds 600 to 1900, and a pulse adds 600.
- The rules on drift allow one count in 1,024 polls, anywhere from 500 to 1500, and noise of up to 100 unless they say 70. With 75% gain or more, a wheel adds 1200 to 1900 and a pulse 450 to 600. In the rule on a first wheel, it adds a steady amount, which is at least 2.6 times what a pulse does.
- Under "Counting", a wheel is either on a sensor or off it, so gradual edges and weaker wheels are only tested. Where a count is said to be right, the head starts with no wheel over it, and a wheel takes at most one step a poll. In the 200,000 and 100,000 polls, a lost answer counts as the next one that came.
- Many of these rules are proved of one head's run of samples, and proved.stet says which run proves what. It's a separate claim that each poll takes every head through one such step.
- A sweep is judged on counts alone, so nothing proves that a swept section is really empty.
- Nothing is proved about your own `Heads`, or about what happens between polls.

## What's only tested
`stet prove --thorough` checks the proofs, and `stet test --thorough --scripts` runs the tests, which show the following.

- The driver agrees with a plain version of itself on generated steps, resets and lost answers included (tests/model.tests). Each fault and disturbance has a reason and the right name, crosstalk is found, and a sweep that backs out can try again.
- A section with an axle in it is never clear while a train shunts over noisy heads, even if answers are lost or one sensor weakens or dies, within the limits above. Single lost answers disturb nothing at 35 mm a poll (tests/safety.tests).
- A section's status, count and stage of reset don't depend on how its heads are numbered (tests/ties.tests).
- The record has the order, lines, levels and default size given above. Each call has an entry, and no entry repeats a state or shows one from the middle of a poll (tests/record.tests, tests/plain_record.tests).
- A head keeps counting through a long drift, and follows drift while it loses two answers in three. With noise of up to 100 it follows half the rate, though that's a matter of odds (test/idle_drift.stet).
- After drift under a wheel, a head on the rig is right or faulty, even if it's weak. A long stand, with drift of up to 100, doesn't make a default head faulty (test/standing_wheel.stet, test/weak_drift.stet).
- A head ends up ready once a sensor that rose by 200 to 400 under a wheel has drifted back, whatever is lost meanwhile (test/drift_back.stet).
- A sensor that falls to 90% gain with noise of 100, after a good start, passes test after test. One that weakens under a standing wheel fails. A head that rests at 1450 survives a long stand, unless its baseline follows a wheel's edge out of range (test/weak_sensors.stet).
- No train with axles 620 mm apart or more rolls a nearly dead sensor through a test that loses answers (test/lossy_self_test.stet).
- The floor moves just as described. It's only proved to be low enough for the rules on drift, and high enough for the rule on a working head.
- The work for a sample, a status, a reset or reading an entry is constant. None may take over five times as long with 2,000 heads and entries as with 4 (test/constant_work.stet).
- The rig gives the right levels, and trains that stand on it don't slow it down (rig.tests, test/many_trains.stet).
