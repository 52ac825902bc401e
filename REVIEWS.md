# Reviews

## 2027-01-07, at 97b65bd

Three bugs were found. Each was seen through the public calls, on the rig. Unless a case says otherwise, the rig's seed is 0, and everything else has its default. *The bench* is `Bench.new()` in tests/bench.stet, with the allowance given: section 0 is clear, head 0 has just passed a test, and a two-axle wagon stands 1 m short of it.

### Bugs, worst first

**1. With one lost answer, a train that rolls steadily past passes the self-test for two nearly dead sensors, and its section stays clear.**
- *Input:* the bench, with an allowance of 1 and no noise on head 0. Set both of that head's gains to 20%, and wait 4,999 polls. Then roll the wagon in at 70 mm a poll, and lose just the answer shown:

  | First wheel, in mm past head 0 | -140 | -70 | 0 | 70 | 140 |
  |-|-|-|-|-|-|
  | Pulse | none | a | b | b | none |
  | Reading | 1026 1000 | 1440 1000 | lost | 1000 1440 | 1000 1026 |

- *Right answer:* head 0 is faulty and the section disturbed, as they are by the fourth of those polls if no answer is lost. The pulses add only 120 (NOTES.md, rule 7). README.md's limits hide such a failure only until the next test, unless a wheel "jumps back", and this one never turns round.
- *What it did:* the test passed. The section was `clear`, with a count of 0 and the wagon inside, from poll 17212 until the following test in poll 22214.
- The wheel has to meet the test, so it's rare. With noise of 30, a search of timings found it at 55 mm a poll with an allowance of 1, and at 45 with 2. It found none at 35, and none with an allowance of 0.

**2. Lost answers within the allowance make a head faulty when no wheel is near it.**
- *Input:* the bench, with an allowance of 2. Roll the wagon 940 mm, so that its first wheel stands on head 0's a. Raise a's resting level from 1000 to 1300, by one count in 1,024 polls, and roll the wagon back 2 m. With the wagon still, lower that level to 1000 at the same rate, while head 0 loses two answers in every three.
- *Right answer:* the head ends up ready and the section clear, as they do if no answer is lost, or every other one. The drift and noise are within README.md's limits, and NOTES.md says that such a sensor stays covered "until it drifts back". The ticket's second "must hold" (NOTES.md, rule 12) rules out a fault.
- *What it did:* `head 0 faulty(skipped_step) read 1253 989`, and the section was disturbed, in poll 337568, over 17,000 polls after the wheel had gone.
- That happened with all of 40 seeds, and with 5 of the 40 if two answers in every ten are lost.

**3. With a short quiet spell, drift at README.md's rate leaves an empty head covered for good, or makes it faulty.**
- *Input:* `Driver.new([Wiring { ahead: 0 }], quiet_spell)` and `Rig.new(1)`, with no train and no lost answers. Give sensor a the first resting level below, wait 1,024 polls, and then move that level by one count in 1,024 polls.
- *Right answer:* the head stays ready, as it does with a quiet spell of 30 or 5,000. SPEC.md has thresholds adapt to drift, and README.md promises this rate for noise of up to 75, with no condition on the quiet spell.
- *What it did* is below. A covered head was still covered 2,000,000 polls after the drift had stopped, so its section is occupied, with no fault to say why. The ticket's cases use a quiet spell of 10. The first row is the same before that ticket, at 2d349ea.

  | Quiet spell | Noise | From 575 up to 1425 | From 1425 down to 575 |
  |-|-|-|-|
  | 1 | 30 | `covered` in poll 735236 | `faulty(sensor(a, no_response))` in poll 625715 |
  | 10 | 75 | `covered` in poll 738495 | `faulty(sensor(a, no_response))` in poll 862627 |

### Known gaps, for the owner to decide
README.md or NOTES.md names each of these. They were tried on the bench, and could hurt a user.

*A section is clear with axles in it:*
- Both sensors die, the wagon rolls in, and they recover before the next test. The section stays clear, and nothing ever shows.
- One sensor jumps to 2000, the wagon rolls in, and the sensor recovers. The section clears after the next test, with no fault.
- One sensor is dead, and a wheel crosses the other at 70 mm a poll during two lost answers. The section is clear until the next test.
- A two-axle sweep pushes out a forgotten two-axle wagon. `finish_reset` is accepted with the sweep still inside.

*A run ends or stalls with working heads:*
- An allowance of 2 often doesn't ride out two lost answers under a moving train. With one such loss in 1,000 polls, about 60 in 100 runs of 100 wheels ended disturbed, at each speed tried from 1 to 35 mm a poll. With one in 100 polls, they all did.
- Each lost answer makes a clear section occupied. If one head loses one answer in 100, those entries fill the default record in about 102,000 polls, and `status_since` keeps moving. If a section's two heads lose alternate answers, it's never clear and can't be reset.
- After a sensor has drifted up by 300 under a wheel, its empty section stays occupied, with no fault, for as long as the sensor rests there.
- A wheel that stands 140 mm from the middle of a head that rests at 1400, for 1,000,000 polls, makes it `faulty(sensor(a, rest_out_of_range))`.

### Tried, with nothing wrong
- With the default allowance, 300 random runs of trains, faults, restarts and resets gave the same 232,378 entries as before the ticket.
- 6,000 random runs mixed shunting at up to 70 mm a poll, gains of 70% to 100%, noise of up to 100, drift, and losses under each allowance. No ready head had a wrong count, or a wheel over it.
- Stands of 1,500,000 polls at every 10 mm over heads that rest at 530, 600 and 1000.
- README.md's program and `follow`, from another package. Allowances of -1 and 3, an empty layout, a huge section number, a record of one entry, and the largest quiet spell and `seen`.
- bench/main.stet took 14 to 17 ns a sample, from 10 heads to 100,000.

## 2027-01-07, a second review, at 99ab5ce

This one looked at resets, junctions, ties, the ends of the resting range and the rig. It found four more bugs, which are numbered on from those above, since README.md cites them by number. The code hasn't changed, so bugs 1 to 3 still stand. Unless a case says otherwise, the rig's seed is 0, and everything else has its default.

### Bugs, worst first

**4. If a sweep's axles pass both heads at about the same time, backing out either ends the reset or passes for a sweep, depending on how the heads are numbered.**
- *Input:* one section between two heads that are 3,002 mm apart, and a wagon with `axles: [0, 3000]` and `front: -1000`. Wait 10,000 polls, and begin a reset. Roll the wagon 5,000 mm and then -5,000 mm, at 10 mm a poll. So its first axle passes the far head, its second never does, and both back out. Wait 10,000 polls, and call `finish_reset`.
- *Right answer:* the mode is `awaiting_sweep` and the call is refused as `not_swept`, as they are with either numbering if the heads are 3,010 mm apart. NOTES.md says that "a sweep that wholly backs out can try again, even if part of it had passed the far head". The section doesn't fit between the axles, so the first one alone isn't a sweep, and README.md has a section swept just when the train "has wholly left by one other head".
- *What it did:*

  | The wagon enters by | Entry | `finish_reset` |
  |-|-|-|
  | head 0 | `poll 10614 section 0 disturbed 1 disturbed(split_sweep(0))` | Refused as `not_begun`, even after the wagon has then run right through. |
  | head 1 | `poll 10414 section 0 disturbed 1 swept` | Accepted, and the section is `clear`. |

- Both happened with all of 40 seeds. The section's length has to be within about a poll's travel of the gap between the axles: at 70 mm a poll, 3,030 mm does it. At the default speed, a section of just 3,000 mm that's entered by head 0 ended as `split_sweep` with 29 of the 40.
- The section really was empty when it cleared, and one axle had crossed it.

**5. With the default quiet spell too, drift at README.md's rate can leave an empty head covered. With lost answers, it makes the head faulty.**
- *Input:* `Driver.new([Wiring { ahead: 0 }], allowance: 2)` and `Rig.new(1, 9)`, with no train, and noise of 75 on both sensors. Let a rest at 575, and wait 1,024 polls. Then raise that level by one count and wait 1,024 polls, until it's 1425.
- *Right answer:* the head stays ready. README.md promises this rate for noise of up to 75. If answers are lost within the allowance, the ticket's second "must hold" rules out a fault.
- *What it did:* `poll 840726 head 0 covered`, and it was still covered 2,000,000 polls after the drift had stopped. If the head loses two answers in three during the drift (it answers when `poll_count() % 3 == 0`), it gave `poll 850405 head 0 faulty(skipped_step) read 1480 928`.
- That happened with 6 of 400 seeds (9, 96, 300, 303, 333 and 344), and with none at noise of 73 or 74.
- It's close to bugs 2 and 3, but needs neither a short quiet spell nor any wheel, so a cure for those may miss it.

**6. A sensor that rests at the top of its range is made faulty by a wheel that rolls steadily past.**
- *Input:* `Driver.new([Wiring { ahead: 0 }])` and `Rig.new(1)`, with a as `Sensor { rest: 1500, noise: 0 }`. Wait 10,000 polls, and roll a two-axle wagon over the head from 1 m short of it, at 10 mm a poll.
- *Right answer:* two axles are counted. README.md allows a resting level of "500 to 1500, noise included". Its limits only excuse a wheel that lingers at the edge, and this one is doing 360 km/h.
- *What it did:* the head was ready in poll 5004, and then gave `poll 10086 head 0 faulty(sensor(a, rest_out_of_range)) read 1633 1006`.
- With both sensors at 1500, the first wheel did it at each speed tried from 1 to 70 mm a poll. At 1499, it took 86 passages of the wagon at the default speed, or 19 with noise of 1. At 1498 and below, 400 passages did no harm.

**7. The rig takes minutes over a run of many trains, since each is slower than the last.**
- *Input:* four heads 20 m apart. For each passage, add a new train, as demo/main.stet does, with 40 axles 3 m apart, and `roll` it 180 m. Do that 100 times.
- *Right answer:* about 7 s, since the first train takes 0.07 s, and the earlier ones have been rolled away. The same 9,010,000 polls take 0.8 s by `wait`.
- *What it did:* it took 215 s, of which the last train took 3.1 s. Fifty trains took 52 s. The counts were right. A train can't be taken off the rig, so the only way round is to move an old one back and use it again.
- One train of 200 axles over 100 heads also took 91 s, against 6 s for as many polls by `wait`.

### More known gaps, for the owner to decide
README.md or NOTES.md names each of these, and the first review didn't list them.
- *A section is clear with axles in it:* a wagon stands on a junction's branch, and the driver has counted it in. `begin_reset` drops that count without a refusal, and a sweep of the main line then lets the section clear.
- *A broken head is never reported:* with a sensor stuck at 2600, or crosstalk that lasts one poll longer than its pulse, the section was still occupied after 1,000,000 polls, with no fault. NOTES.md's rule 4 says, with no exception, that a head that fails disturbs its sections.
- *Sensors with 90% gain or more can fail,* though NOTES.md only warns of those under 90%:
  - With noise of 100, 290 of 1,000 heads at 90% weren't ready 150,000 polls after power-up, nor were 45 at 95%. With noise of 30, all were, even at 80%.
  - A head at 92% that rests at 1400, with no noise, became `no_response` after a wheel had stood for 1,000,000 polls at 10 to 40 mm past its middle, or at 100 to 125. README.md's stricter test accounts for that, but its limits blame only noise.
- *"Somewhat less" drift with noise above 75:* at noise of 100, a rise at four fifths of the rate left 17 of 40 empty heads covered or untested. At two thirds, all kept up.

### Tried, with nothing wrong
- 20,000 random runs had two trains shunting at once over an approach, a junction and a dead end, after a reset of all three. They shuffled the heads' numbers and directions, and drew lengths that often tie with the gaps between axles, quiet spells of 1 to 100 and records of 1 to 30 entries. No section was disturbed or miscounted, or was clear with an axle in it.
- 400 passages of a wagon over heads that rest at 500 to 1498, with noise of up to 100, at 1 to 70 mm a poll, and with quiet spells of 1, 10 and 5,000.
- Drift at the full rate, up and down, while 20-axle trains keep passing, with noise of 30 to 70.
- A shorted head is found as `crosstalk`, and the demo tells its story correctly.
