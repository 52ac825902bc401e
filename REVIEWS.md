# Reviews

## 2027-01-07, at 97b65bd

Three bugs were found. Each was seen through the public calls, on the rig. Unless a case says otherwise, the rig's seed is 0, and everything else has its default. *The bench* is `Bench.new()` in tests/bench.stet, with the allowance given: section 0 is clear, head 0 has just passed a test, and a two-axle wagon stands 1 m short of it.

### Bugs, worst first

**1. With one lost answer, a train that rolls steadily past passes the self-test for two nearly dead sensors, and its section stays clear.**
- *Input:* the bench, with an allowance of 1 and no noise on head 0. Set both of that head's gains to 20%, and wait 4,999 polls. Then roll the wagon in at 70 mm a poll, and lose just the answer shown:

  | First wheel, in mm past head 0 | -140 | -70 | 0 | 70 | 140 |
  |-|-|-|-|-|-|
  | Pulse | none | a | b | b | none |
  | Reading | 1026 1000 | 1440 1000 | lost | 1000 1440 | 1000 1026 |

- *Right answer:* head 0 is faulty and the section disturbed, as they are by the fourth of those polls if no answer is lost. The pulses add only 120 (NOTES.md, rule 7). README.md's limits hide such a failure only until the next test, unless a wheel "jumps back", and this one never turns round.
- *What it did:* the test passed. The section was `clear`, with a count of 0 and the wagon inside, from poll 17212 until the following test in poll 22214.
- The wheel has to meet the test, so it's rare. With noise of 30, a search of timings found it at 55 mm a poll with an allowance of 1, and at 45 with 2. It found none at 35, and none with an allowance of 0.

**2. Lost answers within the allowance make a head faulty when no wheel is near it.**
- *Input:* the bench, with an allowance of 2. Roll the wagon 940 mm, so that its first wheel stands on head 0's a. Raise a's resting level from 1000 to 1300, by one count in 1,024 polls, and roll the wagon back 2 m. With the wagon still, lower that level to 1000 at the same rate, while head 0 loses two answers in every three.
- *Right answer:* the head ends up ready and the section clear, as they do if no answer is lost, or every other one. The drift and noise are within README.md's limits, and NOTES.md says that such a sensor stays covered "until it drifts back". The ticket's second "must hold" (NOTES.md, rule 12) rules out a fault.
- *What it did:* `head 0 faulty(skipped_step) read 1253 989`, and the section was disturbed, in poll 337568, over 17,000 polls after the wheel had gone.
- That happened with all of 40 seeds, and with 5 of the 40 if two answers in every ten are lost.

**3. With a short quiet spell, drift at README.md's rate leaves an empty head covered for good, or makes it faulty.**
- *Input:* `Driver.new([Wiring { ahead: 0 }], quiet_spell)` and `Rig.new(1)`, with no train and no lost answers. Give sensor a the first resting level below, wait 1,024 polls, and then move that level by one count in 1,024 polls.
- *Right answer:* the head stays ready, as it does with a quiet spell of 30 or 5,000. SPEC.md has thresholds adapt to drift, and README.md promises this rate for noise of up to 75, with no condition on the quiet spell.
- *What it did* is below. A covered head was still covered 2,000,000 polls after the drift had stopped, so its section is occupied, with no fault to say why. The ticket's cases use a quiet spell of 10. The first row is the same before that ticket, at 2d349ea.

  | Quiet spell | Noise | From 575 up to 1425 | From 1425 down to 575 |
  |-|-|-|-|
  | 1 | 30 | `covered` in poll 735236 | `faulty(sensor(a, no_response))` in poll 625715 |
  | 10 | 75 | `covered` in poll 738495 | `faulty(sensor(a, no_response))` in poll 862627 |

### Known gaps, for the owner to decide
README.md or NOTES.md names each of these. They were tried on the bench, and could hurt a user.

*A section is clear with axles in it:*
- Both sensors die, the wagon rolls in, and they recover before the next test. The section stays clear, and nothing ever shows.
- One sensor jumps to 2000, the wagon rolls in, and the sensor recovers. The section clears after the next test, with no fault.
- One sensor is dead, and a wheel crosses the other at 70 mm a poll during two lost answers. The section is clear until the next test.
- A two-axle sweep pushes out a forgotten two-axle wagon. `finish_reset` is accepted with the sweep still inside.

*A run ends or stalls with working heads:*
- An allowance of 2 often doesn't ride out two lost answers under a moving train. With one such loss in 1,000 polls, about 60 in 100 runs of 100 wheels ended disturbed, at each speed tried from 1 to 35 mm a poll. With one in 100 polls, they all did.
- Each lost answer makes a clear section occupied. If one head loses one answer in 100, those entries fill the default record in about 102,000 polls, and `status_since` keeps moving. If a section's two heads lose alternate answers, it's never clear and can't be reset.
- After a sensor has drifted up by 300 under a wheel, its empty section stays occupied, with no fault, for as long as the sensor rests there.
- A wheel that stands 140 mm from the middle of a head that rests at 1400, for 1,000,000 polls, makes it `faulty(sensor(a, rest_out_of_range))`.

### Tried, with nothing wrong
- With the default allowance, 300 random runs of trains, faults, restarts and resets gave the same 232,378 entries as before the ticket.
- 6,000 random runs mixed shunting at up to 70 mm a poll, gains of 70% to 100%, noise of up to 100, drift, and losses under each allowance. No ready head had a wrong count, or a wheel over it.
- Stands of 1,500,000 polls at every 10 mm over heads that rest at 530, 600 and 1000.
- README.md's program and `follow`, from another package. Allowances of -1 and 3, an empty layout, a huge section number, a record of one entry, and the largest quiet spell and `seen`.
- bench/main.stet took 14 to 17 ns a sample, from 10 heads to 100,000.
