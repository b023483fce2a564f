# Reviews

## 2027-01-09, at f072e4e
Two bugs, both with the satellite nearly overhead. None was found in parking.

I drove the package from a separate host program, against the simulated ship:
- The parking ticket's case 5 on 100 seeds, with longer stays and with drift. 7,200 drawn releases, each beside rain of the same length, with other cable limits, beams and motors. Stays of up to 48 hours.
- About 45,000 drawn voyages, watching the real error while transmitting, with each part of the hardware at README.md's worst. A tenth of them had rain, parking, new directions or a funnel.
- About 18,000 drawn searches against README.md's times, some after patchy rain, among neighbours or at the zenith.
- README.md's three programs, the demo and the benchmark, which all do as it says.

Below, the settings are `Settings {}`, the ship is `Ship(conditions)` with seed 0, and `flat` is `Swing { degrees: 0.0, seconds: 1.0 }`.

### 1. Near the zenith, gyro drift that README.md allows has the ship transmit up to 1° off
**Input.** The driver is told just where the satellite is, and runs for 2 minutes. The conditions are `Conditions { satellite_bearing: 0.0, satellite_elevation: 88.0, roll: flat, gyro_bias: [0.0, 0.15, 0.0] }`.

**Right answer.** The real error is at most 0.5° whenever `may_transmit` is true. "What the hardware has to do" says so for gyros that drift by up to 0.15° a second, and makes no exception for the zenith.

**What it did.** It transmitted for 64 ticks at over 0.5° off. At 9.09 s it was 0.82° off, and reported an error of 0.40°. With the same gyros, the satellite at 270° and 90° up, no roll and a pitch of 1° in 8.3 s, it was 1.03° off at 92.4 s, and over the limit for 139 ticks.

Of 10,000 drawn one-minute starts with one gyro at 0.15°, just over half of them above 80°, 154 passed the limit, all above 80°. With the simulated ship's usual gyros one did, at 0.54°. It can happen lower down too: with `Conditions { gyro_bias: [0.15, 0.0, 0.0] }` and rain that deepens by 1.5 dB a second from 2 s, it reached 0.56°.

### 2. On a flat sea, a ship that's turning to starboard takes twice the promised time to search from overhead
**Input.** A new driver is told 0°, 90° up. The conditions are `Conditions { satellite_bearing: 0.0, satellite_elevation: 76.0, turn_rate: 2.0, roll: flat, pitch: flat, gyro_bias: [0.0; 3] }`.

**Right answer.** The satellite is in clear view 14° from where it's expected, so the ship transmits within "about 6" minutes, as README.md says for the zenith. That's rule 6 in NOTES.md.

**What it did.** It first transmitted after 773 s. Turning to port it takes 191 s, and on a straight course 183 s. With the satellite 62° up, where the limit is 15 minutes, it took 1,310 s. Told 88° up, with the satellite at 78° and a turn of 1.5° a second, it took 414 s. One release from parking took 630 s, at 1° a second. It takes a long turn and a very flat sea: with half a degree of roll, those that I tried were in time.

### For the owner to decide
These follow README.md or NOTES.md, but could hurt someone.
- **`has_arrived` can be true while the dish is still moving.** Park a swinging dish where its counters are, as a "stop here" button would. It's true on the first tick, and then false while the dish overshoots: by 0.4° with README.md's slowest motors, and by 15° for a second if they make 30° a second and `max_step` is left at 90. Should it wait for the command to get there too, since the crew go by it?
- **A dish that jams as an unwind starts never arrives, even if it's parked just where it stands** (268°), and it swings a whole turn when it's freed. That's when the crew would have their hands on it. It's the second open question in NOTES.md.
- **Parking from 260° to 280° swings the dish 340° the other way,** in 3.8 s. It's the first open question, and the cable leaves no other way to get there.
- **A long stay loses the satellite even if the gyros don't drift.** After ten minutes of lock and then an hour parked, the dish came back 3.8° off. After 12 hours it was 45° off, and after 48 it took 46 minutes to get a link. So a host with perfect gyros needs README.md's `point_at` too.
- **The ship can transmit well off its satellite with no warning.** With the network check off, as it is by default, and ours hidden, it transmitted at a neighbour 3° away for 114 s of 120. A failed meter that flickers by one step had it transmit 9° off. A pitch gyro that reads 0 had it transmit up to 1.8° off.

### What's called proved
Two slips, made in a copy, left all 180 claims proved, though the tests caught them. One blames a silence on the dish's bearing instead of the satellite's. The other lets a released dish count as back before its command has got there. README.md now says that those two things are only tested.
