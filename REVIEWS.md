# Reviews
Each review describes the program as it was then. Since the two below, the owner has settled their questions, and README.md gives each limit. Their bugs are mended, except for two that the owner accepts as limits: the slow search from overhead in a long turn, and the error at an obstruction's edge.

## 2027-01-09, at f072e4e
Two bugs, both with the satellite nearly overhead. None was found in parking.

I drove the package from a separate host program, against the simulated ship:
- The parking ticket's case 5 on 100 seeds, with longer stays and with drift. 7,200 drawn releases, each beside rain of the same length, with other cable limits, beams and motors. Stays of up to 48 hours.
- About 45,000 drawn voyages, watching the real error while transmitting, with each part of the hardware at README.md's worst. A tenth of them had rain, parking, new directions or a funnel.
- About 18,000 drawn searches against README.md's times, some after patchy rain, among neighbours or at the zenith.
- README.md's three programs, the demo and the benchmark, which all do as it says.

Below, the settings are `Settings {}`, the ship is `Ship(conditions)` with seed 0, and `flat` is `Swing { degrees: 0.0, seconds: 1.0 }`.

### 1. Near the zenith, gyro drift that README.md allows has the ship transmit up to 1° off
**Input.** The driver is told just where the satellite is, and runs for 2 minutes. The conditions are `Conditions { satellite_bearing: 0.0, satellite_elevation: 88.0, roll: flat, gyro_bias: [0.0, 0.15, 0.0] }`.

**Right answer.** The real error is at most 0.5° whenever `may_transmit` is true. "What the hardware has to do" says so for gyros that drift by up to 0.15° a second, and makes no exception for the zenith.

**What it did.** It transmitted for 64 ticks at over 0.5° off. At 9.09 s it was 0.82° off, and reported an error of 0.40°. With the same gyros, the satellite at 270° and 90° up, no roll and a pitch of 1° in 8.3 s, it was 1.03° off at 92.4 s, and over the limit for 139 ticks.

Of 10,000 drawn one-minute starts with one gyro at 0.15°, just over half of them above 80°, 154 passed the limit, all above 80°. With the simulated ship's usual gyros one did, at 0.54°. It can happen lower down too: with `Conditions { gyro_bias: [0.15, 0.0, 0.0] }` and rain that deepens by 1.5 dB a second from 2 s, it reached 0.56°.

### 2. On a flat sea, a ship that's turning to starboard takes twice the promised time to search from overhead
**Input.** A new driver is told 0°, 90° up. The conditions are `Conditions { satellite_bearing: 0.0, satellite_elevation: 76.0, turn_rate: 2.0, roll: flat, pitch: flat, gyro_bias: [0.0; 3] }`.

**Right answer.** The satellite is in clear view 14° from where it's expected, so the ship transmits within "about 6" minutes, as README.md says for the zenith. That's rule 6 in NOTES.md.

**What it did.** It first transmitted after 773 s. Turning to port it takes 191 s, and on a straight course 183 s. With the satellite 62° up, where the limit is 15 minutes, it took 1,310 s. Told 88° up, with the satellite at 78° and a turn of 1.5° a second, it took 414 s. One release from parking took 630 s, at 1° a second. It takes a long turn and a very flat sea: with half a degree of roll, those that I tried were in time.

### For the owner to decide
These follow README.md or NOTES.md, but could hurt someone.
- **`has_arrived` can be true while the dish is still moving.** Park a swinging dish where its counters are, as a "stop here" button would. It's true on the first tick, and then false while the dish overshoots: by 0.4° with README.md's slowest motors, and by 15° for a second if they make 30° a second and `max_step` is left at 90. Should it wait for the command to get there too, since the crew go by it?
- **A dish that jams as an unwind starts never arrives, even if it's parked just where it stands** (268°), and it swings a whole turn when it's freed. That's when the crew would have their hands on it. It's the second open question in NOTES.md.
- **Parking from 260° to 280° swings the dish 340° the other way,** in 3.8 s. It's the first open question, and the cable leaves no other way to get there.
- **A long stay loses the satellite even if the gyros don't drift.** After ten minutes of lock and then an hour parked, the dish came back 3.8° off. After 12 hours it was 45° off, and after 48 it took 46 minutes to get a link. So a host with perfect gyros needs README.md's `point_at` too.
- **The ship can transmit well off its satellite with no warning.** With the network check off, as it is by default, and ours hidden, it transmitted at a neighbour 3° away for 114 s of 120. A failed meter that flickers by one step had it transmit 9° off. A pitch gyro that reads 0 had it transmit up to 1.8° off.

### What's called proved
Two slips, made in a copy, left all 180 claims proved, though the tests caught them. One blames a silence on the dish's bearing instead of the satellite's. The other lets a released dish count as back before its command has got there. README.md now says that those two things are only tested.

## 2027-01-09, a second look, at a98c3b5
Four more bugs. The first three keep the ship off a satellite that's in clear view, and all need a calm sea or nearly so.

I drove the package from a separate host program, and looked where the review above didn't:
- About 20,000 searches with marks for cargo that has gone, beside permanent marks, with a compass, or over 30° out among four neighbours. Those beside permanent marks and among neighbours were all in time.
- 45,000 voyages past the edges of masts and funnels, and 1,300 past interference.
- 3,500 voyages that mix marked and unmarked obstructions, turns, rain, neighbours, an idle modem and other cable limits. None transmitted over 0.5° off. Of them, 2,500 could also have a stuck meter, which can leave the aim in the wrong place, as README.md warns. The others all got their link back in time.
- Slow signal meters, a yaw gyro that fails and recovers, and whether a clear sky is ever learned as blocked (it wasn't, in 600 voyages).

As above, the ship is `Ship(conditions)` with seed 0, and `flat` is `Swing { degrees: 0.0, seconds: 1.0 }`. The driver has `Settings {}` and is told just where the satellite is, unless the input says otherwise.

### 1. With the network check on, interference can carry off the lock and keep it for good
**Input.** `checks_network` is set, and the conditions are `Conditions { roll: flat, pitch: flat, interference: Direction { azimuth: 80.0, elevation: 35.5 } }`. After a minute, the ship turns at 0.05° a second for 400 s, which takes the satellite past the source. Then it holds its course.

**Right answer.** Ours is in clear view, 8° from where the dish points, so the ship transmits within 5 minutes (rule 6 in NOTES.md). NOTES.md lets a confirmed signal stay locked through any number of noes, but this signal was never confirmed.

**What it did.** It followed the source, transmitted for 38 s at 0.5° to 1.0° off, and reported 0.17° at the worst. Then it sent nothing for the 4 hours that I ran it. All that time the link was `locked` and `rejections` was 0, so a host that watches the link wouldn't call `point_at`, which frees it. With the check off, it transmits 8° off for all of those hours.

With 3 dB of rain during the turn, it happened in all 120 runs with a roll of up to 0.5° and a turn of 0.02° to 0.2° a second. With a roll of 3° or more it never did. A permanent mark round the source prevents it.

### 2. With the network check on, a mark for cargo that has gone can hide the satellite for 10 minutes or more
**Input.** `checks_network` is set, and the skyline has `block(degrees(40), degrees(100), degrees(55))`. Nothing is really there. The conditions are `Conditions { satellite_bearing: 76.0, roll: flat, pitch: flat, gyro_bias: [0.0; 3] }`, as at a berth after unloading.

**Right answer.** A steady signal reopens such a mark, and the satellite is just where it's expected. So the ship transmits in about 10 seconds, and in about 6 minutes at the most, plus the modem's second.

**What it did.** It first transmitted after 620 s, with `rejections` at 0 throughout. With the check off it takes 23 s. Of 200 bearings from 60° to 80°, 17 took over a minute, and with the satellite 70° up, 38 did. The worst drawn start took 25 minutes. It happens with learned cargo and the usual gyros too: 35 of 400 took over a minute. With half a degree of roll, all were in time.

### 3. Following the advice on a compass can lose a high satellite for good
**Input.** The conditions are `Conditions { satellite_elevation: 80.0, roll: Swing { degrees: 1.0, seconds: 14.0 }, rain_fade: 20.0 }`. The compass is 8° out, so the driver is told 90°, 88° up. After 5 minutes the rain ends, and from then on the host calls `point_at(ship.direction_to(90.0, 88.0).pose())` every 30 s.

**Right answer.** The satellite is found, since README.md only asks that the direction be right to about 10°, at any elevation.

**What it did.** It found nothing in 2 hours. Without the calls, it transmits 8 s after the rain. On a flat sea, 7° out is enough. Each case that I saw had the compass showing about 85° up or more.

### 4. At an obstruction's edge, the ship can briefly transmit over the limit
**Input.** The conditions are `Conditions { satellite_bearing: 338.0, satellite_elevation: 33.0, turn_rate: 0.1, roll: Swing { degrees: 10.0, seconds: 14.0 }, obstructions: [Obstruction { bearing: 337.0, width: 10.0, height: 34.0 }] }`, for 15 s.

**Right answer.** The real error is at most 0.5° while it transmits. This is the usual hardware, far from the zenith.

**What it did.** It transmitted for 36 ticks at over 0.5° off. At 12.52 s it was 0.64° off, and reported 0.34°. It's rare: 5 of the 45,000 voyages passed the limit, and this was the worst.

### For the owner to decide
- **A slow signal meter has the ship transmit up to 2° off, with no warning.** With `Conditions {}` and a meter that updates five times a second, it was over the limit for 36 s of the 66 that it transmitted. At three times a second the link looks healthy, and was over for 157 s of 271. Smoothing over half a second is as bad, and ten updates a second were fine. A comment on `Sensors` asks for readings from one moment, but "What the hardware has to do" gives no rate, and calls a meter that holds its values a good one. Should it give one?
- **A ship that's turning at 1° a second can't reopen a wrongly blocked arc.** On a flat sea, two 2-minute showers, in a turn and the turn back, blocked 59° of open sky. The next turn through it was muted for 58 s under a clear sky, and left it all blocked, though lower. That follows NOTES.md, since each sector needs its own second of signal.
