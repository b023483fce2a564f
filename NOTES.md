# Notes

## Open questions
The first is the place where rules 2 to 4 hold to the letter, and the ship can still transmit where it shouldn't. The next four are the places where rule 6 can be missed.
- **Should the estimate allow for poor hardware?** It has no term for the signal's noise, and allows 0.1° a second for drift. Against a limit of 0.5°, the real error reached 0.9° with 0.8 dB of noise, 0.6° with gyros that drift 0.35° a second, and 0.6° with motors that cover 10% of the way in a tick. README.md gives the limits. The alternative is to measure the noise, and mute more.
- **Should a cable limit as small as 210° be allowed?** With that limit, a satellite astern at 60° and a roll of 20°, the bearing swings from one end of the cable to the other, and unwinds take half of the time. The default of 270° avoids it.
- **Do the times hold for a satellite that drift carries out of their range?** Here the search goes past 15° and 30° as far as time allows. That's enough for about 0.03° a second with the satellite up to 55° high. Higher up, the azimuth motor leaves less time, and at about 75° none. A satellite that gets past the search can then take the next longer time, or more.
- **Is 6 minutes good enough overhead?** If the satellite is expected within 5° of the zenith, the azimuth motor slows the spiral, and the 5 minutes can be missed by up to a minute. Within about 0.3° of it, the dish can hardly circle, so fixes are rare and the ship is mostly muted.
- **Should the wait behind a known obstruction be shorter?** The dish waits there for 5 minutes, so a satellite that's really in view elsewhere within a minute of the loss can be about a minute late. The wait is kept, since a shorter one would delay a satellite that comes out just where it's expected.
- **Must a tick do without floating point altogether?** The spec asks for integer tables, and the angles come from those. But Stet's exact square root starts from a floating-point guess. It's kept for its speed, and would need replacing on a processor that has no floating point. Stet has no target for a microcontroller yet.

## Rules that must always hold
1. The dish is never told to turn past its cable's winding limit.
2. A signal reading from a sector that's known to be blocked never alters the pointing correction.
3. The transmitter is muted whenever lock is lost, or the estimated pointing error is over its limit.
4. The ship never transmits into a known obstruction, or while the dish is swinging round to unwind.
5. Every tick gives one motor command, in bounded time, and never asks for more speed than the motors have.
6. Rolling doesn't cost the ship its link, and a link that's lost comes back within the times in README.md, however long it was down.
7. Whatever the sensors say, a permanent obstruction is never lowered, and the ship never transmits into it.
8. The ship never transmits while its meter is stuck.

## Other rules
- The hardware is an azimuth and elevation mount, with three rate gyros on the deck, one satellite in reach, and a host whose timer calls the driver 100 times a second.
- The cable's limit is from 210° to eight turns each way, and the beam from 0.25° to 15°. The dish tilts from -25° to 90°.
- The scan's circle has a radius of a sixteenth of the beam, which counts toward the pointing error. A fix takes 0.64 s, and is thrown away if the signal's level changes by over 0.4 dB between its two circles.
- The circle waits for the motors, so a fix takes longer near the zenith or with a small `max_step`. A fix goes by the path that the counters show, and is thrown away if that's under two fifths of the circle's width. So a jammed or very sluggish dish can't gain a lock, and one that has a lock is muted as its estimate grows.
- The estimated error is the dish's distance from the aim, plus the last fix's error, 0.1° for each second since, and any distance that the motors can't make up in this tick, whether for their speed or a stop.
- Lock is lost on one reading below the lock level, a stuck meter, a blocked sector, an unwind, a gyro at full scale (70° a second), or a fix that's over a quarter of a beam out. Regaining it takes 0.1 s at 2 dB above the level, and then a close fix.
- A dish that's being sent into or across a known obstruction is muted, but keeps its lock until its counters are in one.
- After a loss the dish waits 3 s before it spirals. Behind a known obstruction it waits until 5 minutes after the last lock.
- The search goes back to its middle three beams about every 8 s. After its first minute it goes 2.5 times as fast, and needs up to 1 dB more signal to stop for a satellite that's between two loops. It then repeats three sweeps: 4 minutes out to at least 30°, 1 minute out to at least 15°, and 160 s more of the rest of the sky.
- A sector is 1.4° wide. It's blocked once it has been dark in two outages with no lock there in between, up to 3° above where the satellite was in the lower of them. Only the first 5 minutes after a lock count.
- A marked arc that ends a turn or more after it starts, such as 0° to 360° or -10° to 370°, blocks every bearing. One that ends before it starts goes clockwise for less than a turn, so 360° to 0° blocks one sector.
- A blocked sector reopens after a second's worth of strong readings in it, with no weak one between. If the last of them is within 10° of the sector's top, it only reopens from 3° below the dish, and stays blocked under that. The readings that reopened it never steer, and only later ones do.
- Reopening stops at a sector's permanent height. A reading from under that height neither counts toward the second nor breaks it.
- A search takes no notice of a signal inside a permanent mark, or within a quarter of a beam of one, since a scan needs that room. A scan that's under way may go closer.
- While the meter is stuck, the link is down as in any outage: the search goes on, the cable may unwind, and a sector's second of strong readings starts again. Equal readings are counted in every state of the link, and `point_at` doesn't restart the count. `stuck_run` can't be under 50.
- An unwind is over when the command has come round and the azimuth counter is within a beam of it. So a motor that jams in one leaves the link `unwinding` until it's freed, and `point_at` doesn't end it.
- A new driver takes the satellite's bearing within half a turn of slack, so a dish that was left wound further swings a whole turn back first, while the link is `searching`.
- An unwind costs the contact that it loses: none if the link is down anyway, little if it's idle, and most if it's carrying traffic.
- The cable unwinds past 200° if the link has been down for 2 s, halfway from there to the limit if the modem is idle, and 1° from the limit otherwise. An idle link waits if a known obstruction comes before the limit. For 2 minutes after an unwind, only the limit starts another.
