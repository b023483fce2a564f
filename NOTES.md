# Notes

## Open questions
None.

## Rules that must always hold
1. The dish is never told to turn past its cable's winding limit.
2. A signal reading from a sector that's known to be blocked never alters the pointing correction.
3. The transmitter is muted whenever lock is lost, or the estimated pointing error is over its limit.
4. The ship never transmits into a known obstruction, or while the dish is swinging round to unwind.
5. Every tick gives one motor command, in bounded time, and never asks for more speed than the motors have.
6. Rolling doesn't cost the ship its link, and a link that's lost comes back within the times in README.md, however long it was down. After parking, they run from when the released dish is back where ours is expected.
7. Whatever the sensors say, a permanent obstruction is never lowered, and the ship never transmits into it.
8. The ship never transmits while its meter is stuck.
9. With the network check on, the ship never transmits unless it's locked on a signal that the modem confirmed, and the modem still hears our network.
10. With the check on, a steady neighbour never keeps the ship from its own satellite for longer than the times in README.md.
11. With the check off, the modem's word changes nothing.
12. A parked dish never transmits. Once it has been sent all the way to its place, or reported to have arrived, its motors are sent nowhere else until the host parks it elsewhere or releases it.
13. The dish is never reported to have arrived while its counters show it anywhere else.
14. For a host that never parks, parking changes nothing.
15. With the check on, the link is never locked once the modem has said no for the whole of the set time.

## Other rules
- The hardware is an azimuth and elevation mount, with three rate gyros on the deck, a modem that can say whether it hears our network, and a host whose timer calls the driver 100 times a second.
- The cable's limit is from 210° to eight turns each way, and the beam from 0.25° to 15°. The dish tilts from -25° to 90°.
- The scan's circle has a radius of a sixteenth of the beam, which counts toward the pointing error. A fix takes 0.64 s, and is thrown away if the signal's level changes by over 0.4 dB between its two circles.
- The circle waits for the motors, so a fix takes longer near the zenith or with a small `max_step`. A fix goes by the path that the counters show, and is thrown away if that's under two fifths of the circle's width. So a jammed or very sluggish dish can't gain a lock, and one that has a lock is muted as its estimate grows.
- The estimated error is the dish's distance from the aim, plus the last fix's error, an allowance for drift, and any distance that the motors can't make up in this tick, whether for their speed or a stop.
- The allowance is 0.1° a second until the next fix is due, 0.64 s after the last. It's a third of a degree for each second after that, and for each that the last fix waited for the motors. If fix after fix has to wait, a twelfth more of that wait (0.04 s at least) is taken as usual each time, and isn't counted as late. A quicker fix, or homing in again, takes that back.
- Lock is lost on one reading below the lock level, a stuck meter, a blocked sector, an unwind, parking, a gyro at full scale (70° a second), or a fix that's over a quarter of a beam out. Regaining it takes 0.1 s at 2 dB above the level, and then a close fix.
- A dish that's being sent into or across a known obstruction is muted, but keeps its lock until its counters are in one.
- After a loss the dish waits 3 s before it spirals. Behind a known obstruction it waits until 5 minutes after the last lock.
- The search goes back to its middle three beams about every 8 s. After its first minute it goes 2.5 times as fast, and needs up to 1 dB more signal to stop for a satellite that's between two loops. It then repeats three sweeps: 4 minutes out to at least 30°, 1 minute out to at least 15°, and 160 s more of the rest of the sky.
- `point_at` doesn't start a first sweep again if the motors have held it up for 4 s, as they do overhead. It waits 3 s at the new direction and goes on from where it was, or from where it stopped for a signal that hasn't given a lock. It then doesn't go back to the middle three beams until it has reached six.
- A sector is 1.4° wide. It's blocked once it has been dark in two outages with no lock there in between, up to 3° above where the satellite was in the lower of them. Only the first 5 minutes after a lock count.
- A marked arc that ends a turn or more after it starts, such as 0° to 360° or -10° to 370°, blocks every bearing. One that ends before it starts goes clockwise for less than a turn, so 360° to 0° blocks one sector.
- A blocked sector reopens after a second's worth of strong readings in it, with no weak one between. If the last of them is within 10° of the sector's top, it only reopens from 3° below the dish, and stays blocked under that. The readings that reopened it never steer, and only later ones do.
- Reopening stops at a sector's permanent height. A reading from under that height neither counts toward the second nor breaks it.
- A search takes no notice of a signal inside a permanent mark, or within a quarter of a beam of one, since a scan needs that room. A scan that's under way may go closer. "Inside" goes by where the dish points, and the owner accepts the half a beam of doubt that this leaves at the edge.
- While the meter is stuck, the link is down as in any outage: the search goes on, the cable may unwind, and a sector's second of strong readings starts again. Equal readings are counted in every state of the link, and `point_at` doesn't restart the count. `stuck_run` can't be under 50. The aim isn't put back to where it was before the run.
- An unwind is over when the command has come round and the azimuth counter is within a beam of it. So a motor that jams in one leaves the link `unwinding` until it's freed. `point_at` doesn't end it, but parking does.
- A new driver takes the satellite's bearing within half a turn of slack, so a dish that was left wound further swings a whole turn back first, while the link is `searching`.
- An unwind costs the contact that it loses: none if the link is down anyway, little if it's idle, and most if it's carrying traffic.
- The cable unwinds past 200° if the link has been down for 2 s, halfway from there to the limit if the modem is idle, and 1° from the limit otherwise. An idle link waits if a known obstruction comes before the limit. For 2 minutes after an unwind, only the limit starts another, unless the dish has been parked since.

With the network check on:
- A close fix makes the link `identifying`, which is muted, and is lost as a lock would be. The first yes from that tick on locks it, however quick. A yes never gives a lock by itself, steers the dish or reopens a sector.
- A confirmed signal stays locked until the tick that completes 5 minutes of unbroken noes (the host can set 10 s to an hour). That's an ordinary loss, and no rejection. After any loss of lock, it has to be confirmed again.
- After 5 s of identifying without a yes (the host can set 1 s to 2 minutes), the signal is rejected, and the search goes on from where it stopped. For 2 minutes it passes over the last eight rejected signals, however the ship moves.
- The wait adds up through a brief loss of the signal, and starts again if a fix moves the dish over a quarter of a beam. A yes on the tick after its last still confirms.
- Passing over means not stopping within a beam of the place. A rejected signal that's heard from further out is scanned, known by a fix within three quarters of a beam of its place, and left without a wait or a count, unless the modem says yes on that tick. Confirming ours forgets any rejection within a beam of it.
- An unconfirmed signal is given up, uncounted, once 4 s have gone on homing in or waiting for it (6 s if it's being heard), or if its scan enters a permanent mark. Time for the motors, an unwind or reopening a sector doesn't count. It's then passed over for 55 s, or 2 s if it's within a beam of where ours is expected. A stuck meter just drops it.
- If an unconfirmed signal's scan meets a blocked sector, the dish stops there, so that a strong signal reopens it in a second.
- While a signal within a beam of where ours is expected stands rejected, silence teaches the skyline nothing, since the modem may be at fault. Nor does it in an outage that began with the modem's noes.
- A confirmed signal is kept on whichever turn of the cable the search found it.
- A signal that's never confirmed doesn't move where ours is expected, end an outage, bear on what's learned to be blocked, or put off an unwind. It can reopen a sector.
- Each command has the count of rejections since ours was last confirmed. `point_at` forgets the rejections and their count, and calling it every half minute still finds ours among neighbours: a search that has stopped for a signal waits 3 s at the new direction and goes on from where it was, until it has reached six beams.

Parking:
- The shorter way round is from where the motors were last sent, or from the counters before the first tick. The cable is never unwound while the dish is parked.
- Parking drops an unconfirmed signal, uncounted. The rejections and their count are kept, and their 2 minutes run on. So do the 5 minutes after a lock, and the meter's run of equal readings.
- A parked dish's readings neither count toward a sector's second of strong ones, nor break it.
- A released dish goes back the shorter way, unless the usual rules would unwind the cable there. Then it goes the other way, and the link is `unwinding`.
- It's back once the command has got to where ours is expected, and both counters are within half a beam of the command. Until then the search doesn't start, no signal stops the dish, and silence teaches the skyline nothing. So a motor that's jammed holds up the search until it's freed.
