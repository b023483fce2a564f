# Notes

## Open questions
None.

## Rules that must always hold
1. Every tick gives one motor command, in bounded time. It never passes the cable's winding limit, or asks for more speed than the motors have.
2. A signal reading from a sector that's known to be blocked never alters the pointing correction.
3. The transmitter is muted whenever lock is lost, the estimated pointing error is over its limit, the meter is stuck, or the dish is unwinding or parked.
4. Whatever the sensors say, the ship never transmits into a known obstruction, and a permanent one is never lowered.
5. Rolling doesn't cost the ship its link. A link that's lost comes back within the times in README.md, however long it was down. With the network check on, that holds among steady neighbours too.
6. With the check on, the ship only transmits while it's locked on a signal that the modem confirmed, and the modem still hears our network. The link is never locked once the modem has said no for the whole of the set time. With the check off, the modem's word changes nothing.
7. A parked dish is never reported to have arrived while its counters show it anywhere else. Once it has been sent all the way to its place, or reported to have arrived, its motors are sent nowhere else until the host parks it elsewhere or releases it.

## Other rules
These add to SPEC.md and README.md, and use README.md's words.

### Tracking
- The cable's limit is at most eight turns each way, and the beam is from 0.25° to 15° wide.
- The scan's circle has a radius of a sixteenth of the beam, which counts toward the pointing error. A fix takes 0.64 s, and longer if the circle has to wait for the motors, as it does near the zenith or with a small `max_step`.
- A fix is thrown away if the signal's level changes by over 0.4 dB between its two circles, or if the path that the counters show is under two fifths of the circle's width. So a jammed or very sluggish dish can't gain a lock, and one that has a lock is muted as its estimate grows.
- If fix after fix has to wait for the motors, a twelfth more of that wait (0.04 s at least) is taken as their usual pace each time. A quicker fix, or homing in again, takes that back.
- For losing a lock, a gyro's full scale is 70° a second, and a blocked sector only counts once the counters are in it. A dish that's being sent into or across one is muted, but keeps its lock.
- Equal readings count toward a stuck meter in every state of the link, and neither `point_at` nor parking restarts the count. `stuck_run` can't be under 50.
- While the meter is stuck, the link is down as in any outage. The search goes on, the cable may unwind, and a sector's second of strong readings starts again.

### Searching
- After a loss the dish waits 3 s before it spirals. Behind a known obstruction it waits until 5 minutes after the last lock.
- The search goes back to its middle three beams about every 8 s. After its first minute it goes 2.5 times as fast, and needs up to 1 dB more signal to stop for a satellite that's between two loops. It then repeats three sweeps: 4 minutes out to at least 30°, 1 minute out to at least 15°, and 160 s more of the rest of the sky.
- A search that's been held up keeps its place through `point_at`, until its first sweep has reached six beams. It waits 3 s at the new direction, and then goes on.
  - The motors hold it up once it has waited 4 s for them, as it does overhead. After the call, it doesn't go back to the middle three beams until it has reached six.
  - With the network check on, stopping for any signal holds it up too.
  - With the check off, the call goes by the search as it was when it first stopped for a signal that hasn't given a lock.
- A search takes no notice of a signal within a quarter of a beam of a permanent mark, since a scan needs that room. A scan that's under way may go closer. Being inside a mark goes by where the dish points, and the owner accepts the half a beam of doubt that this leaves at the edge.

### Obstructions
- A sector is blocked once it has been dark in two outages with no lock there in between, up to 3° above where the satellite was in the lower of them.
- A marked arc that ends before it starts goes clockwise for less than a turn, so 360° to 0° blocks one sector.
- The second of strong readings that reopens a sector must have no weak one between them. A reading from under the sector's permanent height, or from a parked dish, neither counts toward it nor breaks it.

### Unwinding
- An unwind costs the contact that it loses. So the cable unwinds past 200° if the link has been down for 2 s, halfway from there to the limit if the modem is idle, and 1° from the limit otherwise. An idle link waits if a known obstruction comes before the limit.
- For 2 minutes after an unwind, only the limit starts another, unless the dish has been parked since.
- A motor that jams in an unwind leaves the link `unwinding` until it's freed.
- A new driver takes the satellite's bearing within half a turn of slack, so a dish that was left wound further swings a whole turn back first, while the link is `searching`.

### The network check
- A yes never gives a lock by itself, steers the dish or reopens a sector.
- The modem's wait adds up through a brief loss of the signal, and starts again if a fix moves the dish over a quarter of a beam. A yes on the tick after its last still confirms. After a rejection, the search goes on from where it stopped.
- A rejected signal that's heard from over a beam away is scanned, known by a fix within three quarters of a beam of its place, and left without a wait or a count, unless the modem says yes on that tick. Confirming our satellite forgets any rejection within a beam of it.
- An unconfirmed signal is given up, uncounted, once 4 s have gone on homing in or waiting for it (6 s if it's being heard), or if its scan enters a permanent mark. Time for the motors, an unwind or reopening a sector doesn't count. It's then passed over for 55 s, or 2 s if it's within a beam of the aim. A confirmation or `point_at` ends that early.
- An unconfirmed signal has no bearing on what's learned to be blocked, but it can reopen a sector. If its scan meets a blocked one, the dish stops there, so that this takes a second.
- While a signal within a beam of the aim stands rejected, silence teaches the skyline nothing, since the modem may be at fault. Nor does it in an outage that began with the modem's noes.
- A confirmed signal is kept on whichever turn of the cable the search found it.
- A stuck meter or parking drops an unconfirmed signal, which is neither counted nor passed over.

### Parking
- The shorter way round is from where the motors were last sent, or from the counters before the first tick.
- The rejections and their count are kept, and their 2 minutes run on. So do the 5 minutes after a lock.
- A released dish goes back the shorter way, unless the usual rules would unwind the cable there. Then it goes the other way, and the link is `unwinding`. A motor that's jammed on the way holds up the search until it's freed.
