# Notes

## Open questions
- **May a blocked sector ever be forgotten?** The spec says that readings from one never alter the pointing correction, but not whether they may show that it has cleared. Containers are moved, and rain can be mistaken for a funnel, so a sector that was never forgotten could cut the ship off for days. Here a steady signal reopens a sector. The readings that reopened it are still thrown away, and only later ones steer.
- **What does unwinding cost?** The spec doesn't say. Here it's the contact that's lost: none if the link is down anyway, little if it's idle, and most if it's carrying traffic.
- **What's the hardware?** The spec gives no numbers. This assumes an azimuth and elevation mount, three rate gyros on the deck, one satellite in reach, and a host whose timer calls the driver 100 times a second.

## Rules that must always hold
1. The dish is never told to turn past its cable's winding limit.
2. A signal reading from a sector that's known to be blocked never alters the pointing correction.
3. The transmitter is muted whenever lock is lost, or the estimated pointing error is over its limit.
4. The ship never transmits into a known obstruction, or while the dish is swinging round to unwind.
5. Every tick gives one motor command, in bounded time, and never asks for more speed than the motors have.
6. Rolling doesn't cost the ship its link, and a link that's lost comes back once the satellite is in view.
