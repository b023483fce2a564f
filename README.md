# dish
A driver for a ship's satellite dish. It cancels the ship's roll with gyros, homes in by conical scan, searches in a spiral after a loss, learns which bearings the funnel blocks, and unwinds its cable when that costs the least. It works in integers and tables, has no heap, clock or ports, and takes about 200 ns a tick. Its square roots are exact, but start from a floating-point guess.

## Using it
Add the package with `stet add DIR ship/dish`. Call `tick` from your timer 100 times a second, and act on each command. This program does that with the simulated ship that comes with the package:

```stet
import ship/dish { Driver, Pose, Settings, degrees, ticks_per_second }
import ship/dish/simulator { Conditions, Ship }

fn main() {
  var ship = Ship(Conditions {})  // It rolls 15°, with the satellite at 90°, 35° up.
  roughly = Pose { azimuth: degrees(87), elevation: degrees(38) }
  var driver = Driver(Settings { cable_limit: degrees(270) }, roughly)
  for tick in 0..10 * ticks_per_second {
    command = driver.tick(ship.read_sensors())
    ship.advance(command.motors)
    if tick % ticks_per_second == 0 {
      Console.print("{command.link.name}, may transmit: {command.may_transmit}")
    }
  }
}
```

For a longer voyage, with a funnel, a squall and an unwind, build the demo with `stet build demo/main.stet -o tmp/demo` and run `tmp/demo`. bench/ times a tick.

| | |
|-|-|
| Angles | Motor counts, 2^20 to a turn. Azimuth is clockwise from the bow, where the cable is slack, and elevation is from the deck. |
| `Sensors` | The gyros (sixteenths of a count per tick), the motors' counters, the signal (hundredths of a dB), and whether the modem has traffic. |
| `Command` | Where to send the motors, the link's state, the estimated pointing error, and `may_transmit`. |
| `Link` | `searching`, `acquiring`, `locked`, `blocked` or `unwinding`. |
| `Settings` | The cable's limit, the motors' speed, the beam's width, the lock level and the error limit. |
| `driver.skyline` | What's known to be blocked. Read it with `height_at(bearing)`. To start from a survey or a saved copy, fill a `Skyline` with `block(from, to, below)`, which goes clockwise, and pass it to `Driver.new`. |
| `driver.point_at(pose)` | Starts the search again from a new direction. |

**A steady signal reopens a blocked sector, even one from a survey.** After a second of strong readings there, the driver may lock and transmit in that direction. If they come from within 10° of the obstruction's top, it's only lowered, and otherwise that sector of it is forgotten. The same goes for a survey's margin, where the satellite is in clear view. So don't rely on a `Skyline` to keep the transmitter off a place.

## What the hardware has to do
The transmitter is muted on an estimate, and that's only as good as the sensors. With the default settings, simulated voyages keep the real error within the limit with any one of these at its worst:

- The signal's noise is up to 0.3 dB in a reading.
- Each motor covers at least 30% of the way to its command in a tick.
- The gyros drift by up to 0.15° a second. A narrower beam needs less drift in proportion, or it may never lock.

**The driver can't tell that a gyro or the signal meter has failed.** A meter that sticks on a strong reading looks like a perfect lock, wherever the dish points. So check those in the host.

If you widen the beam, keep `error_limit` over an eighth of it. With the default limit, a beam of 8° is all but always muted.

## How soon a lost link comes back
These limits are for the default settings, with no help from the host, however long the outage has lasted. They run from when the satellite comes into clear view and stays there, to when transmitting is allowed. A narrower beam or slower motors take longer.

| The satellite is | It's back within |
|-|-|
| Where the driver expects it | Usually 10 seconds |
| Within 15° of there | 5 minutes |
| Within 30° | 15 minutes |
| Anywhere else that the dish can point, if the gyros aren't drifting | 2 hours |

The 5 minutes can stretch to about 6 if the satellite is expected within 5° of the zenith, or is wrongly expected behind a known obstruction in the first minute of an outage. Like any two-axis mount, this one also drops the link when a roll carries the satellite over the zenith, or swings its bearing from one end of the cable to the other. Within about 0.3° of the zenith the scan can hardly circle, so even a calm ship is muted for much of the time.

The driver has no compass, so drifting gyros go on moving its aim while it searches. The 15° and 30° limits allow for about 0.03° a second with the satellite up to 55° high. Higher up, or with more drift, count on them only while the satellite stays within that angle. So if you have a compass, call `point_at` every half minute once the link has been down for five. Each call starts the search again, so the direction has to be right to about 10°, or the satellite is never found.

## What's proved
These hold on every tick, for any settings and any readings. Each says where its proof stops.

- **The cable and the motors.** No command passes the cable's limit or the elevation stops, or is more than one step from the last. The first is within a step of the counters, unless they're past a limit, and then the limit wins.
- **Blocked readings.** While the counters put the dish in a known blocked sector, the signal makes no difference to the pointing correction. Only the gyros move the aim, no reading is kept for a later fix, and none counts toward ending a search. The proof stops at the correction: a strong signal there does hold the spiral still, so that it can reopen the sector.
- **Muting.** The transmitter is allowed on exactly when the link is `locked`, the estimated error is within its limit, and no known obstruction lies between the counters and this tick's command, or at either. That goes by the middle of the beam, with no margin for its width or the motors' overshoot.
- **Unwinding.** From the tick that takes a turn off the cable, the link is `unwinding` and muted, until the command has come round and the azimuth counter is within a beam of it. `point_at` can't cut that short. That it then ends is only tested. While there's traffic, an unwind only starts within 1° of the cable's limit, or after 2 seconds without a lock.
- **The lock.** Only a fix within a quarter of a beam gives a lock. It's lost on just these: a reading below the lock level, a blocked sector, any gyro at full scale, an unwind, a fix that's further out, or `point_at`. A search only hands over to the scan after ten readings in a row that are 2 dB over the level.
- **The estimate.** It's the sum of the counters' distance from the aim, the last fix's error, 0.1° for each second since, and the command's distance from the aim if the motors' speed or a stop holds it back. That the distances and the fix are right is only tested.
- **The skyline.** `block` covers its whole arc. Nothing is learned except from a reading below the lock level in the 5 minutes after a lock, and not once `point_at` or a gyro at full scale has spoiled the aim. A place is only blocked if it was also dark in an earlier outage, which a lock ended. An obstruction is only forgotten on a strong reading from behind it. If that's within 10° of its top, everything over 3° below the dish stays blocked.
- **No crashes.** A tick ends, doesn't allocate, and can't panic. Nor can `Driver.new` or `point_at` panic. Looking along the dish's way visits 256 sectors at most, however far out the counters are, but a whole tick's time is only measured.

No rule rests on a check at run time. All of them trust the counters to say where the dish is.

## What's only tested
- That the link is gained, held and regained, and that the estimated error is honest. Most of the simulated voyages in tests/ check on every tick that, while transmitting, the real error is within the limit and the real dish is clear of known obstructions. Nothing has run on real hardware.
- The tables and the gyro arithmetic, against floats, and that the rotation doesn't shrink.
- The scan's fixes, whatever path the dish takes, how far each one moves the aim, and learning the gyros' bias.
- That a funnel is learned after two outages and a shower isn't, and that a sector reopens after a second of signal.
- The spiral's coverage, the times in which a lost link comes back, and the rest of the choice of when to unwind.
