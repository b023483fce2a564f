# dish
A driver for a ship's satellite dish. It cancels the ship's roll with gyros, homes in by conical scan, searches in a spiral after a loss, learns which bearings the funnel blocks, and unwinds its cable when that costs the least. It works in integers and tables, has no heap, clock or ports, and takes about 200 ns a tick. Its square roots are exact, but start from a floating-point guess, so it needs a processor that has floating point.

## Using it
Add the package with `stet add DIR ship/dish`. Call `tick` from your timer 100 times a second, and act on each command. This program does that with the simulated ship that comes with the package:

```stet
import ship/dish { Driver, Pose, Settings, degrees, ticks_per_second }
import ship/dish/simulator { Conditions, Ship }

fn main() {
  var ship = Ship(Conditions {})  // It rolls 15°, with the satellite at 90°, 35° up.
  roughly = Pose { azimuth: degrees(87), elevation: degrees(38) }
  var driver = Driver(Settings { cable_limit: degrees(270) }, roughly)
  for tick in 0..10 * ticks_per_second {
    command = driver.tick(ship.read_sensors())
    ship.advance(command.motors)
    if tick % ticks_per_second == 0 {
      Console.print("{command.link.name}, may transmit: {command.may_transmit}")
    }
  }
}
```

For a longer voyage, with a funnel, a squall and an unwind, build the demo with `stet build demo/main.stet -o tmp/demo` and run `tmp/demo`. bench/ times a tick.

| | |
|-|-|
| Angles | Motor counts, 2^20 to a turn. Azimuth is clockwise from the bow, where the cable is slack, and elevation is from the deck. |
| `Sensors` | The gyros (sixteenths of a count per tick), the motors' counters, the signal (hundredths of a dB), and whether the modem has traffic. |
| `Command` | Where to send the motors, the link's state, the estimated pointing error, `may_transmit` and `is_meter_stuck`. |
| `Link` | `searching`, `acquiring`, `locked`, `blocked` or `unwinding`. |
| `Settings` | The cable's limit, the motors' speed, the beam's width, the lock level, the error limit, and `stuck_run`, the run of equal readings that makes the meter stuck. |
| `driver.skyline` | What's known to be blocked. Read it with `height_at(bearing)`. To start from a survey or a saved copy, mark a `Skyline` as below, and pass it to `Driver.new`. |
| `driver.point_at(pose)` | Starts the search again from a new direction. |

## Marking obstructions
Both kinds of mark go clockwise, and take in every 1.4° sector that the arc touches. An arc that ends a turn or more after it starts blocks every bearing. Where the two overlap, `height_at` gives the higher.

**Mark a survey with `block_permanently(from, to, below)`, and add a margin.** No reading lowers or removes it, and the driver never locks or transmits there, even on a satellite that's in clear view. To change it, make a new driver with another skyline.

The driver goes by the middle of the beam, so make the margin at least a beam's width, on each side and on top. A bearing is narrower higher up, so at 60° a 2° beam takes 4° of bearing. With less, the beam's edge can reach the obstruction, and interference from it is heard from outside the mark, where it can hold up the search for good. A source that's stronger than the satellite needs more.

**Use `block(from, to, below)` for a saved copy, or for cargo.** A steady signal reopens it, as it does what's learned. After a second of strong readings there, the driver may lock and transmit in that direction. If they come from within 10° of the obstruction's top, it's only lowered, and otherwise that sector of it is forgotten. Any permanent height under it stays. Heights that you saved from `height_at` don't say what was permanent, so mark the survey again each time.

## What the hardware has to do
The transmitter is muted on an estimate, and that's only as good as the sensors, since it has no term for poor hardware. With the default settings, simulated voyages keep the real error within the limit with any one of these at its worst:

- The signal's noise is up to 0.3 dB in a reading.
- Each motor covers at least 30% of the way to its command in a tick.
- The gyros drift by up to 0.15° a second. A narrower beam needs less drift in proportion, or it may never lock.

**The driver can't tell that a gyro has failed,** so check those in the host.

**A stuck signal meter mutes the ship.** It's stuck from the 50th reading in a row that's exactly the same, and at or above the lock level, until one differs. Equal readings under that level are just silence. Meanwhile each command has `is_meter_stuck`, there's no lock, and the readings are ignored. The rule has limits:

- It mistakes a good meter for stuck if its steps are more than about twice its noise (0.2 dB for 0.1 dB of noise), if the signal is past the top of its scale, or if it holds each value for half a second. Each mistake costs the lock. Raise `stuck_run` for a coarse or very quiet meter.
- A failed meter that still flickers isn't noticed, and can look like a perfect lock wherever the dish points.
- The readings before the 50th are believed. They can end a search in the wrong place, and the driver then expects the satellite there, so call `point_at` when the report ends if you can. With `stuck_run` at 75 or more they can give a false lock, and over 100 they can reopen a sector that isn't permanent.

If you widen the beam, keep `error_limit` over an eighth of it. With the default limit, a beam of 8° is all but always muted.

The cable's limit may be as small as 210°. But then a satellite astern at 60° and a roll of 20° lose half of the time to unwinds, which the default of 270° avoids.

## How soon a lost link comes back
These limits are for the default settings, with no help from the host, however long the outage has lasted. They run from when the satellite comes into clear view and stays there, to when transmitting is allowed. A narrower beam or slower motors take longer.

| The satellite is | It's back within |
|-|-|
| Where the driver expects it | Usually 10 seconds |
| Within 15° of there | 5 minutes |
| Within 30° | 15 minutes |
| Anywhere else that the dish can point, if the gyros aren't drifting | 2 hours |

The 5 minutes can stretch to about 6 if the satellite is expected within 5° of the zenith, or is wrongly expected behind a known obstruction in the first minute of an outage, since the dish waits there until 5 minutes after the last lock. Like any two-axis mount, this one also drops the link when a roll carries the satellite over the zenith, or swings its bearing from one end of the cable to the other. Within about 0.3° of the zenith the scan can hardly circle, so even a calm ship is muted for much of the time.

With permanent marks, the times hold for a satellite that's half a beam or more outside the marked sectors. A closer one is usually found too, but the scan needs room to circle.

The driver has no compass, so drifting gyros go on moving its aim while it searches. The 15° and 30° limits hold only while that drift leaves the satellite within their angle, though there's usually room for about 0.03° a second with the satellite up to 55° high. So if you have a compass, call `point_at` every half minute once the link has been down for five. Each call starts the search again, so the direction has to be right to about 10°, or the satellite is never found.

## What's proved
These hold on every tick, for any settings and any readings. Each says where its proof stops.

- **The cable and the motors.** No command passes the cable's limit or the elevation stops, or is more than one step from the last. The first is within a step of the counters, unless they're past a limit, and then the limit wins.
- **Blocked readings.** While the counters put the dish in a known blocked sector, the signal makes no difference to the pointing correction. Only the gyros move the aim, no reading is kept for a later fix, and none counts toward ending a search. The proof stops at the correction: a strong signal there does hold the spiral still, so that it can reopen the sector, unless it's permanent.
- **Permanent marks.** No tick or `point_at` changes a permanent height, and everything under one is a known obstruction for the rules here. A reading from inside one reopens nothing, and doesn't stop the spiral.
- **A stuck meter.** It's reported on just the readings that the rule above says. On those there's no lock and no transmitting, only the gyros move the aim, the spiral doesn't stop, and nothing is learned or reopened.
- **Muting.** The transmitter is allowed on exactly when the link is `locked`, the estimated error is within its limit, and no known obstruction lies between the counters and this tick's command, or at either. That goes by the middle of the beam, with no margin for its width or the motors' overshoot.
- **Unwinding.** From the tick that takes a turn off the cable, the link is `unwinding` and muted, until the command has come round and the azimuth counter is within a beam of it. `point_at` can't cut that short. That it then ends is only tested. While there's traffic, an unwind only starts within 1° of the cable's limit, or after 2 seconds without a lock.
- **The lock.** Only a fix within a quarter of a beam gives a lock. It's lost on just these: a reading below the lock level, a stuck meter, a blocked sector, any gyro at full scale, an unwind, a fix that's further out, or `point_at`. A search only hands over to the scan after ten readings in a row that are 2 dB over the level.
- **The estimate.** It's the sum of the counters' distance from the aim, the last fix's error, 0.1° for each second since, and the command's distance from the aim if the motors' speed or a stop holds it back. That the distances and the fix are right is only tested.
- **The skyline.** Either kind of mark covers its whole arc, however long. Nothing is learned except from a reading below the lock level in the 5 minutes after a lock, and not once `point_at` or a gyro at full scale has spoiled the aim. A place is only blocked if it was also dark in an earlier outage, which a lock ended. An obstruction is only forgotten on a strong reading from behind it. If that's within 10° of its top, everything over 3° below the dish stays blocked. That a mark covers no more than its arc's sectors is only tested.
- **No crashes.** A tick ends, doesn't allocate, and can't panic. Nor can `Driver.new` or `point_at` panic. Looking along the dish's way visits 256 sectors at most, however far out the counters are, but a whole tick's time is only measured.

No rule rests on a check at run time. All of them trust the counters to say where the dish is.

## What's only tested
- That the link is gained, held and regained, and that the estimated error is honest. Most of the simulated voyages in tests/ check on every tick that, while transmitting, the real error is within the limit and the real dish is clear of known obstructions. Nothing has run on real hardware.
- The tables and the gyro arithmetic, against floats, and that the rotation doesn't shrink.
- The scan's fixes, whatever path the dish takes, how far each one moves the aim, and learning the gyros' bias.
- That a funnel is learned after two outages and a shower isn't, and that a sector reopens after a second of signal.
- Which good meters are taken for stuck, and how near a search comes to a permanent mark before it ignores what it hears.
- The spiral's coverage, the times in which a lost link comes back, and the rest of the choice of when to unwind.
