# dish
This package keeps a ship's satellite dish on its satellite, and says when it's safe to transmit. It cancels the ship's roll, finds the satellite again after a loss, learns which bearings the funnel blocks, and unwinds the dish's cable when that costs the least.

It's for a mount with an azimuth motor and an elevation motor, three rate gyros on the deck, and a signal meter. Your program, the *host*, reads those and drives the motors. The driver has no heap, clock or ports, and takes about 200 ns a tick. **It has only run against the simulated ship that comes with it.**

## Running the driver
In your project, or a new one from `stet new . tool empty`, run `stet add DIR ship/dish`, where DIR is this package's folder. Then call `tick` from a timer 100 times a second, and act on each command. This program does that with the simulated ship:

```stet
import ship/dish { Driver, Pose, Settings, degrees, ticks_per_second }
import ship/dish/simulator { Conditions, Ship }

fn main() {
  var ship = Ship(Conditions {})  // It rolls 15°, with the satellite at 90°, 35° up.
  roughly = Pose { azimuth: degrees(87), elevation: degrees(38) }
  var driver = Driver(Settings { cable_limit: degrees(270) }, roughly)
  for tick in 0..10 * ticks_per_second {
    command = driver.tick(ship.read_sensors())
    ship.advance(command.motors)
    if tick % ticks_per_second == 0 {
      Console.print("{command.link.name}, may transmit: {command.may_transmit}")
    }
  }
}
```

Save it as src/main.stet, and run `stet run src/main.stet`. It prints a line for each second, from `searching, may transmit: false` to `locked, may transmit: true`.

For a longer voyage, with a funnel, a squall and an unwind, run `stet build demo/main.stet -o tmp/demo` in the package's folder, and then `tmp/demo`. The program in bench/ times a tick.

- **Angles** are in motor counts, with 2^20 to a turn. Azimuth is clockwise from the bow, where the cable is slack, and elevation is from the deck.
- **`Sensors`** has the gyros (in sixteenths of a count per tick), the motors' counters and the signal (in hundredths of a dB). It also says whether the modem has traffic, and whether it hears our network.
- **`Command`** says where to send the motors, and whether the ship `may_transmit`. It also has the link's state and the estimated pointing error.
- **`Settings`** has the cable's limit, the motors' speed (`max_step`), the beam's width, the signal level that a lock needs and the limit on the pointing error. By default those are 270°, 90° a second, 2°, 7 dB and 0.5°.

dish.stet describes each field, and has all that a host calls. The rest of the driver is in driver/, and the pieces that it's built from are in control/. NOTES.md has the finer rules.

## How it works
*Our satellite* is the one that carries the ship's network, and any other is a *neighbour*. The *aim* is where the driver expects our satellite, and the gyros hold it still as the ship moves. To correct it, the dish *scans* a tiny circle, and senses which side is stronger. That gives a *fix*, which measures how far the aim is out, and a close fix gives a *lock*. The *skyline* is the driver's map of obstructions, with a height for each 1.4° *sector* of bearing.

| The link is | When |
|-|-|
| `searching` | No signal is being followed, so the dish goes to the aim, waits, and then spirals. |
| `acquiring` | The scan is homing in on a signal. |
| `identifying` | The modem has yet to confirm that the signal is our satellite's. |
| `locked` | The dish is tracking. In any other state the transmitter is muted. |
| `blocked` | Our satellite is expected behind a known obstruction. |
| `unwinding` | The dish is swinging a whole turn back. |
| `parked` | The host has sent the dish to a place on the deck. |

## Using it on a ship
The exceptions to this advice are under [Limits](#limits).

### Check the hardware
The transmitter is muted on an estimate, which has no term for poor hardware. With the default settings, simulated voyages keep the real error within the limit, at any elevation, with any one of these at its worst:

- The signal's noise is up to 0.3 dB in a reading.
- Each motor covers at least 30% of the way to its command in a tick.
- The gyros drift by up to 0.15° a second in all, as one at 0.15° or three at 0.085°. A narrower beam needs less drift in proportion, or it may never lock.

The meter must update at least ten times a second, and the host has to check the gyros, since the driver can't tell that one has failed. The processor needs floating point, because the driver's exact square roots start from a floating-point guess. All else is integers and tables.

**A stuck meter mutes the ship.** It's stuck from the 50th reading in a row that's exactly the same, and at or above the lock level, until one differs. Equal readings under that level are just silence. Meanwhile each command has `is_meter_stuck`, there's no lock, and the readings are ignored. When the report ends, call `point_at` if you can. For a coarse or very quiet meter, raise `stuck_run` from 50.

### Turn on the network check
**By default the driver takes any strong signal for our satellite,** and will stay on a neighbour and jam it. Set `checks_network`, and put the modem's word in each tick's `Sensors.hears_network`. The simulated ship does that for you, and has neighbours, a `modem_delay`, and an `own_fade` that hides our satellite alone:

```stet
import ship/dish { Driver, Pose, Settings, degrees, ticks_per_second }
import ship/dish/simulator { Conditions, Neighbour, Ship }

fn main() {
  var ship = Ship(Conditions { neighbours: [Neighbour { bearing: 94.0, elevation: 35.0 }] })
  wrong = Pose { azimuth: degrees(94), elevation: degrees(35) }
  var driver = Driver(Settings { checks_network: true }, wrong)
  for tick in 0..15 * ticks_per_second {
    command = driver.tick(ship.read_sensors())
    ship.advance(command.motors)
    if tick % ticks_per_second == 0 {
      Console.print("{command.link.name}, rejections: {command.rejections}")
    }
  }
}
```

- Where a signal would give a lock, the link is `identifying`. The modem's first yes locks it, at once if it's saying yes already. After any loss of lock, the signal has to be confirmed again.
- Transmitting needs a yes on that very tick. A no mutes the ship but keeps the lock, since modems restart.
- The lock ends on the tick that completes `restart_wait` ticks of unbroken noes (5 minutes, or from 10 seconds to an hour), since another signal may have carried the dish off. That's an ordinary loss of lock, and not a rejection.
- After `identify_wait` ticks without a yes (5 seconds, or from 1 second to 2 minutes), the signal is rejected. For 2 minutes the search passes over everything within a beam of it. It remembers the last eight.
- A signal that's never confirmed doesn't move the aim, end an outage or put off an unwind. If it's lost, the dish waits for it for up to 4 seconds.
- `Command.rejections` counts the rejections since our satellite was last confirmed, or `point_at` was called. If it's rising, suspect the modem, or that our satellite alone is hidden. If it stays 0, nothing steady is being heard.

Set `identify_wait` a few seconds over the modem's worst delay. Pass a yes on only once it has lasted a second, and a no within half a second of losing our network.

### Mark the obstructions
The driver learns obstructions by itself, and `driver.skyline.height_at(bearing)` reads them. To start from a survey or a saved copy, mark a `Skyline` and pass it to `Driver.new`. A mark goes clockwise, and takes in every sector that its arc touches. An arc that ends a turn or more after it starts blocks every bearing. Where marks overlap, `height_at` gives the higher.

**Mark a survey with `block_permanently(from, to, below)`.** No reading lowers or removes it, and the driver never locks or transmits there, even on a satellite that's in clear view. To change it, make a new driver. Add a margin of at least a beam's width, on each side and on top, since the driver goes by the middle of the beam. A bearing is narrower higher up, so at 60° a 2° beam takes 4° of bearing.

**Use `block(from, to, below)` for a saved copy, or for cargo.** A second of strong readings in a sector reopens it, as it does what's learned, and the driver may then lock and transmit there. If they come from within 10° of the obstruction's top, it's only lowered, and otherwise that sector of it is forgotten. Any permanent height under it stays. Saved heights don't say what was permanent, so mark the survey again each time.

### Use the ship's compass
The driver has no compass, so drifting gyros go on moving its aim while it searches. `driver.point_at(pose)` starts the search again from a new direction, and forgets the rejections. Once the link has been down for five minutes, call it every half minute, and no more often. If you lengthen `identify_wait`, leave at least six of those waits between calls.

If the direction is right to about 10°, counting the gyros' drift between calls, our satellite is found within 5 minutes at any elevation. Among neighbours that usually takes a minute or two, and at most ten. If the direction is further out, it's never found. A search that neighbours or the motors have held up looks at the new direction, and then goes on from where it had got to.

### Park the dish
To service the dish or lash it for a storm, call `park` with a bearing and an elevation from the deck. Keep ticking, and wait for `has_arrived`:

```stet
import ship/dish { Driver, Pose, Settings, degrees, ticks_per_second }
import ship/dish/simulator { Conditions, Ship }

fn main() {
  var ship = Ship(Conditions {})
  var driver = Driver(Settings {}, ship.satellite().pose())
  for second in 0..20 {
    if second == 5 { driver.park(Pose { azimuth: degrees(0), elevation: degrees(90) }) }
    if second == 15 {
      driver.point_at(ship.satellite().pose())  // On a real ship, this comes from the compass.
      driver.release()
    }

    for tick in 0..ticks_per_second {
      command = driver.tick(ship.read_sensors())
      ship.advance(command.motors)
      if tick == 0 { Console.print("{command.link.name}, arrived: {command.has_arrived}") }
    }
  }
}
```

- From the next tick the link is `parked`, whatever it was doing. Any bearing will do, and an elevation past a stop (-25° or 90°) means that stop. Parking again changes the place.
- The dish goes at full speed, the shorter way round, or clockwise on a tie. **If the cable's limit is that way, it goes the long way.** Then it stays still on the deck, and doesn't unwind.
- `has_arrived` is true while the dish is parked, that tick's command sends both motors exactly to the place, and both counters are within 0.1° of it. From the first report on, the motors are sent nowhere else until you park the dish elsewhere or release it.
- The turn of the cable counts. So a dish that jams in an unwind hasn't arrived while its counter is a whole turn from the command, even if it faces the right way. **It swings right round once it's freed.**
- No signal or silence steers a parked dish, or changes the skyline. The gyros go on keeping the aim, and `point_at` changes that without moving the dish. After a long stay, call it before you release the dish.
- `release` sends the dish back to the aim at full speed, **so have the crew stand clear first.** It stops for no signal on the way, and starts a fresh search once the counters show it there. Releasing a dish that isn't parked does nothing.

## How soon a lost link comes back
Apart from the [limits](#limits) below, these times hold for the default settings, with no help from the host, however long the outage has lasted. They run from when our satellite comes into clear view and stays there, to when transmitting is allowed. After parking they run from when the released dish is back at the aim, and after the modem's noes from when those end the lock.

| Our satellite is | It's back within |
|-|-|
| At the aim | Usually 10 seconds |
| Within 15° of the aim | 5 minutes |
| Within 30° | 15 minutes |
| Anywhere else that the dish can point, if the gyros aren't drifting | 2 hours |

With the network check on, the default wait and a modem that answers within 2 seconds, the times grow by the modem's delay. With up to four steady neighbours, each 3° or more from our satellite and from one another and at most 3 dB stronger, the 10 seconds may become a minute, and the other times may double.

## What's proved
These hold on every tick, for any settings and any readings, and none rests on a check at run time.

**The proofs are about what the driver believes, and not about where the dish really points.** They trust the counters. The gyro arithmetic, the fixes and the distances across the sky are only tested. So it isn't proved that the ship ever gets a link, or that the real error is within the limit while it transmits.

- **The cable and the motors.** No command passes the cable's limit or the elevation stops, or is more than `max_step` from the last. The first is within a step of the counters, unless they're past a limit, and then the limit wins.
- **Muting.** Transmitting is allowed exactly when the link is `locked`, the estimated error is within its limit, the modem says yes if the check is on, and no known obstruction is on the dish's way from the counters to this tick's command. That goes by the middle of the beam, with no margin for its width or the motors' overshoot.
- **The estimated error.** It's the counters' distance from the aim, plus the last fix's error, plus an allowance for drift. That's 0.1° a second until the next fix is due, and a third of a degree a second for the time that it's overdue, or that the last one waited for the motors beyond their usual pace. Counting that wait is only tested. If the motors' speed or a stop holds the command back, its distance from the aim is added too.
- **Gaining a lock.** A search only stops to scan after ten readings in a row that are 2 dB over the lock level. Then only a fix within a quarter of a beam gives a lock.
- **Losing a lock.** Just these lose it: a reading below the lock level, a stuck meter, a blocked sector, a gyro at full scale, an unwind, a fix that's over a quarter of a beam out, `point_at` and parking. They end `identifying` too. With the check on, the no that completes `restart_wait` also loses a lock.
- **Blocked readings.** While the counters put the dish in a known blocked sector, the signal doesn't move the aim, and isn't kept toward a later fix or toward ending a search. A strong signal there may still hold the search still, and reopen the sector.
- **Marks.** A mark of either kind covers its whole arc, however long. That it covers no other sectors is only tested.
- **Permanent marks.** No tick, `point_at`, `park` or `release` changes one, and everything under one counts as a known obstruction. A reading from inside one reopens nothing, and doesn't stop the search.
- **Learning obstructions.** The driver only learns from a reading below the lock level in the 5 minutes after a lock, and `point_at` or a gyro at full scale ends those early. It only blocks a place that it also noted as dark in an earlier outage, which a lock ended. That it notes the place at the aim, and no other, is only tested.
- **Forgetting obstructions.** One is only forgotten on a strong reading from behind it. If that's within 10° of its top, everything over 3° below the dish stays blocked.
- **A stuck meter.** It's reported exactly as "Check the hardware" says. Meanwhile there's no lock and no transmitting, its readings don't move the aim or stop the search, and nothing is learned or reopened.
- **The network check.** With it on, a lock begins just when a signal that would give one gets a yes, and until then, no signal moves the aim. The link is never locked once the modem has said no for the whole of `restart_wait`, and fewer noes never end a lock. With it off, the link is never `identifying`, and the modem's word has no say in locking or muting.
- **Rejections.** A signal is rejected only after the whole wait, and the link is never `identifying` for longer than that at a stretch. Each rejection adds one to the count, and only a confirmation or `point_at` clears it. Which places the search then passes over, and for how long, is only tested.
- **Unwinding.** From the start of an unwind, the link is `unwinding` and muted until the command has come round and the azimuth counter is within a beam of it. Parking cuts that short, but `point_at` can't. That an unwind ends is only tested. While there's traffic, one only starts within 1° of the cable's limit, or after 2 seconds without a lock.
- **Parking.** From `park` until `release`, the link is `parked`, nothing is transmitted, no signal moves the aim, and the skyline doesn't change. The command goes to the place at full speed, the way round that "Park the dish" gives, and stays there until the host parks the dish elsewhere or releases it. `has_arrived` follows its rule exactly, so it's never true while the command is still on its way.
- **Releasing.** It starts a fresh search if the dish is parked, and otherwise does nothing. Until the driver takes the dish to be back, the ship is muted, no signal moves the aim, the search waits, and no obstruction is learned. Being back needs both counters within half a beam of the command. That the command has by then got to the aim, which way round it goes, and that the dish ever gets back, are only tested.
- **No crashes.** `tick`, `Driver.new`, `point_at`, `park` and `release` can't panic. A tick always ends and doesn't allocate, but how long it takes is only measured.

## What's only tested
These are tested, mostly by the simulated voyages in tests/. Most of those check on every tick that, while the ship transmits, the real error is within the limit and the real dish is clear of known obstructions.

- The link is gained, held and regained in the times above, the advice on a compass works, and the estimated error is honest.
- The tables and the gyro arithmetic agree with floats, and the aim's rotation doesn't shrink.
- A fix is right whatever path the dish takes, it moves the aim as far as it should, and the gyros' drift is learned.
- The spiral covers the sky, keeps its place through `point_at` when it's been held up, and ignores what it hears near a permanent mark.
- A funnel is learned after two outages and a shower isn't, and a sector reopens after a second of signal.
- The cable unwinds at a cheap moment, and a good meter is only taken for stuck as the limits below say.
- With the network check on, a mark for cargo that has gone is reopened in time, and eight rejected signals are each passed over for 2 minutes. The link comes back after a source on deck has carried it off, and a modem's fault doesn't teach the skyline. A yes changes nothing unless it leaves the link locked.
- Two whole voyages, with the check off and on, give just the commands that their checksums pin.

## Limits
### Pointing error
The estimate grows faster while a fix is late. So the ship is muted about a second and a half into a signal that's too unsteady for one, and for more of the time near the zenith. Even so, the real error can pass the limit:

- An obstruction's edge can briefly mislead a fix. It's rare, and the worst of 45,000 simulated voyages was 0.64° off.
- So can rain that sets in at over 1 dB a second. With the worst drift, in the first seconds before that's learned, about one simulated start in 1,000 passed the limit, by up to 0.03°.
- With the worst noise or the most sluggish motors, about one start in 2,000 passed it, by up to 0.04°, mostly above 75°. With the worst drift, one in 25,000 near the zenith just reached it.
- Three gyros that each drift by 0.15° a second are past what's allowed, and reached about 0.6°.

### The meter
- One that updates under ten times a second, or smooths over half a second, can have the ship transmit 2° off, with no warning.
- A failed one that still flickers isn't noticed, and can look like a perfect lock wherever the dish points.
- A good one is taken for stuck if its steps are more than about twice its noise (0.2 dB for 0.1 dB of noise), if the signal is past the top of its scale, or if it holds each value for half a second. Each mistake costs the lock.
- The readings before the 50th are believed. They can end a search in the wrong place, and the aim stays there. With `stuck_run` at 75 or more they can give a false lock, and over 100 they can reopen a sector that isn't permanent.

### The modem and neighbours
- The check trusts a yes. A wrong one confirms a neighbour, and the ship transmits there for as long as the modem goes on saying so. That includes a stale yes, about where the dish was pointing earlier.
- A very quick yes can be early. Between two satellites the signal is nearly level, so a fix understates the error, and the ship can transmit from half a beam off for about a second. With yeses held back for a second, a few simulated starts in 10,000 still transmitted briefly at up to 0.56° off. With 2 seconds, none passed 0.5°.
- A yes after `identify_wait` is too late. Our satellite is then rejected, for 2 minutes or until `point_at`, and a modem that's always that slow never gets a link. But each neighbour costs the whole wait, so a longer one stretches the times above.
- A restart that outlasts `restart_wait` costs the lock. Our satellite is then rejected, so the link can take a little over 2 minutes to follow the modem back.
- In a calm sea, an unmarked source can pull the dish 1° off while the modem still says yes, and the ship transmits from there. If it carries the dish further, the link stays `locked` and muted until `restart_wait` is up. A permanent mark round the source prevents it.
- Neighbours have to be a beam and a half from our satellite, which is 3° by default, or the signals merge. At 2.5°, up to a tenth of simulated starts transmitted as much as 1° off, or took over 2 minutes. At 2°, a third did, and our satellite may be passed over along with a neighbour for good. Even at 3°, about one start in a thousand that's aimed between the two rejects that place, and loses 2 minutes.
- No time is promised among neighbours that flicker. With four that were too fast to give a fix, under 1% of simulated searches were late.

### Obstructions
- With under a beam's margin on a permanent mark, interference from the obstruction is heard from outside it, and can hold up the search for good. A source that's stronger than our satellite needs more margin.
- The times above hold for a satellite that's half a beam or more outside the permanently marked sectors. A closer one is usually found too, but the scan needs room to circle.
- The 5 minutes can stretch to about 6 if our satellite is wrongly expected behind a known obstruction in the first minute of an outage, since the dish waits there until 5 minutes after the last lock.
- Each sector needs its own second to reopen, so on a flat sea, a turn of 1° a second is too quick to reopen one.
- With the network check off, reopening old cargo on a flat sea can take over a minute near the zenith.

### Drift and the compass
- The times for 15° and 30° hold only while drift leaves our satellite within their angle. There's usually room for about 0.03° a second, with the satellite up to 55° high.
- Calling `point_at` every 15 seconds can miss a satellite that's 10° out for good.
- The gyros remember where a rejected signal is. If they drift, it may be counted again, or our satellite may be passed over in its place, until its 2 minutes are up. The simulated ship's usual 0.05° a second seldom matters. At 0.15°, up to one start in twenty took over 2 minutes, and some found nothing in 8, so use a compass.
- At 0.05° a second, ten minutes of parking puts the aim 30° out. Even perfect gyros lose it, since the drift that the driver has learned is never exactly none. One simulated hour left the dish 4° out, and twelve left it 45° out.

### Near the zenith
- Like any two-axis mount, this one drops the link when a roll carries the satellite over the zenith, or swings its bearing from one end of the cable to the other.
- The 5 minutes can stretch to about 6 if the aim is within 5° of the zenith. On a flat sea, a long turn can more than double the time of a search from overhead, and can stretch it with a compass too.
- Within about 0.8° of the zenith fixes are slow, so on a flat sea each new lock is muted at first. That lasts about 10 seconds at 0.5° from the zenith, up to 5 minutes at 0.1°, and up to 20 at the zenith itself.
- Within about 0.3° the scan can hardly circle, so even a calm ship is muted for much of the time.

### Other settings
- A narrower beam or slower motors take longer to get the link back.
- If you widen the beam, keep `error_limit` over an eighth of it. With the default limit, a beam of 8° is all but always muted.
- The cable's limit may be as small as 210°. But then a satellite astern at 60° and a roll of 20° lose half of the time to unwinds, which the default avoids.
