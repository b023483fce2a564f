# dish
A driver for a ship's satellite dish. It cancels the ship's roll with gyros, homes in by conical scan, searches in a spiral after a loss, learns which bearings the funnel blocks, and unwinds its cable when that costs the least. It can ask the modem whether a signal is our own satellite's, before it transmits, and the host can park it. It works in integers and tables, has no heap, clock or ports, and takes about 200 ns a tick. Its square roots are exact, but start from a floating-point guess, so it needs a processor that has floating point.

## Using it
Add the package with `stet add DIR ship/dish`. Call `tick` from your timer 100 times a second, and act on each command. This program does that with the simulated ship that comes with the package:

```stet
import ship/dish { Driver, Pose, Settings, degrees, ticks_per_second }
import ship/dish/simulator { Conditions, Ship }

fn main() {
  var ship = Ship(Conditions {})  // It rolls 15°, with the satellite at 90°, 35° up.
  roughly = Pose { azimuth: degrees(87), elevation: degrees(38) }
  var driver = Driver(Settings { cable_limit: degrees(270) }, roughly)
  for tick in 0..10 * ticks_per_second {
    command = driver.tick(ship.read_sensors())
    ship.advance(command.motors)
    if tick % ticks_per_second == 0 {
      Console.print("{command.link.name}, may transmit: {command.may_transmit}")
    }
  }
}
```

For a longer voyage, with a funnel, a squall and an unwind, build the demo with `stet build demo/main.stet -o tmp/demo` and run `tmp/demo`. bench/ times a tick.

| | |
|-|-|
| Angles | Motor counts, 2^20 to a turn. Azimuth is clockwise from the bow, where the cable is slack, and elevation is from the deck. |
| `Sensors` | The gyros (sixteenths of a count per tick), the motors' counters, the signal (hundredths of a dB), whether the modem has traffic, and whether it hears our network. |
| `Command` | Where to send the motors, the link's state, the estimated pointing error, `may_transmit`, `is_meter_stuck`, the count of `rejections`, and whether a parked dish `has_arrived`. |
| `Link` | `searching`, `acquiring`, `identifying`, `locked`, `blocked`, `unwinding` or `parked`. |
| `Settings` | The cable's limit, the motors' speed, the beam's width, the lock level, the error limit, `stuck_run` (the run of equal readings that makes the meter stuck), `checks_network`, `identify_wait` and `restart_wait`. |
| `driver.skyline` | What's known to be blocked. Read it with `height_at(bearing)`. To start from a survey or a saved copy, mark a `Skyline` as below, and pass it to `Driver.new`. |
| `driver.point_at(pose)` | Starts the search again from a new direction, and forgets the rejections. |
| `driver.park(pose)`, `driver.release()` | Hold the dish at a place on the deck, and let it go again. |

## Parking the dish
To service the dish or lash it for a storm, call `park` with a bearing and an elevation from the deck. Keep ticking, and wait for `has_arrived`:

```stet
import ship/dish { Driver, Pose, Settings, degrees, ticks_per_second }
import ship/dish/simulator { Conditions, Ship }

fn main() {
  var ship = Ship(Conditions {})
  var driver = Driver(Settings {}, ship.satellite().pose())
  for second in 0..20 {
    if second == 5 { driver.park(Pose { azimuth: degrees(0), elevation: degrees(90) }) }
    if second == 15 {
      driver.point_at(ship.satellite().pose())  // On a real ship, this comes from the compass.
      driver.release()
    }

    for tick in 0..ticks_per_second {
      command = driver.tick(ship.read_sensors())
      ship.advance(command.motors)
      if tick == 0 { Console.print("{command.link.name}, arrived: {command.has_arrived}") }
    }
  }
}
```

- From the next tick the link is `parked` and muted, whatever it was doing. Any bearing will do, and an elevation past a stop (-25° or 90°) means that stop. Parking again changes the place.
- The dish goes at full speed, the shorter way round, or clockwise on a tie. **If the cable's limit is that way, it goes the long way.** Then it stays still on the deck, and doesn't unwind.
- `has_arrived` is true while the dish is parked, that tick's command sends both motors exactly to the place, and both counters are within 0.1° of it. From the first report on, the motors are sent nowhere else until you park the dish elsewhere or release it.
- The turn of the cable counts. So a dish that jams in an unwind hasn't arrived while its counter is a whole turn from the command, even if it faces the right way. It swings right round once it's freed.
- No signal or silence steers a parked dish, or changes the skyline. The gyros go on keeping where our satellite is expected, and `point_at` changes that without moving the dish.
- **After a long stay, give a direction with `point_at`,** since gyros drift. At 0.05° a second, ten minutes puts them 30° out. Even perfect gyros need it, since the drift that the driver has learned is never exactly none. One simulated hour left the dish 4° out, and twelve left it 45° out.
- `release` sends the dish back to where ours is expected, at full speed, so have the crew stand clear first. It stops for no signal on the way, and starts a fresh search once the counters show it there. Releasing a dish that isn't parked does nothing.

## Transmitting only at our own satellite
**By default the driver takes any strong signal for ours,** and will stay on a neighbour and jam it. Set `checks_network`, and put the modem's word in each tick's `Sensors.hears_network`. The simulated ship does that for you, and has neighbours, a `modem_delay`, and an `own_fade` that hides ours alone:

```stet
import ship/dish { Driver, Pose, Settings, degrees, ticks_per_second }
import ship/dish/simulator { Conditions, Neighbour, Ship }

fn main() {
  var ship = Ship(Conditions { neighbours: [Neighbour { bearing: 94.0, elevation: 35.0 }] })
  wrong = Pose { azimuth: degrees(94), elevation: degrees(35) }
  var driver = Driver(Settings { checks_network: true }, wrong)
  for tick in 0..15 * ticks_per_second {
    command = driver.tick(ship.read_sensors())
    ship.advance(command.motors)
    if tick % ticks_per_second == 0 {
      Console.print("{command.link.name}, rejections: {command.rejections}")
    }
  }
}
```

- Where a signal would give a lock, the link is `identifying`, and muted. The first yes locks it, at once if the modem is saying yes already.
- Transmitting needs a yes on that very tick. A no mutes the ship but keeps the lock, since modems restart.
- The lock ends on the tick that completes `restart_wait` ticks of unbroken noes (5 minutes, or from 10 seconds to an hour), since another signal may have carried the dish off. Any yes starts the count again. That's an ordinary loss of lock, and not a rejection, and the times below run from there.
- After any loss of lock, the signal has to be confirmed again.
- After `identify_wait` ticks without a yes (5 seconds, or from 1 second to 2 minutes), the signal is rejected. For 2 minutes the search passes over everything within a beam of it. It remembers the last eight.
- `rejections` counts those since ours was last confirmed, or `point_at` was called. If it's rising, signals are there and the modem accepts none, so suspect the modem, or that ours alone is hidden. If it stays 0, nothing steady is being heard.
- A signal that's never confirmed doesn't move where ours is expected, end an outage or put off an unwind. If it's lost, the dish waits for it for up to 4 seconds.

The check has limits:

- **It trusts the modem's yes.** A wrong yes on a neighbour confirms it, and the ship transmits there for as long as the modem goes on saying so. That includes a stale yes, about where the dish was pointing earlier, so the modem must say no within half a second of losing our network.
- **A restart that outlasts `restart_wait` costs the lock.** Ours is then rejected like any other signal, so the link can take a little over 2 minutes to follow the modem back.
- **An unmarked source can pull the dish 1° off while the modem still says yes,** and the ship transmits from there. If it carries the dish further, the link stays `locked` and muted until `restart_wait` is up. It takes a calm sea, and a permanent mark round the source prevents it.
- **A yes that comes after the wait is too late.** Ours is then rejected like any other, for 2 minutes or until `point_at`, and a modem that's always that slow never gets a link. Set the wait a few seconds over the modem's worst delay. Each neighbour costs the whole wait, so a longer one stretches the times below.
- **A yes that comes very quickly can be early.** Between ours and a neighbour the signal is nearly level, so a fix there understates the error. A modem that says yes at once, half a beam from ours, can have the ship transmit from there for about a second. So pass a yes on only once it has lasted a second. With that, a few simulated starts in 10,000 still transmitted briefly at up to 0.56° off, and with 2 seconds none passed 0.5°.
- **Neighbours have to be a beam and a half from ours,** which is 3° by default. Closer signals merge. At 2.5°, up to a tenth of simulated starts transmitted as much as 1° off, or took over 2 minutes. At 2°, a third did, and ours may be passed over along with a neighbour for good. Even at 3°, about one start in a thousand that's aimed between the two rejects that place, and loses 2 minutes.
- **The gyros remember where a rejected signal is.** If they drift, it may be counted again, or ours may be passed over in its place, until its 2 minutes are up. The simulated ship's usual 0.05° a second seldom matters. At 0.15°, up to one start in twenty took over 2 minutes, and some found nothing in 8, so use a compass.

## Marking obstructions
Both kinds of mark go clockwise, and take in every 1.4° sector that the arc touches. An arc that ends a turn or more after it starts blocks every bearing. Where the two overlap, `height_at` gives the higher.

**Mark a survey with `block_permanently(from, to, below)`, and add a margin.** No reading lowers or removes it, and the driver never locks or transmits there, even on a satellite that's in clear view. To change it, make a new driver with another skyline.

The driver goes by the middle of the beam, so make the margin at least a beam's width, on each side and on top. A bearing is narrower higher up, so at 60° a 2° beam takes 4° of bearing. With less, the beam's edge can reach the obstruction, and interference from it is heard from outside the mark, where it can hold up the search for good. A source that's stronger than the satellite needs more.

**Use `block(from, to, below)` for a saved copy, or for cargo.** A steady signal reopens it, as it does what's learned. After a second of strong readings there, the driver may lock and transmit in that direction. If they come from within 10° of the obstruction's top, it's only lowered, and otherwise that sector of it is forgotten. Any permanent height under it stays. Each sector needs its own second, so on a flat sea, a turn of 1° a second is too quick to reopen one. Heights that you saved from `height_at` don't say what was permanent, so mark the survey again each time.

## What the hardware has to do
The transmitter is muted on an estimate, and that's only as good as the sensors, since it has no term for poor hardware. With the default settings, simulated voyages keep the real error within the limit, at any elevation and apart from the rare cases below, with any one of these at its worst:

- The signal's noise is up to 0.3 dB in a reading.
- Each motor covers at least 30% of the way to its command in a tick.
- The gyros drift by up to 0.15° a second in all, as one at 0.15° or three at 0.085°. A narrower beam needs less drift in proportion, or it may never lock.

**The meter must update at least ten times a second.** A slower one, or one that smooths over half a second, can have the ship transmit 2° off, with no warning.

The estimate grows faster while a fix is late. So the ship is muted about a second and a half into a signal that's too unsteady for one, and for more of the time near the zenith. These limits remain:

- **At an obstruction's edge, the error can briefly pass the limit,** since the shadow can mislead a fix. It's rare, and the worst of 45,000 simulated voyages was 0.64° off.
- Rain that sets in at over 1 dB a second can mislead one too. With the worst drift, in the first seconds before it's learned, about one simulated start in 1,000 passed the limit, by up to 0.03°.
- With the worst noise or the most sluggish motors, about one start in 2,000 passed it, by up to 0.04°, mostly above 75°. With the worst drift, one in 25,000 near the zenith just reached it.
- Three gyros that each drift by 0.15° a second are past what's allowed, and reached about 0.6°.

**The driver can't tell that a gyro has failed,** so check those in the host.

**A stuck signal meter mutes the ship.** It's stuck from the 50th reading in a row that's exactly the same, and at or above the lock level, until one differs. Equal readings under that level are just silence. Meanwhile each command has `is_meter_stuck`, there's no lock, and the readings are ignored. The rule has limits:

- It mistakes a good meter for stuck if its steps are more than about twice its noise (0.2 dB for 0.1 dB of noise), if the signal is past the top of its scale, or if it holds each value for half a second. Each mistake costs the lock. Raise `stuck_run` for a coarse or very quiet meter.
- A failed meter that still flickers isn't noticed, and can look like a perfect lock wherever the dish points.
- The readings before the 50th are believed. They can end a search in the wrong place, and the driver then expects the satellite there, so call `point_at` when the report ends if you can. With `stuck_run` at 75 or more they can give a false lock, and over 100 they can reopen a sector that isn't permanent.

If you widen the beam, keep `error_limit` over an eighth of it. With the default limit, a beam of 8° is all but always muted.

The cable's limit may be as small as 210°. But then a satellite astern at 60° and a roll of 20° lose half of the time to unwinds, which the default of 270° avoids.

## How soon a lost link comes back
These limits are for the default settings, with no help from the host, however long the outage has lasted. They run from when the satellite comes into clear view and stays there, to when transmitting is allowed. After parking, they run from when the released dish is back where ours is expected. A narrower beam or slower motors take longer.

| The satellite is | It's back within |
|-|-|
| Where the driver expects it | Usually 10 seconds |
| Within 15° of there | 5 minutes |
| Within 30° | 15 minutes |
| Anywhere else that the dish can point, if the gyros aren't drifting | 2 hours |

The 5 minutes can stretch to about 6 if the satellite is expected within 5° of the zenith, or is wrongly expected behind a known obstruction in the first minute of an outage, since the dish waits there until 5 minutes after the last lock. On a flat sea, a long turn can more than double the time of a search from overhead. Like any two-axis mount, this one also drops the link when a roll carries the satellite over the zenith, or swings its bearing from one end of the cable to the other. Within about 0.3° of the zenith the scan can hardly circle, so even a calm ship is muted for much of the time. Within about 0.8° its fixes are slow, so on a flat sea each new lock is muted at first. That lasts about 10 seconds at 0.5° from the zenith, up to 5 minutes at 0.1°, and up to 20 at the zenith itself.

With permanent marks, the times hold for a satellite that's half a beam or more outside the marked sectors. A closer one is usually found too, but the scan needs room to circle.

With the network check on, the default wait and a modem that answers within 2 seconds, the times grow by the modem's delay. With up to four steady neighbours, each 3° or more from ours and from one another and at most 3 dB stronger, the 10 seconds may become a minute, and the other times may double. No time is promised among neighbours that flicker. With four that were too fast to give a fix, under 1% of simulated searches were late.

The driver has no compass, so drifting gyros go on moving its aim while it searches. The 15° and 30° limits hold only while that drift leaves the satellite within their angle, though there's usually room for about 0.03° a second with the satellite up to 55° high. So if you have a compass, call `point_at` every half minute once the link has been down for five. Each call starts the search again, so the direction has to be right to about 10°, counting the gyros' drift between calls, or the satellite is never found. If it is, ours is found within 5 minutes at any elevation, though a long turn on a flat sea can stretch that overhead. That works among neighbours too, usually in a minute or two and within ten, though each call forgets the rejections. A search that they've held up, or that the motors have, as they do near the zenith, looks at the new direction, and then goes on from where it had got to. If you lengthen the modem's wait, leave at least six waits between calls.

## What's proved
These hold on every tick, for any settings and any readings, and none rests on a check at run time. The *aim* is where the driver expects the satellite. A *fix* is the scan's measurement of how far the aim is out.

**The proofs are about what the driver believes, and not about where the dish really points.** They trust the counters. The gyro arithmetic, the fixes and the distances across the sky are only tested. So it isn't proved that the ship ever gets a link, or that the real error is within the limit while it transmits.

- **The cable and the motors.** No command passes the cable's limit or the elevation stops, or is more than `max_step` from the last. The first is within a step of the counters, unless they're past a limit, and then the limit wins.
- **Muting.** Transmitting is allowed exactly when the link is `locked`, the estimated error is within its limit, the modem says yes if the check is on, and no known obstruction is on the dish's way from the counters to this tick's command. That goes by the middle of the beam, with no margin for its width or the motors' overshoot.
- **The estimated error.** It's the counters' distance from the aim, plus the last fix's error, plus an allowance for drift. That's 0.1° a second until the next fix is due, and a third of a degree a second for the time that it's overdue, or that the last one waited for the motors beyond their usual pace. Counting that wait is only tested. If the motors' speed or a stop holds the command back, its distance from the aim is added too.
- **Gaining a lock.** A search only stops to scan after ten readings in a row that are 2 dB over the lock level. Then only a fix within a quarter of a beam gives a lock.
- **Losing a lock.** Just these lose it: a reading below the lock level, a stuck meter, a blocked sector, a gyro at full scale, an unwind, a fix that's over a quarter of a beam out, `point_at` and parking. They end `identifying` too. With the check on, the no that completes `restart_wait` also loses a lock.
- **Blocked readings.** While the counters put the dish in a known blocked sector, the signal doesn't move the aim, and isn't kept toward a later fix or toward ending a search. A strong signal there may still hold the search still, and reopen the sector.
- **Marks.** Either kind covers its whole arc, however long. That it covers no other sectors is only tested.
- **Permanent marks.** No tick, `point_at`, `park` or `release` changes one, and everything under one counts as a known obstruction. A reading from inside one reopens nothing, and doesn't stop the search.
- **Learning obstructions.** The driver only learns from a reading below the lock level in the 5 minutes after a lock, and `point_at` or a gyro at full scale ends those early. It only blocks a place that it also noted as dark in an earlier outage, which a lock ended. That it notes the place where the satellite is expected, and no other, is only tested.
- **Forgetting obstructions.** One is only forgotten on a strong reading from behind it. If that's within 10° of its top, everything over 3° below the dish stays blocked.
- **A stuck meter.** It's reported exactly as "What the hardware has to do" says. Meanwhile there's no lock and no transmitting, its readings don't move the aim or stop the search, and nothing is learned or reopened.
- **The network check.** With it on, a lock begins just when a signal that would give one gets a yes, and until then, no signal moves where ours is expected. The link is never locked once the modem has said no for the whole of `restart_wait`, and fewer noes never end a lock. With it off, the link is never `identifying`, and the modem's word has no say in locking or muting.
- **Rejections.** A signal is rejected only after the whole wait, and the link is never `identifying` for longer than that at a stretch. Each rejection adds one to the count, and only a confirmation or `point_at` clears it. Which places the search then passes over, and for how long, is only tested.
- **Unwinding.** From the start of an unwind, the link is `unwinding` and muted until the command has come round and the azimuth counter is within a beam of it. Parking cuts that short, but `point_at` can't. That an unwind ends is only tested. While there's traffic, one only starts within 1° of the cable's limit, or after 2 seconds without a lock.
- **Parking.** From `park` until `release`, the link is `parked`, nothing is transmitted, no signal moves the aim, and the skyline doesn't change. The command goes to the place at full speed, the way round that "Parking the dish" gives, and stays there until the host parks the dish elsewhere or releases it. `has_arrived` follows its rule exactly, so it's never true while the command is still on its way.
- **Releasing.** It starts a fresh search if the dish is parked, and otherwise does nothing. Until the driver takes the dish to be back, the ship is muted, no signal moves the aim, the search waits, and no obstruction is learned. Being back needs both counters within half a beam of the command. That the command has by then got to where ours is expected, which way round it goes, and that the dish ever gets back, are only tested.
- **No crashes.** `tick`, `Driver.new`, `point_at`, `park` and `release` can't panic. A tick always ends and doesn't allocate, but how long it takes is only measured.

## What's only tested
- That the link is gained, held and regained, and that the estimated error is honest. Most of the simulated voyages in tests/ check on every tick that, while transmitting, the real error is within the limit and the real dish is clear of known obstructions. Nothing has run on real hardware.
- The tables and the gyro arithmetic, against floats, and that the rotation doesn't shrink.
- The scan's fixes, whatever path the dish takes, how far each one moves the aim, and learning the gyros' bias.
- That a funnel is learned after two outages and a shower isn't, and that a sector reopens after a second of signal.
- Which good meters are taken for stuck, and how near a search comes to a permanent mark before it ignores what it hears.
- The spiral's coverage, the times in which a lost link comes back, the advice on a compass, and the rest of the choice of when to unwind.
- With the network check on: the times among neighbours, that a mark for cargo that has gone is reopened in time, that eight rejected signals are each passed over for 2 minutes, that the link comes back after a source on deck has carried it off, and that a modem's fault doesn't teach the skyline. That a yes changes nothing unless it leaves the link locked, and that with the check off, a voyage is steered as it was before there was one.
- That the dish of a host that never parks is steered as it was before there was parking.
