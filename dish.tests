import ./simulator { Conditions, Ship, Swing }

fn pose(azimuth: i16, elevation: i16) -> Pose {
  Pose { azimuth: degrees(azimuth), elevation: degrees(elevation) }
}

fn still(dish: Pose, signal: Level) -> Sensors { Sensors { gyros: Gyros {}, dish, signal } }

test "the motors set out from where their counters show them, at full speed" {
  var driver = Driver(Settings { max_step: 1000 }, pose(90, 40))
  command = driver.tick(still(Pose { azimuth: -5000, elevation: 300 }, 0))
  expect command.motors == Pose { azimuth: -4000, elevation: 1300 }
}

test "a dish that's found past its limit is brought back inside it" {
  var driver = Driver(Settings { max_step: 1000 }, pose(0, 0))
  command = driver.tick(still(pose(400, 0), 0))
  expect command.motors.azimuth == degrees(270) - 1000
}

test "the dish tilts no lower than 25 degrees below the deck" {
  var driver = Driver(Settings {}, pose(0, -60))
  expect driver.hear(0, 100).motors.elevation == degrees(-25)
}

test "no settings or readings panic the driver, or pass the cable's limit" (
  settings: Settings,
  satellite: Pose,
  readings: List<(Sensors, u8)>,
) {
  var driver = Driver(settings, satellite)
  for (sensors, repeats) in readings {
    for _ in 0..=repeats {
      expect driver.tick(sensors).motors.azimuth.abs() <= settings.cable_limit
    }
  }
}

// These tests' readings have no noise, so by default the meter would soon be taken for stuck.
const noiseless = Settings { stuck_run: Int.max_value() }

// Ticks a driver on a still ship, whose motors go just where they're sent.
fn Driver.hear(edit self, signal: Level, ticks: Int) -> Command {
  var command = @tick(still(@last_sent else @aim.pose_at(Offset {}), signal))
  for _ in 1..ticks { command = @tick(still(command.motors, signal)) }
  command
}

// The ship turns at 10 degrees a second.
fn Driver.turn_to_port(edit self, whole_degrees: Int, signal: Level) {
  for _ in 0..10 * whole_degrees {
    dish = @last_sent else panic("never ticked")
    _ = @tick(Sensors { gyros: Gyros { yaw: -4660 }, dish, signal })
  }
}

fn locked_driver(settings: Settings = noiseless) -> Driver {
  var driver = Driver(settings, pose(30, 40))
  expect driver.hear(1500, 100).may_transmit
  driver
}

test "one weak reading mutes the transmitter, and it stays muted until the next fix" {
  var driver = locked_driver()
  command = driver.hear(699, 1)
  expect command.link == :searching and not command.may_transmit
  expect not driver.hear(1500, 63).may_transmit
  expect driver.hear(1500, 20).may_transmit
}

test "a dish that's knocked off the satellite is muted at once, even under lock" {
  var driver = locked_driver()
  command = driver.tick(still(pose(30, 41), 1500))
  expect command.link == :locked and not command.may_transmit
}

test "a gyro at full scale costs the lock, and one that's just under it doesn't" {
  var driver = locked_driver()
  (rate, link) = each(
    (-32_768, Link.searching),
    (32_767, Link.searching),
    (-32_766, Link.locked),
    (32_766, Link.locked),
  )
  gyros = each(Gyros { roll: i16(rate) }, Gyros { pitch: i16(rate) }, Gyros { yaw: i16(rate) })
  expect driver.tick(Sensors { gyros, dish: pose(30, 40), signal: 1500 }).link == link
}

// Ticks to the end of the next fix, with a perfect beam.
fn Driver.scan_toward(edit self, place: Pose) -> Command {
  satellite = Aim(place)
  beam = @settings.beam_width
  loop {
    dish = @last_sent else panic("never ticked")
    off = satellite.miss_of(dish).distance
    was_running = @scan != Scan()
    command = @tick(still(dish, i16(3000 - 1200 * off * off / (beam * beam))))
    if was_running and @scan == Scan() { return command }
  }
}

// The same, for a satellite that's above the aim.
fn Driver.scan_for(edit self, above: Angle) -> Command {
  sight = @aim.pose_at(Offset {})
  @scan_toward(Pose { ..sight, elevation: sight.elevation + above })
}

// A driver that has just finished a fix, and found the satellite right on its aim.
fn centered_driver(settings: Settings = noiseless) -> Driver {
  var driver = locked_driver(settings)
  _ = driver.scan_for(0)
  expect driver.scan_for(0).may_transmit
  driver
}

test "a fix that's over a quarter of a beam out costs the lock, and leaves the aim alone" {
  var driver = centered_driver(Settings { ..noiseless, error_limit: degrees(5) })
  before = driver.aim.pose_at(Offset {})
  above = millidegrees(each(-520, 520, 1000, 1900))
  command = driver.scan_for(above)
  expect command.link == :acquiring and not command.may_transmit
  expect driver.aim.miss_of(before).distance <= 4

  // The next fix finds it too and moves the aim, but only the one after that is close.
  expect driver.scan_for(above).link == :acquiring
  expect (driver.aim.miss_of(before).distance - above.abs()).abs() <= millidegrees(20)
  expect driver.scan_for(0).link == :locked
}

test "one fix is enough to home in, whichever side the satellite is on" {
  var driver = Driver(Settings {}, pose(30, 40))
  expect driver.hear(3000, 10).link == :acquiring
  (right, up) = each((-800, 0), (800, 0), (600, -600))
  satellite = driver.aim.pose_at(Offset { right: millidegrees(right), up: millidegrees(up) })
  _ = driver.scan_toward(satellite)
  expect driver.aim.miss_of(satellite).distance <= millidegrees(20)
}

test "a fix that's just within a quarter of a beam keeps the lock, and moves the aim halfway" {
  var driver = centered_driver()
  before = driver.aim.pose_at(Offset {})
  above = millidegrees(each(-480, 480))
  expect driver.scan_for(above).link == :locked
  moved = driver.aim.pose_at(Offset {}).elevation - before.elevation
  expect (moved - above / 2).abs() <= millidegrees(10)
}

// Half of the fix is taken, so the satellite is still off the aim, and the counters can't show
// that.
test "the last fix's error counts toward the estimate, and can mute a locked link" {
  var driver = centered_driver()
  (above, may_transmit) = each((100, true), (200, true), (400, false))
  _ = driver.scan_for(millidegrees(above))
  command = driver.hear(3000, 2)
  expect command.link == :locked and command.may_transmit == may_transmit

  // The rest is the scan's radius.
  error = command.pointing_error else panic("no estimate")
  expect (error - millidegrees(above + 125)).abs() <= millidegrees(10)
}

test "the estimate grows by a tenth of a degree a second between fixes" {
  var driver = centered_driver()
  first = driver.hear(3000, 2).pointing_error else panic("no estimate")
  later = driver.hear(3000, 50).pointing_error else panic("no estimate")
  expect (later - first - millidegrees(50)).abs() <= millidegrees(4)
}

test "the estimate grows by a third of a degree a second once a fix is overdue" {
  var driver = centered_driver()
  _ = driver.hear(3000, 32)

  // The step in the signal spoils that fix.
  first = driver.hear(2000, 34).pointing_error else panic("no estimate")
  later = driver.hear(2000, 50).pointing_error else panic("no estimate")
  expect (later - first - millidegrees(167)).abs() <= millidegrees(7)
}

test "the time that a fix waited for the motors counts toward the estimate, at the same rate" {
  var driver = centered_driver()
  _ = driver.hear(3000, 10)
  for _ in 0..50 {
    driver.is_keeping_up = false
    _ = driver.hear(3000, 1)
  }

  // Four of those ticks are let off, and the rest of the error is the scan's radius.
  error = driver.scan_for(0).pointing_error else panic("no estimate")
  expect (error - millidegrees(153 + 125)).abs() <= millidegrees(15)
}

test "a signal that's too unsteady for a fix mutes the transmitter within seconds" {
  var driver = locked_driver()
  for second in 0..5 {
    for tick in 0..100 { _ = driver.hear(i16(3000 - 200 * second - 2 * tick), 1) }
  }

  command = driver.hear(2000, 1)
  expect command.link == :locked and not command.may_transmit
}

test "a burst of noise during the spiral doesn't move the aim" {
  var driver = locked_driver()
  _ = driver.hear(0, 500)
  var quiet = copy driver
  expect driver.hear(1500, 9).link == :searching
  _ = quiet.hear(0, 9)
  expect driver.aim == quiet.aim
}

test "a search that ends on the line of sight leaves the aim there, and one further out moves it" {
  var driver = Driver(Settings {}, pose(30, 40))
  (above, moved) = each((200, 0), (300, 300))
  dish = Pose { ..pose(30, 40), elevation: millidegrees(40_000 + above) }
  for _ in 0..10 { _ = driver.tick(still(dish, 1500)) }
  expect driver.link == :acquiring
  expect (driver.aim.miss_of(pose(30, 40)).distance - millidegrees(moved)).abs() <= 4
}

test "pointing the driver somewhere starts its search again from there" {
  var driver = Driver(Settings {}, pose(30, 40))
  _ = driver.hear(0, 900)
  driver.point_at(pose(50, 20))
  expect Aim(pose(50, 20)).miss_of(driver.hear(0, 200).motors).distance <= 4
}

fn wound_driver() -> Driver {
  var driver = locked_driver()
  driver.turn_to_port(180, 1500)
  expect driver.link == :locked and driver.cable.winding > degrees(205)
  driver
}

test "a wound cable is unwound once the link has been down for two seconds" {
  var driver = wound_driver()
  expect driver.hear(0, 200).link == :searching
  expect driver.hear(0, 1).link == :unwinding
}

fn Driver.slam(edit self) {
  dish = @last_sent else panic("never ticked")
  _ = @tick(Sensors { gyros: Gyros { roll: 32_767 }, dish, signal: 1500 })
}

test "a slam that takes a gyro to full scale costs a busy link a second, and not an unwind" {
  var driver = wound_driver()
  driver.slam()
  expect driver.hear(1500, 100).may_transmit
}

type Upset = fade | slam | point_at | shadow | clear

test "whatever upsets a busy link, a wound cable is unwound just when it has been down for 2 seconds" (
  upsets: List<(Upset, u8)>,
) {
  expect_timely_unwind(upsets)
}

test "slams that roll the cable back under 200 degrees leave nothing to unwind" {
  expect_timely_unwind(List.filled(210, (Upset.slam, u8(0))))
}

fn expect_timely_unwind(upsets: [(Upset, u8)]) {
  var driver = wound_driver(), ticks_down = 0
  for (upset, ticks) in upsets {
    driver.skyline = if upset is :shadow { all_blocked() } else { Skyline() }
    if upset is :point_at { driver.point_at(driver.aim.pose_at(Offset {})) }
    for tick in 0..=ticks {
      was_looking = driver.link is :searching | :blocked
      before = driver.cable
      if upset is :slam and tick == 0 {
        driver.slam()
      } else {
        _ = driver.hear(if upset is :fade { 0 } else { 1500 }, 1)
      }

      is_wound = before.azimuth_for(driver.cable.winding).abs() > degrees(200)
      expect (driver.link is :unwinding) == (was_looking and ticks_down >= 200 and is_wound)
      if driver.link is :unwinding { return }
      ticks_down = if driver.link is :locked { 0 } else { ticks_down + 1 }
    }
  }
}

fn all_blocked() -> Skyline {
  var known = Skyline()
  known.block(0, -1, degrees(90))
  known
}

test "a reflection in a blocked sector doesn't pull the aim" {
  var driver = locked_driver()
  _ = driver.hear(1500, each(1..=64))
  before = driver.aim.pose_at(Offset {})
  driver.skyline = all_blocked()
  for tick in 0..640 {
    command = driver.hear(i16(1200 + angle.sin(tick * turn / 32) / (1 << 21)), 1)
    expect command.link == :blocked and not command.may_transmit
  }

  expect driver.aim.miss_of(before).distance <= 2
}

// The dish hears the satellite 5 degrees from the aim, so ending the search there moves the aim.
fn Driver.ticks_to_move_aim(edit self) -> Int {
  before = @aim.pose_at(Offset {})
  var ticks = 0
  while @aim.miss_of(before).distance < degrees(1) and ticks < 1000 {
    _ = @tick(still(pose(35, 40), 1500))
    ticks += 1
  }

  ticks
}

test "strong readings from a blocked sector don't bring forward the end of a search" {
  var driver = Driver(noiseless, pose(30, 40))
  driver.skyline.block(degrees(38), degrees(42), degrees(60))
  for _ in 0..each(0, 9) { _ = driver.tick(still(pose(35, 40), 1500)) }
  for _ in 0..each(1, 9, 50) { _ = driver.tick(still(pose(40, 40), 1500)) }
  expect driver.ticks_to_move_aim() == 10
}

test "the readings that reopen a sector don't count toward ending a search" {
  var driver = Driver(noiseless, pose(30, 40))
  driver.skyline.block(degrees(35), degrees(35), degrees(60))
  expect driver.ticks_to_move_aim() == 100 + 10
}

// A locked driver's counters are suddenly 3 degrees out. The error limit is too wide to mute it.
test "the transmitter is muted if the dish has to cross an obstruction to reach its command" {
  var driver = locked_driver(Settings { ..noiseless, error_limit: degrees(10) })
  (from, mast, height, is_in_the_way) = each(
    (pose(33, 40), 31_500, 41, true),
    (pose(27, 40), 28_500, 41, true),
    (pose(33, 38), 31_500, 39, true),
    (pose(33, 42), 31_500, 41, true),
    (pose(33, 40), 31_500, 39, false),
    (pose(33, 40), 28_500, 41, false),
  )

  driver.skyline.block(millidegrees(mast), millidegrees(mast), degrees(i16(height)))
  command = driver.tick(still(from, 1500))
  expect not driver.skyline.blocks(from) and not driver.skyline.blocks(command.motors)
  expect command.link == :locked and command.may_transmit == not is_in_the_way
}

test "the dish waits behind an obstruction, and searches once the gyros may have drifted" {
  var driver = locked_driver()
  driver.skyline = all_blocked()
  waiting = driver.hear(0, 10).motors
  expect (driver.hear(0, 29_000).motors.elevation - waiting.elevation).abs() <= 2
  searching = driver.hear(0, 1500).motors
  expect driver.aim.miss_of(searching).distance > degrees(2)
}

test "the spiral starts behind an obstruction 5 minutes and 3 seconds after the last lock" {
  var driver = locked_driver()
  driver.skyline = all_blocked()
  _ = driver.hear(0, 10)
  sight = Aim(pose(30, 40))
  for _ in 10..303 * ticks_per_second - 10 {
    expect sight.miss_of(driver.hear(0, 1).motors).distance <= millidegrees(50)
  }

  expect sight.miss_of(driver.hear(0, 40).motors).distance > millidegrees(500)
}

// Makes the sector at 60 degrees a suspect, so one more dark reading there would block it.
fn driver_with_suspect() -> Driver {
  var driver = locked_driver()
  skyline.note_dark(edit driver.skyline, pose(60, 40))
  skyline.end_outage(edit driver.skyline)
  driver
}

// The aim goes from 30 to 70 degrees in silence.
fn Driver.learns_the_suspect(edit self) -> Bool {
  @turn_to_port(40, 0)
  @skyline.blocks(pose(60, 40))
}

test "a dark sector is only learned in the first five minutes after a lock" {
  var driver = driver_with_suspect()
  (seconds, is_learned) = each((1, true), (290, true), (298, false), (900, false))
  _ = driver.hear(0, seconds * ticks_per_second)
  expect driver.learns_the_suspect() == is_learned
}

test "nothing is learned from an aim that's a guess, or that a gyro at full scale has spoiled" {
  var driver = driver_with_suspect()
  if each(true, false) {
    driver.point_at(pose(30, 40))
  } else {
    _ = driver.tick(Sensors { ..still(pose(30, 40), 0), gyros: Gyros { roll: 32_767 } })
  }

  expect not driver.learns_the_suspect()
}

test "a satellite that's heard for a moment, but never locked on, doesn't split an outage in two" {
  var driver = locked_driver()
  _ = driver.hear(0, 100)
  (ticks, link) = each((20, Link.acquiring), (100, Link.locked))

  // A lock that's higher up ends the outage, and doesn't clear the dark place.
  driver.aim.face(pose(30, 50))
  _ = driver.hear(800, 20)
  expect driver.hear(1500, ticks).link == link
  _ = driver.hear(0, 100)
  expect driver.skyline.blocks(pose(30, 40)) == (link is :locked)
}

test "silence is blamed on the satellite's sector, and only while the motors keep up" {
  var driver = driver_with_suspect()

  // The dish passes through the suspect, but the satellite doesn't.
  for _ in 0..10 { _ = driver.tick(still(pose(60, 40), 0)) }
  expect not driver.skyline.blocks(pose(60, 40))

  var slow = copy driver
  slow.settings.max_step = millidegrees(10)
  expect driver.learns_the_suspect() and not slow.learns_the_suspect()
}

test "the readings before a meter is found stuck aren't saved up toward reopening a sector" {
  var driver = Driver(Settings {}, pose(30, 40), all_blocked())
  for level in i16(1500)..1505 { expect driver.hear(level, 50).is_meter_stuck }
  expect driver.skyline == all_blocked()
}

type Reading = Int where 0 <= it < 5

// The levels are at, under and over the lock level and the level that ends a search.
test "the meter is stuck just when its latest readings are equal and not silent, and then mutes" (
  runs: List<(Reading, u8, Upset)>,
  extra: u8,
) {
  stuck_run = 50 + Int(extra) % 100
  var driver = Driver(Settings { stuck_run }, pose(30, 40)), readings = List<Level>()
  for (reading, repeats, upset) in runs {
    signal = i16([0, 699, 700, 1500, 1501][reading])
    driver.skyline = if upset is :shadow { all_blocked() } else { Skyline() }
    if upset is :point_at { driver.point_at(pose(30, 40)) }
    for _ in 0..=repeats {
      command = driver.hear(signal, 1)
      readings.push(signal)
      is_stuck =
        signal >= 700 and readings.last_items(stuck_run).count(each => each == signal) == stuck_run
      expect command.is_meter_stuck == is_stuck
      expect not (is_stuck and (command.may_transmit or command.link is :locked))
    }
  }
}

const checked = Settings { ..noiseless, checks_network: true }

fn Driver.hear_yes(edit self, signal: Level) -> Command {
  dish = @last_sent else panic("never ticked")
  @tick(Sensors { ..still(dish, signal), hears_network: true })
}

test "a signal that the search reaches on the cable's other turn is locked on there" {
  var driver = Driver(checked, pose(170, 40))
  sent = driver.hear(0, 400).motors
  driver.last_sent = Pose { ..sent, azimuth: sent.azimuth - turn }
  expect driver.hear(1500, 100).link == :identifying
  expect driver.hear_yes(1500).may_transmit
  command = driver.hear(1500, 100)
  expect command.link == :locked and command.motors.azimuth < degrees(-180)
}

test "the modem's word changes nothing with the check off, and with it on, only where a yes is locked" (
  checks_network: Bool,
  upsets: List<(Upset, u8, Bool)>,
) {
  var driver = Driver(Settings { ..noiseless, checks_network, identify_wait: 100 }, pose(30, 40))
  var dish = pose(30, 40)
  for (upset, ticks, takes_yes) in upsets {
    driver.skyline = if upset is :shadow { all_blocked() } else { Skyline() }
    if upset is :point_at { driver.point_at(pose(30, 40)) }
    if upset is :slam and driver.last_sent is not none { driver.slam() }
    for _ in 0..=ticks {
      sensors = still(dish, if upset is :fade { 0 } else { 1500 })
      var twin = copy driver
      on_yes = twin.tick(Sensors { ..sensors, hears_network: true })
      on_no = driver.tick(sensors)
      expect (checks_network and on_yes.link is :locked) or (on_yes == on_no and twin == driver)
      if takes_yes { swap(edit driver, edit twin) }
      dish = if takes_yes { on_yes.motors } else { on_no.motors }
    }
  }
}

test "a parked dish has arrived just when its command is there, and both counters are within 0.1 degrees" {
  var driver = locked_driver()
  driver.park(pose(350, 100))
  (ticks, is_sent_there) = each((1, false), (100, true))
  _ = driver.hear(0, ticks)
  (right, up) = (each(-292, -291, 0, 291, 292, turn), each(-292, -291, 0, 291, 292))
  dish = Pose { azimuth: degrees(-10) + right, elevation: degrees(90) + up }
  is_close = F64(max(right.abs(), up.abs())) * 360.0 / F64(turn) <= 0.1
  expect driver.tick(still(dish, 0)).has_arrived == (is_sent_there and is_close)
}

test "no reading steers a parked dish, or changes anything that's known of the skyline" {
  var driver = driver_with_suspect()
  driver.skyline.block(degrees(20), degrees(40), degrees(60))
  before = copy driver
  driver.park(each(pose(30, 40), pose(60, 40)))
  _ = driver.hear(0, 100)
  driver.turn_to_port(40, each(0, 1500))
  expect driver.skyline == before.skyline
  expect driver.aim.miss_of(pose(70, 40)).distance <= millidegrees(50)
}

// Tries the place on every turn of the cable, clockwise ones first.
fn nearest_in_reach(place: Pose, from: Pose, limit: CableLimit) -> Pose {
  var azimuths = List<Angle>()
  for turns in reverse -9..=9 { azimuths.push(place.azimuth.floor_mod(turn) + turns * turn) }
  azimuths.retain(azimuth => azimuth.abs() <= limit)
  Pose {
    azimuth: azimuths.min_by(azimuth => (azimuth - from.azimuth).abs()) else panic("out of reach"),
    elevation: place.elevation.clamp(degrees(-25), degrees(90)),
  }
}

type Call = park(Pose) | release | point_at(Pose) | nothing

// The motors either go where they're sent, or their counters are stuck at any reading.
test "whatever the host and the sensors do, parking agrees with a plain model" (
  settings: Settings,
  calls: List<(Call, Sensors, Bool, u8)>,
) {
  var driver = Driver(settings, pose(30, 40)), end: Pose? = none
  var sent = driver.tick(still(pose(0, 0), 0)).motors
  for (call, sensors, is_stuck, repeats) in calls {
    match call {
      :park(place) => {
        driver.park(place)
        end = nearest_in_reach(place, sent, settings.cable_limit)
      }
      :release => {
        driver.release()
        end = none
      }
      :point_at(satellite) => driver.point_at(satellite)
      :nothing => {}
    }

    known = copy driver.skyline
    for _ in 0..=repeats {
      dish = if is_stuck { sensors.dish } else { sent }
      command = driver.tick(Sensors { ..sensors, dish })
      expect (command.link is :parked) == (end is not none)
      if end is some(to) {
        step = settings.max_step
        expect command.motors.azimuth - sent.azimuth
          == (to.azimuth - sent.azimuth).clamp(-step, step)
        expect command.motors.elevation - sent.elevation
          == (to.elevation - sent.elevation).clamp(-step, step)
        off = max((dish.azimuth - to.azimuth).abs(), (dish.elevation - to.elevation).abs())
        expect command.has_arrived == (command.motors == to and 3600 * off <= turn)
        expect not command.may_transmit and driver.skyline == known
      } else {
        expect not command.has_arrived
      }

      sent = command.motors
    }
  }
}

test "a released dish gets back in a heavy sea, with the narrowest beam and sluggish motors" {
  var ship = Ship(Conditions {
    satellite_bearing: F64(each(0, 45, 90, 180)),
    satellite_elevation: F64(each(5, 45, 70, 90)),
    turn_rate: 2.0,
    roll: Swing { degrees: 25.0, seconds: each(10.0, 25.0) },
    motor_response: 0.3,
  })

  var driver = Driver(Settings { beam_width: millidegrees(250) }, ship.satellite().pose())
  driver.park(pose(-100, 0))
  driver.release()
  while driver.is_returning {
    expect ship.seconds() < 20.0
    ship.advance(driver.tick(ship.read_sensors()).motors)
  }
}
