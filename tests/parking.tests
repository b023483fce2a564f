import dish { Command, Link, Pose, Settings, degrees, ticks_per_second }
import dish/simulator { Conditions, Obstruction, to_degrees }
import ./helpers { Voyage, alone, checked, flanked, flat_calm, marked, pose, stowed, surveyed }

fn Voyage.tick_parked(edit self) -> Command {
  command = @tick()
  expect command.link == :parked and not command.may_transmit and command.pointing_error is none
  command
}

// The dish has to arrive in time, and each motor's command has to go straight to its end at
// full speed.
fn Voyage.expect_arrival(edit self, end: Pose, seconds: Int) {
  step = @driver.settings.max_step
  var sent = copy @driver.last_sent else @ship.dish.pose(), has_arrived = false
  for _ in 0..seconds * ticks_per_second {
    sent.azimuth += (end.azimuth - sent.azimuth).clamp(-step, step)
    sent.elevation += (end.elevation - sent.elevation).clamp(-step, step)
    command = @tick_parked()
    expect command.motors == sent
    has_arrived = command.has_arrived
  }

  expect has_arrived and sent == end
}

fn Voyage.expect_to_stay(edit self, place: Pose, seconds: Int) {
  for _ in 0..seconds * ticks_per_second {
    command = @tick_parked()
    expect command.motors == place and command.has_arrived
  }
}

test "a parked dish is muted at once, arrives in 2 seconds, and stays there as the ship turns" {
  var voyage = Voyage.settled(alone)
  voyage.driver.park(stowed)
  var next = copy voyage
  expect not next.tick_parked().has_arrived
  voyage.expect_arrival(stowed, 2)
  voyage.ship.conditions.turn_rate = 1.0
  voyage.expect_to_stay(stowed, 600)
}

test "the dish goes the shorter way round, whichever turn the bearing is given on" {
  var voyage = Voyage.settled(Conditions { ..flat_calm, satellite_bearing: 170.0 })
  voyage.driver.park(pose(each(-170, 190, 550), 10))
  voyage.expect_arrival(pose(190, 10), 1)
  voyage.expect_to_stay(pose(190, 10), 10)
}

test "an elevation past a stop means that stop, and parking again changes the place" {
  var voyage = Voyage.settled(alone)
  voyage.driver.park(pose(350, 100))
  voyage.expect_arrival(pose(-10, 90), 2)
  voyage.driver.park(pose(30, -40))
  var next = copy voyage
  expect not next.tick_parked().has_arrived
  voyage.expect_arrival(pose(30, -25), 2)
}

test "a tie goes clockwise, the cable's limit makes it go the long way, and it never unwinds" {
  var voyage = Voyage.settled(alone)
  for (bearing, end) in [
    (0, 0),
    (-180, 180),
    (270, 270),
    (-90, 270),
    (271, -89),
    (91, 91),
    (-89, -89),
    (-260, -260),
    (80, 80),
  ] {
    voyage.driver.park(pose(i16(bearing), 45))
    voyage.expect_arrival(pose(i16(end), 45), 5)
    voyage.expect_to_stay(pose(i16(end), 45), 5)
  }
}

test "a dish that's parked straight at ours doesn't transmit" {
  var voyage = Voyage.settled(flat_calm, each(Settings {}, checked))
  voyage.driver.park(pose(90, 35))
  voyage.expect_arrival(pose(90, 35), 1)
  voyage.expect_to_stay(pose(90, 35), 300)
}

test "a dish that's parked before its first tick doesn't reopen the sector that it hears ours in" {
  known = marked(80, 100, 60)
  var voyage = Voyage(flat_calm, known: known)
  voyage.driver.park(pose(90, 35))
  voyage.expect_arrival(pose(90, 35), 2)
  voyage.expect_to_stay(pose(90, 35), 300)
  expect voyage.driver.skyline == known
}

test "a dish with a jammed motor doesn't arrive until it's freed" {
  var voyage = Voyage.settled(alone)
  voyage.driver.park(stowed)
  for _ in 0..60 * ticks_per_second {
    command = voyage.tick_with_azimuth(is_jammed: true)
    expect command.link == :parked and not command.has_arrived
  }

  voyage.expect_arrival(stowed, 2)
}

// In time, this voyage goes through every other state of the link.
test "the dish parks whatever the link was doing, and a new direction doesn't move it" {
  conditions = Conditions {
    ..flanked,
    turn_rate: -3.0,
    obstructions: [Obstruction { bearing: 150.0, width: 20.0, height: 70.0 }],
  }

  var voyage = Voyage(conditions, checked, surveyed(140, 160, 70))
  voyage.sail_until(each(Link.all.filter(link => link is not :parked)), by_second: 120.0)
  voyage.driver.park(pose(120, 90))
  voyage.expect_arrival(pose(120, 90), 3)
  voyage.driver.point_at(pose(-60, 35))
  voyage.expect_to_stay(pose(120, 90), 20)
}

test "a stuck meter is reported while the dish is parked" {
  var voyage = Voyage.settled(alone)
  voyage.driver.park(stowed)
  voyage.meter = :stuck_at(1500)
  leg = voyage.sail(1)
  expect leg.links == [:parked] and leg.stuck_ticks == 51
}

// A "stop here" button parks the dish just where its counters are. This returns the ticks until
// it's said to have arrived. From then on, nothing may move it.
fn Voyage.ticks_to_stop_here(edit self, is_jammed: Bool) -> Int {
  place = @ship.dish.pose()
  @driver.park(place)
  var ticks = 1
  while not @tick_with_azimuth(is_jammed).has_arrived {
    ticks += 1
    expect ticks < 10 * ticks_per_second
  }

  for _ in 0..10 * ticks_per_second {
    expect @tick_parked().motors == place
    expect (@ship.dish.azimuth - to_degrees(place.azimuth)).abs() <= 0.1
    expect (@ship.dish.elevation - to_degrees(place.elevation)).abs() <= 0.1
  }

  ticks
}

fn Voyage.tick_with_azimuth(edit self, is_jammed: Bool) -> Command {
  sensors = @read_sensors()
  command = @driver.tick(sensors)
  @ship.advance(
    if is_jammed {
      Pose { ..command.motors, azimuth: sensors.dish.azimuth }
    } else {
      command.motors
    }
  )
  command
}

// The command takes 1.8 seconds to come back from 250 degrees.
test "a jammed dish that's parked where it stands only arrives once its command is back" {
  var voyage = Voyage.settled(flat_calm)
  voyage.driver.park(pose(250, 35))
  for _ in 0..5 * ticks_per_second { _ = voyage.tick_with_azimuth(is_jammed: true) }
  expect 175 <= voyage.ticks_to_stop_here(is_jammed: true) <= 200
}

test "a swinging dish that's parked where it stands stays there from the first report on" {
  var voyage = Voyage.settled(flat_calm)
  voyage.ship.conditions = each(
    flat_calm,
    Conditions { ..flat_calm, motor_response: 0.3 },
    Conditions { ..flat_calm, motor_speed: 30.0 },
  )

  voyage.driver.park(pose(250, 35))
  for _ in 0..ticks_per_second / 2 { _ = voyage.tick_parked() }
  expect voyage.ticks_to_stop_here(is_jammed: false) <= 200
}

test "a dish that jams in an unwind, and is parked where it stands, arrives a whole turn back" {
  var voyage = Voyage(Conditions { ..flat_calm, satellite_bearing: 170.0, turn_rate: -2.0 })
  voyage.sail_until(:unwinding, by_second: 60.0)
  voyage.ship.conditions.turn_rate = 0.0
  for _ in 0..10 * ticks_per_second { _ = voyage.tick_with_azimuth(is_jammed: true) }
  expect voyage.ship.dish.azimuth.is_near(268.0, 1.0)
  place = voyage.ship.dish.pose()
  voyage.driver.park(place)
  for _ in 0..60 * ticks_per_second {
    expect not voyage.tick_with_azimuth(is_jammed: true).has_arrived
  }

  voyage.expect_arrival(Pose { ..place, azimuth: place.azimuth - degrees(360) }, 5)
  expect voyage.ship.dish.azimuth.is_near(-92.0, 1.0)
}
