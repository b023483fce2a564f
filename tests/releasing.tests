import dish { Settings, millidegrees, ticks_per_second }
import dish/simulator { Conditions, Direction, Neighbour }
import ./helpers { Voyage, alone, checked, flanked, flat_calm, pose, stowed }

test "a released dish is transmitting within 15 seconds, and parking blocks no bearing" {
  var voyage = each(Voyage.settled(alone), Voyage.settled(flanked, checked))
  for _ in 0..3 {
    voyage.driver.park(stowed)
    expect voyage.sail(120).links == [:parked] and voyage.blocked_bearings() == []
    voyage.driver.release()
    expect not voyage.tick().has_arrived and voyage.blocked_bearings() == []
    seconds = voyage.seconds_to_transmit()
    expect seconds < 15
    _ = voyage.sail(60 - seconds)
    expect voyage.blocked_bearings() == []
  }
}

test "a direction that's given while the dish is parked is where it goes on release" {
  var voyage = Voyage(alone, told: Direction { azimuth: -60.0, elevation: 35.0 })
  voyage.driver.park(stowed)
  _ = voyage.sail(60)
  before = voyage.tick()
  voyage.driver.point_at(voyage.ship.satellite().pose())
  for _ in 0..60 * ticks_per_second { expect voyage.tick() == before and before.link == :parked }
  voyage.driver.release()
  expect voyage.seconds_to_transmit() <= 15
}

test "releasing a dish that isn't parked does nothing, in rain and in an unwind too" {
  (sea, settings) = each((alone, Settings {}), (flanked, checked))
  var voyage = Voyage.settled(Conditions { ..sea, turn_rate: -1.0 }, settings)
  var twin = copy voyage
  for second in 0..180 {
    voyage.ship.conditions.rain_fade = if 20 <= second < 40 { 20.0 } else { 0.0 }
    twin.ship.conditions = voyage.ship.conditions
    voyage.driver.release()
    for _ in 0..ticks_per_second {
      command = voyage.tick()
      expect command == twin.tick() and not command.has_arrived
    }
  }
}

test "the gyros keep where ours is, however far the ship turns while the dish is parked" {
  var voyage = Voyage.settled(alone, each(Settings {}, checked))
  voyage.driver.park(pose(each(0, 200, -100), 20))
  voyage.ship.conditions.turn_rate = each(-3.0, 3.0)
  _ = voyage.sail(each(30, 60, 90, 250))
  voyage.ship.conditions.turn_rate = 0.0
  voyage.driver.release()
  expect voyage.seconds_to_transmit() <= 8
}

test "a released dish goes back the shorter way, unless the cable is worth unwinding there" {
  (bearing, end, is_unwound) = each((190.0, 190.0, false), (250.0, -110.0, true))
  var voyage = Voyage.settled(Conditions { ..flat_calm, satellite_bearing: bearing })
  for azimuth in [0, 170] {
    voyage.driver.park(pose(i16(azimuth), 10))
    _ = voyage.sail(3)
  }

  voyage.driver.release()
  leg = voyage.sail(6)
  expect leg.links.has(:unwinding) == is_unwound and leg.links.last() == :locked
  expect voyage.ship.dish.azimuth.is_near(end, 0.5)
}

test "an unwind that parking cut short is finished on release" {
  var voyage = Voyage.settled(Conditions { ..flat_calm, turn_rate: -2.0 })
  voyage.sail_until(:unwinding, by_second: 120.0)
  voyage.ship.conditions.turn_rate = 1.0
  voyage.driver.park(pose(200, 10))
  _ = voyage.sail(10)
  voyage.driver.release()
  expect voyage.sail(5).links == [:unwinding, :searching, :acquiring, :locked]
  expect voyage.ship.dish.azimuth < 0.0
}

test "the search starts afresh on release, however far it had got" {
  var voyage = Voyage(Conditions { ..flat_calm, gyro_noise: 0.0, rain_fade: 20.0 })
  _ = voyage.sail(each(5, 50, 400))
  voyage.driver.park(pose(90, 35))
  _ = voyage.sail(5)
  voyage.driver.release()
  expect voyage.sail(3).worst_error < 0.1
  expect 3.0 < voyage.sail(4).worst_error < 7.0
}

test "parking keeps the rejections, and their two minutes run on" {
  var voyage = Voyage.checking(alone)
  voyage.modem = false
  expect voyage.sail(8).rejections == 1
  voyage.modem = none
  voyage.driver.park(stowed)
  (seconds, is_tried_again) = each((30, false), (120, true))
  expect voyage.sail(seconds).rejections == 1
  voyage.driver.release()
  expect voyage.sail(15).links.has(:locked) == is_tried_again
}

test "a signal that was being identified is dropped uncounted, and identified anew on release" {
  var voyage = Voyage.checking(alone)
  voyage.modem = false
  expect voyage.sail(5).links.last() == :identifying
  voyage.driver.park(stowed)
  expect voyage.sail(10).rejections == 0
  voyage.driver.release()
  leg = voyage.sail(6)
  expect leg.links == [:searching, :acquiring, :identifying] and leg.rejections == 0
}

// The counters lag the command, so the dish is still far off when that has got back. The ship
// turns meanwhile, so that no later lock clears the bearings that ours passes through.
test "silence on the way back blocks no bearing, even if a motor is slow or jammed" {
  var voyage = Voyage.settled(flat_calm)
  motor_speed = each(0.0, 5.0)
  for _ in 0..3 {
    voyage.driver.park(stowed)
    _ = voyage.sail(5)
    voyage.ship.conditions.turn_rate = 1.0
    voyage.ship.conditions.motor_speed = motor_speed
    voyage.driver.release()
    expect voyage.sail(10).links == [:searching]
    voyage.ship.conditions.turn_rate = -10.0
    voyage.ship.conditions.motor_speed = 100.0
    voyage.driver.park(stowed)
    _ = voyage.sail(1)
    voyage.ship.conditions.turn_rate = 0.0
    voyage.driver.release()
    expect voyage.seconds_to_transmit() <= 15 and voyage.blocked_bearings() == []
  }
}

test "a slow dish goes all the way back, past a neighbour that it was parked at or has to cross" {
  sea = Conditions { ..flat_calm, neighbours: [Neighbour { bearing: 110.0, elevation: 35.0 }] }
  (max_step, motor_speed) = each((millidegrees(100), 100.0), (millidegrees(900), 10.0))
  var voyage = Voyage.settled(sea, Settings { max_step, checks_network: each(false, true) })
  voyage.driver.park(pose(each(110, 120), 35))
  _ = voyage.sail(5)
  voyage.ship.conditions.motor_speed = motor_speed
  voyage.driver.release()
  leg = voyage.sail(6)
  expect leg.links.last() == :locked and leg.rejections == 0 and voyage.ship.pointing_error() < 0.5
}

test "the search waits until the dish is back, however long that takes" {
  var voyage = Voyage.settled(Conditions { ..flat_calm, gyro_noise: 0.0 })
  voyage.driver.park(each(pose(0, 35), pose(90, 90)))
  _ = voyage.sail(5)
  voyage.ship.conditions.motor_speed = 0.0
  voyage.driver.release()
  _ = voyage.sail(100)
  voyage.ship.conditions.motor_speed = 100.0
  expect voyage.seconds_to_transmit() <= 2
}

test "a released dish searches even if ours is expected below its reach" {
  var voyage = Voyage.settled(Conditions { ..flat_calm, satellite_elevation: -20.0 })
  voyage.driver.park(stowed)
  voyage.driver.point_at(pose(90, -28))
  _ = voyage.sail(5)
  voyage.driver.release()
  expect voyage.seconds_to_transmit() <= 60
}
