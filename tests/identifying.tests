import dish { Driver, Link, Settings, Skyline, degrees }
import dish/simulator { Conditions }
import ./helpers { Voyage, alone, checked, flanked, flat_calm }

test "a signal is tracked, muted, until the modem's first yes, and is locked from that tick" {
  var voyage = Voyage.checking(Conditions { ..alone, modem_delay: 3.0 }), links = List<Link>()
  loop {
    sensors = voyage.read_sensors()
    command = voyage.driver.tick(sensors)
    voyage.ship.advance(command.motors)
    if links.last() != command.link { links.push(command.link) }
    expect command.may_transmit == sensors.hears_network and voyage.ship.seconds() < 10.0
    expect command.rejections == 0
    if command.may_transmit { break }
  }

  expect links == [:searching, :acquiring, :identifying, :locked]
}

test "a modem that restarts mutes the ship, and the lock is kept for its next yes" {
  var voyage = Voyage.checking(flanked)
  _ = voyage.sail(60)
  voyage.modem = false
  leg = voyage.sail(180)
  expect leg.links == [:locked] and leg.muted_ticks == 18_000 and leg.rejections == 0
  voyage.modem = none
  expect voyage.tick().may_transmit
}

test "after any loss of lock, the signal has to be confirmed again" {
  var voyage = Voyage.checking(alone)
  _ = voyage.sail(60)
  voyage.modem = false
  match each(0..3) {
    0 => voyage.sail_through_rain(1)
    1 => voyage.driver.point_at(voyage.ship.satellite().pose())

    // The signal holds, but the next fix is far out.
    else => {
      voyage.ship.conditions.satellite_elevation += 0.7
      expect voyage.sail(2).links == [:locked, :acquiring, :identifying]
    }
  }

  expect voyage.sail(3).links.last() == :identifying
  voyage.modem = true
  expect voyage.tick().link == :locked
}

test "a yes gives no lock in rain, with a stuck meter, or inside a permanent mark" {
  var voyage = Voyage.checking(alone)
  voyage.modem = true
  match each(0..3) {
    0 => voyage.ship.conditions.rain_fade = 20.0
    1 => voyage.meter = :stuck_at(1500)
    else => {
      var known = Skyline()
      known.block_permanently(degrees(50), degrees(130), degrees(70))
      voyage.driver = Driver(checked, voyage.ship.satellite().pose(), known)
    }
  }

  leg = voyage.sail(300)
  expect leg.muted_ticks == 30_000 and not leg.links.has(:locked)
}

// The cable is at 210 degrees, with traffic.
test "a signal that's being identified doesn't put off an unwind" {
  var voyage = Voyage.checking(Conditions { ..flat_calm, turn_rate: -3.0 })
  _ = voyage.sail(40)
  voyage.ship.conditions.turn_rate = 0.0
  voyage.modem = false
  voyage.driver.point_at(voyage.ship.satellite().pose())
  expect voyage.sail(2).links == [:searching, :acquiring, :identifying]
  expect voyage.tick().link == :unwinding
}
