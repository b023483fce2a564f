import dish { Link, Settings, ticks_per_second }
import dish/simulator { Conditions, Direction }
import ./helpers { Voyage, alone, calm, checked, flanked, flat_calm, funnel, surveyed }

test "a signal is tracked, muted, until the modem's first yes, and is locked from that tick" {
  var voyage = Voyage.checking(Conditions { ..alone, modem_delay: 3.0 }), links = List<Link>()
  loop {
    sensors = voyage.read_sensors()
    command = voyage.driver.tick(sensors)
    voyage.ship.advance(command.motors)
    if links.last() != command.link { links.push(command.link) }
    expect command.may_transmit == sensors.hears_network and voyage.ship.seconds() < 10.0
    expect command.rejections == 0
    if command.may_transmit { break }
  }

  expect links == [:searching, :acquiring, :identifying, :locked]
}

test "a modem that restarts mutes the ship, and the lock is kept for its next yes" {
  var voyage = Voyage.checking(flanked)
  _ = voyage.sail(60)
  voyage.modem = false
  leg = voyage.sail(180)
  expect leg.links == [:locked] and leg.muted_ticks == 18_000 and leg.rejections == 0
  voyage.modem = none
  expect voyage.tick().may_transmit
}

fn Voyage.expect_muted_lock(edit self, ticks: Int) {
  for _ in 0..ticks {
    command = @tick()
    expect command.link == :locked and not command.may_transmit
  }
}

test "a lock ends on the tick that completes the set time of noes, and that's no rejection" {
  (settings, noes) = each(
    (checked, 30_000),
    (Settings { ..checked, restart_wait: 1000 }, 1000),
    (Settings { ..checked, restart_wait: 360_000 }, 360_000),
  )

  var voyage = Voyage.settled(alone, settings)
  voyage.modem = false
  voyage.expect_muted_lock(noes - 1)
  command = voyage.tick()
  expect command.link == :searching and command.rejections == 0
}

test "one yes starts the count of noes again" {
  var voyage = Voyage.settled(alone, checked)
  for _ in 0..2 {
    voyage.modem = false
    voyage.expect_muted_lock(240 * ticks_per_second)
    voyage.modem = true
    expect voyage.tick().may_transmit
  }
}

test "with the check off, no run of noes ends a lock" {
  var voyage = Voyage.settled(alone, each(Settings {}, Settings { restart_wait: 1000 }))
  voyage.modem = false
  expect voyage.sail(600).muted_ticks == 0
}

test "the link is back within 3 minutes of a long fault of the modem, and two block no bearing" {
  var voyage = Voyage.settled(each(alone, flat_calm), checked)
  seconds = each(310, 425, 600, 900)
  for _ in 0..2 {
    voyage.modem = false
    expect voyage.sail(seconds).rejections > 0
    voyage.modem = none
    expect voyage.seconds_to_transmit() <= 180
    expect voyage.blocked_bearings() == []
  }
}

// Each time that the rejection of ours runs out, the dish is away on its spiral and hears nothing.
test "long faults of the modem on a turning ship don't make a clear sky look blocked" {
  var voyage = Voyage.settled(each(alone, flat_calm), checked)
  rate = each(0.02, 0.05, 0.1, 0.2)
  for turn_rate in [rate, -rate, rate] {
    voyage.modem = false
    _ = voyage.sail(300)
    voyage.ship.conditions.turn_rate = turn_rate
    _ = voyage.sail(380)
    voyage.ship.conditions.turn_rate = 0.0
    voyage.modem = none
    expect voyage.blocked_bearings() == []
    expect voyage.seconds_to_transmit() <= 180
  }
}

test "once a lock that the noes ended is back, a funnel is learned as usual" {
  settings = Settings { ..checked, restart_wait: 10 * ticks_per_second }
  var voyage = Voyage.settled(Conditions { ..alone, obstructions: [funnel] }, settings)
  voyage.modem = false
  expect voyage.sail(11).links.has(:searching)
  voyage.modem = none
  _ = voyage.sail(60)
  voyage.weave_past_funnel()
  voyage.expect_funnel_learned()
}

test "after any loss of lock, the signal has to be confirmed again" {
  var voyage = Voyage.checking(alone)
  _ = voyage.sail(60)
  voyage.modem = false
  match each(0..3) {
    0 => voyage.sail_through_rain(1)
    1 => voyage.driver.point_at(voyage.ship.satellite().pose())

    // The signal holds, but the next fix is far out.
    else => {
      voyage.ship.conditions.satellite_elevation += 0.7
      expect voyage.sail(2).links == [:locked, :acquiring, :identifying]
    }
  }

  expect voyage.sail(3).links.last() == :identifying
  voyage.modem = true
  expect voyage.tick().link == :locked
}

test "a yes gives no lock in rain, with a stuck meter, or inside a permanent mark" {
  var voyage = each(
    Voyage.checking(Conditions { ..alone, rain_fade: 20.0 }),
    Voyage { ..Voyage.checking(alone), meter: :stuck_at(1500) },
    Voyage(alone, checked, surveyed(50, 130, 70)),
  )

  voyage.modem = true
  leg = voyage.sail(300)
  expect leg.muted_ticks == 30_000 and not leg.links.has(:locked)
}

// The cable is at 210 degrees, with traffic.
test "a signal that's being identified doesn't put off an unwind" {
  var voyage = Voyage.checking(Conditions { ..flat_calm, turn_rate: -3.0 })
  _ = voyage.sail(40)
  voyage.ship.conditions.turn_rate = 0.0
  voyage.modem = false
  voyage.driver.point_at(voyage.ship.satellite().pose())
  expect voyage.sail(2).links == [:searching, :acquiring, :identifying]
  expect voyage.tick().link == :unwinding
}

// The turn takes ours behind the source, which the dish then follows.
fn Voyage.seconds_after_passing_a_source(edit self, rain_fade: F64) -> Int {
  for (seconds, turn_rate, fade) in [(60, 0.0, 0.0), (400, 0.05, rain_fade), (3600, 0.0, 0.0)] {
    @ship.conditions.turn_rate = turn_rate
    @ship.conditions.rain_fade = fade
    for tick in 0..seconds * ticks_per_second {
      // As README.md says, the source can pull the dish half a beam off while the modem says yes.
      command = @driver.tick(@read_sensors())
      if command.may_transmit { expect @ship.pointing_error() <= 1.0 }
      @ship.advance(command.motors)
      if command.may_transmit and @ship.seconds() > 460.0 {
        expect @ship.pointing_error() <= 0.5
        return tick / ticks_per_second + 1
      }
    }
  }

  panic("never transmitted again")
}

test "a source on deck that carries off the lock doesn't keep the ship off the air" {
  source = Direction { azimuth: 80.0, elevation: 35.5 }
  conditions = Conditions { roll: calm, pitch: calm, interference: source }
  var voyage = Voyage(conditions, checked, seed: each(0..20))
  expect voyage.seconds_after_passing_a_source(each(0.0, 3.0)) <= 600
  expect voyage.sail(60).muted_ticks == 0
}
