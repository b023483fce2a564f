import dish { Driver, Settings, millidegrees }
import random
import dish/simulator { Conditions, Direction, Obstruction, Ship, Swing }
import ./helpers { Voyage, calm }

test "the scan homes in on a satellite that's half a beam away" {
  var voyage = Voyage(Conditions {}, too_high: each(-1.0, 1.0))
  expect voyage.sail(5).links == [:searching, :acquiring, :locked]
  leg = voyage.sail(20)
  expect leg.muted_ticks == 0 and leg.worst_error < 0.3
}

test "the gyros' bias is learned, so the link comes straight back after a minute of rain" {
  var voyage = Voyage(Conditions { gyro_bias: [0.08, -0.05, 0.08] })
  _ = voyage.sail(5)
  expect voyage.sail(120).muted_ticks == 0
  voyage.ship.conditions.rain_fade = 20.0
  expect voyage.sail(60).muted_ticks == 6000
  voyage.ship.conditions.rain_fade = 0.0
  expect voyage.sail(2).links.last() == :locked
}

test "light rain that comes on steadily doesn't cost the link" {
  var voyage = Voyage(Conditions {})
  _ = voyage.sail(5)
  for _ in 0..30 {
    voyage.ship.conditions.rain_fade += 0.2
    expect voyage.sail(1).muted_ticks == 0
  }
}

// Near the zenith, a roll swings the bearing faster than the motor can turn. `sail` checks the
// harm.
test "a dish that's falling behind overhead is muted before it's really off the satellite" {
  var voyage = Voyage(Conditions {
    satellite_bearing: each(60.0, 80.0, 100.0),
    satellite_elevation: each(74.0, 80.0),
    roll: Swing { degrees: 20.0, seconds: 12.0 },
  })

  // Each pass over the zenith costs half a turn and a new lock, which is up to half of the time.
  expect voyage.sail(300).muted_ticks < 20_000
}

// The azimuth motor is flat out for seconds on end, and has no speed to spare for the scan's
// circle. `sail` checks the harm.
test "a dish that's racing round the zenith doesn't lock beside the satellite" {
  var voyage = Voyage(Conditions {
    satellite_bearing: 140.0,
    satellite_elevation: 88.0,
    roll: Swing { degrees: 5.0, seconds: 20.0 },
  })

  expect voyage.sail(300).muted_ticks < 20_000
}

// The circle takes a swing of 14 degrees each way, which the azimuth motor can't make at its pace.
test "a satellite that's half a degree from the zenith of a calm ship is tracked" {
  var voyage = Voyage(Conditions { satellite_elevation: 89.5, roll: calm, pitch: calm })
  _ = voyage.sail(30)
  expect voyage.sail(120).muted_ticks < 600
}

test "one that's even closer takes longer to trust, but is reached within 5 minutes" {
  satellite_elevation = each(89.7, 89.8, 89.9)
  var voyage = Voyage(Conditions { satellite_elevation, roll: calm, pitch: calm })
  expect voyage.seconds_to_transmit() <= 300
}

test "sluggish motors, which trace a small circle late, still home in before transmitting" {
  var voyage = Voyage(Conditions { motor_response: 0.12, roll: calm, pitch: calm }, too_high: 1.0)
  _ = voyage.sail(10)
  expect voyage.sail(60).muted_ticks == 0
}

test "a dish that jams in a calm is muted before the satellite has crept away from it" {
  var voyage = Voyage(Conditions { roll: calm, pitch: calm, gyro_bias: [0.0; 3] })
  _ = voyage.sail(30)
  voyage.ship.conditions.motor_speed = 0.0
  for _ in 0..12 {
    voyage.ship.conditions.satellite_elevation += 0.1
    _ = voyage.sail(10)
  }

  voyage.ship.conditions.motor_speed = 100.0
  expect voyage.seconds_to_transmit() <= 10
}

// On each roll the satellite sinks further below the deck than the dish can tilt. `sail` checks the
// harm.
test "a dish that's held at its elevation stop is muted before it's really off the satellite" {
  var voyage = Voyage(Conditions {
    satellite_elevation: each(0.0, 2.0, 4.0),
    roll: Swing { degrees: 32.0, seconds: each(8.0, 14.0) },
  })

  expect voyage.sail(600).muted_ticks < 20_000
}

test "rough voyages do no harm, and end with a link" {
  seed = each(0..24)
  var rng = random.new(seed)
  conditions = Conditions {
    satellite_bearing: 360.0 * rng.float(),
    satellite_elevation: 10.0 + 50.0 * rng.float(),
    roll: Swing { degrees: 25.0 * rng.float(), seconds: 10.0 + 15.0 * rng.float() },
    gyro_bias: [0.04 * rng.normal(), 0.04 * rng.normal(), 0.04 * rng.normal()],
    signal_noise: 0.2 * rng.float(),
  }

  var voyage = Voyage(conditions, too_high: 3.0, seed: seed)
  _ = voyage.sail(60)
  voyage.ship.conditions.obstructions = [
    Obstruction { bearing: 180.0, width: 24.0, height: 55.0 },
    Obstruction { bearing: 360.0 * rng.float(), width: 3.0, height: 70.0 },
  ]

  for _ in 0..10 {
    voyage.ship.conditions.turn_rate = 3.0 * rng.float() - 1.0
    voyage.ship.conditions.rain_fade = if rng.chance(0.2) { 15.0 * rng.float() } else { 0.0 }
    _ = voyage.sail(30)
  }

  voyage.ship.conditions = conditions
  expect voyage.sail(60).links.last() == :locked
}

// These are the limits in README.md. `sail` checks the harm.
test "the link holds, and its estimate is safe, with any one part of the hardware at its worst" {
  hardware = each(
    Conditions { signal_noise: 0.3 },
    Conditions { motor_response: 0.3 },
    Conditions { gyro_bias: [0.085, -0.085, 0.085] },
  )

  var voyage = Voyage(
    Conditions {
      ..hardware,
      satellite_bearing: each(0.0, 70.0, 200.0),
      satellite_elevation: each(10.0, 55.0),
    },
    too_high: 1.0,
  )
  _ = voyage.sail(20)
  expect voyage.sail(120).muted_ticks < 120
}

test "other beams are found and tracked, within a quarter of their width" {
  width = each(800, 6000)
  var ship = Ship(Conditions { beam_width: F64(width) / 1000.0 })
  settings = Settings { beam_width: millidegrees(width), error_limit: millidegrees(width) / 2 }
  guess = Direction { ..ship.satellite(), azimuth: 90.0 + 2.0 * ship.conditions.beam_width }
  var driver = Driver(settings, guess.pose())
  while ship.seconds() < 60.0 {
    command = driver.tick(ship.read_sensors())
    ship.advance(command.motors)
    if ship.seconds() > 20.0 {
      expect command.may_transmit and ship.pointing_error() < ship.conditions.beam_width / 4.0
    }
  }
}
