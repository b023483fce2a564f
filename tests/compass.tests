import dish { Settings }
import math { tau }
import random
import dish/simulator { Conditions, Direction, Neighbour, Swing }
import ./helpers { Voyage, alone, calm, checked, crowd, flat_calm }

// The host calls `point_at` every half minute until there's a link, with a compass that shows one
// place in the sky. Rain hides ours for the first `rain_seconds` of that. This returns the seconds
// from its end until the ship transmits.
fn Voyage.seconds_by_compass(
  edit self,
  bearing: F64,
  elevation: F64,
  rain_seconds: Int = 0,
) -> Int {
  for seconds in 0..1200 + rain_seconds {
    @ship.conditions.rain_fade = if seconds < rain_seconds { 20.0 } else { 0.0 }
    if seconds % 30 == 0 and @driver.link is not :locked {
      @driver.point_at(@ship.direction_to(bearing, elevation).pose())
    }

    if @sail(1).muted_ticks < 100 { return seconds + 1 - rain_seconds }
  }

  panic("never found")
}

// Ours is this far across the sky from 90 degrees, 35 up, where the compass shows it.
fn off_by(degrees: F64, toward: F64, conditions: Conditions) -> Conditions {
  Conditions {
    ..conditions,
    satellite_bearing: 90.0 + degrees * toward.cos() / F64(35).to_radians().cos(),
    satellite_elevation: 35.0 + degrees * toward.sin(),
    modem_delay: 2.0,
  }
}

// Trying these four takes all of the time between two calls.
test "a compass that's up to 10 degrees out finds ours from among four neighbours" {
  sea = each(Conditions { neighbours: crowd }, Conditions { ..flat_calm, neighbours: crowd })
  var voyage = Voyage.checking(off_by(each(7.0, 10.0), tau * F64(each(0..8)) / 8.0, sea))
  voyage.ship.conditions.own_fade = 30.0
  for _ in 0..each(0, 5, 11) {
    voyage.driver.point_at(voyage.ship.direction_to(90.0, 35.0).pose())
    _ = voyage.sail(30)
  }

  voyage.ship.conditions.own_fade = 0.0
  expect voyage.seconds_by_compass(90.0, 35.0) <= 600
}

test "without neighbours, it finds ours before its second call" {
  var voyage = Voyage.checking(off_by(each(3.0, 9.0), tau * F64(each(0..8)) / 8.0, alone))
  expect voyage.seconds_by_compass(90.0, 35.0) <= 30
}

test "a new direction is looked at first, however far the search has got" {
  var voyage = Voyage.checking(Conditions {
    ..alone,
    satellite_bearing: 150.0,
    neighbours: [Neighbour { bearing: 93.7, elevation: 35.0 }],
  })

  _ = voyage.sail(each(1..40))
  voyage.driver.point_at(voyage.ship.satellite().pose())
  expect voyage.seconds_to_transmit() <= 5
}

test "a compass that's 8 degrees out finds a high satellite within 5 minutes" {
  (satellite_elevation, told) = each((80.0, 88.0), (82.0, 90.0))
  satellite_bearing = F64(45 * each(0..8))
  ours = Conditions { satellite_bearing, satellite_elevation }
  sea = each(
    Conditions { ..ours, roll: Swing { degrees: 1.0, seconds: 14.0 } },
    Conditions { ..ours, roll: calm, pitch: calm },
  )

  var voyage = Voyage(sea, too_high: told - satellite_elevation)
  voyage.sail_through_rain(300)
  expect voyage.seconds_by_compass(satellite_bearing, told) <= 300
}

test "a compass that's up to 10 degrees out finds ours in 5 minutes, at any elevation and in any sea" {
  set_time_limit(120s)
  seed = each(0..400)
  var rng = random.new(seed)
  (bearing, elevation) = (360.0 * rng.float(), 90.0 - 80.0 * rng.float().powi(5))
  conditions = Conditions {
    satellite_bearing: bearing,
    satellite_elevation: elevation,
    roll: Swing { degrees: 20.0 * rng.float().powi(4), seconds: 10.0 + 15.0 * rng.float() },
    pitch: if rng.chance(0.5) { calm } else { Conditions {}.pitch },
    gyro_bias: if rng.chance(0.3) { [0.0; 3] } else { Conditions {}.gyro_bias },
  }

  var voyage = Voyage(conditions, Settings { checks_network: rng.chance(0.5) }, seed: seed)
  voyage = voyage.with_satellite_moved(min(10.0, 5.0 + 10.0 * rng.float()), edit rng)
  expect voyage.seconds_by_compass(bearing, elevation, rain_seconds: rng.below(300)) <= 300
}

// The search is the same each time round, so such a call could come at that moment for ever.
test "a call that comes while the dish is homing in doesn't send a slow search back to its start" {
  satellite_bearing = each(0.0, 90.0, 187.0)
  conditions = Conditions { ..flat_calm, satellite_bearing, satellite_elevation: 79.0 }
  told = Direction { azimuth: satellite_bearing, elevation: 88.0 }
  var voyage = Voyage(conditions, each(Settings {}, checked), told: told)
  voyage.sail_until(:acquiring, by_second: 300.0)
  voyage.driver.point_at(told.pose())
  expect voyage.seconds_to_transmit() <= 15
}
