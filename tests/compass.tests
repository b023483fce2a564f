import dish { Settings, ticks_per_second }
import math { tau }
import random
import dish/simulator { Conditions, Direction, Neighbour, Swing }
import ./helpers { Voyage, alone, calm, checked, crowd, degrees_between, flat_calm, stowed }

// The host calls `point_at` every half minute until there's a link, with a compass that shows one
// place in the sky. Rain hides ours for the first `rain_seconds` of that. This returns the seconds
// from its end until the ship transmits.
fn Voyage.seconds_by_compass(
  edit self,
  bearing: F64,
  elevation: F64,
  rain_seconds: Int = 0,
) -> Int {
  for seconds in 0..1200 + rain_seconds {
    @ship.conditions.rain_fade = if seconds < rain_seconds { 20.0 } else { 0.0 }
    if seconds % 30 == 0 and @driver.link is not :locked {
      @driver.point_at(@ship.direction_to(bearing, elevation).pose())
    }

    if @sail(1).muted_ticks < 100 { return seconds + 1 - rain_seconds }
  }

  panic("never found")
}

// Ours is this far across the sky from 90 degrees, 35 up, where the compass shows it.
fn off_by(degrees: F64, toward: F64, conditions: Conditions) -> Conditions {
  Conditions {
    ..conditions,
    satellite_bearing: 90.0 + degrees * toward.cos() / F64(35).to_radians().cos(),
    satellite_elevation: 35.0 + degrees * toward.sin(),
    modem_delay: 2.0,
  }
}

// Trying these four takes all of the time between two calls.
test "a compass that's up to 10 degrees out finds ours from among four neighbours" {
  sea = each(Conditions { neighbours: crowd }, Conditions { ..flat_calm, neighbours: crowd })
  var voyage = Voyage.checking(off_by(each(7.0, 10.0), tau * F64(each(0..8)) / 8.0, sea))
  voyage.ship.conditions.own_fade = 30.0
  for _ in 0..each(0, 5, 11) {
    voyage.driver.point_at(voyage.ship.direction_to(90.0, 35.0).pose())
    _ = voyage.sail(30)
  }

  voyage.ship.conditions.own_fade = 0.0
  expect voyage.seconds_by_compass(90.0, 35.0) <= 600
}

test "without neighbours, it finds ours before its second call" {
  var voyage = Voyage.checking(off_by(each(3.0, 9.0), tau * F64(each(0..8)) / 8.0, alone))
  expect voyage.seconds_by_compass(90.0, 35.0) <= 30
}

test "a new direction is looked at first, however far the search has got" {
  var voyage = Voyage.checking(Conditions {
    ..alone,
    satellite_bearing: 150.0,
    neighbours: [Neighbour { bearing: 93.7, elevation: 35.0 }],
  })

  _ = voyage.sail(each(1..40))
  voyage.driver.point_at(voyage.ship.satellite().pose())
  expect voyage.seconds_to_transmit() <= 5
}

test "a compass that's 8 degrees out finds a high satellite within 5 minutes" {
  (satellite_elevation, told) = each((80.0, 88.0), (82.0, 90.0))
  satellite_bearing = F64(45 * each(0..8))
  ours = Conditions { satellite_bearing, satellite_elevation }
  sea = each(
    Conditions { ..ours, roll: Swing { degrees: 1.0, seconds: 14.0 } },
    Conditions { ..ours, roll: calm, pitch: calm },
  )

  var voyage = Voyage(sea, too_high: told - satellite_elevation)
  voyage.sail_through_rain(300)
  expect voyage.seconds_by_compass(satellite_bearing, told) <= 300
}

test "a compass that's up to 10 degrees out finds ours in 5 minutes, at any elevation and in any sea" {
  set_time_limit(120s)
  seed = each(0..400)
  var rng = random.new(seed)
  (bearing, elevation) = (360.0 * rng.float(), 90.0 - 80.0 * rng.float().powi(5))
  conditions = Conditions {
    satellite_bearing: bearing,
    satellite_elevation: elevation,
    roll: Swing { degrees: 20.0 * rng.float().powi(4), seconds: 10.0 + 15.0 * rng.float() },
    pitch: if rng.chance(0.5) { calm } else { Conditions {}.pitch },
    gyro_bias: if rng.chance(0.3) { [0.0; 3] } else { Conditions {}.gyro_bias },
  }

  var voyage = Voyage(conditions, Settings { checks_network: rng.chance(0.5) }, seed: seed)
  voyage = voyage.with_satellite_moved(min(10.0, 5.0 + 10.0 * rng.float()), edit rng)
  expect voyage.seconds_by_compass(bearing, elevation, rain_seconds: rng.below(300)) <= 300
}

// The search is the same each time round, so such a call could come at that moment for ever.
test "a call that comes while the dish is homing in doesn't send a slow search back to its start" {
  satellite_bearing = each(0.0, 90.0, 187.0)
  conditions = Conditions { ..flat_calm, satellite_bearing, satellite_elevation: 79.0 }
  told = Direction { azimuth: satellite_bearing, elevation: 88.0 }
  var voyage = Voyage(conditions, each(Settings {}, checked), told: told)
  voyage.sail_until(:acquiring, by_second: 300.0)
  voyage.driver.point_at(told.pose())
  expect voyage.seconds_to_transmit() <= 15
}

// The driver is told a direction that's 9 degrees from ours, and searches until it hears that.
fn homing_in(satellite_elevation: F64, told: Direction, settings: Settings) -> Voyage {
  var voyage = Voyage(Conditions { ..flat_calm, satellite_elevation }, settings, told: told)
  voyage.sail_until(:acquiring, by_second: 300.0)
  voyage
}

// Rain hides ours, and the host gives a direction. This is the furthest that the dish gets from
// there, in the 2 seconds after its wait of 3.
fn Voyage.reach_after_call(edit self, told: Direction) -> F64 {
  @ship.conditions.rain_fade = 20.0
  @driver.point_at(told.pose())
  _ = @sail(3)
  var furthest = 0.0
  for _ in 0..2 * ticks_per_second {
    _ = @tick()
    furthest = max(furthest, degrees_between(@ship.dish, told))
  }

  furthest
}

const low = Direction { azimuth: 90.0, elevation: 35.0 }
const high = Direction { azimuth: 90.0, elevation: 88.0 }

test "a search that has stopped for a signal only keeps its place through a call with the check on" {
  var afresh = homing_in(44.0, low, Settings {}), kept = homing_in(44.0, low, checked)
  expect afresh.reach_after_call(low) < 5.0
  expect kept.reach_after_call(low) > 8.0
}

test "a search that the motors have held up keeps its place through a call, with the check off or on" {
  var voyage = homing_in(79.0, high, each(Settings {}, checked))
  expect voyage.reach_after_call(high) > 8.0
}

test "a lock makes a search forget its place" {
  var voyage = homing_in(79.0, high, each(Settings {}, checked))
  voyage.sail_until(:locked, by_second: 300.0)
  expect voyage.reach_after_call(high) < 3.0
}

test "a release makes a search forget its place" {
  var voyage = homing_in(79.0, high, each(Settings {}, checked))
  voyage.driver.park(stowed)
  _ = voyage.sail(5)
  voyage.driver.release()
  expect voyage.reach_after_call(high) < 3.0
}

test "after a call, a search that the motors have held up catches up before it goes back to the middle" {
  var voyage = Voyage(Conditions { ..flat_calm, satellite_elevation: 88.0 }, told: high)
  voyage.ship.conditions.rain_fade = 20.0
  _ = voyage.sail(30)
  voyage.driver.point_at(high.pose())
  var furthest = voyage.sail(6).worst_error
  while voyage.ship.pointing_error() > 1.0 {
    _ = voyage.tick()
    furthest = max(furthest, voyage.ship.pointing_error())
    expect voyage.ship.seconds() <= 30.0 + 55.0
  }

  expect voyage.ship.seconds() >= 30.0 + 45.0 and 12.0 <= furthest <= 14.0
}
