import dish { Driver, Settings, millidegrees }
import math { tau }
import random
import dish/simulator { Conditions, Direction, Neighbour, Obstruction, Ship, Swing }
import ./helpers { Voyage, checked, degrees_between, marked }

const no_bias = [0.0; 3]

// Turns until the satellite is behind the funnel, holds that course, and turns back.
fn after_the_funnel(minutes: Int) -> Voyage {
  var voyage = Voyage(Conditions {
    satellite_bearing: 150.0,
    roll: Swing { degrees: 5.0, seconds: 18.0 },
    obstructions: [Obstruction { bearing: 180.0, width: 30.0, height: 60.0 }],
  })

  for (rate, seconds) in [(0.0, 200), (-0.5, 60), (0.0, 60 * minutes), (0.5, 60)] {
    voyage.ship.conditions.turn_rate = rate
    _ = voyage.sail(seconds)
  }

  voyage.ship.conditions.turn_rate = 0.0
  voyage
}

test "the link comes back in time after a long spell behind the funnel" {
  (minutes, limit) = each((10, 300), (30, 900))
  var voyage = after_the_funnel(minutes)
  expect voyage.seconds_to_transmit() <= limit
}

test "after five minutes behind the funnel, the link is back by the end of the turn" {
  var voyage = after_the_funnel(5)
  expect voyage.sail(1).muted_ticks == 0
}

test "the link comes back in time after a downpour in which the satellite moved" {
  (minutes, higher, limit) = each((7, 10.0, 300), (20, 10.0, 300), (20, 25.0, 900), (7, 0.0, 10))
  var voyage = Voyage(Conditions { gyro_bias: no_bias })
  _ = voyage.sail(200)
  voyage.ship.conditions.satellite_elevation += higher
  voyage.sail_through_rain(60 * minutes)
  expect voyage.seconds_to_transmit() <= limit
}

test "a satellite that's 160 degrees round in bearing is found within two hours" {
  var voyage = Voyage(Conditions { gyro_bias: no_bias })
  voyage.ship.conditions.satellite_bearing += 160.0
  expect voyage.seconds_to_transmit() <= 7200
}

// A ship that starts out in the rain. Its gyros have no bias and the driver can learn none, so the
// driver goes on expecting the satellite just where it is.
fn any_voyage(edit rng: random.Rng, settings: Settings = Settings {}) -> Voyage {
  conditions = Conditions {
    satellite_bearing: 360.0 * rng.float(),
    satellite_elevation: 5.0 + 75.0 * rng.float(),
    roll: Swing { degrees: 25.0 * rng.float(), seconds: 10.0 + 15.0 * rng.float() },
    turn_rate: if rng.chance(0.3) { rng.float() - 0.5 } else { 0.0 },
    gyro_bias: no_bias,
  }

  Voyage(conditions, settings)
}

// The sky clears at moments from the first seconds of one outage to its third hour, and a copy of
// the voyage sails on from each.
test "whenever the sky clears, a satellite within 15 or 30 degrees is back in 5 or 15 minutes" {
  set_time_limit(120s)
  var rng = random.new(each(0..12))
  var voyage = any_voyage(edit rng)
  for moment in 1..=25 {
    voyage.sail_through_rain(rng.below(50 * moment))
    for (degrees, limit) in [
      (15.0 * rng.float(), 300),
      (15.0, 300),
      (30.0 * rng.float(), 900),
      (30.0, 900),
    ] {
      var cleared = voyage.with_satellite_moved(degrees, edit rng)
      expect cleared.seconds_to_transmit() <= limit
    }
  }
}

test "whenever the sky clears, a satellite anywhere in reach is back in two hours" {
  set_time_limit(120s)
  var rng = random.new(each(0..8))
  var voyage = any_voyage(edit rng)
  farthest = 179.0 - voyage.ship.conditions.satellite_elevation - voyage.lowest_in_reach().abs()
  for degrees in [31.0, 60.0, 30.0 + (farthest - 30.0) * rng.float(), farthest] {
    voyage.sail_through_rain(rng.below(4000))
    var cleared = voyage.with_satellite_moved(degrees, edit rng)
    expect cleared.seconds_to_transmit() <= 7200
  }
}

test "gyros that go on drifting don't carry a near satellite away from the search" {
  set_time_limit(120s)
  (degrees, limit) = each((15.0, 300), (30.0, 900))
  var rng = random.new(0), voyage = Voyage(Conditions { gyro_bias: no_bias })
  for _ in 0..60 {
    voyage.sail_through_rain(rng.below(60))
    var cleared = voyage.with_satellite_moved(degrees, edit rng)
    cleared.ship.conditions.gyro_bias = Conditions {}.gyro_bias
    expect cleared.seconds_to_transmit() <= limit
  }
}

test "whenever the sky clears, a satellite that's where it's expected is back in seconds" {
  var voyage = Voyage(Conditions { satellite_elevation: each(35.0, 70.0), gyro_bias: no_bias })
  var waits = List<Int>()
  for _ in 0..300 {
    voyage.sail_through_rain(13)
    var cleared = copy voyage
    waits.push(cleared.seconds_to_transmit())
  }

  expect F64(waits.sum()) / F64(waits.size) <= 7.5
  expect waits.all(wait => wait <= 23)
}

// At this moment the spiral is behind the zenith, and the roll keeps changing which way round is
// shorter from the line of sight.
test "the roll doesn't keep the dish swinging to and fro on its way to the spiral" {
  var voyage = Voyage(Conditions { satellite_elevation: 70.0, gyro_bias: no_bias })
  voyage.sail_through_rain(5107)
  expect voyage.seconds_to_transmit() <= 23
}

test "no sea keeps the dish away from the middle of its search for long" {
  set_time_limit(120s)
  var ship = Ship(Conditions {
    satellite_bearing: each(0.0, 90.0, 180.0),
    satellite_elevation: each(35.0, 70.0, 82.0),
    roll: each(Swing { degrees: 0.0, seconds: 14.0 }, Swing { degrees: 20.0, seconds: 8.0 }),
    gyro_bias: no_bias,
    rain_fade: 20.0,
  })

  var driver = Driver(Settings {}, ship.satellite().pose()), last_visit = 0.0
  while ship.seconds() < 7200.0 {
    ship.advance(driver.tick(ship.read_sensors()).motors)
    if ship.pointing_error() < 1.0 { last_visit = ship.seconds() }
    expect ship.seconds() - last_visit <= 23.0
  }
}

// Overhead, every loop of the spiral takes a turn of the azimuth motor and a swing back. Within
// 5 degrees of the zenith, that stretches the 5 minutes to 6, as README.md says.
test "a satellite that's expected overhead is back in time, or at the zenith up to a minute late" {
  set_time_limit(120s)
  (elevation, near_limit) = each((85.0, 300), (90.0, 360))
  (degrees, limit, moments) = each((15.0, near_limit, 40), (30.0, 900, 20), (110.0, 7200, 2))
  var rng = random.new(0)
  var voyage = Voyage(Conditions {
    satellite_elevation: elevation,
    roll: Swing { degrees: each(0.0, 1.0), seconds: 14.0 },
    gyro_bias: no_bias,
  })

  for _ in 0..moments {
    voyage.sail_through_rain(rng.below(8000 / moments))
    var cleared = voyage.with_satellite_moved(degrees, edit rng)
    expect cleared.seconds_to_transmit() <= limit
  }
}

test "a satellite that's wrongly expected behind a known funnel is found soon after the wait" {
  conditions = Conditions {
    satellite_bearing: 165.0,
    roll: Swing { degrees: 1.0, seconds: 18.0 },
    gyro_bias: no_bias,
    obstructions: [Obstruction { bearing: 180.0, width: 16.0, height: 60.0 }],
  }

  var voyage = Voyage(conditions, known: marked(172, 188, 60))
  _ = voyage.sail(60)
  voyage.ship.conditions.turn_rate = -3.0
  expect voyage.sail(5).links.last() == :blocked
  voyage.ship.conditions.turn_rate = 0.0
  _ = voyage.sail(60)

  // At this elevation, that's 14.7 degrees across the sky.
  voyage.ship.conditions.satellite_bearing += each(-18.0, 18.0)
  expect voyage.seconds_to_transmit() <= 300
}

test "other beams and slower motors also look again for a satellite that was hidden" {
  set_time_limit(120s)
  (width, step, limit) =
    each((800, 900, 900), (6000, 900, 300), (15_000, 900, 300), (2000, 100, 1800))
  var ship = Ship(Conditions { beam_width: F64(width) / 1000.0, gyro_bias: no_bias })
  settings = Settings {
    beam_width: millidegrees(width),
    max_step: millidegrees(step),
    error_limit: millidegrees(width) / 2,
  }

  var driver = Driver(settings, ship.satellite().pose())
  ship.conditions.satellite_elevation -= 25.0
  while driver.link is not :locked {
    ship.conditions.rain_fade = if ship.seconds() < 3600.0 { 20.0 } else { 0.0 }
    ship.advance(driver.tick(ship.read_sensors()).motors)
    expect ship.seconds() <= F64(3600 + limit)
  }
}

fn any_checked_voyage(edit rng: random.Rng) -> Voyage {
  var voyage = any_voyage(edit rng, checked)
  voyage.ship.conditions.modem_delay = 2.0
  voyage
}

test "with the network check on and no neighbours, the times only grow by the modem's delay" {
  set_time_limit(120s)
  var rng = random.new(each(0..4))
  var voyage = any_checked_voyage(edit rng)
  for moment in 1..=15 {
    voyage.sail_through_rain(rng.below(30 * moment))
    for (degrees, limit) in [(0.0, 23), (15.0 * rng.float(), 300), (15.0, 300), (30.0, 900)] {
      var cleared = voyage.with_satellite_moved(degrees, edit rng)
      expect cleared.seconds_to_transmit() <= limit + 2
    }
  }
}

fn are_well_apart(a: Neighbour, b: Neighbour) -> Bool {
  from = Direction { azimuth: a.bearing, elevation: a.elevation }
  degrees_between(from, Direction { azimuth: b.bearing, elevation: b.elevation }) >= 3.0
}

// Four neighbours, each 3 to 4 degrees from ours and 3 or more from the others. Half of them are as
// strong as README.md allows.
fn Voyage.add_neighbours(edit self, edit rng: random.Rng) {
  while @ship.conditions.neighbours.size < 4 {
    place = @with_satellite_moved(3.0 + rng.float().powi(3), edit rng).ship.conditions
    drawn = Neighbour {
      bearing: place.satellite_bearing,
      elevation: place.satellite_elevation,
      stronger_by: min(3.0, 12.0 * rng.float() - 3.0),
    }

    if @ship.conditions.neighbours.all(other => are_well_apart(drawn, other)) {
      @ship.conditions.neighbours.push(drawn)
    } else {
      @ship.conditions.neighbours.clear()
    }
  }
}

// Rain hides every satellite, and then the neighbours are heard for a while before ours is.
test "among four neighbours, ours is back in a minute where it's expected, or in twice the usual time" {
  set_time_limit(120s)
  var rng = random.new(each(0..8))
  var voyage = any_checked_voyage(edit rng)
  for moment in 1..=8 {
    voyage.sail_through_rain(rng.below(50 * moment))
    for (degrees, limit) in [(0.0, 60), (15.0 * rng.float(), 600), (15.0, 600), (30.0, 1800)] {
      var cleared = voyage.with_satellite_moved(degrees, edit rng)
      cleared.add_neighbours(edit rng)
      cleared.ship.conditions.own_fade = 30.0
      _ = cleared.sail(if rng.chance(0.5) { rng.below(300) } else { 0 })
      cleared.ship.conditions.own_fade = 0.0
      expect cleared.seconds_to_transmit() <= limit
    }
  }
}

test "with four neighbours where ours is expected, it's found anywhere else in four hours" {
  set_time_limit(120s)
  var rng = random.new(each(0..4))
  var voyage = any_checked_voyage(edit rng)
  voyage.add_neighbours(edit rng)
  var moved = voyage.with_satellite_moved(40.0 + 50.0 * rng.float(), edit rng)
  while moved.driver.link is not :locked {
    _ = moved.tick()
    expect moved.ship.seconds() <= 4.0 * 3600.0
  }
}
