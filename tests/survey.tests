import dish { degrees }
import random
import dish/simulator { Conditions, Direction, Swing }
import ./helpers { Voyage, flat_calm, marked, surveyed }

const mast = Direction { azimuth: 100.0, elevation: 35.0 }

test "the ship doesn't transmit at a surveyed mast that it hears while rain hides the satellite" {
  var voyage = Voyage(Conditions { ..flat_calm, interference: mast }, known: surveyed(95, 105, 60))
  expect voyage.sail(60).links.last() == :locked
  voyage.ship.conditions.rain_fade = 20.0
  expect voyage.sail(180).muted_ticks == 18_000
  voyage.ship.conditions.rain_fade = 0.0
  expect voyage.seconds_to_transmit() <= 300
  expect voyage.driver.skyline.height_at(degrees(100)) == degrees(60)
}

const in_the_arc = Conditions { ..flat_calm, satellite_bearing: 60.0 }

test "a satellite that's in clear view inside a permanent arc is left until the ship turns" {
  var voyage = Voyage(in_the_arc, known: surveyed(50, 70, 60))
  expect not voyage.sail(600).links.has(:locked)
  expect voyage.driver.skyline.height_at(degrees(60)) == degrees(60)
  voyage.ship.conditions.turn_rate = -1.0
  _ = voyage.sail(30)
  voyage.ship.conditions.turn_rate = 0.0
  expect voyage.seconds_to_transmit() <= 300
}

test "the same arc is reopened in seconds if it isn't permanent" {
  var voyage = Voyage(in_the_arc, known: marked(50, 70, 60))
  expect voyage.seconds_to_transmit() <= 10
}

test "what stands above a permanent height is reopened down to that height" {
  var known = surveyed(50, 70, 30)
  known.block(degrees(50), degrees(70), degrees(60))
  expect known.height_at(degrees(60)) == degrees(60)
  var voyage = Voyage(Conditions { ..in_the_arc, satellite_elevation: 40.0 }, known: known)
  expect voyage.seconds_to_transmit() <= 10
  expect voyage.driver.skyline.height_at(degrees(60)) == degrees(30)
}

test "a signal from inside a permanent arc doesn't reopen what stands above it" {
  var known = surveyed(50, 70, 40)
  known.block(degrees(50), degrees(70), degrees(60))
  var voyage = Voyage(in_the_arc, known: known)
  expect not voyage.sail(120).links.has(:locked)
  expect voyage.driver.skyline.height_at(degrees(60)) == degrees(60)
}

// The mark's first sector starts at 94.22 degrees. The satellite is heard from there, but a scan
// would circle into the mark.
test "a search that first hears the satellite at the edge of a permanent arc doesn't stay there" {
  var voyage =
    Voyage(Conditions { ..flat_calm, satellite_bearing: 93.0 }, known: surveyed(95, 105, 60))
  voyage.driver.point_at(Direction { azimuth: each(94.1, 94.15, 94.2), elevation: 35.0 }.pose())
  expect voyage.seconds_to_transmit() <= 10
}

// Just outside the sectors that are marked from 95 to 105 degrees, on either side or over the top.
fn beside_the_mast(gap: F64, edit rng: random.Rng) -> Direction {
  elevation = 10.0 + 45.0 * rng.float()
  across = gap / elevation.to_radians().cos()
  match rng.below(3) {
    0 => Direction { azimuth: 94.22 - across, elevation }
    1 => Direction { azimuth: 105.47 + across, elevation }
    else => Direction { azimuth: 96.0 + 8.0 * rng.float(), elevation: 60.0 + gap }
  }
}

test "whenever the sky clears, a satellite that's beside a noisy mast is back in 5 minutes" {
  set_time_limit(120s)
  var rng = random.new(each(0..4))
  for _ in 0..50 {
    satellite = beside_the_mast(0.5 + rng.float(), edit rng)
    conditions = Conditions {
      ..flat_calm,
      satellite_bearing: satellite.azimuth,
      satellite_elevation: satellite.elevation,
      interference: mast,
    }

    var voyage = Voyage(conditions, known: surveyed(95, 105, 60))
    off = if rng.chance(0.8) { 2.0 } else { 10.0 }
    guess = Direction {
      azimuth: satellite.azimuth + off * (2.0 * rng.float() - 1.0),
      elevation: satellite.elevation + off * (2.0 * rng.float() - 1.0),
    }

    voyage.driver.point_at(guess.pose())
    voyage.sail_through_rain(rng.below(200))
    expect voyage.seconds_to_transmit() <= 300
  }
}

// The source is a beam inside the mark, which is the margin that README.md asks for.
test "a rolling ship's search is back in time past a noisy mast, however long the rain lasts" {
  set_time_limit(120s)
  var rng = random.new(each(0..8))
  conditions = Conditions {
    satellite_bearing: 80.0 + 10.0 * rng.float(),
    roll: Swing { degrees: 10.0 * rng.float(), seconds: 14.0 },
    gyro_bias: [0.0; 3],
    interference: Direction { ..mast, azimuth: 97.5 },
  }

  var voyage = Voyage(conditions, known: surveyed(95, 105, 60))
  for _ in 0..10 {
    voyage.sail_through_rain(rng.below(200))
    var cleared = copy voyage
    cleared.ship.conditions.satellite_elevation -= 15.0 * rng.float()
    expect cleared.seconds_to_transmit() <= 300
  }

  expect voyage.driver.skyline.height_at(degrees(97)) == degrees(60)
}
