// Each of these voyages has a mark for cargo, and nothing is really there.
import random
import dish/simulator { Conditions, Swing }
import ./helpers { Voyage, calm, checked, flat_calm, marked }

// The sectors meet at 75.94 degrees, so the scan's circle needs two of them.
test "at a berth, a mark for cargo that has gone doesn't hide ours from the network check" {
  var voyage =
    Voyage(Conditions { ..flat_calm, satellite_bearing: 76.0 }, checked, marked(40, 100, 55))
  expect voyage.seconds_to_transmit() <= 60
}

test "wherever ours is among the sectors, it's reached within a minute" {
  (satellite_elevation, below) = each((35.0, 55), (70.0, 85))
  satellite_bearing = F64(each(600..=800)) / 10.0
  conditions = Conditions { ..flat_calm, satellite_bearing, satellite_elevation }
  var voyage = Voyage(conditions, checked, marked(40, 100, i16(below)))
  expect voyage.seconds_to_transmit() <= 60
}

test "whatever the sea, the drift and the mark's height, ours is reached within a minute" {
  seed = each(0..500)
  var rng = random.new(seed)
  elevation = 5 + rng.below(81)
  conditions = Conditions {
    satellite_bearing: 60.0 + 20.0 * rng.float(),
    satellite_elevation: F64(elevation),
    roll: Swing { degrees: 15.0 * rng.float().powi(8), seconds: 14.0 },
    pitch: calm,
    gyro_bias: if rng.chance(0.5) { [0.0; 3] } else { Conditions {}.gyro_bias },
    modem_delay: 2.0 * rng.float(),
  }

  below = i16(elevation + 1 + rng.below(25))
  var voyage = Voyage(conditions, checked, marked(40, 100, below), seed: seed)
  expect voyage.seconds_to_transmit() <= 60
}
