// README.md allows the gyros to drift by 0.15 degrees a second. `sail` checks the harm.
import dish { ticks_per_second }
import random
import dish/simulator { Conditions, Swing }
import ./helpers { Voyage, calm }

const drifting_in_pitch = Conditions { roll: calm, gyro_bias: [0.0, 0.15, 0.0] }

test "a drifting dish that's 2 degrees from the zenith transmits, and only on the satellite" {
  var voyage =
    Voyage(Conditions { ..drifting_in_pitch, satellite_bearing: 0.0, satellite_elevation: 88.0 })
  expect voyage.sail(120).muted_ticks <= 90 * ticks_per_second
}

test "a drifting dish that pitches through the zenith never transmits off the satellite" {
  var voyage = Voyage(Conditions {
    ..drifting_in_pitch,
    satellite_bearing: 270.0,
    satellite_elevation: 90.0,
    pitch: Swing { degrees: 1.0, seconds: 8.3 },
  })

  _ = voyage.sail(120)
}

fn Voyage.sail_into_rain(edit self, from_tick: Int, decibels_a_second: F64) {
  for tick in 0..15 * ticks_per_second {
    if tick >= from_tick {
      @ship.conditions.rain_fade += decibels_a_second / F64(ticks_per_second)
    }

    _ = @tick()
  }
}

test "a drifting dish is muted in time when rain deepens too fast for a fix" {
  var voyage = Voyage(Conditions { gyro_bias: [0.15, 0.0, 0.0] })
  voyage.sail_into_rain(2 * ticks_per_second, 1.5)
}

// The roll, pitch and yaw gyros take turns to drift, each in both directions.
fn only_drift(which: Int) -> [F64; 3] {
  var gyro_bias = [0.0; 3]
  gyro_bias[which / 2] = if which % 2 == 0 { 0.15 } else { -0.15 }
  gyro_bias
}

// The ticks of transmitting in 2 minutes, added up over the bearings and the rolls.
fn ticks_transmitting(satellite_elevation: F64, gyro_bias: [F64; 3]) -> Int {
  var ticks = 0
  for bearing in 0..360 by 30 {
    for degrees in [0.0, 1.0, 15.0] {
      var voyage = Voyage(Conditions {
        satellite_bearing: F64(bearing),
        satellite_elevation,
        roll: Swing { degrees, seconds: 14.0 },
        gyro_bias,
      })

      ticks += 120 * ticks_per_second - voyage.sail(120).muted_ticks
    }
  }

  ticks
}

// The numbers are the ticks of transmitting with no allowance for late fixes.
test "up to 80 degrees, no gyro's drift does harm, and caution costs under 2% of the time" {
  set_time_limit(120s)
  (elevation, with_worst, with_usual) = each(
    (35.0, 2_553_997, 425_687),
    (60.0, 2_552_009, 425_524),
    (75.0, 2_538_966, 423_588),
    (80.0, 2_478_882, 413_572),
  )

  var ticks = 0
  for which in 0..6 { ticks += ticks_transmitting(elevation, only_drift(which)) }
  expect 100 * ticks >= 98 * with_worst
  expect 100 * ticks_transmitting(elevation, Conditions {}.gyro_bias) >= 98 * with_usual
}

test "nearer the zenith, no gyro's drift does harm, and the ship still transmits" {
  expect ticks_transmitting(each(85.0, 88.0, 90.0), only_drift(each(0..6))) > 0
}

// A start is the worst time, since the driver has yet to learn the drift.
test "whatever the sea and however high the satellite, a drifting start does no harm" {
  seed = each(0..1000)
  var rng = random.new(seed)
  conditions = Conditions {
    satellite_bearing: 360.0 * rng.float(),
    satellite_elevation: 90.0 - 80.0 * rng.float().powi(6),
    roll: Swing { degrees: 25.0 * rng.float().powi(4), seconds: 10.0 + 15.0 * rng.float() },
    pitch: Swing { degrees: 4.0 * rng.float(), seconds: 6.0 + 5.0 * rng.float() },
    gyro_bias: only_drift(rng.below(6)),
  }

  var voyage = Voyage(conditions, seed: seed)
  _ = voyage.sail(30)
}

// Here every fix waits for the motors, and the driver comes to take that for the usual pace.
test "a drifting dish that lingers near the zenith of a calm ship does no harm" {
  var voyage = Voyage(Conditions {
    satellite_bearing: each(0.0, 45.0, 200.0),
    satellite_elevation: each(89.0, 89.3, 89.5, 89.7, 89.9),
    roll: calm,
    pitch: each(calm, Swing { degrees: 0.2, seconds: 8.3 }),
    gyro_bias: only_drift(each(0..6)),
  })

  _ = voyage.sail(120)
}

test "whichever gyro drifts, and whenever quick rain sets in, it does no harm" {
  var voyage = Voyage(Conditions { gyro_bias: only_drift(each(0..6)) })
  voyage.sail_into_rain(200 + 4 * each(0..16), each(1.5, 3.0))
}

// One fix is thrown away, which isn't yet a reason for caution.
test "a sudden light shower doesn't mute the ship" {
  var voyage = Voyage(Conditions { gyro_bias: [0.0; 3] })
  _ = voyage.sail(30)
  for _ in 0..4 * each(0..16) { _ = voyage.tick() }
  voyage.ship.conditions.rain_fade = 3.0
  expect voyage.sail(10).muted_ticks == 0
}
