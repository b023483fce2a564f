// README.md allows the gyros to drift by 0.15 degrees a second. `sail` checks the harm.
import dish { ticks_per_second }
import dish/simulator { Conditions, Swing }
import ./helpers { Voyage, calm }

const drifting_in_pitch = Conditions { roll: calm, gyro_bias: [0.0, 0.15, 0.0] }

test "a drifting dish that's 2 degrees from the zenith transmits, and only on the satellite" {
  var voyage =
    Voyage(Conditions { ..drifting_in_pitch, satellite_bearing: 0.0, satellite_elevation: 88.0 })
  expect voyage.sail(120).muted_ticks <= 90 * ticks_per_second
}

test "a drifting dish that pitches through the zenith never transmits off the satellite" {
  var voyage = Voyage(Conditions {
    ..drifting_in_pitch,
    satellite_bearing: 270.0,
    satellite_elevation: 90.0,
    pitch: Swing { degrees: 1.0, seconds: 8.3 },
  })

  _ = voyage.sail(120)
}

fn Voyage.sail_into_rain(edit self, from_tick: Int, decibels_a_second: F64) {
  for tick in 0..15 * ticks_per_second {
    if tick >= from_tick {
      @ship.conditions.rain_fade += decibels_a_second / F64(ticks_per_second)
    }

    _ = @tick()
  }
}

test "a drifting dish is muted in time when rain deepens too fast for a fix" {
  var voyage = Voyage(Conditions { gyro_bias: [0.15, 0.0, 0.0] })
  voyage.sail_into_rain(2 * ticks_per_second, 1.5)
}
