import dish/simulator { Conditions, Obstruction, Swing }
import ./helpers { Voyage }

const no_bias = [0.0; 3]

// Turns until the satellite is behind the funnel, holds that course, and turns back.
fn after_the_funnel(minutes: Int) -> Voyage {
  var voyage = Voyage(Conditions {
    satellite_bearing: 150.0,
    roll: Swing { degrees: 5.0, seconds: 18.0 },
    obstructions: [Obstruction { bearing: 180.0, width: 30.0, height: 60.0 }],
  })

  for (rate, seconds) in [(0.0, 200), (-0.5, 60), (0.0, 60 * minutes), (0.5, 60)] {
    voyage.ship.conditions.turn_rate = rate
    _ = voyage.sail(seconds)
  }

  voyage.ship.conditions.turn_rate = 0.0
  voyage
}

test "the link comes back in time after a long spell behind the funnel" {
  (minutes, limit) = each((10, 300), (30, 900))
  var voyage = after_the_funnel(minutes)
  expect voyage.seconds_to_transmit() <= limit
}

test "after five minutes behind the funnel, the link is back by the end of the turn" {
  var voyage = after_the_funnel(5)
  expect voyage.sail(1).muted_ticks == 0
}

test "the link comes back in time after a downpour in which the satellite moved" {
  (minutes, higher, limit) = each((7, 10.0, 300), (20, 10.0, 300), (20, 25.0, 900), (7, 0.0, 10))
  var voyage = Voyage(Conditions { gyro_bias: no_bias })
  _ = voyage.sail(200)
  voyage.ship.conditions.satellite_elevation += higher
  voyage.sail_through_rain(60 * minutes)
  expect voyage.seconds_to_transmit() <= limit
}

test "a satellite that's 160 degrees round in bearing is found within two hours" {
  var voyage = Voyage(Conditions { gyro_bias: no_bias })
  voyage.ship.conditions.satellite_bearing += 160.0
  expect voyage.seconds_to_transmit() <= 7200
}
