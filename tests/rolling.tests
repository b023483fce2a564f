import dish/simulator { Conditions, Swing }
import ./helpers { Voyage }

// The scan holds the dish this many degrees off the satellite on purpose.
const scan_radius = 0.125

test "the dish stays on the satellite through a 25 degree roll and a turn" {
  var voyage = Voyage(Conditions {
    satellite_bearing: each(0.0, 60.0, 180.0, 270.0),
    satellite_elevation: each(10.0, 50.0),
    roll: Swing { degrees: 25.0, seconds: 14.0 },
    turn_rate: 0.5,
    gyro_bias: [0.0; 3],
  })

  _ = voyage.sail(5)
  leg = voyage.sail(30)
  expect leg.muted_ticks == 0 and leg.worst_error < 0.25 + scan_radius
}

test "a ship that steams in circles never overwinds the cable" {
  var voyage = Voyage(Conditions { turn_rate: each(-6.0, 6.0), gyro_bias: [0.0; 3] })
  expect 265.0 < voyage.sail(150).most_wound <= 270.0
}
