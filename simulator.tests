const dead_ahead = Pose { azimuth: 0, elevation: 0 }

test "a roll to starboard lifts a satellite that's on that side" {
  var ship = Ship(Conditions { pitch: Swing { degrees: 0.0, seconds: 1.0 } })
  for _ in 0..350 { ship.advance(dead_ahead) }
  expect ship.satellite().azimuth.is_near(90.0, 1e-6)
  expect ship.satellite().elevation.is_near(35.0 + 15.0, 1e-6)
  expect ship.pointing_error().is_near(90.0, 1e-6)
}

// A level ship, whose dish has just arrived at this bearing, 35 degrees up.
fn looking_at(bearing: F64, conditions: Conditions) -> Ship {
  level = Swing { degrees: 0.0, seconds: 1.0 }
  var ship = Ship(Conditions { ..conditions, roll: level, pitch: level, signal_noise: 0.0 })
  ship.dish = Direction { azimuth: bearing, elevation: 35.0 }
  ship
}

fn Ship.ticks_to_yes(edit self) -> Int? {
  for tick in 0..1000 {
    if @read_sensors().hears_network { return tick }
    @advance(@dish.pose())
  }

  none
}

const beside = Conditions {
  neighbours: [Neighbour { bearing: 100.0, elevation: 35.0, stronger_by: 3.0 }],
}

test "a neighbour is heard, and fades in rain or behind an obstruction, but isn't our network" {
  (conditions, low, high) = each(
    (beside, 1800, 1820),
    (Conditions { ..beside, own_fade: 30.0 }, 1800, 1820),
    (Conditions { ..beside, rain_fade: 30.0 }, 0, 50),
    (
      Conditions {
        ..beside,
        obstructions: [Obstruction { bearing: 100.0, width: 4.0, height: 60.0 }],
      },
      100,
      200,
    ),
  )

  var ship = looking_at(100.0, conditions)
  expect low <= ship.read_sensors().signal <= high
  expect ship.ticks_to_yes() is none
}

// At this elevation, a degree across the sky takes 1.22 degrees of bearing.
test "the modem says yes after its delay, within half a beam of ours and in clear view" {
  (bearing, conditions, ticks) = each<(F64, Conditions, Int?)>(
    (90.0, Conditions {}, 100),
    (91.2, Conditions { modem_delay: 3.0 }, 300),
    (90.0, Conditions { rain_fade: 5.0, modem_delay: 0.0 }, 0),
    (91.3, Conditions {}, none),
    (90.0, Conditions { rain_fade: 20.0 }, none),
    (90.0, Conditions { own_fade: 20.0 }, none),
  )

  var ship = looking_at(bearing, conditions)
  expect ship.ticks_to_yes() == ticks
}

test "a moment without our satellite starts the modem's delay again" {
  var ship = looking_at(90.0, Conditions {})
  _ = ship.ticks_to_yes()
  ship.conditions.own_fade = 20.0
  expect not ship.read_sensors().hears_network
  ship.conditions.own_fade = 0.0
  expect ship.ticks_to_yes() == 100
}
