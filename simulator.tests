const parked = Pose { azimuth: 0, elevation: 0 }

test "a roll to starboard lifts a satellite that's on that side" {
  var ship = Ship(Conditions { pitch: Swing { degrees: 0.0, seconds: 1.0 } })
  for _ in 0..350 { ship.advance(parked) }
  expect ship.satellite().azimuth.is_near(90.0, 1e-6)
  expect ship.satellite().elevation.is_near(35.0 + 15.0, 1e-6)
  expect ship.pointing_error().is_near(90.0, 1e-6)
}
