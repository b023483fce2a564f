fn pose(azimuth: i16, elevation: i16) -> Pose {
  Pose { azimuth: degrees(azimuth), elevation: degrees(elevation) }
}

test "the motors set out from where they're parked, at full speed" {
  var driver = Driver(Settings { max_step: 1000 }, pose(90, 40))
  command = driver.tick(Sensors { gyros: Gyros {}, dish: Pose { azimuth: -5000, elevation: 300 } })
  expect command.motors == Pose { azimuth: -4000, elevation: 1300 }
}

test "a dish that's found past its limit is brought back inside it" {
  var driver = Driver(Settings { max_step: 1000 }, pose(0, 0))
  command = driver.tick(Sensors { gyros: Gyros {}, dish: pose(400, 0) })
  expect command.motors.azimuth == degrees(270) - 1000
}

test "no settings or readings panic the driver, or pass the cable's limit" (
  settings: Settings,
  satellite: Pose,
  readings: List<(Sensors, u8)>,
) {
  var driver = Driver(settings, satellite)
  for (sensors, repeats) in readings {
    for _ in 0..=repeats {
      expect driver.tick(sensors).motors.azimuth.abs() <= settings.cable_limit
    }
  }
}
