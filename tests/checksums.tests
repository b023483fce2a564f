// Two whole voyages are pinned, so that a change in how the dish is steered can't go unnoticed.
import dish { Driver, Sensors, Settings, ticks_per_second }
import dish/simulator { Conditions, Direction, Neighbour, Obstruction, Ship }

// The checksums in a voyage with a search, a funnel, a squall, a new direction and an unwind: one
// of the motors and the link, and one of the whole command. `modem` is what the modem always says,
// if it doesn't tell the truth.
fn checksums_of_voyage(settings: Settings, neighbours: [Neighbour], modem: Bool?) -> (Int, Int) {
  var ship = Ship(Conditions {
    satellite_bearing: 150.0,
    obstructions: [Obstruction { bearing: 180.0, width: 20.0, height: 55.0 }],
    neighbours: copy neighbours,
  })

  var driver = Driver(settings, Direction { azimuth: 145.0, elevation: 41.0 }.pose())
  var steering = 0, whole = 0
  for (seconds, turn_rate, rain_fade) in [
    (90, 0.0, 0.0),
    (110, -0.5, 0.0),
    (110, 0.5, 0.0),
    (40, 0.0, 20.0),
    (20, 0.0, 20.0),
    (300, -0.5, 0.0),
  ] {
    if ship.conditions.rain_fade > 0.0 { driver.point_at(ship.satellite().pose()) }
    ship.conditions.turn_rate = turn_rate
    ship.conditions.rain_fade = rain_fade
    for _ in 0..seconds * ticks_per_second {
      real = ship.read_sensors()
      command = driver.tick(Sensors { ..real, hears_network: modem else real.hears_network })
      ship.advance(command.motors)
      for part in [command.motors.azimuth, command.motors.elevation, Int(command.link)] {
        steering = with_part(steering, part)
        whole = with_part(whole, part)
      }

      whole = with_part(whole, Int(command.may_transmit))
    }
  }

  (steering, whole)
}

fn with_part(checksum: Int, part: Int) -> Int { (checksum * 31 + part).floor_mod(1_000_000_007) }

test "with the check off, a voyage has its pinned commands, whatever the modem says" {
  expect checksums_of_voyage(Settings {}, [], each(false, true)) == (343_576_073, 430_420_773)
}

test "with the check on, a voyage among neighbours has its pinned commands" {
  neighbours = [146.3, 153.7].map(bearing => Neighbour { bearing, elevation: 35.0 })
  expect checksums_of_voyage(Settings { checks_network: true }, neighbours, none)
    == (46_937_571, 354_418_810)
}
