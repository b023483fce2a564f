import dish { Command, Driver, Settings, ticks_per_second }
import dish/simulator { Conditions, Ship }

pub data Voyage { ship: Ship, driver: Driver }

// The driver is told exactly where the satellite is.
pub fn Voyage.new(conditions: Conditions, seed: Int = 0) -> Voyage {
  ship = Ship(conditions, seed)
  Voyage { ship, driver: Driver(Settings {}, ship.satellite().pose()) }
}

// What happened during part of a voyage. Angles are in degrees.
pub data Leg { worst_error: F64 = 0.0, most_wound: F64 = 0.0 }

pub fn Voyage.sail(edit self, seconds: Int) -> Leg {
  var leg = Leg {}
  for _ in 0..seconds * ticks_per_second {
    command = @driver.tick(@ship.read_sensors())
    leg.worst_error = max(leg.worst_error, @ship.pointing_error())
    leg.most_wound = max(leg.most_wound, @ship.dish.azimuth.abs())
    @ship.advance(command)
  }

  leg
}
