// Times the driver alone, by replaying an hour of readings from a simulated voyage.
import dish { Driver, Sensors, Settings, ticks_per_second }
import dish/simulator { Conditions, Obstruction, Ship }

fn main() {
  funnel = Obstruction { bearing: 180.0, width: 20.0, height: 55.0 }
  var ship = Ship(Conditions { turn_rate: 0.5, obstructions: [funnel] })
  satellite = ship.satellite().pose()
  var driver = Driver(Settings {}, satellite), readings = List<Sensors>()
  for _ in 0..3600 * ticks_per_second {
    sensors = ship.read_sensors()
    readings.push(sensors)
    ship.advance(driver.tick(sensors).motors)
  }

  driver = Driver(Settings {}, satellite)
  var transmitting = 0
  start = Clock.monotonic()
  for sensors in readings { transmitting += Int(driver.tick(sensors).may_transmit) }
  nanoseconds = (Clock.monotonic() - start).micros() * 1000 / readings.size
  Console.print("{nanoseconds} ns a tick, transmitting in {transmitting} of {readings.size}")
}
