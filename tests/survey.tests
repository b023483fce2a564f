import dish { Skyline, degrees }
import dish/simulator { Conditions, Direction }
import ./helpers { Voyage, flat_calm }

fn surveyed(from: i16, to: i16, below: i16) -> Skyline {
  var known = Skyline()
  known.block(degrees(from), degrees(to), degrees(below))
  known
}

const mast = Direction { azimuth: 100.0, elevation: 35.0 }

test "the ship doesn't transmit at a surveyed mast that it hears while rain hides the satellite" {
  var voyage = Voyage.knowing(surveyed(95, 105, 60), Conditions { ..flat_calm, interference: mast })
  expect voyage.sail(60).links.last() == :locked
  voyage.ship.conditions.rain_fade = 20.0
  expect voyage.sail(180).muted_ticks == 18_000
  voyage.ship.conditions.rain_fade = 0.0
  expect voyage.seconds_to_transmit() <= 300
  expect voyage.driver.skyline.height_at(degrees(100)) == degrees(60)
}
