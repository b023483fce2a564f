import dish { Skyline, degrees }
import dish/simulator { Conditions, Direction }
import ./helpers { Voyage, flat_calm }

fn surveyed(from: i16, to: i16, below: i16) -> Skyline {
  var known = Skyline()
  known.block_permanently(degrees(from), degrees(to), degrees(below))
  known
}

const mast = Direction { azimuth: 100.0, elevation: 35.0 }

test "the ship doesn't transmit at a surveyed mast that it hears while rain hides the satellite" {
  var voyage = Voyage.knowing(surveyed(95, 105, 60), Conditions { ..flat_calm, interference: mast })
  expect voyage.sail(60).links.last() == :locked
  voyage.ship.conditions.rain_fade = 20.0
  expect voyage.sail(180).muted_ticks == 18_000
  voyage.ship.conditions.rain_fade = 0.0
  expect voyage.seconds_to_transmit() <= 300
  expect voyage.driver.skyline.height_at(degrees(100)) == degrees(60)
}

const in_the_arc = Conditions { ..flat_calm, satellite_bearing: 60.0 }

test "a satellite that's in clear view inside a permanent arc is left until the ship turns" {
  var voyage = Voyage.knowing(surveyed(50, 70, 60), in_the_arc)
  expect not voyage.sail(600).links.has(:locked)
  expect voyage.driver.skyline.height_at(degrees(60)) == degrees(60)
  voyage.ship.conditions.turn_rate = -1.0
  _ = voyage.sail(30)
  voyage.ship.conditions.turn_rate = 0.0
  expect voyage.seconds_to_transmit() <= 300
}

test "the same arc is reopened in seconds if it isn't permanent" {
  var known = Skyline()
  known.block(degrees(50), degrees(70), degrees(60))
  var voyage = Voyage.knowing(known, in_the_arc)
  expect voyage.seconds_to_transmit() <= 10
}

test "what stands above a permanent height is reopened down to that height" {
  var known = surveyed(50, 70, 30)
  known.block(degrees(50), degrees(70), degrees(60))
  expect known.height_at(degrees(60)) == degrees(60)
  var voyage = Voyage.knowing(known, Conditions { ..in_the_arc, satellite_elevation: 40.0 })
  expect voyage.seconds_to_transmit() <= 10
  expect voyage.driver.skyline.height_at(degrees(60)) == degrees(30)
}

test "a signal from inside a permanent arc doesn't reopen what stands above it" {
  var known = surveyed(50, 70, 40)
  known.block(degrees(50), degrees(70), degrees(60))
  var voyage = Voyage.knowing(known, in_the_arc)
  expect not voyage.sail(120).links.has(:locked)
  expect voyage.driver.skyline.height_at(degrees(60)) == degrees(60)
}
