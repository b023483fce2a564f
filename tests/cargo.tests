// Each of these voyages has a mark for cargo, and nothing is really there.
import dish { Driver, Skyline, degrees }
import dish/simulator { Conditions, Ship }
import ./helpers { Voyage, checked, flat_calm }

// The sectors meet at 75.94 degrees, so the scan's circle needs two of them.
test "at a berth, a mark for cargo that has gone doesn't hide ours from the network check" {
  var known = Skyline()
  known.block(degrees(40), degrees(100), degrees(55))
  ship = Ship(Conditions { ..flat_calm, satellite_bearing: 76.0 })
  var voyage = Voyage { ship, driver: Driver(checked, ship.satellite().pose(), known) }
  expect voyage.seconds_to_transmit() <= 60
}
