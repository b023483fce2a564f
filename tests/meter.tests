import dish { Skyline, degrees }
import dish/simulator { Conditions }
import ./helpers { Voyage, flat_calm }

test "a meter that sticks under lock mutes the ship, and the link comes back when it's mended" {
  var voyage = Voyage(flat_calm)
  expect voyage.sail(60).links.last() == :locked
  voyage.meter = :stuck_at(1500)
  expect voyage.sail(1).muted_ticks == 51
  leg = voyage.sail(599)
  expect leg.muted_ticks == 59_900 and not leg.links.has(:locked)
  voyage.meter = :working
  expect voyage.seconds_to_transmit() <= 300
}

fn heights(skyline: Skyline) -> List<Int?> {
  List.filled_by(360, bearing => skyline.height_at(degrees(i16(bearing))))
}

test "a new driver with a stuck meter never transmits, and leaves the skyline as it was" {
  var known = Skyline()
  known.block(degrees(50), degrees(70), degrees(60))
  var voyage =
    Voyage.knowing(known, Conditions { ..flat_calm, satellite_bearing: each(60.0, 100.0) })
  voyage.meter = :stuck_at(1500)
  expect voyage.sail(600).muted_ticks == 60_000
  expect heights(voyage.driver.skyline) == heights(known)
}
