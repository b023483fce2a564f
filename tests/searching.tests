import dish/simulator { Conditions }
import ./helpers { Voyage }

test "the spiral finds a satellite that's a few beams away, in any direction" {
  var voyage = Voyage(Conditions {})
  voyage.ship.conditions.satellite_bearing += each(-5.0, 0.0, 3.0)
  voyage.ship.conditions.satellite_elevation += each(-4.0, 2.5)
  expect voyage.sail(12).links == [:searching, :acquiring, :locked]
  expect voyage.sail(10).muted_ticks == 0
}

test "the spiral finds a satellite that's 25 degrees away" {
  var voyage = Voyage(Conditions {}, too_high: each(-25.0, 25.0))
  _ = voyage.sail(300)
  expect voyage.sail(10).muted_ticks == 0
}

test "the link is back within ten seconds of a long downpour" {
  var voyage = Voyage(Conditions {})
  _ = voyage.sail(90)
  voyage.ship.conditions.rain_fade = 20.0
  _ = voyage.sail(each(300, 303, 306))
  voyage.ship.conditions.rain_fade = 0.0
  expect voyage.sail(10).links.last() == :locked
}

test "the spiral finds a satellite on the far side of the ship" {
  var voyage = Voyage(Conditions { satellite_bearing: each(90.0, 170.0), gyro_bias: [0.002; 3] })
  voyage.ship.conditions.satellite_bearing += 160.0
  _ = voyage.sail(3600)
  expect voyage.sail(10).muted_ticks == 0
}

test "a satellite that's far from the aim is found at once if the host points at it" {
  var voyage = Voyage(Conditions {})
  voyage.ship.conditions.satellite_bearing = 250.0
  expect voyage.sail(20).links == [:searching]
  voyage.driver.point_at(voyage.ship.satellite().pose())
  expect voyage.sail(6).links.last() == :locked
}

test "the link comes back after an unwind" {
  var voyage = Voyage(Conditions { turn_rate: 3.0 })
  _ = voyage.sail(100)
  leg = voyage.sail(40)
  expect leg.links == [:locked, :unwinding, :searching, :acquiring, :locked]
  expect leg.muted_ticks < 600
}

// The roll takes such an aim round and round the zenith, which keeps winding the cable.
test "unwinds don't stop a search that starts from overhead" {
  var voyage = Voyage(Conditions { gyro_bias: [0.0; 3] }, too_high: 50.0)
  expect voyage.sail(1200).links.has(:unwinding)
  expect voyage.sail(10).muted_ticks == 0
}
