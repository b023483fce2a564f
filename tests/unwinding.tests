import dish { Skyline, ticks_per_second }
import dish/simulator { Conditions, Obstruction, Swing }
import ./helpers { Voyage, flat_calm, marked, pose }

const gentle = Swing { degrees: 2.0, seconds: 14.0 }

// The satellite starts astern, and the turn winds the cable by half a degree a second.
fn winding_up(obstructions: [Obstruction], known: Skyline = Skyline()) -> Voyage {
  conditions = Conditions {
    satellite_bearing: 170.0,
    turn_rate: -0.5,
    roll: gentle,
    pitch: gentle,
    obstructions: copy obstructions,
  }

  var voyage = Voyage(conditions, known: known)
  _ = voyage.sail(10)
  voyage
}

test "a busy link isn't cut until the cable is at its limit" {
  var voyage = winding_up([])
  expect voyage.sail(180).muted_ticks == 0
  leg = voyage.sail(40)
  expect leg.links.has(:unwinding) and leg.most_wound > 268.0
}

test "an idle link is cut halfway there" {
  var voyage = winding_up([])
  voyage.has_traffic = false
  leg = voyage.sail(220)
  expect leg.links.has(:unwinding) and 234.0 < leg.most_wound < 236.0
}

test "the cable is unwound for free behind a funnel, known or not" {
  var voyage = winding_up([Obstruction { bearing: 220.0, width: 16.0, height: 60.0 }])
  voyage.has_traffic = each(true, false)
  leg = voyage.sail(220)
  expect leg.links.has(:unwinding) and leg.wasted_ticks == 0 and leg.links.last() == :locked
}

test "an idle link waits for a known funnel that's still ahead" {
  known = marked(247, 263, 60)
  var voyage = winding_up([Obstruction { bearing: 255.0, width: 16.0, height: 60.0 }], known)
  voyage.has_traffic = false
  leg = voyage.sail(220)
  expect leg.links.has(:unwinding) and leg.wasted_ticks == 0
}

test "a heavy roll behind a funnel astern doesn't swing the dish to and fro" {
  var voyage = Voyage(Conditions {
    satellite_bearing: 180.0,
    satellite_elevation: 55.0,
    roll: Swing { degrees: 22.0, seconds: 14.0 },
  })

  _ = voyage.sail(30)
  voyage.ship.conditions.obstructions = [Obstruction { bearing: 180.0, width: 70.0, height: 80.0 }]
  expect voyage.sail(110).links.count(link => link is :unwinding) == 1
}

// Sails until the tick on which an unwind starts.
fn starting_to_unwind() -> Voyage {
  var voyage =
    Voyage(Conditions { satellite_bearing: 170.0, turn_rate: -3.0, roll: gentle, pitch: gentle })

  voyage.sail_until(:unwinding, by_second: 40.0)
  voyage.ship.conditions.turn_rate = 0.0
  voyage
}

test "an unwind lasts until the dish has really come round, even if its motor falls behind" {
  var voyage = starting_to_unwind()
  (speed, seconds) = each((100.0, 3), (60.0, 5), (20.0, 17))
  voyage.ship.conditions.motor_speed = speed
  expect voyage.sail(seconds).links == [:unwinding]
  expect voyage.sail(3).links == [:unwinding, :searching, :acquiring, :locked]
  expect voyage.ship.dish.azimuth.is_near(-91.0, 3.0)
}

// The dish still faces the satellite, but it's a whole turn from its command.
test "a dish that jams as an unwind starts stays muted until it's freed and has come round" {
  var voyage = starting_to_unwind()
  voyage.ship.conditions.motor_speed = 0.0
  expect voyage.sail(30).links == [:unwinding]
  voyage.ship.conditions.motor_speed = 100.0
  expect voyage.sail(6).links == [:unwinding, :searching, :acquiring, :locked]
}

test "pointing the driver somewhere doesn't cut an unwind short" {
  var voyage = starting_to_unwind()
  _ = voyage.sail(1)
  voyage.driver.point_at(voyage.ship.satellite().pose())
  expect voyage.sail(2).links == [:unwinding]
  expect voyage.sail(3).links == [:unwinding, :searching, :acquiring, :locked]
}

test "a new driver swings a dish that was left wound a whole turn back, and that's no unwind" {
  var voyage = Voyage(Conditions { ..flat_calm, satellite_bearing: 250.0 })
  for _ in 0..5 * ticks_per_second { voyage.ship.advance(pose(250, 35)) }
  expect voyage.ship.dish.azimuth.is_near(250.0, 0.01)
  expect voyage.sail(6).links == [:searching, :acquiring, :locked]
  expect voyage.ship.dish.azimuth.is_near(-110.0, 0.5)
}
