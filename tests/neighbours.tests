import dish { Driver, Skyline, degrees, ticks_per_second }
import dish/simulator { Conditions, Neighbour, Obstruction }
import ./helpers { Voyage, alone, checked, flat_calm }

// Four strong neighbours round the place where ours is expected, one of them right on it.
const crowd = [(90.0, 35.0), (86.3, 35.0), (93.7, 35.0), (90.0, 31.9)].map(
  ((bearing, elevation)) => Neighbour { bearing, elevation, stronger_by: 3.0 }
)

// These are ways in which a signal can be heard, and never be identified for long.
type Trouble = dropouts | brief_glimpses | unsteady

fn Voyage.tick_with(edit self, trouble: Trouble) {
  tick = @ship.ticks
  fade = match trouble {
    :dropouts => if tick % 300 < 10 { 30.0 } else { 0.0 }
    :brief_glimpses => if tick % 100 < 50 { 30.0 } else { 0.0 }
    :unsteady => F64(tick % 200) / 50.0
  }

  for edit neighbour in @ship.conditions.neighbours { neighbour.stronger_by = 3.0 - fade }
  _ = @tick()
}

test "neighbours that come and go, or never give a fix, don't hold up the search for long" {
  trouble = each(Trouble.all)
  (elevation, limit) = each((38.5, 600), (49.0, 600), (64.0, 1800))
  var voyage =
    Voyage.checking(Conditions { ..alone, satellite_elevation: elevation, neighbours: crowd })
  while voyage.driver.link is not :locked {
    voyage.tick_with(trouble)
    expect voyage.ship.ticks <= limit * ticks_per_second
  }
}

test "a neighbour that keeps dropping out for a moment is still rejected" {
  var voyage = Voyage.checking(Conditions { ..alone, own_fade: 30.0, neighbours: [crowd[0]] })
  for _ in 0..12 * ticks_per_second { voyage.tick_with(:dropouts) }
  expect voyage.tick().rejections == 1
}

// The mark's first sector starts at 94.22 degrees. The search hears the neighbour from outside, and
// each scan leads into the mark.
test "a neighbour that's just inside a permanent mark doesn't hold up the search for long" {
  var known = Skyline()
  known.block_permanently(degrees(95), degrees(105), degrees(60))
  var voyage = Voyage.checking(Conditions {
    ..flat_calm,
    satellite_bearing: 76.0,
    neighbours: [Neighbour { bearing: each(94.3, 94.8, 95.3), elevation: 35.0, stronger_by: 3.0 }],
  })

  told = dish.Pose { azimuth: degrees(each(90, 93)), elevation: degrees(35) }
  voyage.driver = Driver(checked, told, known)
  expect voyage.seconds_to_transmit() <= 600
}

test "ours is waited for if it's lost for a moment before it's confirmed" {
  var voyage = Voyage.checking(Conditions { ..alone, satellite_elevation: 55.0, modem_delay: 2.0 })
  while voyage.tick().link is not :identifying { expect voyage.ship.seconds() < 900.0 }
  voyage.sail_through_rain(2)
  expect voyage.seconds_to_transmit() <= 3
}

test "ours is soon tried again if it's lost for longer, where it's expected" {
  var voyage = Voyage.checking(Conditions { ..alone, modem_delay: 2.0 })
  while voyage.tick().link is not :identifying { expect voyage.ship.seconds() < 10.0 }
  voyage.sail_through_rain(each(3..20))
  expect voyage.seconds_to_transmit() <= 12
}

test "a signal that isn't confirmed yet reopens the sectors that it rolls through" {
  var known = Skyline()
  known.block(degrees(49), degrees(71), degrees(60))
  var voyage = Voyage(Conditions { satellite_bearing: 60.0, modem_delay: 2.0 })
  guess = voyage.ship.satellite().pose()
  too_high = degrees(each(0, 4))
  voyage.driver =
    Driver(checked, dish.Pose { ..guess, elevation: guess.elevation + too_high }, known)
  _ = voyage.sail(120)
  expect voyage.sail(30).muted_ticks == 0
}
