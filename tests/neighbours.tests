import dish { ticks_per_second }
import dish/simulator { Conditions, Direction, Neighbour }
import ./helpers { Voyage, alone, checked, crowd, flat_calm, marked, surveyed }

// These are ways in which a signal can be heard, and never be identified for long.
type Trouble = dropouts | brief_glimpses | unsteady

fn Voyage.tick_with(edit self, trouble: Trouble) {
  tick = @ship.ticks
  fade = match trouble {
    :dropouts => if tick % 300 < 10 { 30.0 } else { 0.0 }
    :brief_glimpses => if tick % 100 < 50 { 30.0 } else { 0.0 }
    :unsteady => F64(tick % 200) / 50.0
  }

  for edit neighbour in @ship.conditions.neighbours { neighbour.stronger_by = 3.0 - fade }
  _ = @tick()
}

test "neighbours that come and go, or never give a fix, don't hold up the search for long" {
  trouble = each(Trouble.all)
  (elevation, limit) = each((38.5, 600), (49.0, 600), (64.0, 1800))
  var voyage =
    Voyage.checking(Conditions { ..alone, satellite_elevation: elevation, neighbours: crowd })
  while voyage.driver.link is not :locked {
    voyage.tick_with(trouble)
    expect voyage.ship.ticks <= limit * ticks_per_second
  }
}

test "a neighbour that keeps dropping out for a moment is still rejected" {
  var voyage = Voyage.checking(Conditions { ..alone, own_fade: 30.0, neighbours: [crowd[0]] })
  for _ in 0..12 * ticks_per_second { voyage.tick_with(:dropouts) }
  expect voyage.tick().rejections == 1
}

// The mark's first sector starts at 94.22 degrees. The search hears the neighbour from outside, and
// each scan leads into the mark.
test "a neighbour that's just inside a permanent mark doesn't hold up the search for long" {
  conditions = Conditions {
    ..flat_calm,
    satellite_bearing: 76.0,
    neighbours: [Neighbour { bearing: each(94.3, 94.8, 95.3), elevation: 35.0, stronger_by: 3.0 }],
  }

  told = Direction { azimuth: each(90.0, 93.0), elevation: 35.0 }
  var voyage = Voyage(conditions, checked, surveyed(95, 105, 60), told)
  expect voyage.seconds_to_transmit() <= 600
}

test "ours is waited for if it's lost for a moment before it's confirmed" {
  var voyage = Voyage.checking(Conditions { ..alone, satellite_elevation: 55.0, modem_delay: 2.0 })
  voyage.sail_until(:identifying, by_second: 900.0)
  voyage.sail_through_rain(2)
  expect voyage.seconds_to_transmit() <= 3
}

test "ours is soon tried again if it's lost for longer, where it's expected" {
  var voyage = Voyage.checking(Conditions { ..alone, modem_delay: 2.0 })
  voyage.sail_until(:identifying, by_second: 10.0)
  voyage.sail_through_rain(each(3..20))
  expect voyage.seconds_to_transmit() <= 12
}

test "a signal that isn't confirmed yet reopens the sectors that it rolls through" {
  conditions = Conditions { satellite_bearing: 60.0, modem_delay: 2.0 }
  var voyage = Voyage(conditions, checked, marked(49, 71, 60), too_high: each(0.0, 4.0))
  _ = voyage.sail(120)
  expect voyage.sail(30).muted_ticks == 0
}

// Ours is hidden, and rain takes away a neighbour before the modem's wait for it is over.
fn after_giving_up_a_neighbour() -> Voyage {
  neighbour = Neighbour { bearing: 90.0, elevation: 39.0 }
  var voyage = Voyage(Conditions { ..flat_calm, own_fade: 30.0, neighbours: [neighbour] }, checked)
  voyage.sail_until(:identifying, by_second: 60.0)
  voyage.sail_through_rain(5)
  voyage
}

test "a neighbour that's given up is passed over for nearly a minute, and isn't counted" {
  var voyage = after_giving_up_a_neighbour()
  leg = voyage.sail(50)
  expect leg.links == [:searching] and leg.rejections == 0
  voyage.sail_until(:acquiring, by_second: voyage.ship.seconds() + 10.0)
  expect voyage.tick().rejections == 0
}

test "confirming ours forgets a neighbour that was given up" {
  var voyage = after_giving_up_a_neighbour()
  voyage.ship.conditions.own_fade = 0.0
  voyage.sail_until(:locked, by_second: voyage.ship.seconds() + 20.0)
  voyage.ship.conditions.own_fade = 30.0
  expect voyage.sail(10).links.has(:acquiring)
}
