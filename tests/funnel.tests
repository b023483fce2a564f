import dish { degrees }
import dish/simulator { Conditions, Obstruction, Swing }
import ./helpers { Voyage, calm, funnel, marked }

const funnel_mark = marked(49, 71, 60)

test "the dish coasts through a known funnel, and locks as it comes out" {
  var voyage =
    Voyage(Conditions { obstructions: [funnel], roll: calm, pitch: calm }, known: funnel_mark)
  _ = voyage.sail(60)
  voyage.ship.conditions.turn_rate = 0.5
  leg = voyage.sail(100)
  expect leg.links.has(:blocked) and leg.links.last() == :locked
  expect leg.muted_ticks < 5000

  // It never spirals, and the gyros keep it within half a beam.
  expect leg.worst_error < 1.0
}

// The roll takes the satellite in and out at each edge of the sector. `sail` checks the harm.
test "a rolling ship doesn't transmit on the tick that sends the dish into a known funnel" {
  (bearing, turn_rate) = each((90.0, 0.3), (30.0, -0.3))
  conditions = Conditions { satellite_bearing: bearing, turn_rate, obstructions: [funnel] }
  var voyage = Voyage(conditions, known: funnel_mark)
  leg = voyage.sail(240)
  expect leg.links.count(link => link is :locked) > 2 and leg.links.last() == :locked
}

test "a sector that's no longer blocked doesn't cut the ship off, even if the aim starts out wrong" {
  var voyage =
    Voyage(Conditions { satellite_bearing: 60.0 }, known: funnel_mark, too_high: each(0.0, 4.0))
  _ = voyage.sail(120)
  expect voyage.sail(30).muted_ticks == 0
}

// The funnel is 4 degrees lower than its survey says, and each roll takes the satellite in between.
test "a satellite that's heard over the top of a funnel doesn't make the driver forget the rest" {
  conditions = Conditions {
    satellite_bearing: 60.0,
    satellite_elevation: 62.0,
    roll: Swing { degrees: 5.0, seconds: 14.0 },
    obstructions: [Obstruction { ..funnel, height: 56.0 }],
  }

  var voyage = Voyage(conditions, known: funnel_mark)
  _ = voyage.sail(300)
  for bearing in i16(50)..=70 {
    expect voyage.driver.skyline.height_at(degrees(bearing)) is some(top) and top >= degrees(50)
  }

  expect voyage.sail(60).muted_ticks < 1200
}

test "the funnel's bearings are learned from passing it, and no others" {
  var voyage = Voyage(Conditions { obstructions: [funnel] })
  _ = voyage.sail(60)
  voyage.weave_past_funnel()
  voyage.expect_funnel_learned()
}

test "showers aren't taken for a funnel" {
  var voyage = Voyage(Conditions { turn_rate: each(0.0, 0.2) })
  for _ in 0..4 {
    _ = voyage.sail(90)
    voyage.ship.conditions.rain_fade = 20.0
    _ = voyage.sail(40)
    voyage.ship.conditions.rain_fade = 0.0
  }

  _ = voyage.sail(60)
  expect voyage.blocked_bearings() == []
}

// The ship learns a low stack of containers, and then changes to a satellite that's well above it.
test "one shower doesn't make a low obstruction into a tall one" {
  var voyage = Voyage(Conditions {
    satellite_bearing: 150.0,
    satellite_elevation: 10.0,
    roll: Swing { degrees: 5.0, seconds: 14.0 },
    obstructions: [Obstruction { bearing: 180.0, width: 20.0, height: 20.0 }],
  })

  for rate in [0.0, -0.5, 0.5, -0.5, 0.5] {
    voyage.ship.conditions.turn_rate = rate
    _ = voyage.sail(120)
  }

  voyage.ship.conditions.turn_rate = 0.0
  voyage.ship.conditions.satellite_bearing = 180.0
  voyage.ship.conditions.satellite_elevation = 55.0
  voyage.driver.point_at(voyage.ship.satellite().pose())
  _ = voyage.sail(100)
  voyage.sail_through_rain(20)
  for bearing in i16(172)..=188 {
    top = voyage.driver.skyline.height_at(degrees(bearing)) else panic("not learned")
    expect degrees(10) <= top <= degrees(23)
  }

  expect voyage.seconds_to_transmit() <= 10 and voyage.sail(60).muted_ticks == 0
}
