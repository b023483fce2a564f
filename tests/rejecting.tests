import dish { Settings }
import random
import dish/simulator { Conditions, Direction, Neighbour }
import ./helpers { Voyage, alone, checked, flanked, flat_calm, funnel }

test "a neighbour is rejected after just the wait, and then ours is found" {
  (settings, wait) = each(
    (checked, 500),
    (Settings { ..checked, identify_wait: 100 }, 100),
    (Settings { ..checked, identify_wait: 2000 }, 2000),
    (Settings { ..checked, identify_wait: 12_000 }, 12_000),
  )

  var voyage = Voyage.checking(flanked, 93.7, settings), identifying_ticks = 0
  loop {
    command = voyage.tick()
    expect not command.may_transmit and voyage.ship.ticks < wait + 300
    identifying_ticks += Int(command.link is :identifying)
    if command.rejections > 0 {
      expect command.rejections == 1 and command.link == :searching and identifying_ticks == wait
      break
    }
  }

  expect voyage.seconds_to_transmit() <= 50
  expect voyage.tick().rejections == 0
}

test "the wait starts again if a fix finds the signal over a quarter of a beam away" {
  (higher, is_far, ticks_left) = each((0.7, true, 500), (0.3, false, 300))
  var voyage = Voyage { ..Voyage(flat_calm, checked), modem: false }
  voyage.sail_until(:identifying, by_second: 10.0)
  for _ in 1..200 { expect voyage.tick().link == :identifying }
  voyage.ship.conditions.satellite_elevation += higher
  if is_far {
    voyage.sail_until(:acquiring, by_second: 10.0)
    while voyage.driver.link is :acquiring { _ = voyage.tick() }
  } else {
    _ = voyage.tick()
  }

  // That was the first of the ticks that are left.
  expect voyage.driver.link == :identifying
  for _ in 1..ticks_left {
    command = voyage.tick()
    expect command.link == :identifying and command.rejections == 0
  }

  expect voyage.tick().rejections == 1
}

test "among neighbours, with drifting gyros, ours is found within two minutes of a start" {
  seed = each(0..20)
  var rng = random.new(seed)
  told = Direction { azimuth: 87.0 + 6.0 * rng.float(), elevation: 32.0 + 6.0 * rng.float() }
  var voyage =
    Voyage(Conditions { neighbours: flanked.neighbours }, checked, told: told, seed: seed)
  expect voyage.seconds_to_transmit() <= 120
}

test "among neighbours, with drifting gyros, ours is back within two minutes of a shower" {
  var rng = random.new(0), voyage = Voyage.checking(Conditions { neighbours: flanked.neighbours })
  for _ in 0..20 {
    _ = voyage.sail(90)
    voyage.sail_through_rain(20 + rng.below(11))
    expect voyage.seconds_to_transmit() <= 120
  }
}

test "while ours alone is hidden, each neighbour is tried every two minutes, and nothing is learned" {
  var voyage = Voyage.checking(flanked)
  _ = voyage.sail(200)
  voyage.ship.conditions.own_fade = 30.0
  voyage.ship.conditions.turn_rate = 0.1
  leg = voyage.sail(600)
  expect leg.muted_ticks == 60_000 and 8 <= leg.rejections <= 12
  expect voyage.blocked_bearings() == []
  voyage.ship.conditions.own_fade = 0.0
  expect voyage.seconds_to_transmit() <= 60
}

test "ours is rejected if the modem is down, and is tried again after two minutes or a new direction" {
  var voyage = Voyage.checking(alone)
  voyage.modem = false
  expect voyage.sail(30).rejections == 1
  voyage.modem = none
  if each(false, true) {
    voyage.driver.point_at(voyage.ship.satellite().pose())
    expect voyage.tick().rejections == 0
    expect voyage.seconds_to_transmit() < 10
  } else {
    expect voyage.sail(95).links == [:searching]
    expect voyage.seconds_to_transmit() <= 15
  }
}

test "a modem that's slower than the wait never gets a link, and a longer wait mends that" {
  (identify_wait, is_linked) = each((500, false), (10_000, true))
  var voyage = Voyage.checking(Conditions { ..flanked, modem_delay: 90.0 }, settings: Settings {
    ..checked,
    identify_wait,
  })

  expect voyage.sail(600).links.has(:locked) == is_linked
}

test "a modem that's down through two outages doesn't make a clear sky look blocked" {
  var voyage = Voyage.checking(alone)
  for rate in [0.2, -0.2] {
    expect voyage.seconds_to_transmit() <= 140
    voyage.modem = false
    voyage.ship.conditions.turn_rate = rate
    voyage.sail_through_rain(1)
    expect voyage.sail(100).rejections == 1
    expect voyage.blocked_bearings() == []
    voyage.modem = none
  }
}

test "ours is found from the middle of a row of four neighbours" {
  var voyage = Voyage.checking(Conditions {
    ..alone,
    satellite_elevation: 47.0,
    neighbours: [82.6, 86.3, 93.7, 97.4].map(bearing => Neighbour { bearing, elevation: 35.0 }),
  })

  expect voyage.seconds_to_transmit() <= 600
}

test "eight signals are passed over at once, while the ship rolls and turns" {
  var neighbours = List<Neighbour>()
  for bearing in [86.0, 90.0, 94.0] {
    for elevation in [31.7, 35.0, 38.3] {
      if (bearing, elevation) != (90.0, 35.0) { neighbours.push(Neighbour { bearing, elevation }) }
    }
  }

  var voyage = Voyage.checking(Conditions { ..alone, neighbours, own_fade: 30.0, turn_rate: 1.0 })
  expect voyage.sail(75).rejections == 8
  leg = voyage.sail(50)
  expect leg.rejections == 8 and not leg.links.has(:identifying)
}

test "a rejected neighbour is still passed over after a spell on ours" {
  var voyage = Voyage.checking(Conditions { ..flanked, neighbours: [flanked.neighbours[1]] }, 93.7)
  expect voyage.sail(30).links.last() == :locked
  voyage.ship.conditions.own_fade = 30.0
  expect voyage.sail(90).links == [:searching]
  expect voyage.sail(30).rejections == 1
}

test "a neighbour that's heard from over a beam away is rejected once, and doesn't hold the search" {
  var voyage = Voyage.checking(Conditions {
    ..alone,
    satellite_elevation: 45.0,
    neighbours: [Neighbour { bearing: 93.7, elevation: 35.0, stronger_by: 9.0 }],
  })

  while voyage.driver.link is not :locked {
    expect voyage.tick().rejections <= 1 and voyage.ship.seconds() < 120.0
  }
}

test "the funnel is learned among neighbours, and no other bearings are" {
  var voyage = Voyage.checking(Conditions { ..flanked, obstructions: [funnel] })
  _ = voyage.sail(60)
  voyage.weave_past_funnel()
  voyage.expect_funnel_learned()
}
