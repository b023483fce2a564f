import dish { Settings }
import dish/simulator { Conditions }
import ./helpers { Voyage, flat_calm, funnel, heights, marked }

test "a meter that sticks under lock mutes the ship, and the link comes back when it's mended" {
  var voyage = Voyage(flat_calm)
  expect voyage.sail(60).links.last() == :locked
  voyage.meter = :stuck_at(1500)
  expect voyage.sail(1).muted_ticks == 51
  leg = voyage.sail(599)
  expect leg.stuck_ticks == 59_900 and leg.muted_ticks == 59_900 and not leg.links.has(:locked)
  voyage.meter = :working
  expect voyage.seconds_to_transmit() <= 300
}

test "the host is told from the 50th equal reading, or the one that it chose, until one differs" {
  (settings, first) = each((Settings {}, 50), (Settings { stuck_run: 200 }, 200))
  var voyage = Voyage(flat_calm, settings)
  expect voyage.sail(60).stuck_ticks == 0
  voyage.meter = :stuck_at(1501)
  _ = voyage.tick()
  voyage.meter = :stuck_at(1500)
  for reading in 1..=300 {
    command = voyage.tick()
    expect command.is_meter_stuck == (reading >= first)
    expect (command.link is :locked) == (reading < first)
    expect command.may_transmit == (reading < first)
  }

  voyage.meter = :stuck_at(1501)
  expect not voyage.tick().is_meter_stuck
}

test "a new driver with a stuck meter never transmits, and leaves the skyline as it was" {
  known = marked(50, 70, 60)
  var voyage =
    Voyage(Conditions { ..flat_calm, satellite_bearing: each(60.0, 100.0) }, known: known)
  voyage.meter = :stuck_at(1500)
  expect voyage.sail(600).muted_ticks == 60_000
  expect heights(voyage.driver.skyline) == heights(known)
}

test "a meter that reads exactly 0 in silence isn't stuck, and the funnel is still learned" {
  var voyage = Voyage(Conditions { ..flat_calm, obstructions: [funnel] })
  voyage.meter = :silent_under(700)
  for rate in [0.0, 0.5, -0.5] {
    voyage.ship.conditions.turn_rate = rate
    expect voyage.sail(130).stuck_ticks == 0
  }

  voyage.expect_funnel_learned()
}

// These are the limits in README.md. The signal's level is tried at several places within a step.
test "a good meter is taken for stuck if its steps are far over its noise, and not if they're twice it" {
  (step, is_mistaken) = each((20, false), (50, true))
  var stuck_ticks = 0
  for tenths in 150..155 {
    var voyage = Voyage(Conditions { ..flat_calm, clear_signal: F64(tenths) / 10.0 })
    voyage.meter = :in_steps_of(i16(step))
    stuck_ticks += voyage.sail(300).stuck_ticks
  }

  expect (stuck_ticks > 0) == is_mistaken
}

test "a stuck meter doesn't keep the search from a satellite that has moved meanwhile" {
  var voyage = Voyage(Conditions { gyro_bias: [0.0; 3] })
  _ = voyage.sail(60)
  voyage.meter = :stuck_at(i16(each(700, 1500, 32_767)))
  _ = voyage.sail(each(1, 100, 1000))
  voyage.ship.conditions.satellite_elevation += 12.0
  voyage.meter = :working
  expect voyage.seconds_to_transmit() <= 300
}
