import dish/simulator { Conditions }
import ./helpers { Voyage }

test "the scan homes in on a satellite that's half a beam away" {
  var voyage = Voyage(Conditions {}, too_high: each(-1.0, 1.0))
  expect voyage.sail(5).links == [:searching, :acquiring, :locked]
  leg = voyage.sail(20)
  expect leg.muted_ticks == 0 and leg.worst_error < 0.3
}

test "the gyros' bias is learned, so the link comes straight back after a minute of rain" {
  var voyage = Voyage(Conditions { gyro_bias: [0.08, -0.05, 0.08] })
  _ = voyage.sail(5)
  expect voyage.sail(120).muted_ticks == 0
  voyage.ship.conditions.rain_fade = 20.0
  expect voyage.sail(60).muted_ticks == 6000
  voyage.ship.conditions.rain_fade = 0.0
  expect voyage.sail(2).links.last() == :locked
}

test "light rain that comes on steadily doesn't cost the link" {
  var voyage = Voyage(Conditions {})
  _ = voyage.sail(5)
  for _ in 0..30 {
    voyage.ship.conditions.rain_fade += 0.2
    expect voyage.sail(1).muted_ticks == 0
  }
}
