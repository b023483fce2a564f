import ./aim { Pose }
import ./angle { degrees }

const beam = degrees(2)

// These are 10 degrees apart.
fn spot(number: u8) -> Offset {
  pose = Pose { azimuth: degrees(10 * i16(number % 36)), elevation: 0 }
  Aim(Pose { azimuth: 0, elevation: 0 }).miss_of(pose).offset
}

test "the last eight places are covered, each for just its time" (steps: List<(u8, u8)>) {
  var places = Places(), added = List<(Offset, Int)>(), now = 0
  for (number, ticks) in steps {
    places.add(spot(number), 1000)
    added.push((spot(number), now))
    for _ in 0..=ticks { places.count_tick() }
    now += Int(ticks) + 1
    for other in u8(0)..36 {
      expect places.covers(spot(other), beam)
        == added.last_items(8).any(((place, at)) => place == spot(other) and now - at < 1000)
    }
  }
}

test "a signal that's recognized has its place corrected, and gets no more time" {
  var places = Places()
  places.add(Offset {}, 1)
  expect not places.recognize(Offset { right: beam }, beam)
  expect places.recognize(Offset { right: beam / 2 }, beam)
  expect places.covers(Offset { right: beam * 3 / 2 }, beam)
  expect not places.covers(Offset { right: -beam * 3 / 4 }, beam)
  places.count_tick()
  expect not places.recognize(Offset { right: beam / 2 }, beam)
}

test "moving the aim leaves a place where it is in the sky, unless it covers the new aim" {
  var places = Places()
  from = Aim(Pose { azimuth: 0, elevation: 0 })
  to = Aim(Pose { azimuth: degrees(101), elevation: 0 })
  for number in [u8(3), 10] { places.add(spot(number), 1) }
  places.move_aim(from, to, beam)
  expect places.covers(to.miss_of(Pose { azimuth: degrees(30), elevation: 0 }).offset, beam / 8)
  expect not places.covers(Offset {}, beam)
}
