import ./angle { degrees, hypot, millidegrees }

fn path(beam: BeamWidth, ticks: Size) -> List<Offset> {
  var spiral = Spiral(), places = List<Offset>()
  for _ in 0..ticks {
    places.push(spiral.offset(beam))
    spiral.advance(beam)
  }

  places
}

fn passes(places: [Offset], spot: Offset, within: Int) -> Bool {
  places.any(
    place => hypot(hypot(place.right - spot.right, place.up - spot.up), place.ahead - spot.ahead)
      <= within
  )
}

test "the search waits on the line of sight for three seconds" {
  expect path(degrees(2), 300).all(place => place == Offset {})
}

test "any eight seconds of the spiral cover everything within two beams" {
  beam = each(millidegrees(250), degrees(2), degrees(5))
  places = path(beam, 3000)[each(300, 1234, 2200)..].first_items(800)
  for right in -2 * beam..=2 * beam by beam / 4 {
    for up in -2 * beam..=2 * beam by beam / 4 {
      expect hypot(right, up) > 2 * beam or passes(places, Offset { right, up }, beam / 2)
    }
  }
}

test "the whole spiral covers the sky in 50 minutes" {
  places = path(degrees(2), 300_000)
  for distance in 0..=half_turn by 8192 {
    radius = radian * sin(distance) / one
    (right, up) = (
      radius * cos(distance * 97 + distance / 7) / one,
      radius * sin(distance * 97 + distance / 7) / one,
    )
    expect passes(places, Offset { right, up, ahead: radian * cos(distance) / one }, degrees(1))
  }
}
