test "the cable winds past astern, and unwinds just short of its limit" {
  side = i16(each(-1, 1))
  var cable = Cable(degrees(270))
  for bearing in 0..=268 {
    expect not cable.follow(shortest(degrees(side * i16(bearing))))
  }

  expect cable.winding == degrees(side * 268)
  expect cable.follow(degrees(side * -90))
  expect cable.winding == degrees(side * -90)
}
