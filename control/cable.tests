// Winds a degree at a time from `start`, and returns the azimuth at which the cable unwinds.
fn wind(edit cable: Cable, start: i16, step: i16, cost: Cost) -> i16 {
  var azimuth = start
  while not cable.follow(shortest(degrees(azimuth)), cost) { azimuth += step }
  azimuth
}

test "the cheaper an unwind is, the sooner it's made" {
  side = i16(each(-1, 1))
  (cost, expected) = each((Cost.nothing, 201), (Cost.low, 236), (Cost.high, 270))
  var cable = Cable(degrees(270) + 10)
  expect wind(edit cable, 0, side, cost) == side * i16(expected)
  expect cable.winding == degrees(side * i16(expected - 360))
}

test "soon after an unwind, only the limit starts another" {
  var cable = Cable(degrees(270) - 10)
  expect wind(edit cable, 0, 1, :nothing) == 201
  expect wind(edit cable, -159, -1, :nothing) == -269
  for _ in 0..rest_ticks { expect not cable.follow(degrees(91), :nothing) }
  expect wind(edit cable, 91, 1, :nothing) == 201
}

test "the rest after an unwind lasts two minutes" {
  var cable = Cable(degrees(270))
  expect wind(edit cable, 0, 1, :nothing) == 201
  for _ in 0..2 * 60 * 100 { expect not cable.follow(degrees(-205), :nothing) }
  expect cable.follow(degrees(-205), :nothing)
}
