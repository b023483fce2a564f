fn radians(counts: Int) -> F64 { F64(counts) * tau / F64(turn) }

expect degrees(90) == quarter_turn and degrees(-1) == -2913 and degrees(720) == 2 * turn
expect shortest(half_turn) == half_turn and shortest(half_turn + 1) == 1 - half_turn
expect shortest(-3 * turn - 5) == -5
expect F64(radian).is_near(F64(turn) / tau, 0.5)

test "sines and cosines are within a count of the real ones, all the way round" {
  for angle in -turn..turn by 37 {
    expect (F64(sin(angle)) / F64(one)).is_near(radians(angle).sin(), radians(1))
    expect (F64(cos(angle)) / F64(one)).is_near(radians(angle).cos(), radians(1))
  }
}

test "atan2 is within two counts of the real one" (y: Side, x: Side) {
  expect radians(atan2(y, x)).is_near(F64(y).atan2(F64(x)), radians(2))
}

test "atan2 undoes sin and cos, all the way round" {
  for angle in -half_turn..half_turn by 37 {
    expect shortest(atan2(sin(angle), cos(angle)) - angle).abs() <= 1
  }
}
