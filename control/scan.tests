const test_beam = degrees(2)

// Scans a perfect beam. `lag` displaces the dish, and `extra` gives what's added to each reading.
fn fix_of(satellite: Offset, lag: Int, extra: fn(Int) -> Int) -> Offset? {
  var scan = Scan(), fix: Offset? = none
  for tick in 0..fix_ticks {
    expect fix is none
    dish = Offset { ..scan.offset(test_beam), right: scan.offset(test_beam).right + lag }
    error = F64(dish.right - satellite.right).hypot(F64(dish.up - satellite.up)) / F64(test_beam)
    loss = (1200.0 * error * error).round().to_int_clamped(0, 10_000)
    fix = scan.add(i16(extra(tick) - loss), dish, test_beam)
  }

  fix
}

test "a fix finds the satellite, whatever the signal's level, a steady fade or the motors' lag" {
  satellite = Offset { right: each(-3000, 0, 200), up: each(-100, 0, 4000) }
  level = each(-12_000, 0, 1500)
  fade = each(0, 1)
  fix = fix_of(satellite, each(0, 800), tick => level - fade * tick) else panic("no fix")
  expect (fix.right - satellite.right).abs() <= 20 and (fix.up - satellite.up).abs() <= 20
}

test "a sudden shadow gives no fix" {
  expect fix_of(Offset {}, 0, tick => if tick < 40 { 1500 } else { 1200 }) is none
}

test "a dish that's far from the circle gives no fix" {
  expect fix_of(Offset {}, test_beam / 2, _ => 1500) is none
}

// The circle adds a sixteenth of a beam to the lag.
test "a fix needs the dish within a quarter of a beam of the line of sight" {
  side = each(-1, 1)
  expect fix_of(Offset {}, side * test_beam * 11 / 64, _ => 1500) is not none
  expect fix_of(Offset {}, side * test_beam * 13 / 64, _ => 1500) is none
}
