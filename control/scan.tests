import math { tau }
import random

const test_beam = degrees(2)

// Scans a perfect beam. `path` is given each tick and its command, and says where the dish really
// is. `extra` gives what's added to each reading.
fn fix_along(satellite: Offset, path: fn(Int, Offset) -> Offset, extra: fn(Int) -> Int) -> Offset? {
  var scan = Scan(), fix: Offset? = none
  for tick in 0..fix_ticks {
    expect fix is none
    dish = path(tick, scan.offset(test_beam))
    error = F64(dish.right - satellite.right).hypot(F64(dish.up - satellite.up)) / F64(test_beam)
    loss = (1200.0 * error * error).round().to_int_clamped(0, 10_000)
    fix = scan.add(i16(extra(tick) - loss), dish, test_beam)?.offset
  }

  fix
}

// The dish traces the whole circle, displaced by `lag`.
fn fix_of(satellite: Offset, lag: Int, extra: fn(Int) -> Int) -> Offset? {
  fix_along(satellite, (_, sent) => Offset { ..sent, right: sent.right + lag }, extra)
}

test "a fix finds the satellite, whatever the signal's level, a steady fade or the motors' lag" {
  satellite = Offset { right: each(-3000, 0, 200), up: each(-100, 0, 4000) }
  level = each(-12_000, 0, 1500)
  fade = each(0, 1)
  fix = fix_of(satellite, each(0, 800), tick => level - fade * tick) else panic("no fix")
  expect (fix.right - satellite.right).abs() <= 20 and (fix.up - satellite.up).abs() <= 20
}

test "a sudden shadow gives no fix" {
  expect fix_of(Offset {}, 0, tick => if tick < 40 { 1500 } else { 1200 }) is none
}

test "a dish that's far from the circle gives no fix" {
  expect fix_of(Offset {}, test_beam / 2, _ => 1500) is none
}

// The circle adds a sixteenth of a beam to the lag.
test "a fix needs the dish within a quarter of a beam of the line of sight" {
  side = each(-1, 1)
  expect fix_of(Offset {}, side * test_beam * 11 / 64, _ => 1500) is not none
  expect fix_of(Offset {}, side * test_beam * 13 / 64, _ => 1500) is none
}

// How the dish follows the circle along one axis: with a share of its swing, late by a share of a
// circle, and falling behind along an arc. `drift` and `bend` are in the circle's radii.
data Motion { share: F64, delay: F64, drift: F64 = 0.0, bend: F64 = 0.0 }

fn Motion.at(self, tick: Int, start: F64) -> Int {
  swing = @share * (tau * (F64(tick) / F64(circle_ticks) - start - @delay)).cos()
  time = F64(tick - circle_ticks) / F64(circle_ticks)
  radii = swing + @drift * time + @bend * time * time
  (radii * F64(test_beam) / 16.0).round().to_int_clamped(-test_beam, test_beam)
}

fn fix_with(satellite: Offset, across: Motion, upward: Motion) -> Offset? {
  fix_along(
    satellite,
    (tick, _) => Offset { right: across.at(tick, 0.0), up: upward.at(tick, 0.25) },
    _ => 1500,
  )
}

fn any_motion(edit rng: random.Rng) -> Motion {
  Motion {
    share: if rng.chance(0.2) { 0.0 } else { 1.5 * rng.float() },
    delay: 0.3 * rng.float(),
    drift: if rng.chance(0.5) { 0.0 } else { 2.0 * rng.float() - 1.0 },
    bend: if rng.chance(0.5) { 0.0 } else { 3.0 * rng.float() - 1.5 },
  }
}

fn any_satellite(edit rng: random.Rng) -> Offset {
  Offset { right: rng.below(8001) - 4000, up: rng.below(8001) - 4000 }
}

fn is_close(fix: Offset, satellite: Offset) -> Bool {
  max((fix.right - satellite.right).abs(), (fix.up - satellite.up).abs()) <= test_beam / 64
}

test "whatever path the dish takes, a fix is either right or isn't given" {
  var rng = random.new(0)
  for _ in 0..20_000 {
    satellite = any_satellite(edit rng)
    fix = fix_with(satellite, any_motion(edit rng), any_motion(edit rng)) else continue
    expect is_close(fix, satellite)
  }
}

test "a dish that traces a circle of half the size or more gives a fix, however late it is" {
  var rng = random.new(0)
  for _ in 0..2000 {
    satellite = any_satellite(edit rng)
    motion = Motion { share: 0.5 + rng.float(), delay: rng.float() }
    expect fix_with(satellite, motion, motion) is some(fix) and is_close(fix, satellite)
  }
}
