import math { tau }
import ./angle { degrees, shortest }

fn is_near(a: Pose, b: Pose, counts: Int) -> Bool {
  shortest(a.azimuth - b.azimuth).abs() <= counts and (a.elevation - b.elevation).abs() <= counts
}

fn pose(azimuth: i16, elevation: i16) -> Pose {
  Pose { azimuth: degrees(azimuth), elevation: degrees(elevation) }
}

// 1024 ticks of 1024 gyro steps make a sixteenth of a turn, or 22.5 degrees.
fn after_turning(start: Pose, gyros: Gyros) -> Pose {
  var aim = Aim(start)
  for _ in 0..1024 { aim = aim.carried(gyros) }
  aim.pose_at(Offset {})
}

test "an aim points where it was set" {
  start = pose(each(-179, -90, 0, 33, 180, 400), each(-20, 0, 45, 70))
  expect is_near(Aim(start).pose_at(Offset {}), start, 4)
}

test "the aim moves against a roll, a pitch and a turn" {
  higher = degrees(30) + turn / 16
  lower = degrees(30) - turn / 16
  expect is_near(
    after_turning(pose(90, 30), Gyros { roll: 1024 }),
    Pose { ..pose(90, 0), elevation: higher },
    4,
  )
  expect is_near(
    after_turning(pose(0, 30), Gyros { pitch: 1024 }),
    Pose { azimuth: 0, elevation: lower },
    4,
  )
  expect is_near(
    after_turning(pose(0, 30), Gyros { yaw: 1024 }),
    Pose { ..pose(0, 30), azimuth: -turn / 16 },
    4,
  )
}

test "miss_of undoes pose_at" {
  aim = Aim(pose(each(-150, 10, 100), each(0, 40, 80))).carried(Gyros { roll: 30_000 })
  offset = Offset { right: each(-3000, 0, 400), up: each(-400, 4000) }
  miss = aim.miss_of(aim.pose_at(offset))
  expect (miss.offset.right - offset.right).abs() <= 4 and (miss.offset.up - offset.up).abs() <= 4
  expect (miss.distance - hypot(offset.right, offset.up)).abs() <= 4
}

test "a dish that points the other way misses by half a turn" {
  expect Aim(pose(20, 10)).miss_of(pose(200, -10)).distance >= turn / 2 - 4
}

// The plain version turns a vector of floats about the gyros' axis, by Rodrigues' formula.
fn plain_carried(v: [F64; 3], gyros: Gyros) -> [F64; 3] {
  rates = [F64(gyros.roll), F64(gyros.pitch), F64(gyros.yaw)]
  size = rates[0].hypot(rates[1]).hypot(rates[2])
  if size == 0.0 { return v }
  by_angle = -size * tau / F64(16 * turn)
  k = [rates[0] / size, rates[1] / size, rates[2] / size]
  along = (k[0] * v[0] + k[1] * v[1] + k[2] * v[2]) * (1.0 - by_angle.cos())
  var out = [0.0; 3]
  for i in 0..3 {
    across = k[(i + 1) % 3] * v[(i + 2) % 3] - k[(i + 2) % 3] * v[(i + 1) % 3]
    out[i] = v[i] * by_angle.cos() + across * by_angle.sin() + k[i] * along
  }

  out
}

fn counts(radians: F64) -> Angle {
  (radians / tau * F64(turn)).round().to_int_clamped(-turn, turn)
}

test "the aim agrees with plain floats, however the deck is thrown about" (motions: List<Gyros>) {
  var aim = Aim(pose(0, 0)), plain = [1.0, 0.0, 0.0]
  for gyros in motions {
    for _ in 0..10 {
      aim = aim.carried(gyros)
      plain = plain_carried(plain, gyros)
    }

    expected = Pose {
      azimuth: counts(plain[1].atan2(plain[0])),
      elevation: counts((-plain[2]).atan2(plain[0].hypot(plain[1]))),
    }

    // At the gyros' top speed, the small-angle rule loses up to an eighth of a count in a tick.
    expect aim.miss_of(expected).distance <= 4 + 2 * motions.size
  }
}

test "the rotation keeps its length through an hour of tumbling" {
  var aim = Aim(pose(40, 40))
  for _ in 0..360_000 {
    aim = aim.carried(Gyros { roll: 32_767, pitch: -32_768, yaw: 12_345 })
  }

  Rotation { w, x, y, z } = aim.to_deck
  expect (((w * w + x * x + y * y + z * z) >> 30) - one).abs() <= 256
}

test "bad fixes can't teach a drift of much over 2 degrees a second, and facing elsewhere keeps it" {
  var aim = Aim(pose(0, 0))
  for _ in 0..10_000 { aim.learn_bias(Offset { right: degrees(1) }) }
  aim.face(pose(90, 0))
  for _ in 0..100 { aim = aim.carried(Gyros {}) }
  expect degrees(2) <= aim.miss_of(pose(90, 0)).distance <= degrees(9) / 4
}
