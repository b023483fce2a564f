// Where the satellite is believed to be, as seen from the deck.
//
// The deck's x axis points to the bow, y to starboard and z down. The aim has axes of its own: x
// along the line of sight, y to its right and z below it. The gyros keep those fixed in the sky,
// so a circle or a spiral that's drawn on them holds still however the ship moves.
part proofs/aim

import ./angle { Angle, atan2, cos, hypot, one, radian, sin, turn }

// A direction from the deck. Azimuth is clockwise from the bow, and elevation is above the deck.
pub data Pose { azimuth: Angle, elevation: Angle }

// How far the deck turned in one tick, in sixteenths of a count. The positive directions are
// starboard down, bow up and bow to starboard.
pub data Gyros { roll: i16 = 0, pitch: i16 = 0, yaw: i16 = 0 }

// A direction on the aim's axes. It's about a radian long, so near the line of sight, `right` and
// `up` are angles in counts.
pub data Offset { right: Reach = 0, up: Reach = 0, ahead: Reach = radian }
pub type Reach = Int where -2 * turn <= it <= 2 * turn

// Where the dish is pointing, compared with the line of sight. `distance` is the angle
// between them.
pub data Miss { offset: Offset, distance: Int }

// A quaternion, which has unit length apart from rounding.
type Rotation { w: Part, x: Part, y: Part, z: Part }
  claim squared_length(@w, @x, @y, @z) <= max_squared_length

type Part = Int where -one - 1024 <= it <= one + 1024

// This leaves room for the small rotations, which are used without being brought to unit length.
const max_squared_length = one * one / 4 * 5

spec fn squared_length(w: Int, x: Int, y: Int, z: Int) -> Int { w * w + x * x + y * y + z * z }

// A direction. It has a length of `one / 16`, which leaves room to add up products.
data Vector { x: Component, y: Component, z: Component }
type Component = Int where -one / 4 - 1024 <= it <= one / 4 + 1024

// Small rotations are measured in 4096ths of a count, of which a turn has 2^32.
const fine_per_count = 4096
const fine_per_gyro_step = fine_per_count / 16
const fixed_pi = 3_373_259_426

// What a gyro reads in one tick when the ship is still. A fault or a run of bad fixes can't teach
// the driver more than about 2 degrees a second.
type Bias = Int where -max_bias <= it <= max_bias
const max_bias = 64 * fine_per_count
data Biases { roll: Bias = 0, pitch: Bias = 0, yaw: Bias = 0 }

// `to_deck` turns the aim's axes into the deck's. Between them, the two fields hold all of the
// pointing correction.
pub type Aim { to_deck: Rotation, bias: Biases = Biases {} }

pub fn Aim.new(pose: Pose) -> Aim { Aim { to_deck: facing(pose) } }

pub fn Gyros.is_saturated(self) -> Bool {
  max(Int(@roll).abs(), max(Int(@pitch).abs(), Int(@yaw).abs())) >= i16.max_value()
}

// The same place in the sky, after the deck has turned under it.
pub fn Aim.carried(self, gyros: Gyros) -> Aim {
  undo = Rotation {
    w: one,
    x: half_angle(@bias.roll - Int(gyros.roll) * fine_per_gyro_step),
    y: half_angle(@bias.pitch - Int(gyros.pitch) * fine_per_gyro_step),
    z: half_angle(@bias.yaw - Int(gyros.yaw) * fine_per_gyro_step),
  }

  Aim { ..self, to_deck: product(undo, @to_deck) }
}

// Moves the line of sight anywhere, and keeps what's been learned about the gyros.
pub fn Aim.face(edit self, pose: Pose) { @to_deck = facing(pose) }

// Moves the line of sight to a place that's a few degrees away at most.
pub fn Aim.nudge(edit self, to: Offset) {
  require to.right.abs() <= turn / 16, to.up.abs() <= turn / 16

  y = half_angle(to.up * fine_per_count)
  z = half_angle(to.right * fine_per_count)
  @to_deck = product(@to_deck, Rotation { w: one, x: 0, y, z })
}

// Blames the gyros for a share of an error, as if they had drifted that far in 4096 ticks.
pub fn Aim.learn_bias(edit self, error: Offset) {
  right = @to_deck.y_axis()
  down = @to_deck.z_axis()
  @bias = Biases {
    roll: adjusted(@bias.roll, right.x * error.up + down.x * error.right),
    pitch: adjusted(@bias.pitch, right.y * error.up + down.y * error.right),
    yaw: adjusted(@bias.yaw, right.z * error.up + down.z * error.right),
  }
}

fn adjusted(bias: Bias, along_axis: Int) -> Bias {
  (bias + along_axis / (one / 16)).clamp(-max_bias, max_bias)
}

// The motor angles that point in a direction.
pub fn Aim.pose_at(self, offset: Offset) -> Pose {
  claim result.elevation.abs() <= turn / 4

  sight = @to_deck.x_axis()
  right = @to_deck.y_axis()
  down = @to_deck.z_axis()
  x = (sight.x * offset.ahead + right.x * offset.right - down.x * offset.up) >> 22
  y = (sight.y * offset.ahead + right.y * offset.right - down.y * offset.up) >> 22
  z = (sight.z * offset.ahead + right.z * offset.right - down.z * offset.up) >> 22
  Pose { azimuth: atan2(y, x), elevation: atan2(-z, hypot(x, y)) }
}

pub fn Aim.miss_of(self, dish: Pose) -> Miss {
  claim 0 <= result.distance <= turn / 2

  level = cos(dish.elevation)
  pointing = Vector {
    x: (level * cos(dish.azimuth)) >> 34,
    y: (level * sin(dish.azimuth)) >> 34,
    z: -sin(dish.elevation) >> 4,
  }

  // These are cosines, in which 1 is 2^24.
  ahead = dot(pointing, @to_deck.x_axis()) >> 28
  right = dot(pointing, @to_deck.y_axis()) >> 28
  up = -dot(pointing, @to_deck.z_axis()) >> 28
  Miss {
    offset: Offset {
      right: (right * radian) >> 24,
      up: (up * radian) >> 24,
      ahead: (ahead * radian) >> 24,
    },
    distance: atan2(hypot(right, up), ahead),
  }
}

fn facing(pose: Pose) -> Rotation {
  (sin_azimuth, cos_azimuth) = (sin(pose.azimuth / 2), cos(pose.azimuth / 2))
  (sin_elevation, cos_elevation) = (sin(pose.elevation / 2), cos(pose.elevation / 2))
  normalized(
    (cos_azimuth * cos_elevation) >> 30,
    (-sin_azimuth * sin_elevation) >> 30,
    (cos_azimuth * sin_elevation) >> 30,
    (sin_azimuth * cos_elevation) >> 30,
  )
}

// A quaternion holds half of a small rotation, in radians.
fn half_angle(fine: Int) -> Part {
  require -one <= fine <= one

  (fine * fixed_pi + (1 << 31)) >> 32
}

// The rotation b, followed by a.
fn product(a: Rotation, b: Rotation) -> Rotation {
  proof product_is_short(a, b)
  normalized(
    (a.w * b.w - a.x * b.x - a.y * b.y - a.z * b.z) >> 30,
    (a.w * b.x + a.x * b.w + a.y * b.z - a.z * b.y) >> 30,
    (a.w * b.y - a.x * b.z + a.y * b.w + a.z * b.x) >> 30,
    (a.w * b.z + a.x * b.y - a.y * b.x + a.z * b.w) >> 30,
  )
}

// Brings a quaternion that's nearly of unit length back to it. One step of Newton's method is
// enough, and takes neither a root nor a division.
fn normalized(w: Int, x: Int, y: Int, z: Int) -> Rotation {
  proved require squared_length(w, x, y, z) <= 4 * one * one
  claim never panics

  scale = (3 * one - ((w * w + x * x + y * y + z * z) >> 30)) >> 1
  proof scaled_is_short(w, x, y, z, scale)

  // No part is longer than the whole, so each one fits its type.
  proof {
    root_is_within((w * scale) >> 30, one + 1024)
    root_is_within((x * scale) >> 30, one + 1024)
    root_is_within((y * scale) >> 30, one + 1024)
    root_is_within((z * scale) >> 30, one + 1024)
  }

  Rotation {
    w: (w * scale) >> 30,
    x: (x * scale) >> 30,
    y: (y * scale) >> 30,
    z: (z * scale) >> 30,
  }
}

fn Rotation.x_axis(self) -> Vector {
  Vector {
    x: (@w * @w + @x * @x - @y * @y - @z * @z) >> 34,
    y: (@x * @y + @w * @z) >> 33,
    z: (@x * @z - @w * @y) >> 33,
  }
}

fn Rotation.y_axis(self) -> Vector {
  Vector {
    x: (@x * @y - @w * @z) >> 33,
    y: (@w * @w - @x * @x + @y * @y - @z * @z) >> 34,
    z: (@y * @z + @w * @x) >> 33,
  }
}

fn Rotation.z_axis(self) -> Vector {
  Vector {
    x: (@x * @z + @w * @y) >> 33,
    y: (@y * @z - @w * @x) >> 33,
    z: (@w * @w - @x * @x - @y * @y + @z * @z) >> 34,
  }
}

fn dot(a: Vector, b: Vector) -> Int { a.x * b.x + a.y * b.y + a.z * b.z }
