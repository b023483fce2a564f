// Angles and trigonometry in integers. The tables are filled in when the package is built, so the
// driver's only floating-point arithmetic is the first guess that `isqrt` makes for `hypot`.
import math { tau }

// Angles are in motor counts. A turn is a power of two, so that a table's index is just a shift.
pub const turn = 1 << 20
pub const half_turn = turn / 2
pub const quarter_turn = turn / 4
pub const radian = 166_886

// Any angle that a motor's counter can hold. It isn't reduced to one turn.
pub type Angle = Int where -(1 << 31) <= it < 1 << 31
pub type Bearing = Int where -half_turn <= it <= half_turn

// Fractions are fixed-point numbers, with 30 bits after the point.
pub const one = 1 << 30
pub type Fraction = Int where -one <= it <= one

// A side of a triangle, in any unit. Two of their squares add up to an Int.
pub type Side = Int where -(1 << 31) < it < 1 << 31

const sine_steps = 1024
const sine_step = turn / sine_steps

const sines = sine_table()

fn sine_table() -> [Fraction; sine_steps + 1] {
  var entries: [Fraction; sine_steps + 1] = [0; sine_steps + 1]
  for step, edit entry in entries {
    sine = (tau * F64(step) / F64(sine_steps)).sin()
    entry = (sine * F64(one)).round().to_int_clamped(-one, one)
  }

  entries
}

// These cover slopes from 0 to 1. The extra entry lets a slope of exactly 1 be interpolated too.
const slope_steps = 256
const slope_step = 4096
type Octant = Int where 0 <= it <= turn / 8

const arctangents = arctangent_table()

fn arctangent_table() -> [Octant; slope_steps + 2] {
  var entries: [Octant; slope_steps + 2] = [0; slope_steps + 2]
  for step, edit entry in entries {
    radians = (F64(step) / F64(slope_steps)).atan()
    entry = (radians / tau * F64(turn)).round().to_int_clamped(0, turn / 8)
  }

  entries
}

// Converts degrees to counts, to the nearest count.
pub fn degrees(whole: i16) -> Angle { millidegrees(Int(whole) * 1000) }

// This is about as many as an Angle can hold.
pub type Millidegrees = Int where -700_000_000 <= it <= 700_000_000

pub fn millidegrees(thousandths: Millidegrees) -> Angle {
  (thousandths * turn + 180_000).floor_div(360_000)
}

// The same direction, within half a turn of zero.
pub fn shortest(angle: Int) -> Bearing {
  claim (angle - result) % turn == 0

  within_turn = angle.floor_mod(turn)
  if within_turn > half_turn { within_turn - turn } else { within_turn }
}

pub fn sin(angle: Int) -> Fraction {
  within_turn = angle.floor_mod(turn)
  step = within_turn / sine_step
  past = within_turn % sine_step
  (sines[step] * (sine_step - past) + sines[step + 1] * past) / sine_step
}

pub fn cos(angle: Int) -> Fraction { sin(angle.floor_mod(turn) + quarter_turn) }

// The angle from the x axis to the point. It's 0 for the origin.
pub fn atan2(y: Side, x: Side) -> Bearing {
  claim if y >= 0 { result >= 0 }
  claim if x >= 0 { -quarter_turn <= result <= quarter_turn }

  rise = y.abs()
  run = x.abs()
  acute = if rise <= run { arctangent(rise, run) } else { quarter_turn - arctangent(run, rise) }
  upper = if x < 0 { half_turn - acute } else { acute }
  if y < 0 { -upper } else { upper }
}

fn arctangent(rise: Side, run: Side) -> Octant {
  require 0 <= rise <= run

  if run == 0 { return 0 }
  slope = rise * (slope_steps * slope_step) / run
  step = slope / slope_step
  past = slope % slope_step
  (arctangents[step] * (slope_step - past) + arctangents[step + 1] * past + slope_step / 2)
    / slope_step
}

pub fn hypot(x: Side, y: Side) -> Int {
  claim 0 <= result <= x.abs() + y.abs()
  claim result * result <= x * x + y * y < (result + 1) * (result + 1)

  (x * x + y * y).isqrt()
}
