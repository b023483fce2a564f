// The conical scan. The dish traces a tiny circle round the line of sight, and the side on which
// the signal is stronger is the side that the satellite is on.
//
// Near its middle, a beam loses 12 dB × (error / width)². So the signal swings once per circle, by
// an amount that's proportional to the error, whatever the satellite's power.
import ./aim { Offset }
import ./angle { cos, degrees, millidegrees, sin, turn }

// The angle across the beam, between the places where it has lost 3 dB.
pub type BeamWidth = Int where min_beam_width <= it <= max_beam_width
const min_beam_width = millidegrees(250)
const max_beam_width = degrees(15)

// Signal strength in hundredths of a decibel, from any fixed reference.
pub type Level = i16

// A fix takes two circles. They're weighted by a triangle, which cancels a steady fade as well as
// the signal's level. With one circle, a fade would look like a pointing error.
const circle_ticks = 32
pub const fix_ticks = 2 * circle_ticks
const radii_per_beam = 16
const loss_at_one_width = 1200

// If the two circles' mean levels differ by more than this, something is crossing the beam.
const max_level_change = 40

const unit = 1 << 14
data Point { right: Coordinate, up: Coordinate }
type Coordinate = Int where -unit <= it <= unit

const circle = circle_table()

fn circle_table() -> [Point; circle_ticks] {
  var points = [Point { right: 0, up: 0 }; circle_ticks]
  for step, edit point in points {
    phase = step * (turn / circle_ticks)
    point = Point { right: cos(phase) / (1 << 16), up: sin(phase) / (1 << 16) }
  }

  points
}

// A fix in progress. It has `step` readings, and the dish was last sent to that step's point.
pub type Scan { step: Int = 0, right: Int = 0, up: Int = 0, level_change: Int = 0 }
  where 0 <= step < fix_ticks,
    -step << 36 <= right <= step << 36,
    -step << 36 <= up <= step << 36,
    -step << 16 <= level_change <= step << 16

pub fn Scan.new() -> Scan { Scan {} }

// Where to send the dish for the next reading.
pub fn Scan.offset(self, beam: BeamWidth) -> Offset {
  point = circle[@step % circle_ticks]
  Offset {
    right: point.right * beam / (unit * radii_per_beam),
    up: point.up * beam / (unit * radii_per_beam),
  }
}

// Adds a reading that was taken with the dish at `dish`. If that completes a fix, it returns where
// the satellite is from the line of sight, up to a beam's width each way.
pub fn Scan.add(edit self, signal: Level, dish: Offset, beam: BeamWidth) -> Offset? {
  claim if result is some(fix) { fix.right.abs() <= beam and fix.up.abs() <= beam }

  // The motors are too far from the circle for the reading to be of use.
  if max(dish.right.abs(), dish.up.abs()) > beam / 4 {
    self = Scan()
    return none
  }

  // Adding back the loss from the dish's own offset keeps the motors' lag out of the fix.
  level = signal + loss_at(dish.right, beam) + loss_at(dish.up, beam)
  weighted = level * min(@step, fix_ticks - @step)
  point = circle[@step % circle_ticks]
  right = @right + weighted * point.right
  up = @up + weighted * point.up
  level_change = @level_change + if @step < circle_ticks { -level } else { level }
  if @step + 1 < fix_ticks {
    self = Scan { step: @step + 1, right, up, level_change }
    return none
  }

  self = Scan()
  if level_change.abs() > max_level_change * circle_ticks { return none }
  Offset { right: error_from(right, beam), up: error_from(up, beam) }
}

fn loss_at(offset: Int, beam: BeamWidth) -> Int {
  require offset.abs() <= beam
  claim 0 <= result <= loss_at_one_width

  loss_at_one_width * offset * offset / (beam * beam)
}

// An error of one beam width would give this sum. The beam is no parabola beyond that.
const sum_at_one_width = loss_at_one_width * circle_ticks * circle_ticks * unit / radii_per_beam

fn error_from(sum: Int, beam: BeamWidth) -> Int {
  sum.clamp(-sum_at_one_width, sum_at_one_width) * beam / sum_at_one_width
}
