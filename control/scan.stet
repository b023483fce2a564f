// The conical scan. The dish traces a tiny circle round the line of sight, and the side on which
// the signal is stronger is the side that the satellite is on.
//
// Near its middle, a beam loses 12 dB × (error / width)². So the signal swings once per circle, by
// an amount that's proportional to the error, whatever the satellite's power. It's proportional to
// the dish's own swing too, which the counters show, since motors may not trace what they're sent.
import ./aim { Offset }
import ./angle { cos, degrees, hypot, millidegrees, sin, turn }

// The angle across the beam, between the places where it has lost 3 dB.
pub type BeamWidth = Int where min_beam_width <= it <= max_beam_width
const min_beam_width = millidegrees(250)
const max_beam_width = degrees(15)

// Signal strength in hundredths of a decibel, from any fixed reference.
pub type Level = i16

// A fix takes two circles. They're weighted by a triangle, which cancels a steady fade as well as
// the signal's level. With one circle, a fade would look like a pointing error.
const circle_ticks = 32
pub const fix_ticks = 2 * circle_ticks
const radii_per_beam = 16
const loss_at_one_width = 1200

// If the two circles' mean levels differ by more than this, something is crossing the beam.
const max_level_change = 40

// After waiting this long, which is ten minutes, a fix could be out by anything.
const max_waited = 60_000

const unit = 1 << 14
data Point { right: Coordinate, up: Coordinate }
type Coordinate = Int where -unit <= it <= unit

const circle = circle_table()

fn circle_table() -> [Point; circle_ticks] {
  var points = [Point { right: 0, up: 0 }; circle_ticks]
  for step, edit point in points {
    phase = step * (turn / circle_ticks)
    point = Point { right: cos(phase) / (1 << 16), up: sin(phase) / (1 << 16) }
  }

  points
}

// How far a reading swings in step with each of the circle's axes, as a weighted sum.
data Swing { right: Sum = 0, up: Sum = 0 }
type Sum = Int where -fix_ticks << 36 <= it <= fix_ticks << 36

fn Swing.fits(self, readings: Step) -> Bool { max(@right.abs(), @up.abs()) <= readings << 36 }

fn Swing.plus(self, reading: Int, step: Step) -> Swing {
  require @fits(step), reading.abs() <= 1 << 16
  claim max(result.right.abs(), result.up.abs()) <= (step + 1) << 36

  weighted = reading * min(step, fix_ticks - step)
  point = circle[step % circle_ticks]
  Swing { right: @right + weighted * point.right, up: @up + weighted * point.up }
}

type Step = Int where 0 <= it < fix_ticks

// Where the satellite is from the line of sight, up to a beam's width each way, and how many ticks
// the motors held that up.
pub data Fix { offset: Offset, waited: Size }

// A fix in progress. It has `step` readings, and the dish was last sent to that step's point.
pub type Scan {
  step: Step = 0,
  level: Swing = Swing {},
  dish_right: Swing = Swing {},
  dish_up: Swing = Swing {},
  level_change: Int = 0,
  // The ticks that it has spent waiting for the motors, since its first reading.
  pub readonly waited: Size = 0,
}
  where level.fits(step),
    dish_right.fits(step),
    dish_up.fits(step),
    -step << 16 <= level_change <= step << 16

pub fn Scan.new() -> Scan { Scan {} }

// Where to send the dish for the next reading.
pub fn Scan.offset(self, beam: BeamWidth) -> Offset {
  point = circle[@step % circle_ticks]
  Offset {
    right: point.right * beam / (unit * radii_per_beam),
    up: point.up * beam / (unit * radii_per_beam),
  }
}

// Lets a tick pass without a reading.
pub fn Scan.wait_for_motors(edit self) {
  if @step > 0 and @waited < max_waited { @waited += 1 }
}

// Adds a reading that was taken with the dish at `dish`, and returns any fix that this completes.
pub fn Scan.add(edit self, signal: Level, dish: Offset, beam: BeamWidth) -> Fix? {
  claim if result is some(fix) {
    fix.offset.right.abs() <= beam and fix.offset.up.abs() <= beam and fix.waited == old @waited
  }

  // The motors are too far from the circle for the reading to be of use.
  if max(dish.right.abs(), dish.up.abs()) > beam / 4 {
    self = Scan()
    return none
  }

  // Adding back the loss from the dish's own offset keeps the motors' lag out of the fix.
  level = signal + loss_at(dish.right, beam) + loss_at(dish.up, beam)
  swing = @level.plus(level, @step)
  dish_right = @dish_right.plus(dish.right, @step)
  dish_up = @dish_up.plus(dish.up, @step)
  level_change = @level_change + if @step < circle_ticks { -level } else { level }
  if @step + 1 < fix_ticks {
    self = Scan { ..self, step: @step + 1, level: swing, dish_right, dish_up, level_change }
    return none
  }

  finished = replace(edit self, Scan())
  if level_change.abs() > max_level_change * circle_ticks { return none }
  Fix { offset: try solve(swing, dish_right, dish_up, beam), waited: finished.waited }
}

fn loss_at(offset: Int, beam: BeamWidth) -> Int {
  require offset.abs() <= beam
  claim 0 <= result <= loss_at_one_width

  loss_at_one_width * offset * offset / (beam * beam)
}

// The dish's swing is measured in shares of the circle that it was sent, of which this is the
// whole.
const whole_circle = 1024
type Share = Int where -(1 << 24) <= it <= 1 << 24

// A path that's any narrower than this says too little about the error across it.
const min_share = whole_circle * 2 / 5

// The level's swing is the dish's swing to the right times the error to the right, plus the same
// for up. That's one equation for each of the circle's axes, and this solves the pair by Cramer's
// rule.
fn solve(level: Swing, dish_right: Swing, dish_up: Swing, beam: BeamWidth) -> Offset? {
  claim if result is some(fix) { fix.right.abs() <= beam and fix.up.abs() <= beam }

  (a, b) = (share_from(dish_right.right, beam), share_from(dish_up.right, beam))
  (c, d) = (share_from(dish_right.up, beam), share_from(dish_up.up, beam))

  // The path is an ellipse, and its area over its length is about its width.
  area = a * d - b * c
  if area <= min_share * max(hypot(a, c), hypot(b, d)) { return none }

  // The beam is no parabola beyond its width.
  (right, up) = (error_from(level.right, beam), error_from(level.up, beam))
  Offset {
    right: ((d * right - b * up) * whole_circle / area).clamp(-beam, beam),
    up: ((a * up - c * right) * whole_circle / area).clamp(-beam, beam),
  }
}

// A dish that traces the whole circle gives this sum for each count of the beam's width.
const sum_per_count = circle_ticks * circle_ticks * unit / (2 * radii_per_beam)

fn share_from(sum: Sum, beam: BeamWidth) -> Share { sum / (beam * (sum_per_count / whole_circle)) }

// On the whole circle, an error of one beam width would give this sum.
const sum_at_one_width = 2 * loss_at_one_width * sum_per_count

type RawError = Int where -160_000_000 <= it <= 160_000_000

fn error_from(sum: Sum, beam: BeamWidth) -> RawError { sum * beam / sum_at_one_width }
