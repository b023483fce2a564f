// The last stage before the motors. Whatever the rest of the driver wants, this keeps the command
// inside the mount's travel and speed.
import ./aim { Pose }
import ./angle { Angle, degrees, half_turn, quarter_turn }
import ./cable { CableLimit }

// The dish can look below the deck, since the deck tilts.
pub const min_elevation = degrees(-25)
pub const max_elevation = quarter_turn

// The most that a motor turns in one tick.
pub type Step = Int where 1 <= it <= half_turn

// The nearest pose that the mount can take.
pub fn within_travel(pose: Pose, cable_limit: CableLimit) -> Pose {
  Pose {
    azimuth: pose.azimuth.clamp(-cable_limit, cable_limit),
    elevation: pose.elevation.clamp(min_elevation, max_elevation),
  }
}

pub fn step_toward(from: Pose, to: Pose, step: Step) -> Pose {
  Pose {
    azimuth: to.azimuth.clamp(from.azimuth - step, from.azimuth + step),
    elevation: to.elevation.clamp(from.elevation - step, from.elevation + step),
  }
}

// Whether each motor is within a distance of where it belongs. A whole turn of the cable counts.
pub fn is_near(dish: Pose, to: Pose, distance: Angle) -> Bool {
  (dish.azimuth - to.azimuth).abs() <= distance
    and (dish.elevation - to.elevation).abs() <= distance
}
