// Tracks how far the cable is wound, and decides when to swing the dish a whole turn back.
import ./angle { Angle, Bearing, degrees, half_turn, shortest, turn }

// How far the dish may turn each way from where the cable is slack. It has to be well over half a
// turn, or a rolling ship with the satellite astern would unwind on every roll.
pub type CableLimit = Int where min_cable_limit <= it <= max_cable_limit
const min_cable_limit = degrees(210)
const max_cable_limit = 8 * turn

// The scan's circle needs this much room inside the limit.
const end_margin = degrees(1)

// `winding` is the azimuth that the motor needs in order to face the satellite.
pub type Cable { pub readonly limit: CableLimit, pub readonly winding: Angle = 0 }
  where -limit <= winding <= limit

pub fn Cable.new(limit: CableLimit) -> Cable { Cable { limit } }

// Follows the satellite to its new bearing. Returns true if that took a turn off the cable.
pub fn Cable.follow(edit self, bearing: Angle) -> Bool {
  claim @limit == old @limit

  // Wound or unwound, it's the same bearing, and unwinding always leaves less on the cable.
  claim (@winding - bearing) % turn == 0
  claim if result { @winding.abs() < (old self).azimuth_for(bearing).abs() }
  claim if not result { @winding == (old self).azimuth_for(bearing) }

  wound = @azimuth_for(bearing)
  unwinds = wound.abs() > @limit - end_margin
  @winding = if unwinds { unwound(wound) } else { wound }
  unwinds
}

// The azimuth that reaches a bearing without changing the number of turns on the cable.
pub fn Cable.azimuth_for(self, bearing: Angle) -> Angle { @winding + shortest(bearing - @winding) }

// Like `azimuth_for`, but it goes round the other way to a bearing that would be past the limit.
pub fn Cable.reachable_azimuth_for(self, bearing: Angle) -> Angle {
  claim result.abs() <= @limit and (result - bearing) % turn == 0

  wound = @azimuth_for(bearing)
  if wound.abs() <= @limit { wound } else { unwound(wound) }
}

fn unwound(azimuth: Angle) -> Angle {
  if azimuth > 0 { azimuth - turn } else { azimuth + turn }
}
