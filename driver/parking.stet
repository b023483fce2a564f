// Holding the dish at a place on the deck, and bringing it back.
part of dish

// A parked dish hasn't arrived until each counter is this close to its place.
const arrival_tolerance = millidegrees(100)

// The motor angles of the parking place, the shorter way round unless the cable's limit is there.
fn Driver.parked_pose(self, from: Pose) -> Pose {
  proved require is_within_travel(from, @settings)
  claim result == parking_pose(@parking_place, from, @settings)

  azimuth = @cable.reachable_azimuth_for(@parking_place.azimuth, from.azimuth)
  motors.within_travel(Pose { ..@parking_place, azimuth }, @settings.cable_limit)
}
