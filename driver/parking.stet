// Holding the dish at a place on the deck, and bringing it back.
part of dish

// A parked dish hasn't arrived until each counter is this close to its place.
const arrival_tolerance = millidegrees(100)

fn Driver.hold_at(edit self, place: Pose) {
  @discard_readings()
  @network.drop_trial()
  @is_returning = false
  @link = :parked
  @parking_place = place
}

// The motor angles of the parking place, the shorter way round unless the cable's limit is there.
fn Driver.parked_pose(self, from: Pose) -> Pose {
  proved require is_within_travel(from, @settings)
  claim result == parking_pose(@parking_place, from, @settings)

  azimuth = @cable.reachable_azimuth_for(@parking_place.azimuth, from.azimuth)
  motors.within_travel(Pose { ..@parking_place, azimuth }, @settings.cable_limit)
}

// `end` is the parking place's motor angles, if the dish is parked.
fn Driver.has_arrived(self, dish: Pose, command: Pose, end: Pose) -> Bool {
  @link is :parked and command == end and motors.is_near(dish, end, arrival_tolerance)
}

fn Driver.start_returning(edit self) {
  proved require @link is :parked

  @link = :searching
  @search = Search()
  @is_returning = true

  // The dish sets out from the turn of the cable that it was parked on, and is free to unwind.
  @cable = Cable(@settings.cable_limit)
  if @last_sent is some(sent) { @cable.take_up(sent.azimuth) }
}

// Whether a released dish has got back to where our satellite is expected.
fn Driver.is_back(self, dish: Pose, command: Pose) -> Bool {
  @is_keeping_up and motors.is_near(dish, command, @settings.beam_width / 2)
}
