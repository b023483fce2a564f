// The second half of a tick, which decides where to send the motors.
part of dish

// Sends the motors as far toward where they're wanted as their speed and travel allow. Returns
// their command, and where they're wanted.
fn Driver.steer(edit self, sensors: Sensors) -> (Pose, Pose) {
  from = @last_sent else motors.within_travel(sensors.dish, @settings.cable_limit)
  wanted = if @link is :parked {
    @parked_pose(from)
  } else {
    @wanted_pose(sensors.gyros, @offset(), from)
  }

  target = motors.within_travel(wanted, @settings.cable_limit)
  next = motors.step_toward(from, target, @settings.max_step)
  @last_sent = next
  @is_keeping_up = next == target
  @note_progress(sensors, next)
  (next, wanted)
}

// A return from parking, a search and an unwind each go on only as the motors get there.
fn Driver.note_progress(edit self, sensors: Sensors, command: Pose) {
  beam = @settings.beam_width
  if @is_returning {
    @is_returning = not @is_back(sensors.dish, command)
  } else if @link.is_looking() and @network.trial is none and not @is_worth_stopping(sensors) {
    // The spiral waits for the motors, and stands still while it hears something.
    if @is_keeping_up { @search.advance(beam) } else { @search.wait_for_motors() }
  }

  // A motor that's slow or jammed can still have far to go when its command has come round.
  if @link is :unwinding
      and @is_keeping_up
      and (sensors.dish.azimuth - command.azimuth).abs() <= beam {
    @link = :searching
  }
}

// Where the dish should be, from the line of sight that it's following.
fn Driver.offset(self) -> Offset {
  beam = @settings.beam_width
  if @link.is_scanning() { return @scan.offset(beam) }
  if @network.trial is some(trial) { trial.resting_place } else { @search.offset(beam) }
}

// The motor angles that point at an offset from the line of sight. They may be out of reach.
fn Driver.wanted_pose(self, gyros: Gyros, offset: Offset, from: Pose) -> Pose {
  spec goal = @followed_aim().carried(gyros).pose_at(offset)
  spec on_this_turn = @cable.azimuth_for(goal.azimuth)

  require from.azimuth.abs() <= @cable.limit
  claim result.elevation == goal.elevation
  claim if @link is :locked { result.azimuth == on_this_turn }
  claim if @link is :unwinding {
    (result.azimuth - goal.azimuth) % turn == 0
      and result.azimuth.abs() <= @cable.limit
      and (result.azimuth == on_this_turn or on_this_turn.abs() > @cable.limit)
  }

  // The motors arrive a tick from now, when the deck will have turned about as far again.
  ahead = @followed_aim().carried(gyros).pose_at(offset)

  // A search has the whole sky to reach, but a scan would rather be cut short than swing round.
  // The cable doesn't follow a trial, so that counts as part of the search.
  azimuth = if @link.is_scanning() and @network.trial is none {
    @cable.azimuth_for(ahead.azimuth)
  } else if @link is :unwinding or (offset == Offset {} and @network.trial is none) {
    @cable.reachable_azimuth_for(ahead.azimuth, @cable.winding)
  } else {
    // Away from the line of sight, the dish goes whichever way is shorter from where it is. If the
    // place alone decided, each roll could turn the dish back before it got there.
    @cable.reachable_azimuth_for(ahead.azimuth, from.azimuth)
  }

  Pose { azimuth, elevation: ahead.elevation }
}
